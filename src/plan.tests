import ./sketches { plan_of }

pub fn labels(plan: Plan, table_index: Size) -> Text {
  plan.seats_around(table_index).map(seat => plan.label(seat)).join(" ")
}

test "the walk around a U passes through its inside" {
  plan = plan_of(`
          A     B
      +---------------+
      |               |
      |  +---------+  |
      |  |         |  |
    J |  | G     F |  | C
    I |  | H     E |  | D
      +--+         +--+
    `)
  expect labels(plan, 0) == "A B C D E F G H I J"
}

test "a name that's midway across both ends of a U is ambiguous" {
  plan = plan_of(`
    +-------------+
    |             |
    |  +-------+  |
    |  |       |  |
    |  | Al    |  |
    +--+       +--+
      Bartholomew
    `)
  expect labels(plan, 0) == "(Bartholomew?) Al" and plan.ambiguities.size == 1
}

test "a name that's typed twice, or may be two people, is ambiguous" {
  plan = plan_of(`
     Sam  empty  Al & Bo
    +-------------------+
    |                   |
    +-------------------+
     SAM  empty  Cy
    `)
  expect labels(plan, 0) == "(Sam?) (empty) (Al & Bo?) Cy (empty) (SAM?)"
  expect plan.ambiguities.map(ambiguity => (ambiguity.name, ambiguity.reason))
    == [(0, :repeated), (2, :several_guests), (3, :repeated)]
}

test "a name between two tables holds a place at each" {
  plan = plan_of(`
    +-+    +-+
    | | Al | |
    +-+    +-+
    `)
  expect labels(plan, 0) == "(Al?)" and labels(plan, 1) == "(Al?)"
  expect plan.ambiguities.size == 1
}

test "a name at a broken table holds no place at a table that's clearly further off" {
  plan = plan_of(`
    +-+         +--  --+
    | |      Al |      |
    +-+         +------+
    `)
  expect labels(plan, 0) == "" and plan.ambiguities.size == 1
}
