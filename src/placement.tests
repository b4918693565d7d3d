import ./geometry { compass_point }
import ./room { read_room }

// Each name with its table and the way that it faces, or else its doubt.
fn placed(sketch: Str) -> Text {
  hall = read_room(sketch)
  lettering = Set.of(hall.names.flat_map(name => name.points()))
  described = hall.names.map(name => match place(hall, name.bounds, at => lettering.has(at)) {
    :seated(spot) => "{name.text} {hall.tables[spot.table_index].name} {compass_point(spot.facing)}"
    :ambiguous(doubt, _) => "{name.text} {doubt}"
  })

  described.join(", ")
}

test "guests at a long table face their edge" {
  expect placed(`
        Al  Bartholomew
       +------+
    Cy |  T   | Di
       +------+
          Ed
    `)
    == "Al T south, Bartholomew T south, Cy T east, Di T west, Ed T north"
}

test "guests at a round table face its center" {
  expect placed(`
            Al
      Bo  .----.  Cy
         /      \
     Di |   T    | Ed
         \      /
      Fi  '----'  Gil
            Hy
    `)
    == "Al T south, Bo T southeast, Cy T southwest, Di T east, Ed T west, "
      + "Fi T northeast, Gil T northwest, Hy T north"
}

test "guests inside a U face away from its middle" {
  expect placed(`
       +----------------------+
       |          T           |
       |  +----------------+  |
       |  | Al    Bo       |  |
    Cy |  | Di          Ed |  | Fi
       +--+                +--+
    `)
    == "Al at_corner(0), Bo T north, Cy T east, Di T west, Ed T east, Fi T west"
}

test "a name between tables goes to the clearly nearer one" {
  expect placed(`
    +---+        +---+
    | L | Al     | R |
    |   |  Bo    |   |
    |   |  Cyd   |   |
    |   |   Di   |   |
    |   |    Ed  |   |
    |   | Fi  Jo |   |
    +---+        +---+
    `)
    == "Al L west, Bo L west, Cyd between_tables(0, 1), Di between_tables(0, 1), Ed R east, "
      + "Fi L west, Jo R east"
}

test "another table's corner is no rival to an edge" {
  expect placed(`
      Abe
    +---+ +---+
    | L | | R |
    +---+ +---+
    `)
    == "Abe L south"
}

test "a name that's off a corner, too far away or on the table isn't seated" {
  expect placed(`
          Al

    Bo
       +--------+           Cy
       | Di  Ed |            Fi
       +--------+
    `)
    == "Al no_table, Bo at_corner(0), Cy Table at line 4, column 4 west, Di on_table, "
      + "Ed on_table, Fi no_table"
}

test "names can be staggered, but not stacked" {
  expect placed(`
     Grandma   Al
      Rose   Bo  Cy
    +--------------+
    |      T       | Di  Ed
    +--------------+
    `)
    == "Grandma behind_name, Al T south, Rose T south, Bo T south, Cy T south, Di T west, Ed behind_name"
}

test "the guests of a table with a gap don't drift to the next table" {
  expect placed(`
    +--  --+        +---+
    |      | Al     | T | Bo
    +------+        +---+
    `)
    == "Al open_outline(Point \{ x: 2, y: 0 }), Bo T west"
}

test "a name is reported with the nearest of two open lines" {
  expect placed("====      Al ====") == "Al open_outline(Point \{ x: 13, y: 0 })"
}

// The table that a name is seated at, when it's typed that far into the gap marked with "@".
fn table_of(sketch: Str, gap: Int, indent: Int) -> Text? {
  hall = read_room(sketch.replace("@".pad_end(gap), (" ".repeat(indent) + "Al").pad_end(gap)))
  name = hall.names.first_where(found => found.text == "Al") else panic("it was typed")
  :seated(spot) = place(hall, name.bounds, _ => false) else return none
  hall.tables[spot.table_index].name
}

test "wherever a name is in an aisle, it's only seated at a table on its own side of the wall" {
  sketch = `
    +-------------------+----------+
    |                   |          |
    | +---+             | +---+    |
    | | L |@            | | R | Bo |
    | +---+             | +---+    |
    |  Di               |  Cy      |
    +-------------------+----------+
    `
  expect table_of(sketch, 13, each(0..=11)) == "L"
}

test "wherever a name is in an aisle, it isn't seated if a table with a centerpiece is nearer" {
  sketch = `
    +-------+
    | Label |            +---+
    |  +-+  |@           | R |
    |  | |  |            +---+
    |  +-+  |
    |       |
    +-------+
    `
  indent = each(0..=10)
  expected: Text? = if indent < 5 { none } else { "R" }
  expect table_of(sketch.replace("Label", each("Label", "     ")), 12, indent) == expected
}

test "a name across a U's ends sits at the one that it leans to by a column, or else at neither" {
  u = [
    "  +--+       +--+",
    "  |  |       |  |",
    "  |  +-------+  |",
    "  |             |",
    "  +-------------+",
  ]

  name = "x".repeat(each(9..=14))
  left = each(0..=9)
  lines = [" ".repeat(left) + name] + u.map(line => "{line}")
  hall = read_room((if each(false, true) { lines.reversed() } else { lines }).join("\n"))
  half_columns_right = 2 * left + name.size - 1 - 18
  match place(hall, hall.names[0].bounds, _ => false) {
    :seated(spot) => expect (spot.edge.x - 9).sign() == (half_columns_right / 2).sign()
    :ambiguous(_, _) => expect half_columns_right.abs() < 2
  }
}
