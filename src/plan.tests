import ./halls { typed_circle }
import ./sketches { plan_of }

fn labels(plan: Plan, table_index: Size) -> Text {
  plan.seats_around(table_index).map(seat => plan.label(seat)).join(" ")
}

test "the walk around a U passes through its inside" {
  plan = plan_of(`
          A     B
      +---------------+
      |               |
      |  +---------+  |
      |  |         |  |
    J |  | G     F |  | C
    I |  | H     E |  | D
      +--+         +--+
    `)
  expect labels(plan, 0) == "A B C D E F G H I J"
}

test "a name that's midway across both ends of a U is ambiguous" {
  plan = plan_of(`
    +-------------+
    |             |
    |  +-------+  |
    |  |       |  |
    |  | Al    |  |
    +--+       +--+
      Bartholomew
    `)
  expect labels(plan, 0) == "(Bartholomew?) Al" and plan.ambiguities.size == 1
}

test "a name that's typed twice, or may be two people, is ambiguous" {
  plan = plan_of(`
     Sam  empty  Al & Bo
    +-------------------+
    |                   |
    +-------------------+
     SAM  empty  Cy
    `)
  expect labels(plan, 0) == "(Sam?) (empty) (Al & Bo?) Cy (empty) (SAM?)"
  expect plan.ambiguities.map(ambiguity => (ambiguity.name, ambiguity.reason))
    == [(0, :repeated), (2, :several_guests), (3, :repeated)]
}

test "a name between two tables holds a place at each" {
  plan = plan_of(`
    +-+    +-+
    | | Al | |
    +-+    +-+
    `)
  expect labels(plan, 0) == "(Al?)" and labels(plan, 1) == "(Al?)"
  expect plan.ambiguities.size == 1
}

test "a name at a broken table holds no place at a table that's clearly further off" {
  plan = plan_of(`
    +-+         +--  --+
    | |      Al |      |
    +-+         +------+
    `)
  expect labels(plan, 0) == "" and plan.ambiguities.size == 1
}

// Each way to type a name by a table in a closed room, in place of the "@".
fn plan_with(name: Str) -> Plan {
  sketch = `
    +------------------------------------------------------------+
    |    1                                                       |
    |  +--------------------------+                              |
    |  |                          | 2                            |
    |  +--------------------------+                              |
    |    3                             .---.                     |
    |                                 (  T  ) 4                  |
    |                                  '---'                     |
    |                                5                           |
    +------------------------------------------------------------+
    `
  var typed = sketch.replace("{each(1..=5)}", "@")
  for other in 1..=5 { typed = typed.replace("{other}", " ") }
  plan = plan_of(typed.replace("@".pad_end(unicode.display_width(name)), name))
  expect plan.room.tables.map(found => found.shape) == [:long, :round]
  expect plan.room.names.map(found => found.text) == [name] and plan.chairs.size == 1
  plan
}

test "a name gets one seat, whichever dash is in it and however that's spaced" {
  dash = each("-", "‐", "‑", "‒", "–", "—", "־", "゠", "－")
  expect plan_with("Jo{each("", " ")}{dash}{each("", " ")}Ann").ambiguities == []
}

test "a name gets one seat, whichever apostrophe is in it" {
  name = each("O'Neil", "Chris' mom", "Jan van 't Hof", "Mo 'Bud' Lee")
  expect plan_with(name.replace("'", each("'", "’", "‘", "´", "`", "ʼ", "′"))).ambiguities == []
}

test "a name gets one seat, whatever its aside holds" {
  (open, close) = each(("(", ")"), ("\"", "\""), ("“", "”"), ("„", "“"), ("«", "»"), ("（", "）"))
  aside = each("veg", "veg!", "age: 5", "veg; GF", "no #1", "GF*", "veg 🌱", "+1", "+guest")
  expect plan_with("Sam {open}{aside}{close}").ambiguities == []
}

test "a name gets one seat with a dot, a note or a number in it" {
  name = each(
    "J.-P. Roy",
    "Jr.'s date",
    "Gal·la",
    "山田・太郎",
    "李明（素）",
    "Ann:veg",
    "Ann: veg",
    "Ed+1",
    "Ed +1",
    "Ed + 1",
  )
  expect plan_with(name).ambiguities == []
}

test "two names that are joined are reported, however that's spaced" {
  plan = plan_with("Al{each("", " ")}{each("/", "+", "&")}{each("", " ")}{each("Bo", `"Big" Bo`)}")
  expect plan.ambiguities == [Ambiguity { name: 0, reason: :several_guests }]
}

test "a circle's side never joins a name to its label" {
  var lines =
    typed_circle(each(0..12), 0, 0).map(line => "   " + line.map(glyph => "{glyph}").join(""))
  edit line = lines[each(0..lines.size)]
  sides = line.words().map(word => "{word}")
  [west, east] = sides else return
  label = "T".repeat(line.trim().size - west.size - east.size - 2)
  line = "{" ".repeat(line.size - line.trim_start().size - 3)}Al {west} {label} {east} Bo"
  plan = plan_of(lines.join("\n"))
  expect plan.room.tables.map(found => found.name) == [label] and labels(plan, 0) == "Bo Al"
}
