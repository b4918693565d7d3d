// These tests type doors into walls. Most compare the result with the unbroken wall's.
import server/scenarios { CommandResult, run_command }
import ./main { with_tool }
import ./report { seats }
import ./room { read_room }
import ./sketches { plan_of }

// Every name is at least as near to a wall as to its table.
const closed_room = `
  ...+--------------------+--------------------+
  ...|      Ann   Bob     |      Ivy   Jo      |
  ...|    +-----------+   |    +----------+    |
  ...| Fi |     1     | Cy| Mo |    2     | Kit|
  ...|    +-----------+   |    +----------+    |
  ...|      Ed    Di      |      Lu    Ned     |
  ...|                    |                    |
  ...|                    |                    |
  ...|                    |                    |
  ...|                    |                    |
  ...|                    |                    |
  ...|                    |                    |
  ...+--------------------+--------------------+
  `

// The dots only keep the margin.
fn unbroken() -> Text { closed_room.replace(".", " ") }

fn one_room() -> Text {
  var sketch = unbroken()
  for y in 1..12 { sketch = overtyped(sketch, Point { x: 24, y }, " ") }
  sketch
}

fn overtyped(sketch: Str, at: Point, text: Str) -> Text {
  var lines = sketch.lines().map(line => line.pad_end(at.x + text.size))
  lines[at.y] = lines[at.y][..at.x] + text + lines[at.y][at.x + text.size..]
  lines.join("\n")
}

// Types `text` into the top or bottom wall, or across one of the three that run down the page.
fn with_gap(sketch: Str, text: Str) -> Text {
  if each(true, false) {
    return overtyped(sketch, Point { x: each(4..=45 - text.size), y: each(0, 12) }, text)
  }

  x = each(3, 24, 45)
  var broken: Text = sketch
  for y in each(7, 8, 9)..=each(9, 11) { broken = overtyped(broken, Point { x, y }, " ") }
  overtyped(broken, Point { x: x - each(0, 3), y: 9 }, text.trim())
}

fn seating_of(sketch: Str) -> Text { seats(plan_of(sketch)).text }

fn walls_of(sketch: Str) -> Set<Point> {
  room = read_room(sketch)
  Set.of(room.obstacles.keys().filter(at => room.obstacles[at] is :wall))
}

// Whether all that's left of the walls still stands, and everyone sits as they did.
fn is_read_as_unbroken(whole: Str, broken: Str) -> Bool {
  (before, after) = (read_room(whole).grid, read_room(broken).grid)
  standing = walls_of(whole).filter(at => after.glyph(at) == before.glyph(at))
  found = walls_of(broken)

  // A door over a corner or a joint may leave a gap of one column, which is closed like any other.
  seating_of(broken) == seating_of(whole)
    and found.has_all(standing)
    and found.difference(standing).all(at => {
      [-1, 1].all(dx => [-1, 0, 1].any(dy => standing.has(at.shifted(dx, dy))))
    })
}

test "a door anywhere in a room's walls changes nobody's seat, and the rest of each still stands" {
  expect not seating_of(unbroken()).contains("Ambiguous")
  door = each("[Entrance]", " [Door] ", "[MAIN DOORS]   ")
  whole = each(unbroken(), one_room())
  expect is_read_as_unbroken(whole, with_gap(whole, door))
}

test "a door in place of a corner changes nobody's seat, and the walls still stand" {
  broken = overtyped(one_room(), Point { x: each(0, 3, 40, 44), y: each(0, 12) }, "[Door]")
  expect is_read_as_unbroken(one_room(), broken)
}

test "two doors change nobody's seat, whatever the walls are drawn with" {
  (corner, across, down) = each(("+", "-", "|"), ("#", "#", "#"), ("*", "=", "!"))
  var whole = unbroken()
  for at in walls_of(whole) {
    mark = whole.lines()[at.y][at.x]
    whole =
      overtyped(whole, at, if mark == '+' { corner } else if mark == '-' { across } else { down })
  }

  broken = with_gap(overtyped(whole, Point { x: 43, y: 5 }, "[Door]"), "[Entrance]")
  expect is_read_as_unbroken(whole, broken)
}

test "any other gap in a room's wall is reported where it is, with or without a door elsewhere" {
  text = each("      ", "[Window]", "Entrance", "[Door]  Exit", "[Outdoor bar]")
  var sketch = overtyped(one_room(), Point { x: 8, y: 12 }, text)
  if each(false, true) { sketch = overtyped(sketch, Point { x: 8, y: 0 }, "[Door]") }
  gaps = plan_of(sketch).ambiguities.filter_map(found => {
    if found.reason is :position(:open_outline(at)) { at } else { none }
  })

  expect not gaps.is_empty() and gaps.all(at => at.y == 12)
}

test "a line with a door is a wall, even if it's short, thick or slanted and closes no room" {
  sketch = each(
    "--[Door]--",
    "-------|  [Door]  |-------",
    "  |\n  |\n[Door]\n  |\n  |",
    "  ||\n  ||\n\n[Door]\n\n  ||\n  ||",
    "    /\n   /\n[Door]\n /\n/",
    "|          |\n|          |\n+--[Door]--+",
  )

  room = read_room(sketch)
  marks = room.grid.points().filter(at => room.grid.glyph(at) is '-' | '|' | '+' | '/')
  expect room.open_lines.is_empty() and walls_of(sketch) == Set.of(marks)
}

test "a wall with a door still stands where it's close to a table that it touches" {
  sketch = `
    +---+
    | T +---[Door]---
    +---+
    `
  expect walls_of(sketch).size == 6 and read_room(sketch).tables.size == 1
}

test "a door that's only near a table with a gap doesn't make it a wall" {
  sketch = each(
    "+--  --+          +---+\n|      | Al       | T |\n+------+  [Door]  +---+",
    "+      +          +---+\n|      | Al       | T |\n+------+  [Door]  +---+",
    "+--    --+\n| [Door] | Al\n|        |\n+---   --+",
    "+----------+\n|  [Door]  | Al\n+-        -+",
  )

  expect seating_of(sketch).contains("Al  line 2") and seating_of(sketch).contains("doesn't close")
}

test "an entrance that's typed into the wall unseats nobody" with scenarios {
  input = `
    +------------------------------+
    |       Ann   Bob   Cy         |
    |     +----------------+       |
    |     |       1        |       |
    |     +----------------+       |
    |       Di    Ed    Flo        |
    +---------[Entrance]-----------+
    `
  stdout = `
    Table 1 (long, 6 guests)
      Ann  faces south  beside Bob; opposite Di
      Bob  faces south  beside Ann and Cy; opposite Ed
      Cy   faces south  beside Bob; opposite Flo
      Flo  faces north  beside Ed; opposite Cy
      Ed   faces north  beside Flo and Di; opposite Bob
      Di   faces north  beside Ed; opposite Ann

    `
  with_tool(() => {
    expect run_command("seats -", input: input) == CommandResult { stdout }
  })
}
