// These tests type ornaments around a label, and compare the table with the same one left plain.
import random { Rng }
import unicode
import ./drawing { find_drawing }
import ./halls { typed_circle }
import ./phrases { find_phrases }
import ./report { seats }
import ./room { read_room }
import ./sketches { plan_of, show }

// Each outline has "T" for its label, and "@" wherever else an ornament could go.
const outlines = `
  +-----------+
  |@@@@@T@@@@@|
  +-----------+

  ┌───────────┐
  │@@@@@T@@@@@│
  │@@@@@@@@@@@│
  └───────────┘

  +---------------+
  |@@@@@@@@@@@@@@@|
  |@@@@@@@@@@@@@@@|
  |@@@@@@@T@@@@@@@|
  |@@@@@@@@@@@@@@@|
  |@@@@@@@@@@@@@@@|
  +---------------+

  +- - - - - -+
  |@@@@@@@@@@@|
  |@@@@@T@@@@@|
  |@@@@@@@@@@@|
  +- - - - - -+

  ++===========++
  ||@@@@@@@@@@@||
  ||@@@@@T@@@@@||
  ||@@@@@@@@@@@||
  ++===========++

  #############
  #@@@@@@@@@@@#
  #@@@@@T@@@@@#
  #@@@@@@@@@@@#
  #############

  +-------------+
  |@@@@@@T@@@@@@|
  |@@@@@@@@@@@@@|
  |  +-------+  |
  |  |       |  |
  +--+       +--+

  +-----------+-------+-------+
  |@@@@@@@@@@@|       |       |
  |@@@@@T@@@@@|       |   U   |
  |@@@@@@@@@@@|       |       |
  +-----------+-------+-------+

   .-------.
  (@@@@T@@@@)
   '-------'

   .-----------.
  (@@@@@@@@@@@@@)
  (@@@@@@T@@@@@@)
  (@@@@@@@@@@@@@)
   '-----------'

     .-------.
   /@@@@@@@@@@@\
  |@@@@@@T@@@@@@|
   \@@@@@@@@@@@/
     '-------'

     .-------.
    /@@@@@@@@@\
   /@@@@@@@@@@@\
  |@@@@@@T@@@@@@|
   \@@@@@@@@@@@/
    \@@@@@@@@@/
     '-------'

     _______
    /@@@@@@@\
   |@@@@T@@@@|
    \_______/
  `

const ornaments: List<Text> = [
  "*", "-", "=", "~", "_", "+", ":", "^", "♥", "─", "░", "🌹", "* ", "~*", "/\\", "<>", "(*)",
]

// Fills some of `width` columns with ornaments. The rest are blank.
fn adorned(edit rng: Rng, width: Int) -> Text {
  ornament = ornaments[rng.below(ornaments.size)]
  size = unicode.display_width(ornament)
  count = if rng.below(3) == 0 { 0 } else { rng.between(0, width / size) }
  spare = width - count * size
  before = if rng.below(2) == 0 { spare / 2 } else { rng.between(0, spare) }
  " ".repeat(before) + ornament.repeat(count) + " ".repeat(spare - before)
}

// Types a label, ornaments around it, and a guest at both ends of each of the lines that they're
// on.
fn sketch_of(outline: Str, label: Str, fill: fn(Int) -> Text) -> Text {
  var lines = List<Text>()
  for y, line in outline.lines() {
    (first, last) = (line.find('@') else 0, line.find_last('@') else 0)
    if first == 0 {
      lines.push("     " + line)
      continue
    }

    width = last + 1 - first
    half = (width - label.size) / 2

    // A row that reached both sides would be a line across the table.
    inside = if line.has('T') {
      fill(half) + label + fill(half)
    } else {
      " " + fill(width - 2) + " "
    }

    margin = line.size - line.trim_start().size
    lines.push("{" ".repeat(margin)}  A{y} {line[margin..first]}{inside}{line[last + 1..]} B{y}")
  }

  "          Al\n{lines.join("\n")}\n          Bo"
}

// All that the commands go by.
fn reading_of(sketch: Str) -> (Text, List<Set<Point>>, Set<Point>) {
  seating = plan_of(sketch)
  room = seating.room
  (seats(seating).text, room.tables.map(found => found.surface), Set.of(room.obstacles.keys()))
}

test "a table with ornaments around its label is read just as it is with spaces" (seed: u64) {
  drawn = outlines.split_text("\n\n").list()
  index = each(0..drawn.size)
  var rng = random.stream(seed, index)
  label = ["Roses", "1", "Kin", "[Bar]"][rng.below(4)]
  plain = sketch_of(drawn[index], label, width => " ".repeat(width))
  sketch = sketch_of(drawn[index], label, width => adorned(edit rng, width))

  // Marks that close a shape of their own may be README.md's shape inside a table.
  grid = Grid(sketch)
  if not find_drawing(grid, find_phrases(grid)).rooms.is_empty() { return }
  is_same = reading_of(sketch) == reading_of(plain)
  if not is_same { show(sketch) }

  expect is_same
}

test "so is a circle of any style, whatever is over, under and beside its label" {
  var lines = typed_circle(each(0..12), 5, 2).map(line => line.map(glyph => "{glyph}").join(""))
  middle = 1 + (lines.find_where(line => line[0] != ' ') else panic("a circle has a middle"))
  (west, east) = (copy lines[middle][..1], copy lines[middle][13..])
  lines[middle] = "{west}     Us     {east}"
  plain = reading_of(lines.join("\n"))
  ornament = each("--", "♥♥", "🌹")
  for y in each([-1, 1], [-1, -1], [1, 1]) {
    lines[middle + y] = "{west}   {ornament.repeat(3)}   {east}"
  }

  lines[middle] = "{west}{ornament}   Us   {ornament}{east}"
  expect reading_of(lines.join("\n")) == plain
}

test "ornaments over and under a label don't cut it at its own punctuation" {
  label = each("Al + Jo", "Al / Jo", "Kin (all)")
  (outline, count) = (outlines.split_text("\n\n").list()[each(2, 5)], each(3, 5, 7))
  row = each("*", "-").repeat(count)
  sketch = sketch_of(outline, label, width => {
    if width < 9 { " ".repeat(width) } else { row.pad_start((width + count) / 2).pad_end(width) }
  })

  expect reading_of(sketch) == reading_of(sketch_of(outline, label, width => " ".repeat(width)))
}

test "a ring of stars, dashes or emoji all around a label is an ornament too" {
  sketch = `
       +------------------+
       |                  |
       |   @@@@@@@@@@@@   |
    Al |   @@ Lilies @@   | Bo
       |   @@@@@@@@@@@@   |
       |                  |
       +------------------+
    `
  expect reading_of(sketch.replace("@@", each("**", "--", "🌹")))
    == reading_of(sketch.replace("@", " "))
}

fn tables_in(sketch: Str) -> List<Text> { read_room(sketch).tables.map(found => found.name) }

test "a side that touches another table isn't an ornament" {
  sketch = `
            .-----.
    ╭─────╮(   A   )+-------+=========
    │  B  │ '-----' |   C   |:   D   :
    ╰─────╯         |-------|:       :
                    |       |=========
                    +-------+
    `
  expect read_room(sketch).tables.map(found => (found.name, found.bounds.width()))
    == [("A", 8), ("B", 6), ("C", 8), ("D", 8)]
}

test "a line that joins a table's two sides still parts it, and a shape in it still makes a room" {
  parted = `
    +-------+
    |   A   |
    |-------|
    |       |
    |*******|
    |   B   |
    +-------+
    `
  expect tables_in(parted) == ["A", "Table at line 3, column 1", "B"]
  nested = `
    +-----------+
    |           |
    |   .---.   |
    |  (  A  )  |
    |   '---'   |
    |           |
    +-----------+
    `
  expect read_room(nested).tables.map(found => found.bounds.width()) == [6]
}
