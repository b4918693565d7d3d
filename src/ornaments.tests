// These tests type ornaments around a label. Most compare the table with the same one left plain.
import random { Rng }
import unicode
import server/scenarios { CommandResult, run_command }
import ./drawing { find_drawing }
import ./halls { typed_circle }
import ./main { expect_all_met, with_tool }
import ./phrases { find_phrases }
import ./report { seats }
import ./room { read_room }
import ./sketches { plan_of, show }

// Each outline has "T" for its label, and "@" wherever else an ornament could go.
const outlines = `
  +-----------+
  |@@@@@T@@@@@|
  +-----------+

  ┌───────────┐
  │@@@@@T@@@@@│
  │@@@@@@@@@@@│
  └───────────┘

  +---------------+
  |@@@@@@@@@@@@@@@|
  |@@@@@@@@@@@@@@@|
  |@@@@@@@T@@@@@@@|
  |@@@@@@@@@@@@@@@|
  |@@@@@@@@@@@@@@@|
  +---------------+

  +- - - - - -+
  |@@@@@@@@@@@|
  |@@@@@T@@@@@|
  |@@@@@@@@@@@|
  +- - - - - -+

  ++===========++
  ||@@@@@@@@@@@||
  ||@@@@@T@@@@@||
  ||@@@@@@@@@@@||
  ++===========++

  #############
  #@@@@@@@@@@@#
  #@@@@@T@@@@@#
  #@@@@@@@@@@@#
  #############

  +-------------+
  |@@@@@@T@@@@@@|
  |@@@@@@@@@@@@@|
  |  +-------+  |
  |  |       |  |
  +--+       +--+

  +-----------+-------+-------+
  |@@@@@@@@@@@|       |       |
  |@@@@@T@@@@@|       |   U   |
  |@@@@@@@@@@@|       |       |
  +-----------+-------+-------+

   .-------.
  (@@@@T@@@@)
   '-------'

   .-----------.
  (@@@@@@@@@@@@@)
  (@@@@@@T@@@@@@)
  (@@@@@@@@@@@@@)
   '-----------'

     .-------.
   /@@@@@@@@@@@\
  |@@@@@@T@@@@@@|
   \@@@@@@@@@@@/
     '-------'

     .-------.
    /@@@@@@@@@\
   /@@@@@@@@@@@\
  |@@@@@@T@@@@@@|
   \@@@@@@@@@@@/
    \@@@@@@@@@/
     '-------'

     _______
    /@@@@@@@\
   |@@@@T@@@@|
    \_______/
  `

const ornaments: List<Text> = [
  "*", "-", "=", "~", "_", "+", ":", "^", "♥", "─", "░", "🌹", "* ", "~*", "/\\", "<>", "(*)",
]

// Fills some of `width` columns with ornaments. The rest are blank.
fn adorned(edit rng: Rng, width: Int) -> Text {
  ornament = ornaments[rng.below(ornaments.size)]
  size = unicode.display_width(ornament)
  count = if rng.below(3) == 0 { 0 } else { rng.between(0, width / size) }
  spare = width - count * size
  before = if rng.below(2) == 0 { spare / 2 } else { rng.between(0, spare) }
  " ".repeat(before) + ornament.repeat(count) + " ".repeat(spare - before)
}

// Types a label, ornaments around it, and a guest at both ends of each of the lines that they're
// on.
fn sketch_of(outline: Str, label: Str, fill: fn(Int) -> Text) -> Text {
  var lines = List<Text>()
  for y, line in outline.lines() {
    (first, last) = (line.find('@') else 0, line.find_last('@') else 0)
    if first == 0 {
      lines.push("     " + line)
      continue
    }

    width = last + 1 - first
    half = (width - label.size) / 2

    // A row that reached both sides would be a line across the table.
    inside = if line.has('T') {
      fill(half) + label + fill(half)
    } else {
      " " + fill(width - 2) + " "
    }

    margin = line.size - line.trim_start().size
    lines.push("{" ".repeat(margin)}  A{y} {line[margin..first]}{inside}{line[last + 1..]} B{y}")
  }

  "          Al\n{lines.join("\n")}\n          Bo"
}

// All that the commands go by.
fn reading_of(sketch: Str) -> (Text, List<Set<Point>>, Set<Point>) {
  seating = plan_of(sketch)
  room = seating.room
  (seats(seating).text, room.tables.map(found => found.surface), Set.of(room.obstacles.keys()))
}

test "a table with ornaments around its label is read just as it is with spaces" (seed: u64) {
  drawn = outlines.split_text("\n\n").list()
  index = each(0..drawn.size)
  var rng = random.stream(seed, index)
  label = ["Roses", "1", "Kin", "[Bar]"][rng.below(4)]
  plain = sketch_of(drawn[index], label, width => " ".repeat(width))
  sketch = sketch_of(drawn[index], label, width => adorned(edit rng, width))

  // Marks that close a shape of their own may be README.md's shape inside a table.
  grid = Grid(sketch)
  if not find_drawing(grid, find_phrases(grid)).rooms.is_empty() { return }
  is_same = reading_of(sketch) == reading_of(plain)
  if not is_same { show(sketch) }

  expect is_same
}

test "a circle of any style is read the same, whatever is over, under and beside its label" {
  var lines = typed_circle(each(0..12), 5, 2).map(line => line.map(glyph => "{glyph}").join(""))
  middle = 1 + (lines.find_where(line => line[0] != ' ') else panic("a circle has a middle"))
  (west, east) = (copy lines[middle][..1], copy lines[middle][13..])
  lines[middle] = "{west}     Us     {east}"
  plain = reading_of(lines.join("\n"))
  ornament = each("--", "♥♥", "🌹")
  for y in each([-1, 1], [-1, -1], [1, 1]) {
    lines[middle + y] = "{west}   {ornament.repeat(3)}   {east}"
  }

  lines[middle] = "{west}{ornament}   Us   {ornament}{east}"
  expect reading_of(lines.join("\n")) == plain
}

test "ornaments over and under a label don't cut it at its own punctuation" {
  label = each("Al + Jo", "Al / Jo", "Kin (all)")
  (outline, count) = (outlines.split_text("\n\n").list()[each(2, 5)], each(3, 5, 7))
  row = each("*", "-").repeat(count)
  sketch = sketch_of(outline, label, width => {
    if width < 9 { " ".repeat(width) } else { row.pad_start((width + count) / 2).pad_end(width) }
  })

  expect reading_of(sketch) == reading_of(sketch_of(outline, label, width => " ".repeat(width)))
}

test "a ring of stars, dashes or emoji all around a label is an ornament" {
  sketch = `
       +------------------+
       |                  |
       |   @@@@@@@@@@@@   |
    Al |   @@ Lilies @@   | Bo
       |   @@@@@@@@@@@@   |
       |                  |
       +------------------+
    `
  expect reading_of(sketch.replace("@@", each("**", "--", "🌹")))
    == reading_of(sketch.replace("@", " "))
}

fn tables_in(sketch: Str) -> List<Text> { read_room(sketch).tables.map(found => found.name) }

test "a side that touches another table isn't an ornament" {
  sketch = `
            .-----.
    ╭─────╮(   A   )+-------+=========
    │  B  │ '-----' |   C   |:   D   :
    ╰─────╯         |-------|:       :
                    |       |=========
                    +-------+
    `
  expect read_room(sketch).tables.map(found => (found.name, found.bounds.width()))
    == [("A", 8), ("B", 6), ("C", 8), ("D", 8)]
}

test "a line that joins a table's two sides still parts it, and a shape in it still makes a room" {
  parted = `
    +-------+
    |   A   |
    |-------|
    |       |
    |*******|
    |   B   |
    +-------+
    `
  expect tables_in(parted) == ["A", "Table at line 3, column 1", "B"]
  nested = `
    +-----------+
    |           |
    |   .---.   |
    |  (  A  )  |
    |   '---'   |
    |           |
    +-----------+
    `
  expect read_room(nested).tables.map(found => found.bounds.width()) == [6]
}

test "no ornament around its label changes a table" {
  (top, sides, bottom) = each(
    ("+-+", "||", "+-+"),
    ("┌─┐", "││", "└─┘"),
    (" _ ", "||", "|_|"),
    ("###", "##", "###"),
    (".-.", "()", "'-'"),
  )

  ornament = each("*", "-", "=", "~", "!", ".", "<", "─", "♥", "🌹").repeat(each(1, 2, 3, 5))
  label = each("{ornament} Roses {ornament}", "{ornament}Roses")
  width = unicode.display_width(label) + 2
  frame = [top, bottom].map(line => {
    marks = line.char_list()
    "{marks[0]}{"{marks[1]}".repeat(width)}{marks[2]}"
  })

  sketch = "{frame[0]}\n{sides.char_list()[0]} @ {sides.char_list()[1]}\n{frame[1]}"
  plain = read_room(sketch.replace("@", "Roses".pad_end(width - 2))).tables[0]
  adorned = read_room(sketch.replace("@", label))
  expect adorned.tables.map(found => (found.name, found.shape, found.surface))
    == [(plain.name, plain.shape, plain.surface)]
}

test "a dotted side between two tables isn't an ornament of a landmark on one" {
  room = read_room(`
    =============================
    :   (T1) [C]  :   (T2) [C]  :
    =============================
    `)
  expect room.tables.map(found => found.name) == ["T1", "T2"]
}

test "a flower in a table's label doesn't part its guests" with scenarios {
  sketch = `
       +----------+
    Al | Roses 🌹 | Bo
       +----------+
    `
  with_tool(() => expect_all_met(sketch, ["Al with Bo", "Al opposite Bo", "Bo at Roses"]))
}

test "a label's underline, stars and emoji don't change its table" with scenarios {
  input = `
              Ann
           .-------.
     Flo  /         \  Bob
         |   Roses   |
      Ed  \  -----  /  Cy
           '-------'
              Di



              Gus
           .-------.
     Jan  (**Pinks**)  Hal
           '-------'
              Ivy



              Kim
        +-------------+
        |   🌹🌹🌹    |
        |   Lilies    |
        |   ======    |
        +-------------+
              Lee
    `
  stdout = `
    Roses (round, 6 guests)
      Ann  faces south  beside Bob and Flo; opposite Di
      Bob  faces west   beside Ann and Cy; opposite Ed
      Cy   faces west   beside Bob and Di; opposite Flo
      Di   faces north  beside Cy and Ed; opposite Ann
      Ed   faces east   beside Di and Flo; opposite Bob
      Flo  faces east   beside Ed and Ann; opposite Cy

    Pinks (round, 4 guests)
      Gus  faces south  beside Hal and Jan; opposite Ivy
      Hal  faces west   beside Gus and Ivy; opposite Jan
      Ivy  faces north  beside Hal and Jan; opposite Gus
      Jan  faces east   beside Ivy and Gus; opposite Hal

    Lilies (long, 2 guests)
      Kim  faces south  opposite Lee
      Lee  faces north  opposite Kim

    `
  with_tool(() => {
    expect run_command("seats -", input: input) == CommandResult { stdout }
  })
}

test "a table with a ring of stars around its label still seats its guests" with scenarios {
  sketch = `
         +------------------+
         |                  |
         |   ************   |
    (Jo) |   *  Lilies  *   | "Bo"
         |   ************   |
         |                  |
         +------------------+
    `
  stdout = `
    Lilies (long, 2 guests)
      Bo  faces west  opposite Jo
      Jo  faces east  opposite Bo

    `
  with_tool(() => {
    expect run_command("seats -", input: sketch) == CommandResult { stdout }
  })
}
