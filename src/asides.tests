// Tests of names with asides. The first few build names from their parts and type them by tables.
// They know each guest because they typed it, and use none of the program's ways to tell writing
// from drawing.
import random { Rng }
import unicode
import server/scenarios { CommandResult, run_command }
import ./halls { indent, typed_circle }
import ./main { check_wishes, expect_all_met, with_tool }
import ./phrases { phrases_in, plan_with }
import ./sketches { plan_of, show }
import ./wish_list { read_wishes }

const pairs: List<Text> = [
  "()", "()", "()", "（）", "\"\"", "“”", "„“", "„”", "””", "«»", "»«", "「」", "''", "‘’",
]

const notes: List<Text> = [
  "Bo", "no nuts", "*veg", "🌱 vegan", "🌱", "+1", "#2", "-5", "...Bo", "[GF]", "veg!", "a|b",
  "O'Neil",
]

fn pick(edit rng: Rng, choices: [Text]) -> Text { choices[rng.below(choices.size)] }

fn enclosed(edit rng: Rng, note: Str, marks: Str) -> Text {
  padding = if rng.below(4) == 0 { " " } else { "" }
  "{marks.char_list()[0]}{padding}{note}{padding}{marks.char_list()[1]}"
}

// A name that has `word` in it, and an aside anywhere, or else a leading apostrophe or a wide
// space.
fn odd_name(edit rng: Rng, word: Str) -> Text {
  marks = pick(edit rng, pairs)
  note = match rng.below(8) {
    0 => "\"Bo\""
    1 => "Bo (jr)"
    else => pick(edit rng, notes)
  }

  aside = enclosed(edit rng, note, marks)
  space = if rng.below(6) == 0 { "\u{3000}" } else { " " }
  match rng.below(8) {
    0 => pick(edit rng, ["'", "‘", "’"]) + word
    1 => "{word}\u{3000}太郎"
    2 | 3 => "{aside}{space}{word}"
    4 => "{word}{space}{aside}{space}Lee"
    5 => "{aside} {word} (veg)"
    else => "{word}{space}{aside}"
  }
}

fn expect_seated_as_typed(sketch: Str, names: [Text], tables: [Text]) {
  seating = plan_of(sketch)
  found = seating.seats().map(seat => seating.label(seat))
  is_right = found.sorted() == names.sorted()
    and seating.room.tables.map(each_table => each_table.name) == tables
  if not is_right { show(sketch) }

  expect found.sorted() == names.sorted()
  expect is_right and seating.ambiguities == []
  expect read_wishes(seating, names.map(name => "{name} stays").join("\n")).size == names.size
}

fn odd_names(edit rng: Rng, count: Size) -> List<Text> {
  var names = List<Text>()
  for index in 0..count {
    names.push(odd_name(edit rng, "Guest{index}"[rng.below(5)..]))
  }

  names
}

test "in rows between a wall and two tables, each name gets one seat, as typed" (seed: u64) {
  var rng = random.stream(seed, each(0..10))
  names = odd_names(edit rng, 9)
  rows =
    names.chunks(3).map(row => "   " + row.join(pick(edit rng, ["  ", " \u{3000}", "    "]))).list()
  (edge, floor) = ("+{"-".repeat(140)}+", " ".repeat(139))
  lines: List<Text> = [
    "+{"=".repeat(140)}+",
    rows[0],
    edge,
    "|A{floor}|",
    edge,
    rows[1],
    rows[2],
    edge,
    "|B{floor}|",
    edge,
  ]

  // The wall has a door, or it would be a table that doesn't close.
  expect_seated_as_typed(lines.join("\n").replace("=+", "=[Door]====+"), names, ["A", "B"])
}

// Types a name at both sides of each line that has two, and a label on the middle line.
fn expect_seated_beside(edit rng: Rng, outline: [Text], label: Str) {
  names = odd_names(edit rng, 2 * outline.size)
  var lines = List<Text>(), typed = List<Text>()
  for y, line in outline {
    margin = 50 + indent(line.char_list())
    if line.trim().starts_with("+") {
      lines.push(" ".repeat(margin) + line.trim())
      continue
    }

    west = names[2 * y] + " ".repeat(rng.between(1, 2))
    east = " ".repeat(rng.between(1, 2)) + names[2 * y + 1]
    lines.push(" ".repeat(margin - unicode.display_width(west)) + west + line.trim() + east)
    typed.extend(names[2 * y..][..2])
  }

  expect_seated_as_typed(lines.join("\n"), typed, [label])
}

test "in columns at a table's sides, each name gets one seat, and the table keeps its marks" (
  seed: u64,
) {
  var rng = random.stream(seed, each(0..10))
  label = pick(edit rng, ["Roses", "Kin (all)", "(Old) pals"])
  padded = pick(edit rng, [label, " {label} ", "  {label}  ", "**{label}**"])
  (line, blank) = ("-".repeat(padded.size), " ".repeat(padded.size))
  outline: List<Text> = match rng.below(5) {
    0 => ["+{line}+", "|{blank}|", "|{padded}|", "|{blank}|", "+{line}+"]
    1 => [" .{line[2..]}.", "({padded})", " '{line[2..]}'"]
    2 => [" .{line[2..]}.", "({blank})", "({padded})", "({blank})", " \"{line[2..]}\""]
    3 => ["  {line[2..]}", " /{blank[2..]}\\", "({padded})", " \\{"_".repeat(line.size - 2)}/"]
    else => [".{line}.", "({padded})", "`{line}'"]
  }

  expect_seated_beside(edit rng, outline, label)
}

test "at every style of circle, each name gets one seat, and the table keeps its marks" (
  seed: u64,
) {
  style = each(0..12)
  var rng = random.stream(seed, style)
  var lines = typed_circle(style, rng.below(6), rng.below(3))
  widest = lines.find_where(line => line[0] != ' ') else panic("a circle has a middle")
  lines[widest][3] = 'T'
  expect_seated_beside(edit rng, lines.map(line => line.map(glyph => "{glyph}").join("")), "T")
}

test "a name gets one seat, whatever its aside holds" {
  (open, close) = each(("(", ")"), ("\"", "\""), ("“", "”"), ("„", "“"), ("«", "»"), ("（", "）"))
  aside = each("veg", "veg!", "age: 5", "veg; GF", "no #1", "GF*", "veg 🌱", "+1", "+guest")
  expect plan_with("Sam {open}{aside}{close}").ambiguities == []
}

test "brackets between a table's top and bottom are its sides" {
  expect phrases_in("    .---.\nAl (Roses) Bo\n    '---'") == "Al;Roses;Bo"
  expect phrases_in("    .-----.\nAl ( Roses ) Bo\n    '-----'") == "Al;Roses;Bo"
  expect phrases_in("    _\nAl (1) Bo\n    -") == "Al;1;Bo"
  expect phrases_in("---------------\nAl ( Roses ) Bo\n    '-----'") == "Al;Roses;Bo"
  expect phrases_in("Al (veg)\nBo (veg)\nCy (veg)") == "Al (veg);Bo (veg);Cy (veg)"
}

test "an aside doesn't run on through a table, or take in its rim" {
  expect phrases_in("       +-----+\nAl (Bo | Cy) |\n       +-----+") == "Al;Bo;Cy"
  expect phrases_in("         .-.\n'Iolani ( 1 ) Chris'\n         '-'") == "'Iolani;1;Chris'"
  expect phrases_in("  (       )\nAl '--1--' Bo") == "Al;1;Bo"
  expect phrases_in(".   .\n'   'Al\n '-'") == "Al"
}

test "marks in the names above and below aren't a table's rim" {
  names = each(
    ["»veg!« Al", "Bo (+1)", `("Cy") Di`],
    ["「...Al」 Bo", `"+1" Cy`, "«...Di» Ed"],
    ["A-B", "(C) Di", "E-F"],
    ["Al (🌱)", "Bo (veg)", "Cy (🌱)"],
    [`"Big" Jim`, "'Iolani", "(Aunt) Jo"],
  )
  expect phrases_in(names.join("\n")) == names.join(";")
}

test "an aside between a wall and a table isn't another table" with scenarios {
  sketch = `
    +--------------------------------+
    |     Al (veg)  Bo               |
    |  +---------------+     +---+   |
    |  |               |     | R |   |
    |  +---------------+     +---+   |
    |                                |
    +--------------------------------+
    `
  with_tool(() => expect_all_met(sketch, ["Al (veg) beside Bo"]))
}

test "a name that begins with an aside or an apostrophe gets one card, as typed" with scenarios {
  input = `
       Ann   "Big" Jim   (Aunt) Jo   'Iolani   “Doc” Lee
     +---------------------------------------------------+
     |                         1                         |
     +---------------------------------------------------+
    `
  stdout = `
    Table 1 (long, 5 guests)
      1.  Ann        faces south
      2.  "Big" Jim  faces south
      3.  (Aunt) Jo  faces south
      4.  'Iolani    faces south
      5.  “Doc” Lee  faces south

    `
  with_tool(() => {
    expect run_command("cards -", input: input) == CommandResult { stdout }
  })
}

test "a wish can name a guest with an aside, and a circle keeps its brackets" with scenarios {
  sketch = `
                 Ann
               .-----.
    (Aunt) Jo ( Roses ) "Big" Jim
               '-----'
                 Flo
    `
  wishes = `
    (Aunt) Jo opposite "Big" Jim
    "Big" Jim and Flo at Roses
    Ann beside "Big" Jim
    `
  stdout = `
    Wishes (4 of 4 met)
      met  (Aunt) Jo opposite "Big" Jim
      met  "Big" Jim at Roses
      met  Flo at Roses
      met  Ann beside "Big" Jim

    `
  with_tool(() => {
    expect check_wishes(sketch, wishes) == CommandResult { stdout }
  })
}

// Each "␣" stands for a wide space.
test "a name gets one card whatever its aside opens with, or with a wide space" with scenarios {
  input = `
       Robert ("Bob") Smith   Jo (🌱 vegan)   Al ( child )
     +-----------------------------------------------------+
     |                          1                          |
     +-----------------------------------------------------+
       Jan „Bo” Nowak   山田␣太郎␣␣Di (*veg)
    `
  stdout = `
    Table 1 (long, 6 guests)
      1.  Robert ("Bob") Smith  faces south
      2.  Jo (🌱 vegan)         faces south
      3.  Al ( child )          faces south
      4.  Di (*veg)             faces north
      5.  山田␣太郎            faces north
      6.  Jan „Bo” Nowak        faces north

    `
  with_tool(() => {
    expect run_command("cards -", input: input.replace("␣", "\u{3000}"))
      == CommandResult { stdout: stdout.replace("␣", "\u{3000}") }
  })
}
