// These tests build names from their parts and type them by tables. They know each guest because
// they typed it, and use none of the program's ways to tell writing from drawing.
import random { Rng }
import unicode
import ./halls { indent, typed_circle }
import ./sketches { plan_of, show }
import ./wish_list { read_wishes }

const pairs: List<Text> = [
  "()", "()", "()", "（）", "\"\"", "“”", "„“", "„”", "””", "«»", "»«", "「」", "''", "‘’",
]

const notes: List<Text> = [
  "Bo", "no nuts", "*veg", "🌱 vegan", "🌱", "+1", "#2", "-5", "...Bo", "[GF]", "veg!", "a|b",
  "O'Neil",
]

fn pick(edit rng: Rng, choices: [Text]) -> Text { choices[rng.below(choices.size)] }

fn enclosed(edit rng: Rng, note: Str, marks: Str) -> Text {
  padding = if rng.below(4) == 0 { " " } else { "" }
  "{marks.char_list()[0]}{padding}{note}{padding}{marks.char_list()[1]}"
}

// A name that has `word` in it, and an aside anywhere, or else a leading apostrophe or a wide
// space.
fn odd_name(edit rng: Rng, word: Str) -> Text {
  marks = pick(edit rng, pairs)
  note = match rng.below(8) {
    0 => "\"Bo\""
    1 => "Bo (jr)"
    else => pick(edit rng, notes)
  }

  aside = enclosed(edit rng, note, marks)
  space = if rng.below(6) == 0 { "\u{3000}" } else { " " }
  match rng.below(8) {
    0 => pick(edit rng, ["'", "‘", "’"]) + word
    1 => "{word}\u{3000}太郎"
    2 | 3 => "{aside}{space}{word}"
    4 => "{word}{space}{aside}{space}Lee"
    5 => "{aside} {word} (veg)"
    else => "{word}{space}{aside}"
  }
}

fn expect_seated_as_typed(sketch: Str, names: [Text], tables: [Text]) {
  seating = plan_of(sketch)
  found = seating.seats().map(seat => seating.label(seat))
  is_right = found.sorted() == names.sorted()
    and seating.room.tables.map(each_table => each_table.name) == tables
  if not is_right { show(sketch) }

  expect found.sorted() == names.sorted()
  expect is_right and seating.ambiguities == []
  expect read_wishes(seating, names.map(name => "{name} stays").join("\n")).size == names.size
}

fn odd_names(edit rng: Rng, count: Size) -> List<Text> {
  var names = List<Text>()
  for index in 0..count {
    names.push(odd_name(edit rng, "Guest{index}"[rng.below(5)..]))
  }

  names
}

test "in rows between a wall and two tables, each name gets one seat, as typed" (seed: u64) {
  var rng = random.stream(seed, each(0..10))
  names = odd_names(edit rng, 9)
  rows =
    names.chunks(3).map(row => "   " + row.join(pick(edit rng, ["  ", " \u{3000}", "    "]))).list()
  (edge, floor) = ("+{"-".repeat(140)}+", " ".repeat(139))
  lines: List<Text> = [
    "+{"=".repeat(140)}+",
    rows[0],
    edge,
    "|A{floor}|",
    edge,
    rows[1],
    rows[2],
    edge,
    "|B{floor}|",
    edge,
  ]

  // The wall has a door, or it would be a table that doesn't close.
  expect_seated_as_typed(lines.join("\n").replace("=+", "=[Door]====+"), names, ["A", "B"])
}

// Types a name at both sides of each line that has two, and a label on the middle line.
fn expect_seated_beside(edit rng: Rng, outline: [Text], label: Str) {
  names = odd_names(edit rng, 2 * outline.size)
  var lines = List<Text>(), typed = List<Text>()
  for y, line in outline {
    margin = 50 + indent(line.char_list())
    if line.trim().starts_with("+") {
      lines.push(" ".repeat(margin) + line.trim())
      continue
    }

    west = names[2 * y] + " ".repeat(rng.between(1, 2))
    east = " ".repeat(rng.between(1, 2)) + names[2 * y + 1]
    lines.push(" ".repeat(margin - unicode.display_width(west)) + west + line.trim() + east)
    typed.extend(names[2 * y..][..2])
  }

  expect_seated_as_typed(lines.join("\n"), typed, [label])
}

test "in columns at a table's sides, each name gets one seat, and the table keeps its marks" (
  seed: u64,
) {
  var rng = random.stream(seed, each(0..10))
  label = pick(edit rng, ["Roses", "Kin (all)", "(Old) pals"])
  padded = pick(edit rng, [label, " {label} ", "  {label}  ", "**{label}**"])
  (line, blank) = ("-".repeat(padded.size), " ".repeat(padded.size))
  outline: List<Text> = match rng.below(5) {
    0 => ["+{line}+", "|{blank}|", "|{padded}|", "|{blank}|", "+{line}+"]
    1 => [" .{line[2..]}.", "({padded})", " '{line[2..]}'"]
    2 => [" .{line[2..]}.", "({blank})", "({padded})", "({blank})", " \"{line[2..]}\""]
    3 => ["  {line[2..]}", " /{blank[2..]}\\", "({padded})", " \\{"_".repeat(line.size - 2)}/"]
    else => [".{line}.", "({padded})", "`{line}'"]
  }

  expect_seated_beside(edit rng, outline, label)
}

test "so it is at every style of circle" (seed: u64) {
  style = each(0..12)
  var rng = random.stream(seed, style)
  var lines = typed_circle(style, rng.below(6), rng.below(3))
  widest = lines.find_where(line => line[0] != ' ') else panic("a circle has a middle")
  lines[widest][3] = 'T'
  expect_seated_beside(edit rng, lines.map(line => line.map(glyph => "{glyph}").join("")), "T")
}
