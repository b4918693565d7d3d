// Tests of where a name ends, and of its punctuation. Asides are in asides.tests.
import server/scenarios { CommandResult, run_command }
import ./halls { typed_circle }
import ./main { with_tool }
import ./plan { Ambiguity, Plan, labels }
import ./sketches { plan_of }

pub fn phrases_in(sketch: Str) -> Text {
  phrases = find_phrases(Grid(sketch))
  phrases.map(phrase => if phrase.is_landmark { "<{phrase.text}>" } else { phrase.text }).join(";")
}

test phrases_in {
  ""                                         => ""
  "Aunt May  Bo\tCy"                         => "Aunt May;Bo;Cy"
  "Annabel\tBo"                              => "Annabel;Bo"
  "Al | Table #1 |Bo"                        => "Al;Table #1;Bo"
  "Mary-Jo O'Neil  Dr. J.R. Lee Jr.|"        => "Mary-Jo O'Neil;Dr. J.R. Lee Jr."
  "Al.---.Bo  Cy '---' Di"                   => "Al;Bo;Cy;Di"
  `Sam (cousin)  Rob "Bo" Lee  Al's +1`      => `Sam (cousin);Rob "Bo" Lee;Al's +1`
  "Al(veg)  Bo (+1)  Cy “Big C”"             => "Al(veg);Bo (+1);Cy “Big C”"
  "| 1: Kids |  | 2 - Work |"                => "1: Kids;2 - Work"
  "Al “Bo  Cy “Di”"                          => "Al;Bo;Cy “Di”"
  "Al (Bo | Cy)"                             => "Al (Bo | Cy)"
  "Al ( child ) Bo"                          => "Al ( child ) Bo"
  `(Al)  "Bo"  ( Cy )  'Di'  " Ed "  " Fi "` => "Al;Bo;Cy;Di';Ed;Fi"
  `"Al" (veg)  (Great) (Aunt) Jo  Cy - (veg)` => `"Al" (veg);(Great) (Aunt) Jo;Cy - (veg)`
  "'Iolani  Chris'  'Ana '---'Cy"            => "'Iolani;Chris';'Ana;Cy"
  `Al (_) Bo  Cy '***' Di  Ed "---" Fi`      => "Al;Bo;Cy;Di;Ed;Fi"
  "Al\u{3000}Bo\u{3000}\u{3000}Cy \u{3000}Di" => "Al\u{3000}Bo;Cy;Di"
  "Zoë  李明  प्रिया"                         => "Zoë;李明;प्रिया"
  "Al [ Dance floor ] [] [Bo"                => "Al;<Dance floor>;Bo"
}

test "a phrase knows its columns" {
  expect find_phrases(Grid("\n李  Al |"))[1].bounds
    == Bounds { left: 4, top: 1, right: 5, bottom: 1 }
}

test "case, spacing and the style of an apostrophe don't change a name, but accents do" {
  expect name_key(" ZOE\u{308}  O’Neil") == name_key("Zoë O'Neil")
  expect name_key("Zoe") != name_key("Zoë")
}

test "every style of apostrophe spells the same name" {
  key = name_key("O{each("’", "‘", "´", "`", "ʼ", "ʻ", "′")}Neil")
  expect key == name_key("O'Neil") and key != name_key("ONeil")
}

test "the marks in a column of names aren't a table's side" {
  names = ["Al", "Bo", "Cy"].map(name => name + each(" + 1", " / Di", "e-Jo", " (veg)"))
  expect phrases_in(names.join("\n")) == names.join(";")
}

// Each way to type a name by a table in a closed room, in place of the "@".
pub fn plan_with(name: Str) -> Plan {
  sketch = `
    +------------------------------------------------------------+
    |    1                                                       |
    |  +--------------------------+                              |
    |  |                          | 2                            |
    |  +--------------------------+                              |
    |    3                             .---.                     |
    |                                 (  T  ) 4                  |
    |                                  '---'                     |
    |                                5                           |
    +------------------------------------------------------------+
    `
  var typed = sketch.replace("{each(1..=5)}", "@")
  for other in 1..=5 { typed = typed.replace("{other}", " ") }
  plan = plan_of(typed.replace("@".pad_end(unicode.display_width(name)), name))
  expect plan.room.tables.map(found => found.shape) == [:long, :round]
  expect plan.room.names.map(found => found.text) == [name] and plan.chairs.size == 1
  plan
}

test "a name gets one seat, whichever dash is in it and however that's spaced" {
  dash = each("-", "‐", "‑", "‒", "–", "—", "־", "゠", "－")
  expect plan_with("Jo{each("", " ")}{dash}{each("", " ")}Ann").ambiguities == []
}

test "a name gets one seat, whichever apostrophe is in it" {
  name = each("O'Neil", "Chris' mom", "Jan van 't Hof", "Mo 'Bud' Lee")
  expect plan_with(name.replace("'", each("'", "’", "‘", "´", "`", "ʼ", "′"))).ambiguities == []
}

test "a name gets one seat with a dot, a note or a number in it" {
  name = each(
    "J.-P. Roy",
    "Jr.'s date",
    "Gal·la",
    "山田・太郎",
    "李明（素）",
    "Ann:veg",
    "Ann: veg",
    "Ed+1",
    "Ed +1",
    "Ed + 1",
  )
  expect plan_with(name).ambiguities == []
}

test "two names that are joined are reported, however that's spaced" {
  plan = plan_with("Al{each("", " ")}{each("/", "+", "&")}{each("", " ")}{each("Bo", `"Big" Bo`)}")
  expect plan.ambiguities == [Ambiguity { name: 0, reason: :several_guests }]
}

test "a circle's side never joins a name to its label" {
  var lines =
    typed_circle(each(0..12), 0, 0).map(line => "   " + line.map(glyph => "{glyph}").join(""))
  edit line = lines[each(0..lines.size)]
  sides = line.words().map(word => "{word}")
  [west, east] = sides else return
  label = "T".repeat(line.trim().size - west.size - east.size - 2)
  line = "{" ".repeat(line.size - line.trim_start().size - 3)}Al {west} {label} {east} Bo"
  plan = plan_of(lines.join("\n"))
  expect plan.room.tables.map(found => found.name) == [label] and labels(plan, 0) == "Bo Al"
}

test "punctuation in a name doesn't make a second guest" with scenarios {
  input = `
      Jo–Ann  Ka‘iulani  Sam (veg!)  Ed + 1
    +---------------------------------------+
    |                   T                   |
    +---------------------------------------+
    `
  stdout = `
    T (long, 4 guests)
      1.  Jo–Ann      faces south
      2.  Ka‘iulani   faces south
      3.  Sam (veg!)  faces south
      4.  Ed + 1      faces south

    `
  with_tool(() => {
    expect run_command("cards -", input: input) == CommandResult { stdout }
  })
}

test "a guest who's typed twice with different apostrophes doesn't get two seats" with scenarios {
  input = `
           +---+
    O'Neil | T | OʼNeil
           +---+
    `
  with_tool(() => {
    expect run_command("seats -", input: input).stdout.count("is in the sketch more than once") == 2
  })
}
