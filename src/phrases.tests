fn found(sketch: Str) -> Text {
  phrases = find_phrases(Grid(sketch))
  phrases.map(phrase => if phrase.is_landmark { "<{phrase.text}>" } else { phrase.text }).join(";")
}

test found {
  ""                                         => ""
  "Aunt May  Bo\tCy"                         => "Aunt May;Bo;Cy"
  "Annabel\tBo"                              => "Annabel;Bo"
  "Al | Table #1 |Bo"                        => "Al;Table #1;Bo"
  "Mary-Jo O'Neil  Dr. J.R. Lee Jr.|"        => "Mary-Jo O'Neil;Dr. J.R. Lee Jr."
  "Al.---.Bo  Cy '---' Di"                   => "Al;Bo;Cy;Di"
  `Sam (cousin)  Rob "Bo" Lee  Al's +1`      => `Sam (cousin);Rob "Bo" Lee;Al's +1`
  "Al(veg)  Bo (+1)  Cy “Big C”"             => "Al(veg);Bo (+1);Cy “Big C”"
  "| 1: Kids |  | 2 - Work |"                => "1: Kids;2 - Work"
  "Al “Bo  Cy “Di”"                          => "Al;Bo;Cy “Di”"
  "Al (Bo | Cy)"                             => "Al (Bo | Cy)"
  "Al ( child ) Bo"                          => "Al ( child ) Bo"
  `(Al)  "Bo"  ( Cy )  'Di'  " Ed "  " Fi "` => "Al;Bo;Cy;Di';Ed;Fi"
  `"Al" (veg)  (Great) (Aunt) Jo  Cy - (veg)` => `"Al" (veg);(Great) (Aunt) Jo;Cy - (veg)`
  "'Iolani  Chris'  'Ana '---'Cy"            => "'Iolani;Chris';'Ana;Cy"
  `Al (_) Bo  Cy '***' Di  Ed "---" Fi`      => "Al;Bo;Cy;Di;Ed;Fi"
  "Al\u{3000}Bo\u{3000}\u{3000}Cy \u{3000}Di" => "Al\u{3000}Bo;Cy;Di"
  "Zoë  李明  प्रिया"                         => "Zoë;李明;प्रिया"
  "Al [ Dance floor ] [] [Bo"                => "Al;<Dance floor>;Bo"
}

test "brackets between a table's top and bottom are its sides" {
  expect found("    .---.\nAl (Roses) Bo\n    '---'") == "Al;Roses;Bo"
  expect found("    .-----.\nAl ( Roses ) Bo\n    '-----'") == "Al;Roses;Bo"
  expect found("    _\nAl (1) Bo\n    -") == "Al;1;Bo"
  expect found("---------------\nAl ( Roses ) Bo\n    '-----'") == "Al;Roses;Bo"
  expect found("Al (veg)\nBo (veg)\nCy (veg)") == "Al (veg);Bo (veg);Cy (veg)"
}

test "an aside doesn't run on through a table, or take in its rim" {
  expect found("       +-----+\nAl (Bo | Cy) |\n       +-----+") == "Al;Bo;Cy"
  expect found("         .-.\n'Iolani ( 1 ) Chris'\n         '-'") == "'Iolani;1;Chris'"
  expect found("  (       )\nAl '--1--' Bo") == "Al;1;Bo"
  expect found(".   .\n'   'Al\n '-'") == "Al"
}

test "marks in the names above and below aren't a table's rim" {
  names = each(
    ["»veg!« Al", "Bo (+1)", `("Cy") Di`],
    ["「...Al」 Bo", `"+1" Cy`, "«...Di» Ed"],
    ["A-B", "(C) Di", "E-F"],
    ["Al (🌱)", "Bo (veg)", "Cy (🌱)"],
    [`"Big" Jim`, "'Iolani", "(Aunt) Jo"],
  )
  expect found(names.join("\n")) == names.join(";")
}

test "a phrase knows its columns" {
  expect find_phrases(Grid("\n李  Al |"))[1].bounds
    == Bounds { left: 4, top: 1, right: 5, bottom: 1 }
}

test "case, spacing and the style of an apostrophe don't change a name, but accents do" {
  expect name_key(" ZOE\u{308}  O’Neil") == name_key("Zoë O'Neil")
  expect name_key("Zoe") != name_key("Zoë")
}

test "every style of apostrophe spells the same name" {
  key = name_key("O{each("’", "‘", "´", "`", "ʼ", "ʻ", "′")}Neil")
  expect key == name_key("O'Neil") and key != name_key("ONeil")
}

test "the marks in a column of names aren't a table's side" {
  names = ["Al", "Bo", "Cy"].map(name => name + each(" + 1", " / Di", "e-Jo", " (veg)"))
  expect found(names.join("\n")) == names.join(";")
}
