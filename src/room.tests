import unicode

fn tables_of(sketch: Str) -> Text {
  read_room(sketch).tables
    .map(each_table => "{each_table.name}: {each_table.shape.text}")
    .join("; ")
}

test "a curved outline is a round table" {
  expect tables_of(`
     .-.
    ( 1 )
     '-'
    `)
    == "Table 1: round"
  expect tables_of(`
     .-----------.
    ( Old friends )
     '-----------'
    `)
    == "Old friends: round"
  expect tables_of(`
      ___
     /   \
    |  A  |
     \___/
    `)
    == "A: round"
  expect tables_of(`
      ***
     *   *
    *  A  *
     *   *
      ***
    `)
    == "A: round"
  expect tables_of(`
    ╭───╮
    │ A │
    ╰───╯
    `)
    == "A: round"
}

test "square corners or long sides make a long table" {
  expect tables_of(`
    +---+
    | A |
    +---+
    `)
    == "A: long"
  expect tables_of(`
     ___
    | A |
    |___|
    `)
    == "A: long"
  expect tables_of(`
    ╭───────────╮
    │ A         │
    ╰───────────╯
    `)
    == "A: long"
  expect tables_of(`
     .----------------------.
    ( A                      )
     '----------------------'
    `)
    == "A: long"
}

test "brackets in its label don't make a table round" {
  expect tables_of(`
    +--------+
    | (Kids) |
    +--------+
    `)
    == "Kids: long"
}

test "a U can open any way" {
  down = `
    +---------+
    |    A    |
    | +-----+ |
    | |     | |
    +-+     +-+
    `
  expect tables_of(down) == "A: U-shaped"
  expect tables_of(down.lines().reversed().join("\n")) == "A: U-shaped"
  sideways = `
    +-----+
    | A   |
    | +---+
    | |
    | |
    | |
    | +---+
    |     |
    +-----+
    `
  expect tables_of(sideways) == "A: U-shaped"
}

test "edges are measured clockwise from the top left" {
  small = read_room(`
    +-+
    | |
    +-+
    `).tables[0]
  expect small.edges.values() == [0, 1, 2, 3, 5, 7, 9, 10, 11, 12, 14, 16]
  expect small.edges.keys()[3].side == :east and small.perimeter == 18
  expect small.name == "Table at line 1, column 1"
}

test "a guest who's typed inside a table doesn't vanish into its label" {
  stacked = read_room(`
    +-------+
    | Roses |
    | Nell  |
    +-------+
    `)
  expect stacked.names.map(name => name.text) == ["Roses", "Nell"]
  room = read_room(`
    +--------+
    | Al  Bo | Cy
    +--------+
    `)
  expect room.names.map(name => name.text) == ["Al", "Bo", "Cy"]
}

test "square brackets make a landmark, with or without an outline" {
  room = read_room(`
    +------+  +----------+
    | [DJ] |  | A [Cake] |  [Door]
    +------+  +----------+
    `)
  expect room.landmarks.map(landmark => landmark.name) == ["DJ", "Cake", "Door"]
  expect room.tables.size == 1 and room.names.is_empty()
}

test "no ornament around its label changes a table" {
  (top, sides, bottom) = each(
    ("+-+", "||", "+-+"),
    ("┌─┐", "││", "└─┘"),
    (" _ ", "||", "|_|"),
    ("###", "##", "###"),
    (".-.", "()", "'-'"),
  )

  ornament = each("*", "-", "=", "~", "!", ".", "<", "─", "♥", "🌹").repeat(each(1, 2, 3, 5))
  label = each("{ornament} Roses {ornament}", "{ornament}Roses")
  width = unicode.display_width(label) + 2
  frame = [top, bottom].map(line => {
    marks = line.char_list()
    "{marks[0]}{"{marks[1]}".repeat(width)}{marks[2]}"
  })

  sketch = "{frame[0]}\n{sides.char_list()[0]} @ {sides.char_list()[1]}\n{frame[1]}"
  plain = read_room(sketch.replace("@", "Roses".pad_end(width - 2))).tables[0]
  adorned = read_room(sketch.replace("@", label))
  expect adorned.tables.map(found => (found.name, found.shape, found.surface))
    == [(plain.name, plain.shape, plain.surface)]
}

test "tables that touch stay apart, whatever they're drawn with" {
  expect tables_of(
    each(
      "+---++---+\n| A || B |\n+---++---+",
      "+---++---+\n! A !! B !\n+---++---+",
      "----------\n| A || B |\n----------",
      "==========\n: A :: B :\n==========",
      "##########\n# A ## B #\n##########",
    )
  ) == "A: long; B: long"
}
