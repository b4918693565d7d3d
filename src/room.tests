import server/scenarios
import ./halls { each_hall }
import ./main { expect_all_met, with_tool }

fn tables_of(sketch: Str) -> Text {
  read_room(sketch).tables
    .map(each_table => "{each_table.name}: {each_table.shape.text}")
    .join("; ")
}

test "a curved outline is a round table" {
  expect tables_of(`
     .-.
    ( 1 )
     '-'
    `)
    == "Table 1: round"
  expect tables_of(`
     .-----------.
    ( Old friends )
     '-----------'
    `)
    == "Old friends: round"
  expect tables_of(`
      ___
     /   \
    |  A  |
     \___/
    `)
    == "A: round"
  expect tables_of(`
      ***
     *   *
    *  A  *
     *   *
      ***
    `)
    == "A: round"
  expect tables_of(`
    ╭───╮
    │ A │
    ╰───╯
    `)
    == "A: round"
}

test "square corners or long sides make a long table" {
  expect tables_of(`
    +---+
    | A |
    +---+
    `)
    == "A: long"
  expect tables_of(`
     ___
    | A |
    |___|
    `)
    == "A: long"
  expect tables_of(`
    ╭───────────╮
    │ A         │
    ╰───────────╯
    `)
    == "A: long"
  expect tables_of(`
     .----------------------.
    ( A                      )
     '----------------------'
    `)
    == "A: long"
}

test "brackets in its label don't make a table round" {
  expect tables_of(`
    +--------+
    | (Kids) |
    +--------+
    `)
    == "Kids: long"
}

test "a U can open any way" {
  down = `
    +---------+
    |    A    |
    | +-----+ |
    | |     | |
    +-+     +-+
    `
  expect tables_of(down) == "A: U-shaped"
  expect tables_of(down.lines().reversed().join("\n")) == "A: U-shaped"
  sideways = `
    +-----+
    | A   |
    | +---+
    | |
    | |
    | |
    | +---+
    |     |
    +-----+
    `
  expect tables_of(sideways) == "A: U-shaped"
}

test "edges are measured clockwise from the top left" {
  small = read_room(`
    +-+
    | |
    +-+
    `).tables[0]
  expect small.edges.values() == [0, 1, 2, 3, 5, 7, 9, 10, 11, 12, 14, 16]
  expect small.edges.keys()[3].side == :east and small.perimeter == 18
  expect small.name == "Table at line 1, column 1"
}

test "a guest who's typed inside a table doesn't vanish into its label" {
  stacked = read_room(`
    +-------+
    | Roses |
    | Nell  |
    +-------+
    `)
  expect stacked.names.map(name => name.text) == ["Roses", "Nell"]
  room = read_room(`
    +--------+
    | Al  Bo | Cy
    +--------+
    `)
  expect room.names.map(name => name.text) == ["Al", "Bo", "Cy"]
}

test "square brackets make a landmark, with or without an outline" {
  room = read_room(`
    +------+  +----------+
    | [DJ] |  | A [Cake] |  [Door]
    +------+  +----------+
    `)
  expect room.landmarks.map(landmark => landmark.name) == ["DJ", "Cake", "Door"]
  expect room.tables.size == 1 and room.names.is_empty()
}

test "tables that touch stay apart, whatever they're drawn with" {
  expect tables_of(
    each(
      "+---++---+\n| A || B |\n+---++---+",
      "+---++---+\n! A !! B !\n+---++---+",
      "----------\n| A || B |\n----------",
      "==========\n: A :: B :\n==========",
      "##########\n# A ## B #\n##########",
    )
  ) == "A: long; B: long"
}

fn frame(around: Bounds) -> List<Point> {
  rows = around.bottom - around.top
  west = List.filled_by(rows, dy => around.top_left().shifted(0, dy))
  around.top_row().flat_map(at => [at, at.shifted(0, rows)])
    + west.flat_map(at => [at, at.shifted(around.width(), 0)])
}

test "a hall's walls are just those that were drawn, whatever touches them or stands in it" (
  seed: u64,
  has_doorway: Bool,
  has_sideboard: Bool,
) {
  var hall = each_hall(seed)
  hall.landmarks = []
  tables = Bounds.enclosing(hall.tables.flat_map(drawn => drawn.rim.keys()))
  outer = Bounds { left: 0, top: 0, right: tables.right + 30, bottom: tables.bottom + 9 }
  hall.wall.extend(frame(outer).filter(at => not (has_doorway and at.y == 0 and 3 < at.x < 9)))
  var expected = Set.of(hall.wall)
  if has_sideboard {
    sideboard = frame(Bounds { left: 3, top: outer.bottom - 2, right: 9, bottom: outer.bottom })
    hall.wall.extend(sideboard)
    expected.retain(at => not sideboard.has(at))
  }

  hall.wall.push(Point { x: 2, y: 3 })  // This one is only a stray mark.
  room = read_room(hall.sketch())
  found = Set.of(room.obstacles.keys().filter(at => room.obstacles[at] is :wall))
  hall.show_if(found != expected)
  expect (expected.difference(found).size, found.difference(expected).size) == (0, 0)
}

test "a table's thick sides, its chairs and a line from a name to it aren't walls" {
  room = read_room(`
              [_][_][_]
            ++========++
          []||        ||
          []||   T    ||<------ Al
          []||        ||
          []||        ||
            ++========++
    `)
  expect room.open_lines.is_empty() and not room.obstacles.values().has(:wall)
}

test "a line crosses a wall of any slope just if its ends are on different sides" {
  (across, down) = each((1, 0), (0, 1), (1, 1), (1, -1), (2, 1), (1, -2), (3, -2))
  height_over = List.filled_by(25, y => List.filled_by(25, x => {
    ((x - 12) * down - (y - 12) * across).floor_div(max(across.abs(), down.abs()))
  }))

  lines = height_over.map(row => row.map(height => if height == 0 { "#" } else { " " }).join(""))
  room = read_room(lines.join("\n"))
  ends = List
    .filled_by(121, index => Point { x: 7 + index % 11, y: 7 + index / 11 })
    .filter(at => height_over[at.y][at.x].abs() >= 2)
  for start in ends {
    for end in ends {
      is_one_side = height_over[start.y][start.x].sign() == height_over[end.y][end.x].sign()
      expect room.is_clear(start, end, _ => true) == is_one_side
      expect room.has_floor_between(start, end) == is_one_side
    }
  }
}

test "a wall is still a wall when a table stands against it" with scenarios {
  sketch = `
    +-----+-------+----------+------------------+
    |     | Head  |          |                  |
    |     +-------+          |                  |
    |                        |                  |
    |    +---+               |         +---+    |
    |    | L | Al            |      Bo | R | Cy |
    |    +---+               |         +---+    |
    |                        |                  |
    +------    --------------+------    --------+
    `
  with_tool(() => expect_all_met(sketch, ["Al apart from Bo", "Cy not sees L"]))
}

test "a star after a name isn't a wall, even in a closed room" with scenarios {
  sketch = `
    +-------------------------+
    |                         |
    |  +---+          +---+   |
    |  | L | Jo*  Ray | R |   |
    |  +---+          +---+   |
    |                         |
    +-------------------------+
    `
  with_tool(() => expect_all_met(sketch, ["Jo back to back with Ray"]))
}
