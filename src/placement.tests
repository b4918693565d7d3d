import server/scenarios { CommandResult, run_command }
import ./geometry { compass_point }
import ./main { check_wishes, expect_all_met, with_tool }
import ./room { read_room }

// Each name with its table and the way that it faces, or else its doubt.
fn placed(sketch: Str) -> Text {
  hall = read_room(sketch)
  lettering = Set.of(hall.names.flat_map(name => name.points()))
  described = hall.names.map(name => match place(hall, name.bounds, at => lettering.has(at)) {
    :seated(spot) => "{name.text} {hall.tables[spot.table_index].name} {compass_point(spot.facing)}"
    :ambiguous(doubt, _) => "{name.text} {doubt}"
  })

  described.join(", ")
}

test "guests at a long table face their edge" {
  expect placed(`
        Al  Bartholomew
       +------+
    Cy |  T   | Di
       +------+
          Ed
    `)
    == "Al T south, Bartholomew T south, Cy T east, Di T west, Ed T north"
}

test "guests at a round table face its center" {
  expect placed(`
            Al
      Bo  .----.  Cy
         /      \
     Di |   T    | Ed
         \      /
      Fi  '----'  Gil
            Hy
    `)
    == "Al T south, Bo T southeast, Cy T southwest, Di T east, Ed T west, "
      + "Fi T northeast, Gil T northwest, Hy T north"
}

test "guests inside a U face away from its middle" {
  expect placed(`
       +----------------------+
       |          T           |
       |  +----------------+  |
       |  | Al    Bo       |  |
    Cy |  | Di          Ed |  | Fi
       +--+                +--+
    `)
    == "Al at_corner(0), Bo T north, Cy T east, Di T west, Ed T east, Fi T west"
}

test "a name between tables goes to the clearly nearer one" {
  expect placed(`
    +---+        +---+
    | L | Al     | R |
    |   |  Bo    |   |
    |   |  Cyd   |   |
    |   |   Di   |   |
    |   |    Ed  |   |
    |   | Fi  Jo |   |
    +---+        +---+
    `)
    == "Al L west, Bo L west, Cyd between_tables(0, 1), Di between_tables(0, 1), Ed R east, "
      + "Fi L west, Jo R east"
}

test "another table's corner is no rival to an edge" {
  expect placed(`
      Abe
    +---+ +---+
    | L | | R |
    +---+ +---+
    `)
    == "Abe L south"
}

test "a name that's off a corner, too far away or on the table isn't seated" {
  expect placed(`
          Al

    Bo
       +--------+           Cy
       | Di  Ed |            Fi
       +--------+
    `)
    == "Al no_table, Bo at_corner(0), Cy Table at line 4, column 4 west, Di on_table, "
      + "Ed on_table, Fi no_table"
}

test "names can be staggered, but not stacked" {
  expect placed(`
     Grandma   Al
      Rose   Bo  Cy
    +--------------+
    |      T       | Di  Ed
    +--------------+
    `)
    == "Grandma behind_name, Al T south, Rose T south, Bo T south, Cy T south, Di T west, Ed behind_name"
}

test "the guests of a table with a gap don't drift to the next table" {
  expect placed(`
    +--  --+        +---+
    |      | Al     | T | Bo
    +------+        +---+
    `)
    == "Al open_outline(Point \{ x: 2, y: 0 }), Bo T west"
}

test "a name is reported with the nearest of two open lines" {
  expect placed("====      Al ====") == "Al open_outline(Point \{ x: 13, y: 0 })"
}

// The table that a name is seated at, when it's typed that far into the gap marked with "@".
fn table_of(sketch: Str, gap: Int, indent: Int) -> Text? {
  hall = read_room(sketch.replace("@".pad_end(gap), (" ".repeat(indent) + "Al").pad_end(gap)))
  name = hall.names.first_where(found => found.text == "Al") else panic("it was typed")
  :seated(spot) = place(hall, name.bounds, _ => false) else return none
  hall.tables[spot.table_index].name
}

test "wherever a name is in an aisle, it's only seated at a table on its own side of the wall" {
  sketch = `
    +-------------------+----------+
    |                   |          |
    | +---+             | +---+    |
    | | L |@            | | R | Bo |
    | +---+             | +---+    |
    |  Di               |  Cy      |
    +-------------------+----------+
    `
  expect table_of(sketch, 13, each(0..=11)) == "L"
}

test "wherever a name is in an aisle, it isn't seated if a table with a centerpiece is nearer" {
  sketch = `
    +-------+
    | Label |            +---+
    |  +-+  |@           | R |
    |  | |  |            +---+
    |  +-+  |
    |       |
    +-------+
    `
  indent = each(0..=10)
  expected: Text? = if indent < 5 { none } else { "R" }
  expect table_of(sketch.replace("Label", each("Label", "     ")), 12, indent) == expected
}

test "a name across a U's ends sits at the one that it leans to by a column, or else at neither" {
  u = [
    "  +--+       +--+",
    "  |  |       |  |",
    "  |  +-------+  |",
    "  |             |",
    "  +-------------+",
  ]

  name = "x".repeat(each(9..=14))
  left = each(0..=9)
  lines = [" ".repeat(left) + name] + u.map(line => "{line}")
  hall = read_room((if each(false, true) { lines.reversed() } else { lines }).join("\n"))
  half_columns_right = 2 * left + name.size - 1 - 18
  match place(hall, hall.names[0].bounds, _ => false) {
    :seated(spot) => expect (spot.edge.x - 9).sign() == (half_columns_right / 2).sign()
    :ambiguous(_, _) => expect half_columns_right.abs() < 2
  }
}

test "nobody is seated through a wall" with scenarios {
  sketch = `
    +----------------+---------------+
    |                |               |
    |    +---+       | +---+         |
    | Al | L |     Bo| | R | Cy      |
    | Ed |   |       | |   | Di      |
    |    +---+       | +---+         |
    |                |               |
    +----------------+---------------+
    `
  with_tool(() => expect_all_met(sketch, ["Bo with Al", "Bo apart from Cy"]))
}

test "the guest of a table that's labeled in brackets isn't put at the next one" with scenarios {
  sketch = `
    +--------+          +---+
    | [Kids] | Bo       | R |
    |        |       Cy |   |
    +--------+          +---+
    `
  stdout = `
    Wishes (0 of 1 met)
      UNCLEAR  Bo with Cy  a name is ambiguous

    Ambiguous names
      Bo  line 2, column 12  is nearest to the landmark Kids: if that's a table, remove its brackets

    `
  with_tool(() => {
    expect check_wishes(sketch, "Bo with Cy") == CommandResult { exit_code: 1, stdout }
  })
}

test "the guest of a table with a drawn centerpiece isn't put at the next one" with scenarios {
  sketch = `
    +-----------------+
    |                 |         +---+
    |       +-+       | Bo      | R |
    |       | |       |      Cy |   |
    |       +-+       |         +---+
    |                 |
    +-----------------+
    `
  stdout = `
    Wishes (0 of 1 met)
      UNCLEAR  Bo with Cy  a name is ambiguous

    Ambiguous names
      Bo  line 3, column 21  is outside a shape that has another inside it, and so is read as a room

    `
  with_tool(() => {
    expect check_wishes(sketch, "Bo with Cy") == CommandResult { exit_code: 1, stdout }
  })
}

test "an ambiguous name is reported with its position and the reason" with scenarios {
  input = `
    Al         Great
               Aunt
       +---+  +------+    +---+
    Bo | L |  | X  Y | Cy | R | Di & Ed
       +---+  +------+    +---+
        Bo

    +--  --+
    |      | Fi                        Our wedding
    +------+
    `
  expected = `
    Ambiguous names
      Al           line 1, column 1   is at a corner of L, and could face two ways
      Great        line 1, column 12  has another name between it and the table
      Bo           line 4, column 1   is in the sketch more than once
      X            line 4, column 13  is inside a table, which should hold just a one-line label
      Y            line 4, column 16  is inside a table, which should hold just a one-line label
      Cy           line 4, column 20  could be at Table at line 3, column 11 or R
      Di & Ed      line 4, column 29  may be several guests: put just two spaces between names
      Bo           line 6, column 5   is in the sketch more than once
      Fi           line 9, column 10  is by an outline that doesn't close: see line 8, column 3
      Our wedding  line 9, column 36  isn't near a table: if it's no guest, put it in [brackets]

    `
  with_tool(() => {
    outcome = run_command("seats -", input: input)
    expect outcome.exit_code == 1
    expect outcome.stdout.last_bytes(expected.size) == expected
  })
}

test "a name across both ends of a U is reported with that reason" with scenarios {
  input = `
    +---------+
    |    U    |
    | +-----+ |
    | |     | |
    +-+     +-+
     Annabella
    `
  with_tool(() => {
    expect run_command("cards -", input: input).stdout.ends_with("could be at either end of U\n")
  })
}

test "the cards show the places that are held for ambiguous names" with scenarios {
  sketch = `
    Our wedding




         +---+    +---+
      Bo | 1 | Cy | 2 | Di & Ed
      Fi |   |    |   | Gus
         +---+    +---+
    `
  stdout = `
    Table 1 (long, 2 guests)
       -  (Cy?)  faces west
      1.  Fi     faces east
      2.  Bo     faces east

    Table 2 (long, 1 guest)
       -  (Di & Ed?)  faces west
      3.  Gus         faces west
       -  (Cy?)       faces east

    Ambiguous names
      Our wedding  line 1, column 1   isn't near a table: if it's no guest, put it in [brackets]
      Cy           line 7, column 12  could be at Table 1 or Table 2
      Di & Ed      line 7, column 21  may be several guests: put just two spaces between names

    `
  with_tool(() => {
    expect run_command("cards -", input: sketch) == CommandResult { exit_code: 1, stdout }
  })
}

test "a sketch whose only outline has a gap says where, and that it has no table" with scenarios {
  sketch = `
    +--  --+
    |      | Fi
    +------+
    `
  stdout = `
    Ambiguous names
      Fi  line 2, column 10  is by an outline that doesn't close: see line 1, column 3

    No tables were found. Draw each as a closed outline.

    `
  with_tool(() => {
    expect run_command("seats -", input: sketch) == CommandResult { exit_code: 1, stdout }
  })
}
