// Tests of shapes that share sides. The first draws any block of boxes, with a guest by each box.
import server/scenarios
import ./geometry { Bounds }
import ./main { expect_all_met, with_tool }
import ./neighbors { Neighbors, Relation }
import ./sketches { plan_of }

// What a box holds. "%" stands for its number.
table Content | text: Str  | is_table: Bool {
  nothing     | ""         | true
  label       | "T%"       | true
  in_brackets | "(T%)"     | true
  with_cake   | "(T%) [C]" | true
  landmark    | "[L%]"     | false
}

// The marks that the boxes are drawn with.
table Pen  | corner: Str | across: Str | down: Str {
  plain    | "+"         | "-"         | "|"
  unjoined | "-"         | "-"         | "|"
  dotted   | "="         | "="         | ":"
  stippled | "+"         | ":"         | "|"
  hashes   | "#"         | "#"         | "#"
  ruled    | "┼"         | "─"         | "│"
}

type Contents = List<Content> where 1 <= it.size <= 3

data Block { pen: Pen, upper: Contents, lower: Contents?, is_tall: Bool }

const box_width = 14

fn Block.rows(self) -> List<List<Content>> {
  if @lower is some(lower) { [@upper, lower] } else { [@upper] }
}

data DrawnBox { number: Int, content: Content, bounds: Bounds }

// The boxes in reading order.
fn Block.boxes(self) -> List<DrawnBox> {
  height = 2 + Int(@is_tall)
  var boxes = List<DrawnBox>()
  for row, contents in @rows() {
    for column, content in contents {
      (left, top) = (column * box_width, 1 + row * height)
      bounds = Bounds { left, top, right: left + box_width, bottom: top + height }
      boxes.push(DrawnBox { number: boxes.size, content, bounds })
    }
  }

  boxes
}

fn Block.sketch(self) -> Text {
  var page = List.filled(9, List<Text>.filled(4 * box_width, " "))
  for DrawnBox { number, content, bounds } in @boxes() {
    Bounds { left, top, right, bottom } = bounds
    for y in top..=bottom {
      for x in left..=right {
        page[y][x] = match (x == left or x == right, y == top or y == bottom) {
          (true, true) => @pen.corner
          (true, false) => @pen.down
          (false, true) => @pen.across
          (false, false) => " "
        }
      }
    }

    guest_line = if top == 1 { 0 } else { bottom + 1 }
    for (y, text) in [(top + 1, content.text), (guest_line, "G%")] {
      for dx, glyph in text.replace("%", "{number}").char_list() {
        page[y][left + 4 + dx] = "{glyph}"
      }
    }
  }

  page.map(line => line.join("")).join("\n")
}

test "boxes that share sides stand alone if two hold writing, and are otherwise one shape" (
  block: Block,
) {
  boxes = block.boxes()
  written = boxes.filter(box => box.content is not :nothing)
  seating = plan_of(block.sketch())
  found = seating.room.tables.map(each_table => each_table.bounds)
  if written.size < 2 {
    expect found.size == Int(written.all(box => box.content.is_table))
    return
  }

  tables = boxes.filter(box => box.content.is_table)
  expect found == tables.map(box => box.bounds)
  for box in written {
    if box.content.is_table {
      expect seating.room.tables[tables.find(box) else panic("a table")].name == "T{box.number}"
    } else {
      expect seating.room.landmarks.any(
        landmark => landmark.name == "L{box.number}" and landmark.bounds == box.bounds
      )
    }
  }

  // Each table has its own guest, who is nobody's companion.
  guests = seating.seats().filter(seat => seating.occupant(seat) is :guest)
  expect guests.map(seat => (seating.label(seat), found[seat.table_index]))
    == tables.map(box => ("G{box.number}", box.bounds))
  neighbors = Neighbors(seating)
  for index, one in guests {
    for other in guests[..index] {
      expect not Relation.all.any(relation => neighbors.are(relation, one, other))
    }
  }
}

test "a name that's across the joint of two tables is seated at neither" {
  seating = plan_of(`
       Annabel
    +-----+-----+
    |  1  |  2  |
    +-----+-----+
    `)
  expect seating.ambiguities.map(found => found.reason) == [:position(:between_tables(0, 1))]
}

test "labeled tables that are butted against a top table are each their own" with scenarios {
  sketch = `
               Mia     Ana     Ben
          +-----------------------------+
          |          Top table          |
          +-----+-----------------+-----+
          |     |                 |     |
          |  1  |                 |  2  |
      Ann |     | Bob          Cy |     | Di
       Ed |     | Flo         Gus |     | Hal
          +-----+                 +-----+
    `
  with_tool(() => expect_all_met(sketch, [
    "Bob not with Cy",
    "Bob back to back with Cy",
    "Ann apart from Di",
    "Mia at Top table",
    "Bob at Table 1",
    "Mia not beside Ann",
    "Ann opposite Bob",
  ]))
}

test "a dance floor doesn't join the tables on its two sides" with scenarios {
  sketch = `
          +-----+---------------+-----+
      Ann |     |               |     | Cy
          |  1  | [Dance floor] |  2  |
      Bob |     |               |     | Di
          +-----+---------------+-----+
    `
  with_tool(() => expect_all_met(sketch, [
    "Ann apart from Cy",
    "Ann not opposite Cy",
    "Ann beside Bob",
    "Di at Table 2",
    "Ann sees the dance floor",
  ]))
}

test "tables that are pushed together under one label are one" with scenarios {
  sketch = `
       Ann   Bob    Cy    Di
     +-----------+-----------+
     |  Family   |           |
     +-----------+-----------+
       Ed    Flo    Gus   Hal
    `
  with_tool(() => expect_all_met(sketch, ["Bob beside Cy", "Ann with Hal", "Di at Family"]))
}
