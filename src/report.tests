// These tests draw whole rooms from a description, so they know the right answers without any of
// the program's geometry.
import ./sketches { plan_of }

pub type Count = Int where 1 <= it <= 4
pub type Furniture = round | long(Count) | u_shaped(Count)
pub type Furnishings = List<Furniture> where 1 <= it.size <= 4

// In the lines, "@" stands for the table's letter. It's followed by a letter for the chair, and
// those are alphabetical in walking order. Pairs are of chair numbers.
data Model {
  lines: List<Text>,
  chair_count: Int,
  beside: List<(Int, Int)> = [],
  opposite: List<(Int, Int)> = [],
}

fn letter(alphabet: Str, index: Int) -> Text { alphabet[index..index + 1] }

fn chair(number: Int) -> Text { "@" + letter("abcdefghijklmnop", number) }

fn at_table(table_index: Int, text: Str) -> Text { text.replace("@", letter("KLMN", table_index)) }

fn model(furniture: Furniture) -> Model {
  match furniture {
    :round => Model {
      lines: `
               @a
             .----.
         @f /      \ @b
           |        |
         @e \      / @c
             '----'
               @d
        `.lines()
        .map(line => "{line}"),
      chair_count: 6,
      beside: [(0, 1), (1, 2), (2, 3), (3, 4), (4, 5), (0, 5)],
      opposite: [(0, 3), (1, 4), (2, 5)],
    }
    :long(rows) => {
      var lines: List<Text> = ["", "   +---+"]
      for row in 0..rows { lines.push("{chair(2 * rows - 1 - row)} |   | {chair(row)}") }
      lines.push("   +---+")
      banquet(lines, rows, arms: 1)
    }
    :u_shaped(rows) => {
      var lines: List<Text> = [
        "   +----------------+",
        "   |                |",
        "   |  +----------+  |",
        "   |  |          |  |",
      ]
      for row in 0..rows {
        left = "{chair(4 * rows - 1 - row)} |  | {chair(2 * rows + row)}"
        lines.push("{left}    {chair(2 * rows - 1 - row)} |  | {chair(row)}")
      }

      lines.push("   +--+          +--+")
      banquet(lines, rows, arms: 2)
    }
  }
}

// The walk goes down one side of each arm, and up the other.
fn banquet(lines: [Text], rows: Int, arms: Int = 1) -> Model {
  var drawn = Model { lines, chair_count: 2 * arms * rows }
  for number in 0..drawn.chair_count {
    row = number % rows
    if row > 0 { drawn.beside.push((number - 1, number)) }
    if number / rows % 2 == 0 { drawn.opposite.push((number, number + 2 * (rows - row) - 1)) }
  }

  drawn
}

// Sets the tables side by side, as close as their names allow.
pub fn draw_room(furnishings: [Furniture]) -> Text {
  var page = List<Text>.filled(9, "")
  for table_index, furniture in furnishings {
    left = 2 + (page.map(line => line.size).max() else 0)
    for y, line in model(furniture).lines {
      page[y] = page[y].pad_end(left) + at_table(table_index, line)
    }
  }

  page.join("\n")
}

test "a drawn room is read back as it was described" (furnishings: Furnishings) {
  seating = plan_of(draw_room(furnishings))
  neighbors = Neighbors(seating)
  expect seating.ambiguities.is_empty() and seating.room.tables.size == furnishings.size
  by_name = Map.of(seating.seats(), seat => (seating.label(seat), seat))
  printed_cards = cards(seating).text.words().filter(word => by_name.has(word)).join(" ")
  expect printed_cards.words().count() == furnishings.sum(furniture => model(furniture).chair_count)
  for table_index, furniture in furnishings {
    expected = model(furniture)
    names = List.filled_by(expected.chair_count, number => at_table(table_index, chair(number)))
    expect printed_cards.contains(names.join(" "))
    for number, name in names {
      for other_name, other in by_name {
        pair = names.find(other_name).map(found => (min(number, found), max(number, found)))
        expect neighbors.are(:companions, by_name[name], other) == (pair is not none)
        expect neighbors.are(:beside, by_name[name], other)
          == expected.beside.any(known => known == pair)
        expect neighbors.are(:opposite, by_name[name], other)
          == expected.opposite.any(known => known == pair)
      }
    }
  }
}

const example: [u8] = embed "../examples/reception.txt"

table Slip   | text: Str {
  deleted    | ""
  blank      | " "
  line_break | "\n"
  tab        | "\t"
  bar        | "|"
  dash       | "-"
  bracket    | "("
  wide       | "李"
  escape     | "\u{1b}"
}

test "however the drawing is damaged, each guest gets one seat or is reported" (
  slips: List<(u16, Slip)>,
) {
  original = example.utf8_lossy()
  var characters = original.char_list().map(character => "{character}")
  for (position, slip) in slips {
    index = Int(position) * 37 % characters.size
    if not original[index].is_letter() and original[index] is not ('[' | ']') {
      characters[index] = slip.text
    }
  }

  seating = plan_of(characters.join(""))
  expect not seats(seating).text.contains("\u{1b}")
  seated = seating.seats()
    .filter(seat => seating.occupant(seat) is :guest)
    .map(seat => seating.label(seat))
  reported = seating.ambiguities.map(ambiguity => seating.room.names[ambiguity.name].text)

  // A name that ends up alone inside a table can't be told from a label. One that shares a table
  // with its real label doesn't count.
  as_labels = seating.room.tables
    .map(each_table => each_table.name)
    .filter(text => not ["Head", "Roses", "Lilies", "Friends"].any(label => text.contains(label)))
  for name in "Mia Ana Ben Leo Grandma Omar Nell Carl Dee Tess Hugo Ivy Kim Lars Noor Uma Vic".words() {
    expect (seated + reported + as_labels).count(text => text.contains(name)) == 1
  }
}
