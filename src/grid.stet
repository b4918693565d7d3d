// Lays text out in rows and columns, as a fixed-width font shows it.
import printf
import unicode
import ./geometry { Bounds, Point }

const tab_width = 8

// One column of a character, and where that character's bytes are in its line.
type Cell { glyph: Char, start: Size, end: Size }

// Rows keep their own lengths, so that one long line doesn't make the whole grid wide.
type Row { text: Text, cells: List<Cell> }

pub type Grid { rows: List<Row> }

pub fn Grid.new(text: Str) -> Grid { Grid { rows: text.lines().map(line => lay_out(line)) } }

fn lay_out(line: Str) -> Row {
  var cells = List<Cell>(), start = 0
  for character in unicode.graphemes(line) {
    first = character.char_list()[0]
    is_tab = first == '\t'
    width = if is_tab {
      tab_width - cells.size % tab_width
    } else {
      unicode.display_width(character)
    }

    glyph: Char = if first.is_space() and not is_tab { ' ' } else { first }
    cells.grow_by(width, Cell { glyph, start, end: start + character.size })
    start += character.size
  }

  Row { text: line, cells }
}

pub fn Grid.height(self) -> Size { @rows.size }

pub fn Grid.width(self, y: Int) -> Size { @rows[y].cells.size }

pub fn Grid.has(self, at: Point) -> Bool { 0 <= at.y < @height() and 0 <= at.x < @width(at.y) }

// Every point that was typed, blank or not, in reading order.
pub fn Grid.points(self) -> List<Point> {
  var points = List<Point>()
  for y, row in @rows {
    for x in 0..row.cells.size { points.push(Point { x, y }) }
  }

  points
}

// The page is blank beyond the text.
pub fn Grid.glyph(self, at: Point) -> Char {
  row = @rows.get(at.y) else return ' '
  row.cells.get(at.x)?.glyph else ' '
}

pub fn Grid.erase(edit self, at: Point) { @rows[at.y].cells[at.x].glyph = ' ' }

// Where the next character starts, which is further on if this one is wide.
pub fn Grid.after(self, at: Point) -> Point {
  var next = at.shifted(1, 0)
  while @has(next) and @rows[at.y].cells[next.x].start == @rows[at.y].cells[at.x].start {
    next = next.shifted(1, 0)
  }

  next
}

// What's in each column between two characters of a row.
pub fn Grid.glyphs_between(self, start: Point, end: Point) -> List<Char> {
  first = @after(start)
  List.filled_by(max(0, end.x - first.x), dx => @glyph(first.shifted(dx, 0)))
}

// The text in columns `left` to `right` of a row, made safe to print.
pub fn Grid.text(self, y: Int, left: Int, right: Int) -> Text {
  row = @rows[y]
  printf.replace_control_chars(row.text[row.cells[left].start..row.cells[right].end])
}

// A grid the size of `area`. Each of the area's points is copied from its `source`, or left blank.
pub fn Grid.collage(self, area: Bounds, source: fn(Point) -> Point?) -> Grid {
  var rows = List<Row>()
  for y in area.top..=area.bottom {
    var row = Row { text: "", cells: [] }, last: Point? = none
    for x in area.left..=area.right {
      from = source(Point { x, y })
      start = row.text.size
      if from is some(at) and @has(at) {
        cell = @rows[at.y].cells[at.x]
        if last is some(left)
            and @has(left)
            and left.y == at.y
            and @rows[at.y].cells[left.x] == cell {
          row.cells.push(row.cells[row.cells.size - 1])  // It's the rest of a wide character.
        } else {
          row.text.add(@rows[at.y].text[cell.start..cell.end])
          row.cells.push(Cell { ..cell, start, end: row.text.size })
        }
      } else {
        row.text.add(" ")
        row.cells.push(Cell { glyph: ' ', start, end: row.text.size })
      }

      last = from
    }

    rows.push(row)
  }

  Grid { rows }
}

test "characters take the columns that they do on a screen" {
  line = each("abcdefgh|", "ab\t|", "李明李明|", "Zoe\u{308}     |", "\u{feff}a\u{a0}      |")
  expect Grid(line).glyph(Point { x: 8, y: 0 }) == '|'
}
