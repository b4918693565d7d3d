// Tells a sketch's writing from its drawing.
import unicode
import ./geometry { Bounds, Point }
import ./grid { Grid }

// Words on one line with single spaces between them, or a landmark's name in square brackets.
pub data Phrase { text: Text, bounds: Bounds, is_landmark: Bool = false }

pub fn Phrase.start(self) -> Point { @bounds.top_left() }

pub fn Phrase.points(self) -> List<Point> { @bounds.top_row() }

// Two spellings of a name are the same name if they have the same key.
pub fn name_key(name: Str) -> Text {
  unicode.name_key(unicode.words(name).join(" ").replace("’", "'"))
}

// Returns the phrases in reading order. Any other mark in the grid is part of a drawing.
pub fn find_phrases(grid: Grid) -> List<Phrase> {
  var phrases = List<Phrase>()
  for y in 0..grid.height() {
    var x = 0
    while x < grid.width(y) {
      start = Point { x, y }
      if (landmark_at(grid, start) else words_at(grid, start)) is some(phrase) {
        x = phrase.bounds.right
        phrases.push(phrase)
      }

      x += 1
    }
  }

  phrases
}

fn landmark_at(grid: Grid, start: Point) -> Phrase? {
  if grid.glyph(start) != '[' { return none }
  right = try find_closing(grid, start, ']', glyph => glyph != '[')
  text = grid.text(start.y, start.x, right)
  name = unicode.trim(text.trim_prefix("[").trim_suffix("]"))
  if not name.char_list().any(glyph => is_letter(glyph)) { return none }
  Phrase { text: name, bounds: span(start, right), is_landmark: true }
}

fn words_at(grid: Grid, start: Point) -> Phrase? {
  if not is_letter(grid.glyph(start)) { return none }
  var next = start
  while continuation(grid, next) is some(columns) { next = next.shifted(columns, 0) }
  Phrase { text: grid.text(start.y, start.x, next.x - 1), bounds: span(start, next.x - 1) }
}

// How many columns from `at` on belong to the phrase before it, or none if the phrase has ended.
fn continuation(grid: Grid, at: Point) -> Int? {
  next = grid.glyph(at.shifted(1, 0))
  match grid.glyph(at) {
    glyph if is_letter(glyph) => 1
    '-' | '/' | '_' | '+' | '·' if is_letter(next) => 1
    // These end "Jr." and "Chris'", but before a line they're the corner of a round table.
    '.' | ',' | '\'' | '’' if next is not ('-' | '_' | '=' | '~' | '.' | '\'') => 1
    ':' if next == ' ' and is_letter(grid.glyph(at.shifted(2, 0))) => 1
    '(' => (try aside_end(grid, at)) - at.x + 1
    ' ' if is_letter(next) => 1
    ' ' if next is '-' | '–' and grid.glyph(at.shifted(2, 0)) == ' ' => {
      if is_letter(grid.glyph(at.shifted(3, 0))) { 3 } else { none }
    }
    ' ' if next is '+' | '#' and grid.glyph(at.shifted(2, 0)).is_digit() => 2
    ' ' => (try aside_end(grid, at.shifted(1, 0))) - at.x + 1
    else => none
  }
}

// The last column of an aside that starts at `open`, as in `Sam (cousin)` or `Rob "Bo" Lee`.
fn aside_end(grid: Grid, open: Point) -> Int? {
  closing: Char = match grid.glyph(open) {
    '(' => ')'
    '"' => '"'
    '“' => '”'
    else => return none
  }

  first = grid.glyph(open.shifted(1, 0))
  if not (is_letter(first) or first == '+') or is_table_side(grid, open) { return none }
  find_closing(grid, open, closing, glyph => {
    is_letter(glyph) or glyph is ' ' | '-' | '+' | '/' | '.' | ',' | '\'' | '’'
  })
}

// Whether a round table's top and bottom both start from the bracket at `open`.
fn is_table_side(grid: Grid, open: Point) -> Bool {
  [-1, 1].all(dy => {
    glyph = grid.glyph(open.shifted(1, dy))
    not glyph.is_space() and not is_letter(glyph) and glyph is not ('(' | ')')
  })
}

fn find_closing(grid: Grid, open: Point, closing: Char, may_enclose: fn(Char) -> Bool) -> Int? {
  for x in open.x + 1..grid.width(open.y) {
    glyph = grid.glyph(Point { x, y: open.y })
    if glyph == closing { return x }
    if not may_enclose(glyph) { return none }
  }

  none
}

// Nobody draws with "?" or "&", so they count as writing.
fn is_letter(glyph: Char) -> Bool {
  unicode.is_letter(glyph) or unicode.is_digit(glyph) or glyph is '?' | '&'
}

fn span(start: Point, right: Int) -> Bounds {
  Bounds { left: start.x, top: start.y, right, bottom: start.y }
}
