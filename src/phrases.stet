// Tells a sketch's writing from its drawing.
import unicode
import ./geometry { Bounds, Point }
import ./grid { Grid }

// Words on one line with single spaces between them, or a landmark's name in square brackets.
pub data Phrase { text: Text, bounds: Bounds, is_landmark: Bool = false }

pub fn Phrase.start(self) -> Point { @bounds.top_left() }

pub fn Phrase.points(self) -> List<Point> { @bounds.top_row() }

// Two spellings of a name are the same name if they have the same key.
pub fn name_key(name: Str) -> Text {
  spaced = unicode.words(name).join(" ")
  unicode.name_key(unicode.split_where(spaced, glyph => is_apostrophe(glyph)).join("'"))
}

// Whether a landmark's name has a word for a way in.
pub fn is_entrance(name: Str) -> Bool {
  name_key(name).words().any(word => word is "entrance" | "door" | "doors")
}

// Where a phrase ends can depend on what's this far from it.
pub const context_columns = 7
pub const context_rows = 1

// Returns the phrases in reading order. Any other mark in the grid is part of a drawing.
pub fn find_phrases(grid: Grid) -> List<Phrase> {
  var phrases = List<Phrase>()
  for y in 0..grid.height() {
    var x = 0
    while x < grid.width(y) {
      start = Point { x, y }
      if (landmark_at(grid, start) else words_at(grid, start)) is some(phrase) {
        x = phrase.bounds.right
        phrases.push(phrase)
      }

      x += 1
    }
  }

  phrases
}

fn landmark_at(grid: Grid, start: Point) -> Phrase? {
  if grid.glyph(start) != '[' { return none }
  right = try find_closing(grid, start, ']', glyph => glyph != '[')
  text = grid.text(start.y, start.x, right)
  name = unicode.trim(text.trim_prefix("[").trim_suffix("]"))
  if not name.char_list().any(glyph => is_letter(glyph)) { return none }
  Phrase { text: name, bounds: span(start, right), is_landmark: true }
}

fn words_at(grid: Grid, start: Point) -> Phrase? {
  if not is_letter(grid.glyph(start)) { return none }
  var next = start
  while continuation(grid, next) is some(columns) { next = next.shifted(columns, 0) }
  Phrase { text: grid.text(start.y, start.x, next.x - 1), bounds: span(start, next.x - 1) }
}

// How many columns from `at` on belong to the phrase before it, or none if the phrase has ended.
fn continuation(grid: Grid, at: Point) -> Int? {
  glyph = grid.glyph(at)
  if is_letter(glyph) { return 1 }

  // These end "Jr." and "Chris'", but before a line they're the corner of a round table.
  if glyph is '.' | ',' or is_apostrophe(glyph) {
    is_corner = grid.glyph(at.shifted(1, 0)) is '-' | '_' | '=' | '~' | '.' | '\''
      and not is_letter(grid.glyph(at.shifted(2, 0)))
    return if is_corner { none } else { 1 }
  }

  start = past_space(grid, at)
  if is_letter(grid.glyph(start)) { return 1 }
  (try (aside_end(grid, start) else link_end(grid, start))).x - at.x
}

// Where the next word starts, if `mark` links it to the last one, as in "Jo-Ann" or "Ed + 1".
fn link_end(grid: Grid, mark: Point) -> Point? {
  word = past_space(grid, grid.after(mark))
  if not is_letter(grid.glyph(word)) { return none }
  touches_last = grid.glyph(mark.shifted(-1, 0)) != ' '
  touches_next = word == grid.after(mark)
  is_link = match grid.glyph(mark) {
    '/' | '+' => (touches_last and touches_next)
      or (grid.glyph(mark) == '+' and touches_next and grid.glyph(word).is_digit())
      or not is_table_side(grid, mark, [-2, -1, 0, 1, 2])
    '_' | '·' | '・' | '\u{05f4}' => touches_last and touches_next
    ':' => touches_last
    '#' => not touches_last and touches_next and grid.glyph(word).is_digit()
    glyph if is_apostrophe(glyph) => touches_next
    glyph => unicode.category(glyph) is :dash_punctuation
  }

  if is_link { word } else { none }
}

// The point after an aside that starts at `open`, as in `Sam (cousin)` or `Rob "Bo" Lee`.
fn aside_end(grid: Grid, open: Point) -> Point? {
  opening = grid.glyph(open)
  closing: Char = match opening {
    '(' => ')'
    '（' => '）'
    '"' => '"'
    '“' => '”'
    '„' => '“'
    '«' => '»'
    else => return none
  }

  inside = grid.after(open)
  first = grid.glyph(inside)
  if not (is_letter(first) or first == '+') { return none }
  is_by_aside = [-1, 1].any(dy => grid.glyph(open.shifted(1, dy)) is '(' | ')' | '（' | '）')
  if is_table_side(grid, open, [1]) and not is_by_aside { return none }
  x = try find_closing(grid, inside, closing, glyph => {
    glyph != opening and glyph is not ('|' | '\\' | '(' | '[' | '\t' | '\u{2500}'..='\u{259f}')
  })

  grid.after(Point { ..open, x })
}

// Whether an outline goes on both above and below a mark, from one of these columns to its right.
// A line that runs past the mark doesn't count, since a name may lie between a wall and a table.
fn is_table_side(grid: Grid, mark: Point, columns: [Int]) -> Bool {
  [-1, 1].all(dy => {
    columns.any(dx => could_be_stroke(grid, mark.shifted(dx, dy)))
      and not [-3, -2, -1, 0, 1, 2, 3].all(dx => could_be_stroke(grid, mark.shifted(dx, dy)))
  })
}

// A mark with words close on both its sides is likelier to be part of a name.
fn could_be_stroke(grid: Grid, at: Point) -> Bool {
  is_in_name = [-1, 1].all(way => [1, 2].any(dx => is_letter(grid.glyph(at.shifted(way * dx, 0)))))
  not (grid.glyph(at).is_space() or is_letter(grid.glyph(at)) or is_in_name)
}

fn past_space(grid: Grid, at: Point) -> Point { at.shifted(Int(grid.glyph(at) == ' '), 0) }

fn find_closing(grid: Grid, open: Point, closing: Char, may_enclose: fn(Char) -> Bool) -> Int? {
  for x in open.x + 1..grid.width(open.y) {
    glyph = grid.glyph(Point { x, y: open.y })
    if glyph == closing { return x }
    if not may_enclose(glyph) { return none }
  }

  none
}

// Nobody draws with "?" or "&", so they count as writing.
fn is_letter(glyph: Char) -> Bool {
  unicode.is_letter(glyph) or unicode.is_digit(glyph) or glyph is '?' | '&'
}

fn is_apostrophe(glyph: Char) -> Bool {
  glyph is '\'' | '’' | '‘' | '´' | '`' | 'ʼ' | 'ʻ' | '′' | '׳'
}

fn span(start: Point, right: Int) -> Bounds {
  Bounds { left: start.x, top: start.y, right, bottom: start.y }
}
