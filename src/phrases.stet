// Tells a sketch's writing from its drawing.
import unicode
import ./asides { aside_at }
import ./geometry { Bounds, Point }
import ./glyphs { draws_line, enclosure_of, is_apostrophe, is_letter }
import ./grid { Grid }
import ./rims { is_corner, is_lone_side, is_table_side, slanted_steps }

// Words on one line with single spaces between them, or a landmark's name in square brackets.
pub data Phrase { text: Text, bounds: Bounds, is_landmark: Bool = false }

pub fn Phrase.start(self) -> Point { @bounds.top_left() }

pub fn Phrase.points(self) -> List<Point> { @bounds.top_row() }

// Two spellings of a name are the same name if they have the same key.
pub fn name_key(name: Str) -> Text {
  spaced = unicode.words(name).join(" ")
  unicode.name_key(unicode.split_where(spaced, glyph => is_apostrophe(glyph)).join("'"))
}

// Whether a landmark's name has a word for a way in.
pub fn is_entrance(name: Str) -> Bool {
  name_key(name).words().any(word => word is "entrance" | "door" | "doors")
}

// A label is the only writing in its outline, apart from landmarks. If there's more, some of it may
// be a guest, who mustn't vanish into the table's name.
pub fn find_label(writing: [Phrase]) -> Phrase? {
  match writing.filter(phrase => not phrase.is_landmark) {
    [] => writing.first()
    [label] => label
    else => none
  }
}

// Where a label is, less any asides with no words at its ends, as in "(*) Roses (*)".
pub fn without_signs(grid: Grid, label: Phrase) -> Bounds {
  if label.is_landmark { return label.bounds }
  var start = label.start()
  while aside_at(grid, start) is some(aside) and not aside.has_words {
    start = past_space(grid, grid.after(aside.close))
  }

  points = label.points()
  last_letter = points.find_last_where(at => is_letter(grid.glyph(at))) else panic("it has words")
  end = points[last_letter..].first_where(at => aside_at(grid, at) is not none)
  span(start, if end is some(sign) { sign.x - 1 } else { label.bounds.right })
}

// Where a phrase ends can depend on what's this far from it, and on any bracket or quote in its
// line.
pub const context_columns = 7
pub const context_rows = 1

// Returns the phrases in reading order. Any other mark in the grid is part of a drawing.
pub fn find_phrases(grid: Grid) -> List<Phrase> {
  var phrases = List<Phrase>()
  for y in 0..grid.height() {
    var x = 0
    while x < grid.width(y) {
      start = Point { x, y }
      if (landmark_at(grid, start) else words_at(grid, start)) is some(phrase) {
        x = phrase.bounds.right
        phrases.push(phrase)
      }

      x += 1
    }
  }

  phrases
}

fn landmark_at(grid: Grid, start: Point) -> Phrase? {
  if grid.glyph(start) != '[' { return none }
  right = try landmark_end(grid, start)
  text = grid.text(start.y, start.x, right)
  name = unicode.trim(text.trim_prefix("[").trim_suffix("]"))
  if not name.char_list().any(glyph => is_letter(glyph)) { return none }
  Phrase { text: name, bounds: span(start, right), is_landmark: true }
}

fn landmark_end(grid: Grid, open: Point) -> Int? {
  for x in open.x + 1..grid.width(open.y) {
    glyph = grid.glyph(Point { ..open, x })
    if glyph == ']' { return x }
    if glyph == '[' { return none }
  }

  none
}

fn words_at(grid: Grid, start: Point) -> Phrase? {
  end = if is_letter(grid.glyph(start)) {
    phrase_end(grid, start)
  } else {
    try end_from_mark(grid, start)
  }

  Phrase { text: grid.text(start.y, start.x, end.x - 1), bounds: span(start, end.x - 1) }
}

// The point after a phrase that begins with an aside, as in `"Big" Jim`, or with an apostrophe.
fn end_from_mark(grid: Grid, start: Point) -> Point? {
  kind = try enclosure_of(grid.glyph(start))
  is_single_quote = kind is :single_quotes
  if is_single_quote and draws_line(grid.glyph(start.shifted(-1, 0))) { return none }
  aside = aside_at(grid, start) else {
    is_in_word =
      is_single_quote and is_letter(grid.glyph(grid.after(start))) and not is_lone_side(grid, start)
    return if is_in_word { phrase_end(grid, grid.after(start)) } else { none }
  }

  // Marks that are around the whole of a name or a label aren't part of it.
  rest = grid.after(aside.close)
  end = phrase_end(grid, rest)
  has_more = List.filled_by(end.x - rest.x, dx => rest.shifted(dx, 0)).any(at => {
    is_letter(grid.glyph(at)) or (aside.has_words and aside_at(grid, at) is not none)
  })

  if has_more { end } else { none }
}

fn phrase_end(grid: Grid, start: Point) -> Point {
  var next = start
  while continuation(grid, next) is some(columns) { next = next.shifted(columns, 0) }
  next
}

// How many columns from `at` on belong to the phrase before it, or none if the phrase has ended.
fn continuation(grid: Grid, at: Point) -> Int? {
  glyph = grid.glyph(at)
  if is_letter(glyph) { return 1 }

  // These end "Jr." and "Chris'".
  if glyph is '.' | ',' or is_apostrophe(glyph) {
    return if is_corner(grid, at) { none } else { 1 }
  }

  start = past_space(grid, at)
  if is_letter(grid.glyph(start)) { return start.x - at.x }
  (try (aside_at(grid, start).map(aside => grid.after(aside.close)) else link_end(grid, start))).x
    - at.x
}

// Where the next word starts, if `mark` links it to the last one, as in "Jo-Ann" or "Ed + 1".
fn link_end(grid: Grid, mark: Point) -> Point? {
  word = past_space(grid, grid.after(mark))
  if not (is_letter(grid.glyph(word)) or aside_at(grid, word)?.has_words == true) { return none }
  touches_last = grid.glyph(mark.shifted(-1, 0)) != ' '
  touches_next = word == grid.after(mark)
  is_link = match grid.glyph(mark) {
    '/' | '+' => (touches_last and touches_next)
      or (grid.glyph(mark) == '+' and touches_next and grid.glyph(word).is_digit())
      or not is_table_side(grid, mark, slanted_steps)
    '_' | '·' | '・' | '\u{05f4}' => touches_last and touches_next
    ':' => touches_last
    '#' => not touches_last and touches_next and grid.glyph(word).is_digit()
    glyph if is_apostrophe(glyph) => touches_next
    glyph => unicode.category(glyph) is :dash_punctuation
  }

  if is_link { word } else { none }
}

// A wide space is one space, though it takes two columns.
fn past_space(grid: Grid, at: Point) -> Point {
  if grid.glyph(at) == ' ' { grid.after(at) } else { at }
}

fn span(start: Point, right: Int) -> Bounds {
  Bounds { left: start.x, top: start.y, right, bottom: start.y }
}
