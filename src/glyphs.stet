// What one character can be in a sketch, going by that character alone.
import unicode

// Nobody draws with "?" or "&", so they count as writing.
pub fn is_letter(glyph: Char) -> Bool {
  unicode.is_letter(glyph) or unicode.is_digit(glyph) or glyph is '?' | '&'
}

// Anything else that's typed. It may turn out to be a name's punctuation or part of a drawing.
pub fn is_symbol(glyph: Char) -> Bool { not (glyph.is_space() or is_letter(glyph)) }

pub fn is_apostrophe(glyph: Char) -> Bool {
  glyph is '\'' | '’' | '‘' | '´' | '`' | 'ʼ' | 'ʻ' | '′' | '׳'
}

// Languages pair their quotes in many ways, so any quote closes another of its kind.
pub type Enclosure = brackets | double_quotes | single_quotes

pub fn enclosure_of(glyph: Char) -> Enclosure? {
  match glyph {
    '(' | ')' | '（' | '）' => :brackets
    '"' | '\u{ff02}' | '“' | '”' | '„' | '«' | '»' | '‹' | '›' | '「' | '」' | '『' | '』' =>
      :double_quotes
    _ if is_apostrophe(glyph) or glyph == '‚' => :single_quotes
    else => none
  }
}

// The lists of line marks below are built on these two.
fn is_keyboard_dash(glyph: Char) -> Bool { glyph is '-' | '_' | '=' | '~' }

// Unicode's box-drawing characters, and the blocks that follow them.
pub fn is_box_drawing(glyph: Char) -> Bool { glyph is '─'..='▟' }

// The widest list: all that a table's top or bottom is likely to be drawn with.
pub fn draws_line(glyph: Char) -> Bool {
  draws_keyboard_line(glyph) or glyph is '‾' | '¯' or is_box_drawing(glyph)
}

// The marks that follow a circle's corner, as in ".---." or "'...'". Box-drawing characters are
// left out, or the dot of "Jr.│" would be taken for a corner.
pub fn draws_keyboard_line(glyph: Char) -> Bool { is_keyboard_dash(glyph) or glyph is '.' | '\'' }

// The marks that never draw a side. Dots and quotes are left out, since a dotted outline has them
// all around, and so are the box-drawing characters that turn or stand upright.
fn only_runs_across(glyph: Char) -> Bool { is_keyboard_dash(glyph) or glyph is '─' | '━' | '═' }

// The marks that never draw a top or a bottom.
pub fn is_bar(glyph: Char) -> Bool {
  glyph is '|' | '¦' | '│' | '┃' | '║' | '┆' | '┇' | '┊' | '┋' | '╎' | '╏'
}

// These marks are used both in labels and for sides.
pub fn is_label_or_side_mark(glyph: Char) -> Bool {
  glyph is ':' | '+' | '/' | '\\' | '(' | ')' | '[' | ']' | '{' | '}'
}

// A plus, or a box-drawing character that comes before the rounded corners and the slants.
pub fn is_square_cut(glyph: Char) -> Bool {
  glyph == '+' or (is_box_drawing(glyph) and glyph < '╭')
}

// Whether a mark could be the side of a shape whose top or bottom is drawn with `line`.
pub fn could_be_side(mark: Char, line: Char) -> Bool {
  not only_runs_across(mark)
    and (is_bar(mark) or is_box_drawing(mark) or is_label_or_side_mark(mark) or mark == line)
}

// Whether the marks in an enclosure with no words say something, as "(🌱)" does, and aren't a
// chair, "(_)", or a rim, "'*****'".
pub fn is_sign(kind: Enclosure, inside: [Char]) -> Bool {
  if kind is :brackets {
    return inside.any(glyph => glyph != ' ' and not draws_line(glyph))
  }

  inside.any(glyph => Int(glyph) > 127) and not inside.any(glyph => draws_line(glyph))
}
