// Tells from what's around a mark whether it's on a table's rim. This comes before any outline has
// been traced, so that a name can end at the right place. If a test here is made to look further,
// `context_columns` and `context_rows` in phrases.stet have to grow too.
import ./geometry { Point }
import ./glyphs {
  draws_keyboard_line, draws_line, enclosure_of, is_letter, is_sign, is_square_cut, is_symbol,
}
import ./grid { Grid }

// How many columns a side can step from one line to the next. A row is as tall as two columns, so
// a slanted side can step by two. An upright one steps by one where it meets a curve.
pub const upright_steps = [-1, 0, 1]
pub const slanted_steps = [-2, -1, 0, 1, 2]

// A line that covers these columns runs past a mark, since it's wider than any side's steps.
const passing_line = [-3, -2, -1, 0, 1, 2, 3]

// So does a shorter one that covers these, if the mark is between two such lines.
const short_line = [-1, 0, 1]

// Before a line, a dot or a quote is the corner of a round table.
pub fn is_corner(grid: Grid, at: Point) -> Bool {
  draws_keyboard_line(grid.glyph(at.shifted(1, 0))) and not is_letter(grid.glyph(at.shifted(2, 0)))
}

// Whether an outline goes on both above and below a mark, by one of `steps`. A line that runs past
// the mark doesn't count, since a name may lie between a wall and a table. Nor do two short ones,
// as over and under a label.
pub fn is_table_side(grid: Grid, mark: Point, steps: [Int]) -> Bool {
  is_between_lines =
    [-1, 1].all(dy => short_line.all(dx => looks_drawn(grid, mark.shifted(dx, dy))))
  not is_between_lines and [-1, 1].all(dy => {
    steps.any(dx => looks_drawn(grid, mark.shifted(dx, dy)))
      and not passing_line.all(dx => looks_drawn(grid, mark.shifted(dx, dy)))
  })
}

// Whether an apostrophe draws a circle's side, though a name touches it.
pub fn is_lone_side(grid: Grid, at: Point) -> Bool {
  is_table_side(grid, at, upright_steps) and at.around().any(next => {
    grid.glyph(next) is '.' | ':' | '|' | '/' | '\\'
      and [at.shifted(-1, 0), at.shifted(-2, 0), next.shifted(-1, 0), next.shifted(1, 0)].all(
        beside => grid.glyph(beside) == ' '
      )
  })
}

// Whether there's a symbol that doesn't seem to be in a name. It does if it has words within a
// space on both its sides, as in "Ed + 1", or if it's a bracket or a quote that opens a word.
fn looks_drawn(grid: Grid, at: Point) -> Bool {
  is_in_name = [-1, 1].all(way => [1, 2].any(dx => is_letter(grid.glyph(at.shifted(way * dx, 0)))))
    or (enclosure_of(grid.glyph(at)) is not none and is_letter(grid.glyph(at.shifted(1, 0))))
  is_symbol(grid.glyph(at)) and not is_in_name
}

// The two ends of one line of an outline.
pub data Rim { west: Point, east: Point }

// How an outline goes on from a pair of brackets or quotes, if it does. `open` and `close` are the
// points straight above the pair, or straight below it. Above each pair here, the rim is a top, two
// sides, a tip, and none at all, since the last line runs past:
//
//      .-----.        /     \        _        -------------
//     ( Roses )      ( Roses )      (1)        Al (veg) Bo
//
// Another name's punctuation is no rim either.
pub fn find_rim(grid: Grid, open: Point, close: Point) -> Rim? {
  (west, east) = (try rim_end(grid, open, 1), try rim_end(grid, close, -1))
  between = grid.glyphs_between(west, east)
  is_tip = west == east
    and draws_line(grid.glyph(west))
    and [open, close].all(end => grid.glyph(end) == ' ')
  is_rim = (grid.after(west).x <= east.x or is_tip)
    and not (between + grid.glyphs_between(open, close)).any(glyph => is_letter(glyph))
    and (is_top_or_bottom(between) or are_sides(grid, west, east, between))
  if is_rim { Rim { west, east } } else { none }
}

// Where to look for a rim's end, in columns toward the table's middle. A circle's next line is
// likeliest to be as wide or narrower, so the one step outward is tried last.
const inward_steps = [0, 1, 2, -1]

// The symbol that's near `at`, unless a line runs past there. `inward` is 1 at the west end, and -1
// at the east.
fn rim_end(grid: Grid, at: Point, inward: Int) -> Point? {
  if is_mid_line(grid, at) or is_mid_line(grid, at.shifted(-inward, 0)) { return none }
  inward_steps
    .map(steps => at.shifted(steps * inward, 0))
    .first_where(near => is_symbol(grid.glyph(near)))
}

// Whether a symbol is repeated on both its sides. Going by every other column finds a dashed line
// too.
fn is_mid_line(grid: Grid, at: Point) -> Bool {
  glyph = grid.glyph(at)
  is_symbol(glyph)
    and enclosure_of(glyph) is none
    and [-2, 2].all(dx => grid.glyph(at.shifted(dx, 0)) == glyph)
}

// Dots and apostrophes aren't enough, since names have them too.
fn is_top_or_bottom(between: [Char]) -> Bool {
  between.any(glyph => draws_line(glyph) and glyph is not ('.' | '\''))
}

// Brackets and quotes are only an outline's in a pair, and not if they hug a sign, as in "(🌱)".
fn are_sides(grid: Grid, west: Point, east: Point, between: [Char]) -> Bool {
  kind = enclosure_of(grid.glyph(west))
  kind == enclosure_of(grid.glyph(east)) and match kind {
    none => grid.glyph(west) != '.' or between.size > 1  // Fewer dots may be an ellipsis.
    some(:brackets) =>
      grid.glyph(west) == '(' and (between.first() == ' ' or not is_sign(:brackets, between))
    some(quotes) => not (between.is_empty() or between.has(' ') or is_sign(quotes, between))
  }
}

// A box's corners are square, and marks that touch a letter or hold a sign may be part of a name.
pub fn Rim.is_curve(self, grid: Grid) -> Bool {
  not is_square_cut(grid.glyph(@west))
    and not is_letter(grid.glyph(@west.shifted(-1, 0)))
    and not is_letter(grid.glyph(grid.after(@east)))
    and (enclosure_of(grid.glyph(@west)) is none
      or not is_sign(:brackets, grid.glyphs_between(@west, @east)))
}
