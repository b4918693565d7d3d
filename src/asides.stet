// Finds the asides in names, as in `Sam (cousin)` or `"Big" Jim`. Round brackets and quotes also
// draw tables, so this looks at the lines above and below them.
import ./geometry { Point }
import ./glyphs {
  Enclosure, draws_line, enclosure_of, is_box_drawing, is_letter, is_sign, is_square_cut, is_symbol,
}
import ./grid { Grid }
import ./phrases { is_corner, is_table_side }

pub data Aside {
  open: Point,
  close: Point,
  kind: Enclosure,
  has_words: Bool,  // One without may still hold a sign, as "(🌱)" does.
  is_padded: Bool,  // Whether there's a space just inside either end.
}

pub fn aside_at(grid: Grid, open: Point) -> Aside? {
  kind = try enclosure_of(grid.glyph(open))
  if not could_open(grid, open, kind) { return none }
  close = try find_close(grid, open, kind)
  inside = glyphs_between(grid, open, close)
  has_words = inside.any(glyph => is_letter(glyph))
  is_padded = inside.first() == ' ' or inside.last() == ' '
  aside = Aside { open, close, kind, has_words, is_padded }
  if kind is :single_quotes and is_on_rim(grid, close, inside) { return none }
  if (has_words or is_sign(kind, inside)) and not aside.draws_table(grid) { aside } else { none }
}

fn could_open(grid: Grid, at: Point, kind: Enclosure) -> Bool {
  if kind is :brackets { return grid.glyph(at) is '(' | '（' }
  grid.glyph(at.shifted(-1, 0)).is_space() or not grid.glyph(grid.after(at)).is_space()
}

// Marks that are nested deeper than this are a drawing. Without it, a long line of brackets would
// be read to its end from each of them.
const max_nesting = 4

fn find_close(grid: Grid, open: Point, kind: Enclosure) -> Point? {
  var at = grid.after(open), depth = 1
  is_padded = grid.glyph(at) == ' '

  // Quotes don't show which way they face, so two spaces may well lie between two names' marks.
  may_hold_gap = kind is :brackets or (kind is :double_quotes and not is_padded)
  while grid.has(at) and depth <= max_nesting {
    (glyph, next) = (grid.glyph(at), grid.after(at))
    if enclosure_of(glyph) == kind {
      depth += change_of_depth(grid, at, kind)
    } else if parts_names(grid, at)
        or (glyph == ' ' and grid.glyph(next) == ' ' and not may_hold_gap) {
      return none
    }

    if depth == 0 { return at }
    at = next
  }

  none
}

// After a name such as 'Iolani, the next apostrophe may be on a circle's rim, and close nothing.
fn is_on_rim(grid: Grid, close: Point, inside: [Char]) -> Bool {
  last_space = inside.find_last_where(glyph => glyph == ' ') else return is_corner(grid, close)
  is_corner(grid, close)
    or (inside[0] != ' ' and inside[last_space + 1..].all(glyph => draws_line(glyph)))
}

// A mark inside an aside may open another, close one, or be the apostrophe of "O'Neil".
fn change_of_depth(grid: Grid, at: Point, kind: Enclosure) -> Int {
  if kind is :brackets {
    return if could_open(grid, at, kind) { 1 } else { -1 }
  }

  before = grid.glyph(at.shifted(-1, 0))
  if not is_letter(grid.glyph(grid.after(at))) {
    -1
  } else if before == ' ' or enclosure_of(before) is not none {
    1
  } else if kind is :single_quotes {
    0
  } else {
    -1
  }
}

// An aside that was never closed mustn't run on through a table.
fn parts_names(grid: Grid, at: Point) -> Bool {
  match grid.glyph(at) {
    '\t' => true
    '(' => aside_at(grid, at) is none
    '\\' => is_table_side(grid, at, [-2, -1, 0, 1, 2])
    glyph if glyph == '|' or is_box_drawing(glyph) => is_table_side(grid, at, [-1, 0, 1])
      and not [-1, 1].all(dx => is_letter(grid.glyph(at.shifted(dx, 0))))
    else => false
  }
}

// Whether an aside's two ends are really a table's, as in a circle's "( Roses )".
fn Aside.draws_table(self, grid: Grid) -> Bool {
  rims = [-1, 1].filter_map(dy => @rim_ends(grid, dy))
  if rims.size == 2 { return true }

  // Marks that don't look much like an aside need only one curve next to them. On their other side
  // there may be a wall, a label or the floor.
  if not rims.any(((west, east)) => is_curve(grid, west, east)) { return false }
  if @kind is not :brackets {
    return is_corner(grid, @open) and draws_line(grid.glyph(@close.shifted(-1, 0)))
  }

  (@is_padded or not @has_words) and [-1, 1].all(dy => {
    [@open, @close].any(
      end => [-2, -1, 0, 1, 2].any(dx => is_symbol(grid.glyph(end.shifted(dx, dy))))
    )
  })
}

// If the line above or below could go on with an outline from both ends, these are its marks. A
// line that runs past doesn't count, since a name may lie between a wall and a table, and nor does
// another name.
fn Aside.rim_ends(self, grid: Grid, dy: Int) -> (Point, Point)? {
  (open, close) = (@open.shifted(0, dy), @close.shifted(0, dy))
  (west, east) = (try rim_mark(grid, open, 1), try rim_mark(grid, close, -1))
  between = glyphs_between(grid, west, east)
  is_tip = west == east
    and draws_line(grid.glyph(west))
    and [open, close].all(end => grid.glyph(end) == ' ')
  is_rim = (grid.after(west).x <= east.x or is_tip)
    and not (between + glyphs_between(grid, open, close)).any(glyph => is_letter(glyph))
    and (between.any(glyph => draws_line(glyph) and glyph is not ('.' | '\''))
      or are_sides(grid, west, east, between))
  if is_rim { (west, east) } else { none }
}

// A box's corners are square, and marks that touch a letter or hold a sign may be part of a name.
fn is_curve(grid: Grid, west: Point, east: Point) -> Bool {
  not is_square_cut(grid.glyph(west))
    and not is_letter(grid.glyph(west.shifted(-1, 0)))
    and not is_letter(grid.glyph(grid.after(east)))
    and (enclosure_of(grid.glyph(west)) is none
      or not is_sign(:brackets, glyphs_between(grid, west, east)))
}

// Brackets and quotes are only an outline's in a pair, and not if they hug a sign, as in "(🌱)".
fn are_sides(grid: Grid, west: Point, east: Point, between: [Char]) -> Bool {
  kind = enclosure_of(grid.glyph(west))
  kind == enclosure_of(grid.glyph(east)) and match kind {
    none => grid.glyph(west) != '.' or between.size > 1  // Fewer dots may be an ellipsis.
    some(:brackets) =>
      grid.glyph(west) == '(' and (between.first() == ' ' or not is_sign(:brackets, between))
    some(quotes) => not (between.is_empty() or between.has(' ') or is_sign(quotes, between))
  }
}

fn rim_mark(grid: Grid, at: Point, inward: Int) -> Point? {
  runs_past = [at, at.shifted(-inward, 0)].any(middle => {
    is_symbol(grid.glyph(middle))
      and enclosure_of(grid.glyph(middle)) is none
      and [-2, 2].all(dx => grid.glyph(middle.shifted(dx, 0)) == grid.glyph(middle))
  })

  if runs_past { return none }
  [0, 1, 2, -1]
    .map(steps => at.shifted(steps * inward, 0))
    .first_where(near => is_symbol(grid.glyph(near)))
}

fn glyphs_between(grid: Grid, start: Point, end: Point) -> List<Char> {
  first = grid.after(start)
  List.filled_by(max(0, end.x - first.x), dx => grid.glyph(first.shifted(dx, 0)))
}
