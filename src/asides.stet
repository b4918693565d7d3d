// Finds the asides in names, as in `Sam (cousin)` or `"Big" Jim`. Round brackets and quotes also
// draw tables, so this asks rims.stet about the lines above and below them.
import ./geometry { Point }
import ./glyphs {
  Enclosure, draws_line, enclosure_of, is_box_drawing, is_letter, is_sign, is_symbol,
}
import ./grid { Grid }
import ./rims { find_rim, is_corner, is_table_side, slanted_steps, upright_steps }

pub data Aside {
  open: Point,
  close: Point,
  kind: Enclosure,
  has_words: Bool,  // One without may still hold a sign, as "(🌱)" does.
  is_padded: Bool,  // Whether there's a space just inside either end.
}

pub fn aside_at(grid: Grid, open: Point) -> Aside? {
  kind = try enclosure_of(grid.glyph(open))
  if not could_open(grid, open, kind) { return none }
  close = try find_close(grid, open, kind)
  inside = grid.glyphs_between(open, close)
  has_words = inside.any(glyph => is_letter(glyph))
  is_padded = inside.first() == ' ' or inside.last() == ' '
  aside = Aside { open, close, kind, has_words, is_padded }
  if kind is :single_quotes and is_on_rim(grid, close, inside) { return none }
  if (has_words or is_sign(kind, inside)) and not aside.draws_table(grid) { aside } else { none }
}

fn could_open(grid: Grid, at: Point, kind: Enclosure) -> Bool {
  if kind is :brackets { return grid.glyph(at) is '(' | '（' }
  grid.glyph(at.shifted(-1, 0)).is_space() or not grid.glyph(grid.after(at)).is_space()
}

// Marks that are nested deeper than this are a drawing. Without it, a long line of brackets would
// be read to its end from each of them.
const max_nesting = 4

fn find_close(grid: Grid, open: Point, kind: Enclosure) -> Point? {
  var at = grid.after(open), depth = 1
  is_padded = grid.glyph(at) == ' '

  // Quotes don't show which way they face, so two spaces may well lie between two names' marks.
  may_hold_gap = kind is :brackets or (kind is :double_quotes and not is_padded)
  while grid.has(at) and depth <= max_nesting {
    (glyph, next) = (grid.glyph(at), grid.after(at))
    if enclosure_of(glyph) == kind {
      depth += change_of_depth(grid, at, kind)
    } else if parts_names(grid, at)
        or (glyph == ' ' and grid.glyph(next) == ' ' and not may_hold_gap) {
      return none
    }

    if depth == 0 { return at }
    at = next
  }

  none
}

// After a name such as 'Iolani, the next apostrophe may be on a circle's rim, and close nothing.
fn is_on_rim(grid: Grid, close: Point, inside: [Char]) -> Bool {
  last_space = inside.find_last_where(glyph => glyph == ' ') else return is_corner(grid, close)
  is_corner(grid, close)
    or (inside[0] != ' ' and inside[last_space + 1..].all(glyph => draws_line(glyph)))
}

// A mark inside an aside may open another, close one, or be the apostrophe of "O'Neil".
fn change_of_depth(grid: Grid, at: Point, kind: Enclosure) -> Int {
  if kind is :brackets {
    return if could_open(grid, at, kind) { 1 } else { -1 }
  }

  before = grid.glyph(at.shifted(-1, 0))
  if not is_letter(grid.glyph(grid.after(at))) {
    -1
  } else if before == ' ' or enclosure_of(before) is not none {
    1
  } else if kind is :single_quotes {
    0
  } else {
    -1
  }
}

// An aside that was never closed mustn't run on through a table. This doesn't go by `is_bar`, since
// it has to stop at a box's corners and blocks too. It also differs in letting "¦" through.
fn parts_names(grid: Grid, at: Point) -> Bool {
  match grid.glyph(at) {
    '\t' => true
    '(' => aside_at(grid, at) is none
    '\\' => is_table_side(grid, at, slanted_steps)
    glyph if glyph == '|' or is_box_drawing(glyph) => is_table_side(grid, at, upright_steps)
      and not [-1, 1].all(dx => is_letter(grid.glyph(at.shifted(dx, 0))))
    else => false
  }
}

// Whether an aside's two ends are really a table's, as in a circle's "( Roses )".
fn Aside.draws_table(self, grid: Grid) -> Bool {
  rims = [-1, 1].filter_map(dy => find_rim(grid, @open.shifted(0, dy), @close.shifted(0, dy)))
  if rims.size == 2 { return true }

  // Marks that don't look much like an aside need only one curve next to them. On their other side
  // there may be a wall, a label or the floor.
  if not rims.any(rim => rim.is_curve(grid)) { return false }
  if @kind is not :brackets {
    return is_corner(grid, @open) and draws_line(grid.glyph(@close.shifted(-1, 0)))
  }

  (@is_padded or not @has_words) and [-1, 1].all(dy => {
    [@open, @close].any(end => slanted_steps.any(dx => is_symbol(grid.glyph(end.shifted(dx, dy)))))
  })
}
