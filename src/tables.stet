// A table's shape, and the way around its edge.
import ./drawing { Outline }
import ./geometry { Bounds, Point, Side, row_height }
import ./grid { Grid }

pub table Shape | text: Str {
  round         | "round"
  long          | "long"
  u_shaped      | "U-shaped"
}

// One outward side of one character of a table's rim.
pub data Edge { at: Point, side: Side }

// How many half rows a circle's middle looks to be below the middle of its bounds, judged by its
// widest lines and by its highest and lowest ink. The two can differ if its top and bottom are
// typed in different styles.
pub data Sag { by_width: Int, by_ink: Int }

pub type Table {
  pub readonly name: Text,
  pub readonly shape: Shape,
  pub readonly bounds: Bounds,
  pub readonly surface: Set<Point>,    // This includes the rim.
  pub readonly edges: Map<Edge, Int>,  // How far each is from the top left, going clockwise.
  pub readonly perimeter: Int,
  pub readonly sag: Sag,
}

pub fn Table.new(name: Str, outline: Outline, grid: Grid) -> Table {
  surface = Set.of(outline.inside + outline.rim)
  top_left = outline.rim.min_by(at => (at.y, at.x)) else panic("an outline has a rim")
  var edges = Map<Edge, Int>(), perimeter = 0, edge = Edge { at: top_left, side: :north }
  while not edges.has(edge) {
    edges[edge] = perimeter
    perimeter += if edge.side is :north | :south { 1 } else { row_height }
    edge = next_clockwise(surface, edge)
  }

  bounds = Bounds.enclosing(outline.rim)
  outer_rim = Set.of(edges.map((outer, _) => outer.at))  // This leaves out a label's punctuation.
  shape: Shape = if has_hollow(surface, bounds) {
    :u_shaped
  } else if is_round(outer_rim.map(at => grid.glyph(at)), bounds) {
    :round
  } else {
    :long
  }

  sag = find_sag(outer_rim.keys(), bounds, grid)
  Table { name, shape, bounds, surface, edges, perimeter, sag }
}

fn find_sag(rim: [Point], bounds: Bounds, grid: Grid) -> Sag {
  marks = rim.filter(at => not grid.glyph(at).is_space())
  highest =
    marks.map(at => 2 * at.y + ink_span(grid.glyph(at)).0).min() else panic("a rim is typed")
  lowest = marks.map(at => 2 * at.y + ink_span(grid.glyph(at)).1).max() else panic("a rim is typed")
  quarter_rows = highest + lowest - 2 * (bounds.top + bounds.bottom)

  // A hand-drawn rim may bulge on any line, so its widest only count as far as the ink agrees.
  widest = Bounds.enclosing(rim.filter(at => at.x == bounds.left or at.x == bounds.right))
  half_rows = widest.top + widest.bottom - bounds.top - bounds.bottom
  Sag {
    by_width: if half_rows.sign() == quarter_rows.sign() { half_rows.sign() } else { 0 },
    by_ink: quarter_rows / 2,
  }
}

// The top and bottom of a mark, in half rows below the middle of its line.
fn ink_span(glyph: Char) -> (Int, Int) {
  match glyph {
    '_' | '.' | ',' => (1, 1)
    '‾' | '¯' | '\'' | '"' | '`' | '^' => (-1, -1)
    '/' | '\\' | '|' | '(' | ')' | '\u{2571}' | '\u{2572}' => (-1, 1)
    else => (0, 0)
  }
}

fn next_clockwise(surface: Set<Point>, edge: Edge) -> Edge {
  ahead = edge.at.step(edge.side.turned(1))
  if not surface.has(ahead) {
    Edge { at: edge.at, side: edge.side.turned(1) }
  } else if surface.has(ahead.step(edge.side)) {
    Edge { at: ahead.step(edge.side), side: edge.side.turned(-1) }
  } else {
    Edge { at: ahead, side: edge.side }
  }
}

// Anything narrower is a dent in the rim.
const min_hollow = 4

// Whether there's floor with the table on both sides of it.
fn has_hollow(surface: Set<Point>, bounds: Bounds) -> Bool {
  surface.any(start => [Side.east, :south].any(toward => {
    var at = start.step(toward)
    while at.x <= bounds.right and at.y <= bounds.bottom and not surface.has(at) {
      at = at.step(toward)
    }

    surface.has(at) and at.x - start.x + (at.y - start.y) * row_height >= min_hollow
  }))
}

// People stretch a circle sideways to fit its label, by up to about this many columns.
const label_stretch = 12

fn is_round(rim: [Char], bounds: Bounds) -> Bool {
  // The rim of a rectangle has exactly this many characters, and one with its corners cut has
  // fewer.
  rectangle_size = 2 * (bounds.right - bounds.left + bounds.bottom - bounds.top)
  has_curved_sides = rim.size < rectangle_size - 4
    or rim.any(glyph => glyph is '/' | '\\' | '(' | ')' | '\u{2571}' | '\u{2572}')
  has_soft_corners = rim.any(glyph => glyph is '.' | ',' | '╭')
  max_width = 2 * bounds.height() + if has_curved_sides { label_stretch } else { 0 }
  (has_curved_sides or has_soft_corners)
    and bounds.width() <= max_width
    and bounds.height() <= 2 * bounds.width()
}
