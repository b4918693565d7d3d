// Finds the shapes in a sketch. A mark is anything that's typed outside the phrases. It's a stroke
// unless it's just wedged between two lines, and a figure is a group of strokes that touch.
import graph { UnionFind }
import ./doorways { find_doorways, judge_broken_lines }
import ./geometry { Bounds, Point }
import ./glyphs { could_be_side, is_label_or_side_mark }
import ./grid { Grid }
import ./phrases { Phrase }

// A closed shape, or several that share their sides and count as one. The rim is every stroke that
// touches the inside.
pub data Outline { inside: List<Point>, rim: List<Point> }

// A figure that encloses nothing. If it was meant to, the gap is likely to be at `loose_end`.
pub data OpenLine { strokes: List<Point>, loose_end: Point }

pub data Drawing {
  outlines: List<Outline> = [],  // These are in reading order.
  open_lines: List<OpenLine> = [],
  rooms: List<Outline> = [],  // These are the shapes that have another inside them.
  walls: List<Point> = [],    // These go around a room, lead away from an outline or have a door.
}

// A smaller figure is stray punctuation or a decoration.
const min_line_strokes = 4

pub fn find_drawing(grid: Grid, phrases: [Phrase]) -> Drawing {
  strokes = with_gaps_closed(find_strokes(grid, phrases))
  figures = connected_groups(strokes.keys().sorted_by(at => (at.y, at.x)), at => at.around())
  enclosed = enclosed_areas(grid, strokes)

  // Each group starts at its top left, so the point above that belongs to whatever surrounds it.
  above_areas = Set.of(enclosed.map(area => area[0].shifted(0, -1)))
  is_closed = figures.map(figure => figure.any(at => above_areas.has(at)))
  doorways = find_doorways(grid, phrases, strokes)
  jambs = Set.of(doorways.flat_map(doorway => doorway.jambs))
  broken_lines = judge_broken_lines(strokes, figures, doorways, index => is_closed[index])
  var drawing = Drawing {}, closed_strokes = List<Point>(), above_closed_figures = Set<Point>()
  for index, figure in figures {
    if is_closed[index] {
      closed_strokes.extend(figure)
      above_closed_figures.add(figure[0].shifted(0, -1))
    } else if broken_lines.get(index) == :wall {
      drawing.walls.extend(figure)
    } else if figure.size >= min_line_strokes {
      fallback = if broken_lines.get(index) is some(:with_gap(gap)) { gap } else { figure[0] }
      loose_end =
        figure.first_where(at => is_loose_end(strokes, at) and not jambs.has(at)) else fallback
      drawing.open_lines.push(OpenLine { strokes: figure, loose_end })
    }
  }

  for inside in enclosed {
    rim = Set.of(inside.flat_map(at => at.around().filter(next => strokes.has(next)))).keys()
    if inside.any(at => above_closed_figures.has(at)) {
      drawing.rooms.push(Outline { inside, rim })
    } else {
      drawing.outlines.push(Outline { inside, rim })
    }
  }

  drawing.outlines = join_sections(grid, phrases, drawing.outlines)
  drawing.walls.append(find_walls(closed_strokes, drawing.outlines, jambs))
  drawing
}

// The areas that have strokes all around them, in reading order.
pub fn enclosed_areas(grid: Grid, strokes: Set<Point>) -> List<List<Point>> {
  areas = connected_groups(grid.points().filter(at => not strokes.has(at)), at => at.adjacent())
  areas.filter(area => area.all(at => at.adjacent().all(next => grid.has(next))))
}

// A thick side, a drawn chair or a line from a name stays this near to its table.
const trim_columns = 12
const trim_rows = 1

// A table may touch a wall, so a wall is any line that's left when the outlines are taken away.
fn find_walls(strokes: [Point], outlines: [Outline], jambs: Set<Point>) -> List<Point> {
  rims = Set.of(outlines.flat_map(outline => outline.rim))
  var walls = List<Point>()
  for line in connected_groups(strokes.filter(at => not rims.has(at)), at => at.around()) {
    is_long = line.size >= min_line_strokes and not line.all(at => is_trim(rims, at))
    if is_long or line.any(at => jambs.has(at)) { walls.extend(line) }
  }

  walls
}

fn is_trim(rims: Set<Point>, at: Point) -> Bool {
  for dy in -trim_rows..=trim_rows {
    for dx in -trim_columns..=trim_columns {
      if rims.has(at.shifted(dx, dy)) { return true }
    }
  }

  false
}

// Tables are pushed together to make a long one or a U. But if two of them hold writing, each is
// meant to stand alone.
fn join_sections(grid: Grid, phrases: [Phrase], sections: [Outline]) -> List<Outline> {
  writing = Set.of(phrases.map(phrase => phrase.start()))
  outlines: List<Outline> = sharing_rims(sections, _ => true).flat_map(block => {
    whole = joined(block)
    shapes = sharing_rims(block, at => is_in_label(grid, whole, at)).map(parts => joined(parts))
    if shapes.count(shape => shape.inside.any(at => writing.has(at))) >= 2 {
      shapes
    } else {
      [whole]
    }
  })

  outlines.sorted_by(outline => (outline.inside[0].y, outline.inside[0].x))
}

// Groups the sections whose rims have a point in common that `joins` them.
fn sharing_rims(sections: [Outline], joins: fn(Point) -> Bool) -> List<List<Outline>> {
  var groups = UnionFind(), first_at = Map<Point, Size>()
  for index, section in sections {
    for at in section.rim {
      first = first_at.get_or_insert(at, index)
      if first != index and joins(at) { _ = groups.union(index, first) }
    }
  }

  var members = Map<Size, List<Outline>>()
  for index, section in sections { members.get_or_insert(groups.find(index), []).push(section) }
  members.values()
}

fn joined(sections: [Outline]) -> Outline {
  Outline {
    inside: sections.flat_map(section => section.inside),
    rim: sections.flat_map(section => section.rim),
  }
}

// A mere "(" in a label can cut a narrow table in two, and mustn't part its guests. Such a mark is
// only taken for a side if the block's outer sides are drawn with it too.
fn is_in_label(grid: Grid, block: Outline, at: Point) -> Bool {
  mark = grid.glyph(at)
  is_between_lines = is_label_or_side_mark(mark)
    and is_between_straight_lines(grid, at)
    and [-1, 1].all(dy => block.rim.has(at.shifted(0, dy)))
  if not is_between_lines { return false }
  row = Bounds.enclosing(block.rim.filter(other => other.y == at.y))
  [row.left, row.right].all(x => grid.glyph(Point { ..at, x }) != mark)
}

// All that's typed and isn't in a phrase, in reading order.
pub fn marks_outside(grid: Grid, phrases: [Phrase]) -> Set<Point> {
  writing = Set.of(phrases.flat_map(phrase => phrase.points()))
  Set.of(grid.points().filter(at => not grid.glyph(at).is_space() and not writing.has(at)))
}

fn find_strokes(grid: Grid, phrases: [Phrase]) -> Set<Point> {
  marks = marks_outside(grid, phrases)
  marks.filter(at => not is_wedged(grid, marks, at))
}

// Whether a mark only fills the gap between two lines. As a stroke, this star would cut its table
// in two:
//
//     +-----------+
//     |  Al * Bo  |
//     +-----------+
//
// ornaments.stet can't see to this, since it only clears the tables that have a label.
fn is_wedged(grid: Grid, marks: Set<Point>, at: Point) -> Bool {
  is_between_straight_lines(grid, at) and [at.shifted(0, -1), at.shifted(0, 1)].all(line => {
    marks.has(line) and not could_be_side(grid.glyph(at), grid.glyph(line))
  })
}

// Whether what's above and below a point runs straight past it, with no corner.
fn is_between_straight_lines(grid: Grid, at: Point) -> Bool {
  [-1, 1].all(dy => {
    [-1, 1].all(dx => grid.glyph(at.shifted(dx, dy)) == grid.glyph(at.shifted(0, dy)))
  })
}

// Joins loose ends that miss each other by one column, as they often do in a typed circle.
pub fn with_gaps_closed(strokes: Set<Point>) -> Set<Point> {
  var joined = strokes
  for end in strokes {
    if not is_loose_end(strokes, end) { continue }
    for dy in -1..=1 {
      if is_loose_end(strokes, end.shifted(2, dy)) { joined.add(end.shifted(1, dy)) }
    }
  }

  joined
}

pub fn is_loose_end(strokes: Set<Point>, at: Point) -> Bool {
  if not strokes.has(at) { return false }
  match at.around().filter(next => strokes.has(next)) {
    [] | [_] => true
    [one, other] => one.adjacent().has(other)  // The line ends just after turning a corner.
    else => false
  }
}

// Each group starts with the earliest of its members in `points`.
pub fn connected_groups(points: [Point], touching: fn(Point) -> List<Point>) -> List<List<Point>> {
  var groups = List<List<Point>>(), unvisited = Set.of(points)
  for start in points {
    if not unvisited.swap_remove(start) { continue }
    var group: List<Point> = [start], done = 0
    while done < group.size {
      for next in touching(group[done]) {
        if unvisited.swap_remove(next) { group.push(next) }
      }

      done += 1
    }

    groups.push(group)
  }

  groups
}
