// Finds the ornaments around labels, such as an underline or stars. They're rubbed out, so that
// every later step reads a table as if it had none.
//
// From each label, this sweeps the inside of its table a line at a time, from side to side. A line
// that joins the two sides has no blank to start from, so it stays.
import ./drawing {
  Outline, connected_groups, enclosed_areas, is_loose_end, marks_outside, with_gaps_closed,
}
import ./geometry { Bounds, Point }
import ./glyphs { draws_line, is_bar }
import ./grid { Grid }
import ./phrases { Phrase, find_label, without_signs }

// `rooms` are the shapes that have another inside them, while the ornaments are still there.
pub fn find_ornaments(grid: Grid, phrases: [Phrase], rooms: [Outline]) -> List<Point> {
  page = Page(grid, phrases, rooms)
  sweeps = page.labels.map(label => page.sweep(label))
  var times_swept = Map<Point, Int>()
  for at in sweeps.flat_map(sweep => sweep.area.keys()) { times_swept.increment(at) }

  // If two sweeps meet, what they crossed may be all that parts two tables.
  adorned = sweeps.filter(sweep => {
    not sweep.ornaments.is_empty() and sweep.area.all(at => times_swept[at] == 1)
  })

  if adorned.is_empty() { return [] }

  // And if a label is let out of its table, a gap that seemed closed isn't, and a side was swept.
  kept = page.marks.difference(Set.of(adorned.flat_map(sweep => sweep.ornaments)))
  var bounds_at = Map<Point, Bounds>()
  for area in enclosed_areas(grid, with_gaps_closed(kept)) {
    bounds = Bounds.enclosing(area)
    for at in area { bounds_at[at] = bounds }
  }

  adorned
    .filter(sweep => {
      reach = Bounds.enclosing(sweep.area.keys()).grown(1, 1)
      bounds_at.get(sweep.start) is some(inside) and reach.joined(inside) == reach
    })
    .flat_map(sweep => sweep.ornaments)
}

data Sweep { start: Point, area: Set<Point>, ornaments: List<Point> }

// Ornaments can cut off blank pockets of their table.
type Content = blank | label(Point)

data Page {
  grid: read Grid,
  marks: Set<Point>,
  barriers: Set<Point>,  // The marks, and the gaps between them that count as closed.
  labels: List<Phrase> = [],
  contents: Map<Point, Content> = Map(),  // Only the points that may be in a table with a label.
}

fn Page.new(grid: Grid, phrases: [Phrase], rooms: [Outline]) -> Page {
  marks = marks_outside(grid, phrases)
  var page = Page { grid, marks, barriers: with_likely_gaps_closed(grid, marks) }
  phrase_at = Map.of(phrases, phrase => (phrase.start(), phrase))
  floors = Set.of(
    rooms.filter(room => not holds_wreath(grid, phrases, room)).flat_map(room => room.inside)
  )
  for area in enclosed_areas(grid, page.barriers) {
    if floors.has(area[0]) { continue }
    writing = area.filter_map(at => phrase_at.get(at))
    content: Content = if writing.is_empty() {
      :blank
    } else {
      label = find_label(writing) else continue
      page.labels.push(label)
      :label(label.start())
    }

    for at in area { page.contents[at] = content }
  }

  page
}

// An ornament that touches the end of a line would keep it from counting as loose. So this also
// closes the gaps between the marks that circles and dashed outlines are drawn with.
fn with_likely_gaps_closed(grid: Grid, marks: Set<Point>) -> Set<Point> {
  var barriers = marks
  for end in marks {
    if not could_end(grid, marks, end, 1) { continue }
    for dy in -1..=1 {
      gap = end.shifted(1, dy)
      if grid.glyph(gap).is_space() and could_end(grid, marks, gap.shifted(1, 0), -1) {
        barriers.add(gap)
      }
    }
  }

  barriers
}

fn could_end(grid: Grid, marks: Set<Point>, at: Point, dx: Int) -> Bool {
  glyph = grid.glyph(at)
  marks.has(at)
    and not draws_line(grid.glyph(at.shifted(dx, 0)))
    and (((draws_line(glyph) and not is_bar(glyph)) or glyph is '/' | '\\')
      or is_loose_end(marks, at))
}

// Whether all that a room holds is a label in a ring of stars or the like, which is unlike its
// wall.
fn holds_wreath(grid: Grid, phrases: [Phrase], room: Outline) -> Bool {
  bounds = Bounds.enclosing(room.rim)
  [label] = phrases.filter(phrase => bounds.has(phrase.start())) else return false
  figures = connected_groups(room.rim, at => at.around())
  wall = grid.glyph(room.inside[0].shifted(-1, 0))
  ring = figures[1..].max_by(figure => figure.size) else return false
  Bounds.enclosing(ring).shared_with(label.bounds) is not none
    and not ring
      .map(at => grid.glyph(at))
      .any(glyph => is_bar(glyph) or glyph is '/' | '(' or glyph == wall)
}

// All that's between the sides of a label's table, and can be reached from the label.
fn Page.sweep(self, label: Phrase) -> Sweep {
  var swept = Set<Point>(), starts: List<Point> = [label.start()]
  while starts.pop() is some(start) {
    if swept.has(start) { continue }
    for at in @between_sides(label, start) {
      swept.add(at)
      for next in [at.shifted(0, -1), at.shifted(0, 1)] {
        if not swept.has(next) and @is_open(label, next) { starts.push(next) }
      }
    }
  }

  words = without_signs(@grid, label)
  ornaments =
    swept.keys().filter(at => @marks.has(at) or (label.bounds.has(at) and not words.has(at)))
  Sweep { start: label.start(), area: swept, ornaments }
}

// Whether a sweep can start here. The gaps of a dashed line are part of that line.
fn Page.is_open(self, label: Phrase, at: Point) -> Bool {
  (left, right) = (at.shifted(-1, 0), at.shifted(1, 0))
  is_in_line = @marks.has(left) and @grid.glyph(left) == @grid.glyph(right)
  not (@marks.has(at) or is_in_line or @is_exposed(label, at))
}

// Whether a point touches the floor, or what another phrase is in.
fn Page.is_exposed(self, label: Phrase, at: Point) -> Bool {
  at.adjacent().any(next => match @contents.get(next) {
    none => not @barriers.has(next)
    some(:blank) => false
    some(:label(start)) => start != label.start()
  })
}

// The points of one line that are between its table's sides. A side comes before the first mark
// that is exposed if it's thick, has chairs drawn on it, or is shared with a blank table.
fn Page.between_sides(self, label: Phrase, start: Point) -> List<Point> {
  var west = start, east = start
  while not @is_exposed(label, west) { west.x -= 1 }
  while not @is_exposed(label, east) { east.x += 1 }
  pens = [west, east, @edge_of_block(west, -1), @edge_of_block(east, 1)].map(at => @grid.glyph(at))
  var left = start, right = start
  while left != west and not @is_side(label, left, pens, -1) { left.x -= 1 }
  while right != east and not @is_side(label, right, pens, 1) { right.x += 1 }
  List.filled_by(max(0, right.x - left.x - 1), dx => left.shifted(dx + 1, 0))
}

// The next point on a line that touches the floor, past any tables that share their sides.
fn Page.edge_of_block(self, start: Point, dx: Int) -> Point {
  var at = start
  while at.adjacent().all(next => @contents.has(next) or @barriers.has(next)) { at.x += dx }
  at
}

// `pens` are the marks that the line's ends are drawn with, and `outward` leads away from the
// label. A side's corner is just above or below its upright part, so those two lines are tried too.
fn Page.is_side(self, label: Phrase, at: Point, pens: [Char], outward: Int) -> Bool {
  @marks.has(at)
    and (@is_thick(at, pens, outward)
      or [0, -1, 1].any(dy => @is_upright(label, at.shifted(0, dy), pens, outward)))
}

// Whether a mark has others above and below it, and is drawn as a side would be. A bar always is.
// To the right of each A here, the first column is drawn like its line's ends, the second spans its
// table, and the third does neither, and so is an ornament:
//
//     #############     +-----+-----+     +-----------+
//     #     #     #     |     :     |     |     :     |
//     #  A  #     #     |  A  :     |     |  A  :     |
//     #     #     #     |     :     |     |     :     |
//     #############     +-----+-----+     +-----------+
fn Page.is_upright(self, label: Phrase, at: Point, pens: [Char], outward: Int) -> Bool {
  if not [0, -1, 1].all(dy => @marks.has(at.shifted(0, dy))) { return false }
  glyph = @grid.glyph(at)
  if is_bar(glyph) { return true }
  if draws_line(glyph) or glyph is '/' | '\\' { return false }
  @is_like_ends(at, pens, outward) or @spans_table(label, at)
}

// Whether a mark is drawn with one of `pens`, and has no other on the label's side of it. A bracket
// has to curve around the label, and may also hang from a circle's corner.
fn Page.is_like_ends(self, at: Point, pens: [Char], outward: Int) -> Bool {
  glyph = @grid.glyph(at)
  is_same_pen = match glyph {
    '(' | ')' => (glyph == ')') == (outward > 0)
      and (pens.any(pen => pen is '(' | ')') or @grid.glyph(at.shifted(0, -1)) == '.')
    else => pens.has(glyph)
  }

  is_same_pen and not @marks.has(at.shifted(-outward, 0))
}

// Whether a column of one mark goes right through the table's top and bottom, or ends at joints in
// them.
fn Page.spans_table(self, label: Phrase, at: Point) -> Bool {
  glyph = @grid.glyph(at)
  [-1, 1].all(dy => {
    var end = at
    while @grid.glyph(end.shifted(0, dy)) == glyph { end.y += dy }
    @is_exposed(label, end) or is_joint(@grid, end.shifted(0, dy))
  })
}

// Whether a mark is the inner of two that go on side by side, above and below.
fn Page.is_thick(self, at: Point, pens: [Char], outward: Int) -> Bool {
  pair = [at, at.shifted(outward, 0)]
  pens.any(pen => pair.all(mark => @grid.glyph(mark) == pen)) and [-1, 1].all(dy => {
    [-1, 0, 1].any(slant => pair.all(mark => @marks.has(mark.shifted(slant, dy))))
  })
}

fn is_joint(grid: Grid, at: Point) -> Bool {
  grid.glyph(at) == '+' and [-1, 1].any(dx => draws_line(grid.glyph(at.shifted(dx, 0))))
}
