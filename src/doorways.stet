// Finds the lines that are broken by an entrance, and so are walls, not tables that don't close.
import graph { UnionFind }
import ./drawing { is_loose_end }
import ./geometry { Point, Side }
import ./grid { Grid }
import ./phrases { Phrase, is_entrance }

// A gap that holds just a bracketed door and spaces. Its jambs are the strokes at its two ends.
pub data Doorway { jambs: [Point; 2] }

data Heading { dx: Int, dy: Int }

fn Heading.reversed(self) -> Heading { Heading { dx: -@dx, dy: -@dy } }

fn Heading.from(self, at: Point) -> Point { at.shifted(@dx, @dy) }

const rightward = Heading { dx: 1, dy: 0 }
const downward = Heading { dx: 0, dy: 1 }

// A wall may also run at a slant.
const wall_headings = [rightward, downward, Heading { dx: 1, dy: 1 }, Heading { dx: -1, dy: 1 }]

pub fn find_doorways(grid: Grid, phrases: [Phrase], strokes: Set<Point>) -> List<Doorway> {
  phrases
    .filter(phrase => phrase.is_landmark and is_entrance(phrase.text))
    .filter_map(
      door => straight_doorway(grid, strokes, door) else corner_doorway(grid, strokes, door)
    )
}

fn straight_doorway(grid: Grid, strokes: Set<Point>, door: Phrase) -> Doorway? {
  for heading in wall_headings {
    for start in crossings(door, heading) {
      one = find_jamb(grid, strokes, door, start, heading) else continue
      other = find_jamb(grid, strokes, door, start, heading.reversed()) else continue

      // A door may also just stand between the corners of two shapes.
      if stops_at(grid, strokes, one, heading)
          or stops_at(grid, strokes, other, heading.reversed()) {
        return Doorway { jambs: [one, other] }
      }
    }
  }

  none
}

// A door may take the place of a corner.
fn corner_doorway(grid: Grid, strokes: Set<Point>, door: Phrase) -> Doorway? {
  one = try wall_end(grid, strokes, door, rightward)
  other = try wall_end(grid, strokes, door, downward)
  Doorway { jambs: [one, other] }
}

// The end of a line that comes up to a door along `heading`, from either side.
fn wall_end(grid: Grid, strokes: Set<Point>, door: Phrase, heading: Heading) -> Point? {
  for away in [heading, heading.reversed()] {
    for start in crossings(door, heading) {
      jamb = find_jamb(grid, strokes, door, start, away) else continue
      if stops_at(grid, strokes, jamb, away) { return jamb }
    }
  }

  none
}

// One point of a door for each line that could run through it along `heading`.
fn crossings(door: Phrase, heading: Heading) -> List<Point> {
  if heading == rightward { [door.start()] } else { door.points() }
}

// The first thing that's typed beyond a door, if it's a line that leads on that way, or ends there.
fn find_jamb(grid: Grid, strokes: Set<Point>, door: Phrase, start: Point, away: Heading) -> Point? {
  var at = start
  while door.bounds.has(at) or grid.glyph(at).is_space() {
    at = away.from(at)
    is_on_page = if away.dy == 0 { grid.has(at) } else { 0 <= at.y < grid.height() }
    if not is_on_page { return none }
  }

  if strokes.has(at) and (strokes.has(away.from(at)) or is_loose_end(strokes, at)) {
    at
  } else {
    none
  }
}

// Whether a line comes straight up to a door and doesn't turn, or ends there in a corner mark.
fn stops_at(grid: Grid, strokes: Set<Point>, jamb: Point, away: Heading) -> Bool {
  if not strokes.has(away.from(jamb)) {
    touched = jamb.around().filter(at => strokes.has(at))
    return not touched.is_empty() and touched.all(at => grid.glyph(at) != grid.glyph(jamb))
  }

  Side.all.all(side => {
    next = jamb.step(side)
    next == away.from(jamb) or not (strokes.has(next) and strokes.has(next.step(side)))
  })
}

// What a figure turns out to be part of, when it's followed through its doorways.
pub type BrokenLine = wall | with_gap(Point)

// Judges each figure that ends at a doorway, by its index. A line that would close a shape or touch
// one if it weren't broken is a wall, and so is any other unless it has another gap.
pub fn judge_broken_lines(
  strokes: Set<Point>,
  figures: [List<Point>],
  doorways: [Doorway],
  is_closed: fn(Size) -> Bool,
) -> Map<Size, BrokenLine> {
  if doorways.is_empty() { return Map() }
  var figure_at = Map<Point, Size>()
  for index, figure in figures {
    for at in figure { figure_at[at] = index }
  }

  jambs = Set.of(doorways.flat_map(doorway => doorway.jambs))
  broken = jambs.map(jamb => figure_at[jamb])
  var lines = UnionFind(), closed = broken.filter(index => is_closed(index))
  for Doorway { jambs: [one, other] } in doorways {
    if not lines.union(figure_at[one], figure_at[other]) { closed.push(figure_at[one]) }
  }

  line_of = lines.labels(figures.size)
  closed_lines = Set.of(closed.map(index => line_of[index]))
  ends = figure_at.filter_map((at, index) => {
    if jambs.has(at) or not is_loose_end(strokes, at) { return none }
    last = try at.around().first_where(next => strokes.has(next))
    End { at, heading: Heading { dx: at.x - last.x, dy: at.y - last.y }, line: line_of[index] }
  })

  var gaps = Map<Size, Point>()
  for line in Set.of(broken.map(index => line_of[index])).difference(closed_lines) {
    if ends.first_where(end => end.line == line and ends.any(other => is_gap(end, other)))
        is some(end) {
      gaps[line] = end.at
    }
  }

  Map.of(broken, index => {
    verdict: BrokenLine = if gaps.get(line_of[index]) is some(at) { :with_gap(at) } else { :wall }
    (index, verdict)
  })
}

// A loose end of one of the lines, and the way that it points.
data End { at: Point, heading: Heading, line: Size }

// This is positive if `other` is ahead, and negative if it's behind.
fn End.lead_to(self, other: End) -> Int {
  (other.at.x - @at.x) * @heading.dx + (other.at.y - @at.y) * @heading.dy
}

// Two ends leave a gap if they point straight at each other, or if one line turns back to meet
// itself, as at a missing corner. Otherwise a wall just stops there.
fn is_gap(one: End, other: End) -> Bool {
  is_head_on = other.heading == one.heading.reversed()
    and (other.at.x - one.at.x) * one.heading.dy == (other.at.y - one.at.y) * one.heading.dx
  leads = [one.lead_to(other), other.lead_to(one)]
  (is_head_on or one.line == other.line)
    and leads.all(lead => lead >= 0)
    and leads.any(lead => lead > 0)
}
