// Reads a sketch as a room: its tables, its landmarks and the names that still need seats.
//
// Writing is told from drawing in these steps, and each uses only the ones before it:
// - glyphs.stet says what one character can be.
// - rims.stet guesses from a mark's surroundings whether it's on a table's rim.
// - asides.stet pairs the brackets and quotes that are in names.
// - phrases.stet finds the names, labels and landmarks.
// - drawing.stet traces the shapes in all that's left.
// - ornaments.stet finds the marks that only adorn a label. Those are rubbed out, and the phrases
//   and shapes are found again.
import ./drawing { OpenLine, Outline, find_drawing }
import ./geometry { Bounds, Point, points_between }
import ./grid { Grid }
import ./ornaments { find_ornaments }
import ./phrases { Phrase, find_label, find_phrases }
import ./tables { Table }

// Something to look at or to walk from, where nobody sits.
pub data Landmark { name: Text, bounds: Bounds }

// A closed shape that isn't read as a table, but may have been meant as one. It's one of the
// landmarks, or else a room that could be a table with a centerpiece.
pub data Lookalike { rim: List<Point>, bounds: Bounds, landmark: Size? }

pub type Obstacle = table_top(Size) | wall

pub data Room {
  grid: Grid,
  phrases: List<Phrase>,
  tables: List<Table> = [],
  landmarks: List<Landmark> = [],
  names: List<Phrase> = [],  // Every phrase that isn't a label or a landmark, in reading order.
  open_lines: List<OpenLine>,
  lookalikes: List<Lookalike> = [],
  obstacles: Map<Point, Obstacle> = Map(),
}

// Whether a straight line meets no wall, no line and only tables that it may cross.
pub fn Room.is_clear(self, start: Point, end: Point, may_cross: fn(Size) -> Bool) -> Bool {
  is_open = points_between(start, end).all(at => match @obstacles.get(at) {
    none => true
    some(:table_top(index)) => may_cross(index)
    some(:wall) => false
  })

  is_open and not @slips_through_wall(start, end)
}

// Whether there's only floor between two points of tables' rims. The line may graze each rim as it
// leaves it, but it can't come back to that table, as it would by crossing a U's other arm.
pub fn Room.has_floor_between(self, start: Point, end: Point) -> Bool {
  if @slips_through_wall(start, end) { return false }
  met = points_between(start, end).map(at => @obstacles.get(at))
  first = met.find_where(obstacle => obstacle != @obstacles.get(start)) else return true
  last = met.find_last_where(obstacle => obstacle != @obstacles.get(end)) else return true
  first > last or met[first..last + 1].all(obstacle => obstacle is none)
}

// Whether a straight line passes between two marks of a slanted wall, which only touch at a corner.
fn Room.slips_through_wall(self, start: Point, end: Point) -> Bool {
  var last = start
  for at in points_between(start, end) + [end] {
    is_diagonal = at.x != last.x and at.y != last.y
    corners = [Point { ..at, x: last.x }, Point { ..at, y: last.y }]
    if is_diagonal and corners.all(corner => @obstacles.get(corner) == :wall) { return true }
    last = at
  }

  false
}

pub fn read_room(sketch: Str) -> Room {
  var grid = Grid(sketch), phrases = find_phrases(grid), drawing = find_drawing(grid, phrases)
  ornaments = find_ornaments(grid, phrases, drawing.rooms)
  if not ornaments.is_empty() {
    for at in ornaments { grid.erase(at) }
    phrases = find_phrases(grid)
    drawing = find_drawing(grid, phrases)
  }

  var room = Room { grid, phrases, open_lines: drawing.open_lines }
  var unused = Map.of(phrases, phrase => (phrase.start(), phrase))
  for outline in drawing.outlines {
    label = find_label(outline.inside.filter_map(at => unused.get(at)))
    if label is some(phrase) { _ = unused.swap_remove(phrase.start()) }
    room.add_outline(outline, label, grid)
  }

  for phrase in phrases.filter(phrase => unused.has(phrase.start())) {
    if phrase.is_landmark {
      room.landmarks.push(Landmark { name: phrase.text, bounds: phrase.bounds })
    } else {
      room.names.push(phrase)
    }
  }

  for Outline { inside, rim } in drawing.rooms {
    // A table would hold no more than its label.
    if inside.count(at => unused.get(at)?.is_landmark == false) <= 1 {
      room.lookalikes.push(Lookalike { rim, bounds: Bounds.enclosing(rim), landmark: none })
    }
  }

  for at in drawing.walls + drawing.open_lines.flat_map(line => line.strokes) {
    room.obstacles[at] = :wall
  }

  for index, each_table in room.tables {
    for at in each_table.surface { room.obstacles[at] = :table_top(index) }
  }

  room
}

fn Room.add_outline(edit self, outline: Outline, label: Phrase?, grid: Grid) {
  bounds = Bounds.enclosing(outline.rim)
  if label is some(phrase) and phrase.is_landmark {
    @lookalikes.push(Lookalike { rim: outline.rim, bounds, landmark: @landmarks.size })
    @landmarks.push(Landmark { name: phrase.text, bounds })
  } else {
    @tables.push(Table(table_name(label, bounds), outline, grid))
  }
}

fn table_name(label: Phrase?, bounds: Bounds) -> Text {
  text = label?.text else return "Table at {bounds.top_left().describe()}"
  if text.bytes.all(byte => byte.is_digit()) { "Table {text}" } else { text }
}
