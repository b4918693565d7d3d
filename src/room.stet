// Reads a sketch as a room: its tables, its landmarks and the names that still need seats.
import ./drawing { OpenLine, Outline, find_drawing }
import ./geometry { Bounds, Point, points_between }
import ./grid { Grid }
import ./phrases { Phrase, find_phrases, name_key }
import ./tables { Table }

// Something to look at or to walk from, where nobody sits.
pub data Landmark { name: Text, bounds: Bounds }

pub type Obstacle = table_top(Size) | wall

pub data Room {
  tables: List<Table> = [],
  landmarks: List<Landmark> = [],
  names: List<Phrase> = [],  // Every phrase that isn't a label or a landmark, in reading order.
  open_lines: List<OpenLine>,
  obstacles: Map<Point, Obstacle> = Map(),
}

// Whether a straight line meets no wall, no line and none but the given tables.
pub fn Room.is_clear(self, start: Point, end: Point, own_tables: [Size]) -> Bool {
  points_between(start, end).all(at => match @obstacles.get(at) {
    none => true
    some(:table_top(index)) => own_tables.has(index)
    some(:wall) => false
  })
}

pub fn read_room(sketch: Str) -> Room {
  grid = Grid(sketch)
  phrases = find_phrases(grid)
  drawing = find_drawing(grid, phrases)
  var room = Room { open_lines: drawing.open_lines }
  var unused = Map.of(phrases, phrase => (phrase.start(), phrase))
  for outline in drawing.outlines {
    writing = outline.inside.filter_map(at => unused.get(at))
    label = find_label(writing.sorted_by(phrase => phrase.bounds.top))
    for phrase in label { _ = unused.swap_remove(phrase.start()) }
    room.add_outline(outline, label, grid)
  }

  for phrase in phrases.filter(phrase => unused.has(phrase.start())) {
    if phrase.is_landmark {
      room.landmarks.push(Landmark { name: phrase.text, bounds: phrase.bounds })
    } else {
      room.names.push(phrase)
    }
  }

  for at in drawing.walls + drawing.open_lines.flat_map(line => line.strokes) {
    room.obstacles[at] = :wall
  }

  for index, each_table in room.tables {
    for at in each_table.surface { room.obstacles[at] = :table_top(index) }
  }

  room
}

// A label has one phrase on each of its lines. Writing that's scattered over a table is more likely
// to be guests, who mustn't vanish into its name.
fn find_label(writing: [Phrase]) -> List<Phrase> {
  plain = writing.filter(phrase => not phrase.is_landmark)
  if plain.is_empty() { return copy writing.first_items(1) }
  for index, phrase in plain {
    if phrase.bounds.top != plain[0].bounds.top + index { return [] }
  }

  plain
}

fn Room.add_outline(edit self, outline: Outline, label: [Phrase], grid: Grid) {
  text = label.map(phrase => phrase.text).join(" ")
  if label.any(phrase => phrase.is_landmark) {
    @landmarks.push(Landmark { name: text, bounds: Bounds.enclosing(outline.rim) })
    return
  }

  name = if text.is_empty() {
    "Table at {Bounds.enclosing(outline.rim).top_left().describe()}"
  } else if text.bytes.all(byte => byte.is_digit()) {
    "Table {text}"
  } else {
    text
  }

  @tables.push(Table(name, outline, grid))
}
