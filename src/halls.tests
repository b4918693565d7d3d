// Draws halls from a seed, for other tests to read back. A hall knows where each of its chairs
// stands, because it put them there, and it uses none of the program's ways to find out.
import random { Rng }
import unicode
import ./geometry { Bounds, Point, Side }
import ./plan { Plan, Seat }
import ./sketches { show }
import ./tables { Shape }

// Ways to type a circle, in two rows of six. Each looks centered on the third of its five lines.
const styles = `
    _____       .---.       _____       .---.       _____       _____
   /     \     /     \     /     \     /     \     /     \     /     \
  |       |   |       |   |       |   |       |   |       |   |       |
   \_____/     \     /     \     /     \_____/     \-----/     \     /
                '---'       -----                               _____
     ___        _..._       _____                   *****       _____
   .'   '.     /     \     /     \     /‾‾‾‾‾\     *     *     /     \
  |       |   |       |   |       |   |       |   |       |   (       )
   '.___.'     '-...-'     \     /     \     /     *     *     \_____/
                            ‾‾‾‾‾       ‾‾‾‾‾       *****
  `

pub type Style = Int where 0 <= it < 12
pub type Stretch = Int where 0 <= it <= 5

// A circle's lines, stretched by repeating its middle column and its middle line.
pub fn typed_circle(style: Style, columns: Stretch, extra_lines: Stretch) -> List<List<Char>> {
  // An outline that's more than twice as tall as it's wide would be a long table.
  extra_columns = max(columns, extra_lines - 4)
  var lines = List<List<Char>>()
  for y, line in styles.lines()[style / 6 * 5..][..5] {
    glyphs = line.pad_end(72).char_list()[style % 6 * 12..][..9]
    if glyphs.all(glyph => glyph == ' ') { continue }
    stretched = glyphs[..4] + List.filled(extra_columns, glyphs[4]) + glyphs[4..]
    lines.grow_by(if y == 2 { 1 + extra_lines } else { 1 }, stretched)
  }

  lines
}

pub fn indent(line: [Char]) -> Int { line.find_where(glyph => glyph != ' ') else panic("a rim") }

// A point of a rim where a chair could stand. `along` is how many columns it is around the table.
pub data Place { edge: Point, side: Side, along: Int = 0 }

pub data DrawnTable {
  shape: Shape,
  rim: Map<Point, Char>,
  floor_space: List<Bounds>,  // The rectangles that it covers.
  places: List<Place>,        // These go clockwise from the top.
  perimeter: Int = 0,
}

pub fn DrawnTable.bounds(self) -> Bounds { Bounds.enclosing(@rim.keys()) }

pub fn DrawnTable.covers(self, at: Point) -> Bool {
  @floor_space.any(area => area.left <= at.x <= area.right and area.top <= at.y <= area.bottom)
}

// `gap` is how many blank columns or lines part the name from the rim. One that's over or under its
// table has its middle letter `slant` columns to the right of its place.
pub data DrawnChair { table_index: Size, place: Place, gap: Int, name: Text, slant: Int = 0 }

pub fn DrawnChair.name_bounds(self) -> Bounds {
  width = unicode.display_width(@name)
  near = @place.edge.shifted(@place.side.dx * (@gap + 1), @place.side.dy * (@gap + 1))
  left = match @place.side {
    :east => near.x
    :west => near.x - width + 1
    :north | :south => near.x + @slant - (width - 1) / 2
  }

  Bounds { left, top: near.y, right: left + width - 1, bottom: near.y }
}

// The floor between the name and its table.
fn DrawnChair.path(self) -> Bounds {
  Bounds.enclosing([@place.edge, @place.edge.shifted(@place.side.dx * @gap, @place.side.dy * @gap)])
}

pub data Hall {
  tables: List<DrawnTable> = [],
  chairs: List<DrawnChair> = [],  // These go table by table, clockwise from the top of each.
  wall: List<Point> = [],
  landmarks: List<(Text, Point)> = [],
}

pub fn table_name(table_index: Int) -> Text { "Table {table_index}" }

// There's room to the left of the first table for the longest name.
const margin = 30

// A test that calls this runs on twenty halls for each seed, since many slips show in only a few.
pub fn each_hall(seed: u64) -> Hall { Hall(seed, each(0..20)) }

// Up to three columns of tables in one or two rows, with a band, a door and maybe a wall.
fn Hall.new(seed: u64, variant: Int) -> Hall {
  var rng = random.stream(seed, variant), hall = Hall {}
  longest = [3, 7, 12, 22][rng.below(4)]
  columns = rng.between(1, 3)
  column_width = rng.between(40, 60)
  var top = 4
  for _ in 0..rng.between(1, 2) {
    var left = margin, bottom = top
    for column in 0..columns {
      // The wall stands in the first aisle.
      if column == 1 { left = max(left, margin + column_width - 6) }
      corner = Point { x: left + rng.below(3), y: top + rng.below(2) }
      drawn = match rng.below(3) {
        0 => round_table(edit rng, corner)
        1 => long_table(edit rng, corner)
        else => u_table(edit rng, corner)
      }

      left = drawn.bounds().right + rng.between(8, 16 + longest)
      bottom = max(bottom, drawn.bounds().bottom)
      hall.tables.push(drawn)
    }

    top = bottom + rng.between(3, 5)
  }

  wall_x = hall.tables[0].bounds().right + 7
  if rng.below(3) == 0
      and hall.tables.all(
        drawn => not (drawn.bounds().left - 3 < wall_x < drawn.bounds().right + 3)
      ) {
    hall.wall = List.filled_by(rng.between(4, top - 3), y => Point { x: wall_x, y: y + 2 })
  }

  hall.landmarks = [
    ("[Band]", Point { x: rng.below(120), y: 0 }),
    ("[Main door]", Point { x: rng.below(120), y: top + 1 }),
  ]

  for table_index in 0..hall.tables.size { hall.seat_guests(edit rng, table_index, longest) }
  hall
}

fn round_table(edit rng: Rng, corner: Point) -> DrawnTable {
  lines = typed_circle(rng.below(12), rng.below(6), rng.below(4))
  var rim = Map<Point, Char>(), floor_space = List<Bounds>()
  var east = List<Place>(), west = List<Place>()
  first_widest = lines.find_where(line => line[0] != ' ') else panic("a circle has a middle")
  last_widest = lines.find_last_where(line => line[0] != ' ') else panic("a circle has a middle")
  is_line_bare = List.filled_by(lines.size, _ => rng.below(3) == 0)
  for y, line in lines {
    for x, glyph in line {
      if glyph != ' ' { rim[corner.shifted(x, y)] = glyph }
    }

    ends = [corner.shifted(indent(line), y), corner.shifted(line.size - 1 - indent(line), y)]
    floor_space.push(Bounds.enclosing(ends))

    // The places make an evenly seated table, if they're all taken.
    mirrored = first_widest + last_widest - y
    if 0 <= mirrored < lines.size and not is_line_bare[min(y, mirrored)] {
      west.insert(0, Place { edge: ends[0], side: :west })
      east.push(Place { edge: ends[1], side: :east })
    }
  }

  middle = (lines[0].size - 1) / 2
  over = Place { edge: corner.shifted(middle, 0), side: :north }
  under = Place { edge: corner.shifted(middle, lines.size - 1), side: :south }
  places = if rng.below(4) == 0 { east + west } else { [over] + east + [under] + west }
  DrawnTable { shape: :round, rim, floor_space, places }
}

fn long_table(edit rng: Rng, corner: Point) -> DrawnTable {
  width = rng.between(4, 56)
  height = rng.between(2, if width < 16 { 7 } else { 3 })
  corners = [(0, 0), (width, 0), (width, height), (0, height)]
  straight_table(:long, corner, corners, [(0, 0, width, height)])
}

// A U that opens south, north, east or west.
fn u_table(edit rng: Rng, corner: Point) -> DrawnTable {
  w = rng.between(18, 44)
  h = rng.between(7, 10)
  west = (0, 0, 4, h)
  east = (w - 4, 0, w, h)
  north = (0, 0, w, 2)
  south = (0, h - 2, w, h)
  match rng.below(4) {
    0 => straight_table(
      :u_shaped,
      corner,
      [(0, 0), (w, 0), (w, h), (w - 4, h), (w - 4, 2), (4, 2), (4, h), (0, h)],
      [north, east, west],
    )
    1 => straight_table(
      :u_shaped,
      corner,
      [(0, 0), (4, 0), (4, h - 2), (w - 4, h - 2), (w - 4, 0), (w, 0), (w, h), (0, h)],
      [south, east, west],
    )
    2 => straight_table(
      :u_shaped,
      corner,
      [(0, 0), (w, 0), (w, 2), (4, 2), (4, h - 2), (w, h - 2), (w, h), (0, h)],
      [west, north, south],
    )
    else => straight_table(
      :u_shaped,
      corner,
      [(0, 0), (w, 0), (w, h), (0, h), (0, h - 2), (w - 4, h - 2), (w - 4, 2), (0, 2)],
      [east, north, south],
    )
  }
}

// Draws straight lines through the corners, which go clockwise from `origin`.
fn straight_table(
  shape: Shape,
  origin: Point,
  corners: [(Int, Int)],
  areas: [(Int, Int, Int, Int)],
) -> DrawnTable {
  floor_space = areas.map(((left, top, right, bottom)) => {
    Bounds.enclosing([origin.shifted(left, top), origin.shifted(right, bottom)])
  })

  var drawn = DrawnTable { shape, rim: Map(), floor_space, places: [] }
  for index, (x, y) in corners {
    (next_x, next_y) = corners[(index + 1) % corners.size]
    (dx, dy) = ((next_x - x).sign(), (next_y - y).sign())
    side =
      Side.all.first_where(out => out.dx == dy and out.dy == -dx) else panic("a line is square")
    length = (next_x - x + next_y - y).abs()
    for step in 0..=length {
      edge = origin.shifted(x + dx * step, y + dy * step)
      is_corner = step == 0 or step == length
      drawn.rim[edge] = if is_corner { '+' } else if dy == 0 { '-' } else { '|' }
      if not is_corner {
        drawn.places.push(Place { edge, side, along: drawn.perimeter })
      }

      if not drawn.covers(edge.step(side)) {
        drawn.perimeter += if dy == 0 { 1 } else { 2 }
      }
    }
  }

  drawn
}

fn Hall.seat_guests(edit self, edit rng: Rng, table_index: Size, longest: Int) {
  drawn = @tables[table_index]
  if rng.below(10) == 0 { return }  // It's a dance floor.
  crowding = rng.between(1, 4)
  for place in drawn.places {
    is_at_side = place.side is :east | :west
    is_taken = if drawn.shape is :round {
      rng.below(20) > 0
    } else {
      rng.below(if is_at_side { 5 } else { 24 }) < crowding
    }

    if not is_taken { continue }
    gap = if is_at_side { rng.between(1, 3) } else { Int(rng.below(6) == 0) }
    name = guest_name(edit rng, @chairs.size, rng.between(2, longest))
    chair = DrawnChair { table_index, place, gap, name }
    if @is_unmistakable(chair) { @chairs.push(chair) }
  }
}

// A name that's `width` columns wide, and starts with two letters that no other guest's does.
fn guest_name(edit rng: Rng, number: Int, width: Int) -> Text {
  start = "BCDFGHJKLMNPRSTVWXYZ"[number % 20..][..1] + "aeiouybcdfghjklm"[number / 20..][..1]
  if width % 2 == 0 and rng.below(8) == 0 { return start + "明".repeat(width / 2 - 1) }
  rest = "rianna de la Cruz Vega"[..width - 2]
  start + if rest.ends_with(" ") { rest.trim() + "s" } else { rest }
}

// Whether a chair's name would be clear of the others, and plainly nearest to its own edge.
pub fn Hall.is_unmistakable(self, chair: DrawnChair) -> Bool {
  name = chair.name_bounds()
  too_near = name.distance_to(chair.place.edge.bounds()) + 2.0
  own = @tables[chair.table_index]
  var hazards = @wall
  for index, drawn in @tables {
    if index != chair.table_index and name.distance_to(drawn.bounds()) < too_near {
      hazards.extend(drawn.rim.keys())
    }
  }

  if own.shape is :u_shaped and own.bounds().distance_to(name) == 0.0 {
    hazards.extend(
      own.places.filter(place => place.side != chair.place.side).map(place => place.edge)
    )
  }

  hazards.all(at => name.distance_to(at.bounds()) >= too_near) and @chairs.all(other => {
    other_name = other.name_bounds()
    other.place == chair.place
      or (not do_collide(name, other_name)
        and name.distance_to(other.path()) > 0.0
        and other_name.distance_to(chair.path()) > 0.0)
  })
}

// Whether two names would be read as one.
pub fn do_collide(one: Bounds, other: Bounds) -> Bool {
  one.top == other.top and one.columns_to(other) <= 2
}

// Every point that's typed, apart from names and labels.
pub fn Hall.drawing(self) -> List<Point> {
  @wall
    + @tables.flat_map(drawn => drawn.rim.keys())
    + @landmarks.flat_map(((name, at)) => List.filled_by(name.size, dx => at.shifted(dx, 0)))
}

pub fn Hall.shift_left(edit self, columns: Int) {
  for edit drawn in @tables {
    drawn.rim = Map.of_pairs(drawn.rim.map((at, glyph) => (at.shifted(-columns, 0), glyph)))
    for edit place in drawn.places { place.edge.x -= columns }
    for edit area in drawn.floor_space {
      area = Bounds { ..area, left: area.left - columns, right: area.right - columns }
    }
  }

  for edit chair in @chairs { chair.place.edge.x -= columns }
  for edit at in @wall { at.x -= columns }
  for edit landmark in @landmarks { landmark.1.x -= columns }
}

pub fn Hall.sketch(self) -> Text {
  var page = List<List<Text>>()
  for index, drawn in @tables {
    for at, glyph in drawn.rim { write(edit page, at, "{glyph}") }
    area = drawn.floor_space[0]
    write(
      edit page,
      if drawn.shape is :round { drawn.bounds().middle() } else { area.middle() },
      "{index}",
    )
  }

  for at in @wall { write(edit page, at, "#") }
  for (name, at) in @landmarks { write(edit page, at, name) }
  for chair in @chairs { write(edit page, chair.name_bounds().top_left(), chair.name) }
  page.map(line => line.join("") + "\n").join("")
}

fn write(edit page: List<List<Text>>, at: Point, text: Str) {
  width = unicode.display_width(text)
  if page.size <= at.y { page.grow_to(at.y + 1, []) }
  edit line = page[at.y]
  if line.size < at.x + width { line.grow_to(at.x + width, " ") }
  for x in 0..width {
    line[at.x + x] = if x == 0 { text } else { "" }
  }
}

// The seat that the program gave to the guest in each chair.
pub fn Hall.seats_in(self, seating: Plan) -> List<Seat> {
  by_name = Map.of(seating.seats(), seat => (seating.label(seat), seat))
  @chairs.map(
    chair => by_name.get(chair.name) else panic("{chair.name} has no seat in\n{@sketch()}")
  )
}

pub fn Hall.show_if(self, has_failed: Bool) {
  if has_failed { show(@sketch()) }
}
