// These tests read generated halls, and compare what's found with what was drawn.
import ./geometry { Bounds, Point }
import ./halls { DrawnChair, DrawnTable, Hall, each_hall, table_name }
import ./neighbors { Neighbors, Relation }
import ./report
import ./sketches { plan_of }

test "every table of a hall is found with its shape, and every guest is seated at theirs" (
  seed: u64,
) {
  hall = each_hall(seed)
  seating = plan_of(hall.sketch())
  expect seating.ambiguities == [] and seating.chairs.size == hall.chairs.size
  expect seating.room.tables
      .map(found => (found.name, found.shape, found.bounds))
      .sorted_by(found => found.0)
    == List.filled_by(
      hall.tables.size,
      index => (table_name(index), hall.tables[index].shape, hall.tables[index].bounds()),
    )
  for index, seat in hall.seats_in(seating) {
    chair = hall.chairs[index]
    expect seating.room.tables[seat.table_index].name == table_name(chair.table_index)
    expect seating.spot(seat).edge == chair.place.edge
  }
}

// The bearing from a chair to the middle of its circle, once that's stretched to be truly round.
fn toward_middle(circle: Bounds, chair: DrawnChair) -> Int {
  edge = chair.place.edge.step(chair.place.side)
  across = F64(circle.left + circle.right - 2 * edge.x) / F64(circle.right - circle.left + 2)
  up = F64(2 * edge.y - circle.top - circle.bottom) / F64(circle.bottom - circle.top + 2)
  degrees(across, up)
}

fn degrees(across: F64, up: F64) -> Int {
  (across.atan2(up).to_degrees().round().to_int() else panic("an angle")).floor_mod(360)
}

fn turn(one: Int, other: Int) -> Int {
  min((one - other).floor_mod(360), (other - one).floor_mod(360))
}

test "guests sit square to a straight edge, and face a circle's middle" (seed: u64) {
  hall = each_hall(seed)
  seating = plan_of(hall.sketch())
  for index, seat in hall.seats_in(seating) {
    chair = hall.chairs[index]
    drawn = hall.tables[chair.table_index]
    facing = seating.spot(seat).facing
    if drawn.shape is :round {
      // A sketch is only good to about half a point of the compass.
      expect turn(facing, toward_middle(drawn.bounds(), chair)) <= 23
      expect turn(seating.spot(seat).clockwise, toward_middle(drawn.bounds(), chair) + 180) <= 30
    } else {
      expect facing == match chair.place.side {
        :north => 180
        :east => 270
        :south => 0
        :west => 90
      }
    }
  }
}

// NOTES.md's rules for neighbors, applied to the chairs as they were drawn. Chairs are known by
// their indexes in the hall. Only the bearings come from the program, and they're tested above.
data Model { hall: Hall, facings: List<Int>, clockwise: List<Int> }

fn Model.ring(self, chair: Int) -> List<Int> {
  @everyone().filter(other => @are_together(chair, other))
}

fn Model.everyone(self) -> List<Int> { List.filled_by(@hall.chairs.size, chair => chair) }

fn Model.are_together(self, one: Int, other: Int) -> Bool {
  @hall.chairs[one].table_index == @hall.chairs[other].table_index
}

fn Model.table_of(self, chair: Int) -> read DrawnTable {
  @hall.tables[@hall.chairs[chair].table_index]
}

fn Model.edge(self, chair: Int) -> Point { @hall.chairs[chair].place.edge }

fn Model.name(self, chair: Int) -> Bounds { @hall.chairs[chair].name_bounds() }

fn Model.is_over_or_under(self, chair: Int) -> Bool {
  @hall.chairs[chair].place.side is :north | :south
}

// Whether `next` is beside `chair`, on the clockwise side.
fn Model.leads_to(self, chair: Int, next: Int) -> Bool {
  ring = @ring(chair)
  if next != if chair == ring[ring.size - 1] { ring[0] } else { chair + 1 } { return false }
  drawn = @table_of(chair)
  if drawn.shape is :round {
    return (@clockwise[next] - @clockwise[chair]).floor_mod(360) < 150
  }

  along =
    (@hall.chairs[next].place.along - @hall.chairs[chair].place.along).floor_mod(drawn.perimeter)
  lettered = [chair, next].filter(end => @is_over_or_under(end)).sum(end => @name(end).width()) / 2
  turn(@facings[chair], @facings[next]) < 180 and (along <= 20 or along - lettered <= 5)
}

// Twice the line that a circle's chairs are spread equally around, if it's evenly seated around
// any.
fn Model.axis(self, ring: [Int]) -> Int? {
  east = ring.filter(chair => @hall.chairs[chair].place.side is :east).map(chair => @edge(chair).y)
  west = ring.filter(chair => @hall.chairs[chair].place.side is :west).map(chair => @edge(chair).y)
  if ring.count(chair => @is_over_or_under(chair)) == 1 or east != west.reversed() { return none }
  if east.is_empty() { return @widest_axis(ring[0]) }
  axis = east[0] + west[0]
  if east.map(y => axis - y) == west { axis } else { none }
}

fn Model.widest_axis(self, chair: Int) -> Int {
  drawn = @table_of(chair)
  widest = Bounds.enclosing(drawn.rim.keys().filter(at => at.x == drawn.bounds().left))
  widest.top + widest.bottom
}

// Returns none if the chairs are half a line off, since a circle may have a second middle there.
fn Model.are_opposite(self, one: Int, other: Int) -> Bool? {
  if not @are_together(one, other) { return false }
  ring = @ring(one)
  if @table_of(one).shape is :round and @axis(ring) is some(axis) {
    if axis == @widest_axis(one) { return 2 * (one - other).abs() == ring.size }
    if (axis - @widest_axis(one)).abs() == 1 { return none }
  }

  are_closest(ring, one, other, (a, b) => @offset_across(a, b))
}

fn Model.offset_across(self, one: Int, other: Int) -> Int? {
  apart = turn(@facings[one], @facings[other])
  if @table_of(one).shape is :round {
    return if apart >= 150 { 180 - apart } else { none }
  }

  columns = (@edge(one).x - @edge(other).x).abs()
  rows = (@edge(one).y - @edge(other).y).abs()
  if apart != 180
      or not line_between(@edge(one), @edge(other)).all(at => @table_of(one).covers(at)) {
    none
  } else if not @is_over_or_under(one) {
    if rows <= 1 { rows } else { none }
  } else if columns <= 6 or @name(one).columns_to(@name(other)) == 0 {
    columns
  } else {
    none
  }
}

// This is the square of the distance between the two chairs, which is less if one name is over the
// other, and then of that between the chairs as they were drawn.
fn Model.offset_behind(self, one: Int, other: Int) -> (Int, Int)? {
  drawn = (@edge(one), @edge(other))
  is_near = @name(one).rows_to(@name(other)) <= 3
    and ((drawn.0.x - drawn.1.x).abs() <= 32 or @name(one).columns_to(@name(other)) <= 5)
    and not (@are_together(one, other) and @table_of(one).shape is :round)
  if not is_near { return none }
  var lines: List<(Point, Point)> = [drawn]
  shared =
    @name(one).top_row().map(at => at.x).filter(x => @name(other).left <= x <= @name(other).right)
  if not shared.is_empty() and turn(@facings[one], @facings[other]) > 90 {
    x = shared[(shared.size - 1) / 2]
    ends = [one, other].map(chair => {
      if @is_over_or_under(chair) { Point { x, y: @edge(chair).y } } else { @edge(chair) }
    })

    lines.push((ends[0], ends[1]))
  }

  behind = lines.filter(((start, end)) => {
    toward_other = degrees(F64(end.x - start.x), F64(2 * (start.y - end.y)))
    turn(@facings[one] + 180, toward_other) <= 45
      and turn(@facings[other], toward_other) <= 45
      and @is_one_stretch_of_floor(one, other, line_between(start, end))
  })

  (try behind.map(line => squared_length(line)).min(), squared_length(drawn))
}

fn squared_length(line: (Point, Point)) -> Int {
  (line.1.x - line.0.x).pow(2) + (2 * (line.1.y - line.0.y)).pow(2)
}

// The line between two chairs may graze their own rims at its ends, and meets nothing else.
fn Model.is_one_stretch_of_floor(self, one: Int, other: Int, line: [Point]) -> Bool {
  first = line.find_where(at => not @table_of(one).covers(at)) else return false
  last = line.find_last_where(at => not @table_of(other).covers(at)) else return false
  line[first..last + 1].all(
    at => not @hall.wall.has(at) and not @hall.tables.any(drawn => drawn.covers(at))
  )
}

fn line_between(start: Point, end: Point) -> List<Point> {
  steps = max((end.x - start.x).abs(), (end.y - start.y).abs())
  List.filled_by(max(0, steps - 1), index => Point {
    x: (2 * (start.x * steps + (end.x - start.x) * (index + 1)) + steps) / (2 * steps),
    y: (2 * (start.y * steps + (end.y - start.y) * (index + 1)) + steps) / (2 * steps),
  })
}

// Whether two chairs match, and neither has a closer match.
fn are_closest<T: Ordered + Plain>(
  chairs: [Int],
  one: Int,
  other: Int,
  offset_of: fn(Int, Int) -> T?,
) -> Bool {
  offset = offset_of(one, other) else return false
  [one, other].all(chair => chairs.all(rival => {
    rival == chair or (offset_of(chair, rival) else offset) >= offset
  }))
}

fn Model.are(self, relation: Relation, one: Int, other: Int) -> Bool? {
  match relation {
    :companions => @are_together(one, other)
    :beside => @are_together(one, other) and (@leads_to(one, other) or @leads_to(other, one))
    :opposite => @are_opposite(one, other)
    :back_to_back => are_closest(@everyone(), one, other, (a, b) => @offset_behind(a, b))
  }
}

test "guests are with, beside, opposite and back to back with just those that the rules say" (
  seed: u64,
) {
  hall = each_hall(seed)
  seating = plan_of(hall.sketch())
  neighbors = Neighbors(seating)
  seats = hall.seats_in(seating)
  spots = seats.map(seat => seating.spot(seat))
  model = Model {
    hall,
    facings: spots.map(spot => spot.facing),
    clockwise: spots.map(spot => spot.clockwise),
  }

  var mistakes = List<Text>()
  for one in 0..seats.size {
    for other in 0..one {
      for relation in Relation.all {
        found = neighbors.are(relation, seats[one], seats[other])
        if model.are(relation, one, other) == some(not found) {
          mistakes.push(
            "{hall.chairs[one].name} {relation.text} {hall.chairs[other].name}: {found}"
          )
        }
      }
    }
  }

  hall.show_if(not mistakes.is_empty())
  expect mistakes == []
}

const compass: List<Text> = [
  "north", "northeast", "east", "southeast", "south", "southwest", "west", "northwest",
]

test "seats prints each guest once, with the way that they face and all of their neighbors" (
  seed: u64,
) {
  hall = each_hall(seed)
  seating = plan_of(hall.sketch())
  neighbors = Neighbors(seating)
  seats = hall.seats_in(seating)
  rows = report.seats(seating).text
    .lines()
    .filter(line => line.starts_with("  "))
    .map(
      line => line.split_text("  ").map(cell => "{cell.trim()}").filter(cell => not cell.is_empty())
    )
  expect rows.size == seats.size
  for index, seat in seats {
    row = rows.first_where(cells => cells[0] == hall.chairs[index].name)
      else panic("a guest has a row")
    facing = compass.find(row[1].trim_prefix("faces ")) else panic("a point of the compass")
    expect turn(45 * facing, seating.spot(seat).facing) <= 22
    for relation in [Relation.beside, :opposite, :back_to_back] {
      listed = row[2..]
        .flat_map(cell => cell.split_text("; ").map(part => "{part}"))
        .filter(part => part.starts_with(relation.text))
        .flat_map(part => part[relation.text.size + 1..].split_text(" and ").map(name => "{name}"))
      expected = seats
        .filter(other => neighbors.are(relation, seat, other))
        .map(other => seating.label(other))
      expect listed.sorted() == expected.sorted()
    }
  }
}

test "if a table is read as a landmark, its guests are reported, and all others keep their tables" (
  seed: u64,
) {
  var hall = each_hall(seed)
  lost = hall.tables[0]
  label = if lost.shape is :round { lost.bounds().middle() } else { lost.floor_space[0].middle() }
  hall.landmarks.push(("[0]", label.shifted(-1, 0)))
  seating = plan_of(hall.sketch())
  seated = seating.seats()
    .filter(seat => seating.occupant(seat) is :guest)
    .map(seat => (seating.label(seat), seating.room.tables[seat.table_index].name))
  expected = hall.chairs
    .filter(chair => chair.table_index != 0)
    .map(chair => (chair.name, table_name(chair.table_index)))
  hall.show_if(seated.sorted() != expected.sorted())
  expect seated.sorted() == expected.sorted()
}
