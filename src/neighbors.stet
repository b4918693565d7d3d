// Works out which chairs are beside, opposite and back to back with each other.
import ./geometry { Point, angle_between, points_between, reverse_bearing }
import ./placement { Spot, Stance, has_stance }
import ./plan { Plan, Seat }
import ./room { Room }
import ./tables { Table }

pub table Relation | text: Str {
  companions       | "with"
  beside           | "beside"
  opposite         | "opposite"
  back_to_back     | "back to back with"
}

data Pair { one: Seat, other: Seat }

// Each pair is stored one way around.
pub type Neighbors { beside: Set<Pair>, opposite: Set<Pair>, back_to_back: Set<Pair> }
  claim every pair in @beside { pair.one.table_index == pair.other.table_index }
  claim every pair in @opposite { pair.one.table_index == pair.other.table_index }

pub fn Neighbors.are(self, relation: Relation, one: Seat, other: Seat) -> Bool {
  // Guests at different tables may be back to back, but are never companions in any sense.
  claim if result and one.table_index != other.table_index { relation is :back_to_back }
  claim if relation is :companions and one.table_index == other.table_index { result }

  are_companions = one.table_index == other.table_index
  match relation {
    :companions => are_companions
    :beside => are_companions and has_pair(@beside, one, other)
    :opposite => are_companions and has_pair(@opposite, one, other)
    :back_to_back => has_pair(@back_to_back, one, other)
  }
}

pub proof fn relations_are_mutual(
  neighbors: Neighbors,
  relation: Relation,
  one: Seat,
  other: Seat,
) {
  claim neighbors.are(relation, one, other) == neighbors.are(relation, other, one)
}

fn has_pair(pairs: Set<Pair>, one: Seat, other: Seat) -> Bool {
  pairs.has(Pair { one, other }) or pairs.has(Pair { one: other, other: one })
}

// The seats that are beside, opposite or back to back with this one.
pub fn Neighbors.linked_to(self, seat: Seat) -> List<Seat> {
  // Nobody is listed twice.
  claim every linked in result { result.count(other => other == linked) == 1 }

  var found = List<Seat>()
  add_partners(edit found, @beside, seat)
  add_partners(edit found, @opposite, seat)
  add_partners(edit found, @back_to_back, seat)
  found
}

fn add_partners(edit found: List<Seat>, pairs: Set<Pair>, seat: Seat) {
  for pair in pairs {
    if pair.one == seat { found.push_unique(pair.other) }
    if pair.other == seat { found.push_unique(pair.one) }
  }
}

pub fn Neighbors.new(plan: Plan) -> Neighbors {
  var beside = Set<Pair>(), opposite = Set<Pair>()
  for table_index, each_table in plan.room.tables {
    seats = plan.seats_around(table_index)
    beside.extend(find_beside(plan, each_table, seats))
    opposite.extend(find_opposite(plan, each_table, seats))
  }

  Neighbors { beside, opposite, back_to_back: Set.of(find_back_to_back(plan)) }
}

// At a round table, chairs this many degrees apart are across it, even with nobody between them.
const across_angle = 150

// Limits are measured between chairs. But long names force their chairs apart, so names that all
// but touch are always close enough.
const touching_names = 5

// How far apart two chairs can be along the edge of a table that isn't round.
const beside_distance = 20

// How many columns a chair can be from straight across a table.
const opposite_columns = 6

fn find_beside(plan: Plan, shared_table: Table, seats: [Seat]) -> List<Pair> {
  claim every pair in result { seats.has(pair.one) and seats.has(pair.other) }

  var pairs = List<Pair>()
  for index, one in seats {
    other = seats[(index + 1) % seats.size]
    if one != other and is_next_to(shared_table, plan.spot(one), plan.spot(other)) {
      pairs.push(Pair { one, other })
    }
  }

  pairs
}

// `next` is the first chair clockwise from `spot`.
pub fn is_next_to(shared_table: Table, spot: Spot, next: Spot) -> Bool {
  along = next.clockwise - spot.clockwise
  if shared_table.shape is :round { return along.floor_mod(360) < across_angle }
  distance = along.floor_mod(shared_table.perimeter)
  bare_edge = distance - (edge_taken(spot) + edge_taken(next)) / 2
  angle_between(spot.facing, next.facing) <= 90
    and (distance <= beside_distance or bare_edge <= touching_names)
}

fn edge_taken(spot: Spot) -> Int {
  if spot.facing is 0 | 180 { spot.name_bounds.width() } else { 0 }
}

fn find_opposite(plan: Plan, shared_table: Table, seats: [Seat]) -> List<Pair> {
  claim every pair in result { seats.has(pair.one) and seats.has(pair.other) }

  if shared_table.shape is :round
      and halfway_pairs(
        plan,
        shared_table,
        seats,
        (seat, stance) => has_stance(shared_table, plan.spot(seat), stance),
      ) is some(pairs) {
    return pairs
  }

  var candidates = List<Candidate>()
  for index, one in seats {
    for other in seats[index + 1..] {
      if offset_across(shared_table, plan.spot(one), plan.spot(other)) is some(offset) {
        candidates.push(Candidate { pair: Pair { one, other }, offset })
      }
    }
  }

  best_for_both(candidates)
}

// Whether two chairs are halfway around from each other, or none if the table isn't evenly seated.
pub fn are_halfway(
  plan: Plan,
  round: Table,
  seats: [Seat],
  one: Seat,
  other: Seat,
  stands: fn(Seat, Stance) -> Bool,
) -> Bool? {
  has_pair(Set.of(try halfway_pairs(plan, round, seats, stands)), one, other)
}

// Pairs each chair with the one halfway around, or returns none if the table isn't evenly seated.
// This goes by the lines that the names are on, since their lengths skew their bearings. All
// else that it asks of each is one stance.
fn halfway_pairs(
  plan: Plan,
  round: Table,
  seats: [Seat],
  stands: fn(Seat, Stance) -> Bool,
) -> List<Pair>? {
  claim if result is some(pairs) {
    every pair in pairs { seats.has(pair.one) and seats.has(pair.other) }
  }

  in_reading_order = seats.sorted_by(seat => {
    name = plan.spot(seat).name_bounds
    (name.top, name.left)
  })

  var west = List<Seat>(), ends = List<Seat>(), east = List<Seat>()
  for line in in_reading_order.chunks_by(seat => plan.spot(seat).name_bounds.top) {
    invariant every seat in west { seats.has(seat) }
    invariant every seat in ends { seats.has(seat) }
    invariant every seat in east { seats.has(seat) }

    per_side = line.size / 2
    west.extend(line[..per_side])
    ends.extend(line[per_side..line.size - per_side])
    east.extend(line[line.size - per_side..])
  }

  // Half a turn takes the first chair of one side to the last of the other.
  var pairs = List.filled_by(west.size, index => Pair {
    one: west[index],
    other: east[east.size - 1 - index],
  })

  // Each pair has a name on either side, as far above the circle's middle as below it.
  are_sides_even = pairs.all(pair => stands(pair.one, :west) and stands(pair.other, :east))
    and [round.sag.by_width, round.sag.by_ink].any(sag => pairs.all(pair => {
      plan.spot(pair.one).name_bounds.top + plan.spot(pair.other).name_bounds.top
        == round.bounds.top + round.bounds.bottom + sag
    }))

  if not are_sides_even { return none }
  match ends {
    [] => {}
    [one, other] if stands(one, :over) and stands(other, :under) => pairs.push(Pair { one, other })
    else => return none
  }

  pairs
}

// How far two chairs are from a perfect match. The closest match is the least.
pub data Offset { amount: F64, tie_break: F64 = 0.0 }

pub Offset is Ordered

// How far two chairs are from being exactly opposite, or none if they aren't nearly so.
pub fn offset_across(shared_table: Table, one: Spot, other: Spot) -> Offset? {
  angle = angle_between(one.facing, other.facing)
  if shared_table.shape is :round {
    return if angle >= across_angle { Offset { amount: F64(180 - angle) } } else { none }
  }

  (is_lined_up, offset) = if one.facing is 0 | 180 {
    columns = (one.edge.x - other.edge.x).abs()
    (columns <= opposite_columns or one.name_bounds.columns_to(other.name_bounds) == 0, columns)
  } else {
    (one.name_bounds.rows_to(other.name_bounds) <= 1, one.edge.y - other.edge.y)
  }

  if angle != 180 or not is_lined_up { return none }

  // The two arms of a U have floor between them.
  if not points_between(one.edge, other.edge).all(at => shared_table.surface.has(at)) {
    return none
  }

  Offset { amount: F64(offset.abs()) }
}

// Table edges that are more columns apart, or names that are more rows apart, leave an aisle.
const back_to_back_columns = 32
const back_to_back_rows = 3

// How many degrees a chair may be from straight behind another.
const behind_angle = 45

fn find_back_to_back(plan: Plan) -> List<Pair> {
  seats = plan.seats().sorted_by(seat => plan.spot(seat).name_bounds.top)
  var candidates = List<Candidate>()
  for index, one in seats {
    spot = plan.spot(one)
    for other in seats[index + 1..] {
      other_spot = plan.spot(other)
      if not are_rows_near(spot, other_spot) { break }
      if offset_behind(plan.room, spot, other_spot) is some(offset) {
        candidates.push(Candidate { pair: Pair { one, other }, offset })
      }
    }
  }

  best_for_both(candidates)
}

pub fn are_rows_near(one: Spot, other: Spot) -> Bool {
  one.name_bounds.rows_to(other.name_bounds) <= back_to_back_rows
}

// How far apart two chairs are, or none if they don't back onto each other.
pub fn offset_behind(room: Room, one: Spot, other: Spot) -> Offset? {
  if not are_rows_near(one, other) { return none }

  // Everyone at a round table faces its middle, even if their names share a point of its rim.
  if one.table_index == other.table_index and room.tables[one.table_index].shape is :round {
    return none
  }

  is_close = (one.edge.x - other.edge.x).abs() <= back_to_back_columns
    or one.name_bounds.columns_to(other.name_bounds) <= touching_names
  if not is_close { return none }
  distance = try backing_lines(room, one, other)
    .filter(((start, end)) => {
      has_back_to(one, start, end)
        and has_back_to(other, end, start)
        and room.has_floor_between(start, end)
    })
    .map(((start, end)) => start.distance_to(end))
    .min()

  // A long name may be over several others, and the one that's nearest its middle is closest.
  Offset { amount: distance, tie_break: one.edge.distance_to(other.edge) }
}

// The lines along which two chairs may back onto each other. A chair that's over or under its table
// is put at the middle of its name, but it could stand anywhere along it. So if one name is over
// the other, there's also a line through the columns that they share.
fn backing_lines(room: Room, one: Spot, other: Spot) -> List<(Point, Point)> {
  (name, other_name) = (one.name_bounds, other.name_bounds)
  if name.columns_to(other_name) > 0 or angle_between(one.facing, other.facing) <= 90 {
    return [(one.edge, other.edge)]
  }

  x = (max(name.left, other_name.left) + min(name.right, other_name.right)) / 2
  [(one.edge, other.edge), (slid_to(room, one, x), slid_to(room, other, x))]
}

fn slid_to(room: Room, spot: Spot, x: Int) -> Point {
  if spot.is_at_side(room) { spot.edge } else { Point { ..spot.edge, x } }
}

fn has_back_to(spot: Spot, start: Point, end: Point) -> Bool {
  angle_between(reverse_bearing(spot.facing), start.bearing_to(end)) <= behind_angle
}

data Candidate { pair: Pair, offset: Offset }

// Keeps the pairs in which neither chair has a closer match. A tie keeps both.
fn best_for_both(candidates: [Candidate]) -> List<Pair> {
  claim every pair in result {
    any found in candidates { found.pair == pair }
  }

  var best = Map<Seat, Offset>()
  for Candidate { pair, offset } in candidates {
    for seat in [pair.one, pair.other] {
      edit least = best.get_or_insert(seat, offset)
      if offset < least { least = offset }
    }
  }

  candidates
    .filter(
      found => found.offset <= best[found.pair.one] and found.offset <= best[found.pair.other]
    )
    .map(found => found.pair)
}
