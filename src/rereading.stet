// Foresees how chairs will be read when some of their names may have been retyped.
//
// No chair is in two swaps, so each is read in one of two ways. The rules in neighbors.stet ask
// whether two chairs match, and then whether any third comes between them. So the third chairs can
// be tried one at a time, and not in every combination.
import ./neighbors {
  Offset, Relation, are_halfway, are_rows_near, is_next_to, offset_across, offset_behind,
}
import ./placement { Spot, has_stance }
import ./plan { Plan, Seat }

// A chair, as it's read with one particular name in it.
pub data Reading { seat: Seat, spot: Spot }

pub data Readings {
  retyped: Map<Seat, Spot> = Map(),  // Only the chairs that a swap would change.
  by_table: List<List<Seat>>,
  all_seats: List<Seat>,
}

pub fn Readings.new(plan: Plan) -> Readings {
  all_seats = plan.seats()
  var by_table = List.filled(plan.room.tables.size, List<Seat>())
  for seat in all_seats { by_table[seat.table_index].push(seat) }
  Readings { by_table, all_seats }
}

// Each way that a chair may be read, given those that are `known`.
fn Readings.spots(self, plan: Plan, seat: Seat, known: [Reading] = []) -> List<Spot> {
  if known.first_where(reading => reading.seat == seat) is some(reading) { return [reading.spot] }
  if @retyped.get(seat) is some(spot) { [plan.spot(seat), spot] } else { [plan.spot(seat)] }
}

// The chairs whose relations could change if this one's name is retyped. That never changes its
// line.
pub fn Readings.swayed_by(self, plan: Plan, seat: Seat) -> List<Seat> {
  if not @retyped.has(seat) { return [seat] }
  spots = @spots(plan, seat)
  @by_table[seat.table_index] + @all_seats.filter(other => {
    are_rows_near(spots[0], plan.spot(other))
      and @spots(plan, other)
        .any(theirs => spots.any(spot => offset_behind(plan.room, spot, theirs) is not none))
  })
}

// Whether two chairs will be related, or none if that may depend on which others are retyped.
// The chairs in `known` are read in just that way.
pub fn Readings.are(
  self,
  plan: Plan,
  relation: Relation,
  one: Reading,
  other: Reading,
  known: [Reading] = [],
) -> Bool? {
  if relation is not :back_to_back and one.seat.table_index != other.seat.table_index {
    return false
  }

  match relation {
    :companions => true
    :beside => match (@leads_to(plan, one, other, known), @leads_to(plan, other, one, known)) {
      (some(true), _) | (_, some(true)) => true
      (some(false), some(false)) => false
      else => none
    }
    :opposite => @are_opposite(plan, one, other, known)
    :back_to_back => @are_closest(
      plan,
      @all_seats,
      one,
      other,
      known,
      (spot, behind) => offset_behind(plan.room, spot, behind),
    )
  }
}

// Whether `next` is beside `one`, on the clockwise side.
fn Readings.leads_to(self, plan: Plan, one: Reading, next: Reading, known: [Reading]) -> Bool? {
  table_index = one.seat.table_index
  if not is_next_to(plan.room.tables[table_index], one.spot, next.spot) { return false }
  start = (one.spot.clockwise, one.seat.chair)
  end = (next.spot.clockwise, next.seat.chair)
  @does_none_intrude(plan, @by_table[table_index], one, next, known, third => {
    at = (third.spot.clockwise, third.seat.chair)
    if start < end { start < at < end } else { start < at or at < end }
  })
}

fn Readings.are_opposite(
  self,
  plan: Plan,
  one: Reading,
  other: Reading,
  known: [Reading],
) -> Bool? {
  shared_table = plan.room.tables[one.seat.table_index]
  seats = @by_table[one.seat.table_index]
  by_facing = @are_closest(
    plan,
    seats,
    one,
    other,
    known,
    (spot, across) => offset_across(shared_table, spot, across),
  )
  if shared_table.shape is not :round { return by_facing }

  // A circle may be evenly seated if each chair may have the stance that it needs, and it surely is
  // if none may lack that.
  settled = [one, other] + known
  at_best = are_halfway(plan, shared_table, seats, one.seat, other.seat, (seat, stance) => {
    @spots(plan, seat, settled).any(spot => has_stance(shared_table, spot, stance))
  })

  at_worst = are_halfway(plan, shared_table, seats, one.seat, other.seat, (seat, stance) => {
    @spots(plan, seat, settled).all(spot => has_stance(shared_table, spot, stance))
  })

  if at_best is none or at_best == by_facing { by_facing } else { at_worst }
}

// Whether two chairs match, and neither has a closer match among `seats`.
fn Readings.are_closest(
  self,
  plan: Plan,
  seats: [Seat],
  one: Reading,
  other: Reading,
  known: [Reading],
  offset_of: fn(Spot, Spot) -> Offset?,
) -> Bool? {
  offset = offset_of(one.spot, other.spot) else return false
  @does_none_intrude(plan, seats, one, other, known, third => {
    (offset_of(one.spot, third.spot) else offset) < offset
      or (offset_of(other.spot, third.spot) else offset) < offset
  })
}

// Returns none if a third chair intrudes with one of its names, and none intrudes with both.
fn Readings.does_none_intrude(
  self,
  plan: Plan,
  seats: [Seat],
  one: Reading,
  other: Reading,
  known: [Reading],
  intrudes: fn(Reading) -> Bool,
) -> Bool? {
  var is_sure = true
  for seat in seats {
    if seat == one.seat or seat == other.seat { continue }
    if known.first_where(reading => reading.seat == seat) is some(third) {
      if intrudes(third) { return false }
      continue
    }

    before = intrudes(Reading { seat, spot: plan.spot(seat) })
    after = if @retyped.get(seat) is some(spot) { intrudes(Reading { seat, spot }) } else { before }
    if before and after { return false }
    if before or after { is_sure = false }
  }

  if is_sure { true } else { none }
}
