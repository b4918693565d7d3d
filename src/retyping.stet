// The hosts make a swap by retyping two names, and a name of another length can be read
// differently. This finds out whether the retyped sketch would still show the wishes that were
// promised.
import ./fitting { could_ever_fit }
import ./geometry { Bounds, Point }
import ./overtyping { Overtyping }
import ./placement { Placement, could_hide, place }
import ./plan { Plan, Seat }
import ./rereading { Reading, Readings }
import ./swaps { Move }
import ./views { has_view }
import ./wishes { Layout, Wish }

// The moves that have been accepted so far, of which the hosts may make any.
pub type Retyping {
  moves: Map<Seat, Move> = Map(),          // Each is here under all of its seats.
  changes: Map<Seat, Overtyping> = Map(),  // What's typed at each seat that `readings` has retyped.
  readings: Readings,
  lettering: Set<Point>,  // Every point that a name covers now.
}

pub fn Retyping.new(plan: Plan) -> Retyping {
  lettering = Set.of(plan.room.names.flat_map(name => name.points()))
  Retyping { readings: Readings(plan), lettering }
}

// Accepts a move if retyping it, along with any of the others, would lose no promised wish and make
// no name ambiguous. None of its seats may be in an earlier move.
pub fn Retyping.try_add(
  edit self,
  plan: Plan,
  layout: Layout,
  by_seat: Map<Seat, List<Wish>>,
  move: Move,
) -> Bool {
  for seat in move.seats() { @moves[seat] = move }
  is_seated = if move.is_group() {
    @try_retype(plan, move, move.seats())
  } else {
    move.seats().all(seat => @try_retype(plan, move, [seat]))
  }

  is_safe = is_seated
    and @wishes_at_stake(plan, by_seat, move).all(wish => @keeps(plan, layout, wish, move))
  if not is_safe { @remove(move) }
  is_safe
}

// Takes a move out of those that the hosts may retype.
pub fn Retyping.remove(edit self, move: Move) {
  for seat in move.seats() {
    _ = @moves.swap_remove(seat)
    _ = @changes.swap_remove(seat)
    _ = @readings.retyped.swap_remove(seat)
  }
}

// Notes how `seats` would be read with their new names. Returns false if one of those wouldn't be
// seated at the same table, or if they would hide or uncover another name.
fn Retyping.try_retype(edit self, plan: Plan, move: Move, seats: [Seat]) -> Bool {
  at_seats = seats.filter_map(seat => (seat, try change_at(plan, move, seat)))
  if at_seats.is_empty() { return true }
  own = at_seats.map(((_, change)) => change)

  // A group move's names are never read with only some of them retyped. A single swap is held to a
  // stricter test, in which each of its names may or may not have been.
  var made = List<Overtyping>(), possible = @changes.values()
  if move.is_group() { made.extend(own) } else { possible.extend(own) }
  at_seats.all(((seat, change)) => @try_seat(plan, made, possible, seat, change))
    and exposed_names(plan, own, possible).all(name => @is_undisturbed(plan, made, possible, name))
}

fn could_sway(change: Overtyping, name: Bounds) -> Bool {
  could_hide(change.before, name) or could_hide(change.after, name)
}

// Returns none if the seat's new name covers the same columns, or has no room. Without room, the
// move will say to redraw, and all that we know is that the chair stays.
fn change_at(plan: Plan, move: Move, seat: Seat) -> Overtyping? {
  change = Overtyping(plan, move, seat)
  if change.after == change.before or not could_ever_fit(plan, seat, change.after) { return none }
  change
}

// The other names that the changes in `own` could hide or uncover, with any choice of the
// `possible` ones.
fn exposed_names(plan: Plan, own: [Overtyping], possible: [Overtyping]) -> List<Bounds> {
  plan.room.names.filter(name => is_exposed(own, name.bounds)).map(name => name.bounds)
    + possible.filter(change => is_exposed(own, change.after)).map(change => change.after)
}

fn is_exposed(own: [Overtyping], name: Bounds) -> Bool {
  own.any(change => could_sway(change, name))
    and own.all(change => name != change.before and name != change.after)
}

// Whether a name has one placement, whichever of the changes the hosts make.
fn Retyping.is_undisturbed(
  self,
  plan: Plan,
  made: [Overtyping],
  possible: [Overtyping],
  name: Bounds,
) -> Bool {
  placement = @sure_placement(plan, made, possible, name) else return false
  made.is_empty() or @sure_placement(plan, [], possible, name) == placement
}

// Notes where a retyped name is seated. Returns false unless that's surely at its chair's table.
fn Retyping.try_seat(
  edit self,
  plan: Plan,
  made: [Overtyping],
  possible: [Overtyping],
  seat: Seat,
  change: Overtyping,
) -> Bool {
  some(:seated(spot)) = @sure_placement(plan, made, possible, change.after) else return false
  @changes[seat] = change
  @readings.retyped[seat] = spot
  spot.table_index == seat.table_index
}

// A name's placement once the changes in `made` are, or none if that depends on which `possible`
// ones are made too. Letters only matter by being in the way, so it's enough to try the fewest that
// there can be, and the most.
fn Retyping.sure_placement(
  self,
  plan: Plan,
  made: [Overtyping],
  possible: [Overtyping],
  name: Bounds,
) -> Placement? {
  nearby = possible.filter(change => could_sway(change, name))
  with_fewest = place(plan.room, name, at => {
    @is_lettered(made, at)
      and not nearby.any(change => change.before.has(at) and not change.after.has(at))
  })

  with_most = place(plan.room, name, at => {
    @is_lettered(made, at) or nearby.any(change => change.after.has(at))
  })

  if with_fewest == with_most { with_most } else { none }
}

fn Retyping.is_lettered(self, made: [Overtyping], at: Point) -> Bool {
  made.any(change => change.after.has(at))
    or (@lettering.has(at) and not made.any(change => change.before.has(at)))
}

// The wishes of everyone who may end up in a chair whose relations the move could change.
fn Retyping.wishes_at_stake(
  self,
  plan: Plan,
  by_seat: Map<Seat, List<Wish>>,
  move: Move,
) -> Set<Wish> {
  var wishes = Set<Wish>()
  for seat in move.seats().flat_map(moved => @readings.swayed_by(plan, moved)) {
    for guest in [seat, @moves.get(seat)?.new_seat(seat) else seat] {
      if by_seat.get(guest) is some(theirs) { wishes.extend(theirs) }
    }
  }

  wishes
}

// Whether a wish is read as met for each choice of its guests' moves, and the one that's being
// `added`, that promises it.
fn Retyping.keeps(self, plan: Plan, layout: Layout, wish: Wish, added: Move) -> Bool {
  var moves = Set.of(wish.guests().filter_map(seat => @moves.get(seat)))
  if added.is_group() { moves.add(added) }
  var choices: List<List<Move>> = [[]]
  for move in moves { choices.append(choices.map(taken => taken + [move])) }

  // A choice settles how all of its moves' chairs are read, and not only the wish's guests' own.
  settled = moves.keys().flat_map(move => move.seats())
  choices.all(taken => {
    is_promised = layout.meets(wish) or taken.any(move => move.grants(layout, wish))
    not is_promised
      or @is_read_as_met(plan, wish, taken, settled.map(seat => @reading(plan, seat, taken)))
  })
}

fn Retyping.is_read_as_met(self, plan: Plan, wish: Wish, taken: [Move], known: [Reading]) -> Bool {
  guest = @reading(plan, wish.guest, taken)
  holds: Bool? = match wish.want {
    :related(relation, other) =>
      @readings.are(plan, relation, guest, @reading(plan, other, taken), known)
    :related_to_any(_, _) =>
      wish.alternatives().any(alternative => @is_read_as_met(plan, alternative, taken, known))
    :apart_from(seat) => {
      other = @reading(plan, seat, taken)
      if guest.seat.table_index == other.seat.table_index {
        false
      } else {
        @readings.are(plan, :back_to_back, guest, other, known).map(is_behind => not is_behind)
      }
    }
    :view_of(sight) => has_view(plan, guest.spot, sight)
    :at_table(_) | :in_seat(_) => return true  // Every name stays at its table and in its chair.
  }

  holds == some(not wish.is_negated)
}

// Where the guest from `seat` is read to be, once the moves in `taken` are retyped.
fn Retyping.reading(self, plan: Plan, seat: Seat, taken: [Move]) -> Reading {
  move = taken.first_where(each_move => each_move.involves(seat))
    else return Reading { seat, spot: plan.spot(seat) }
  new_seat = move.new_seat(seat)
  Reading { seat: new_seat, spot: @readings.retyped.get(new_seat) else plan.spot(new_seat) }
}
