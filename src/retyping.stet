// The hosts make a swap by retyping two names, and a name of another length can be read
// differently. This finds out whether the retyped sketch would still show the wishes that were
// promised.
import ./fitting { could_ever_fit }
import ./geometry { Bounds, Point }
import ./overtyping { Overtyping }
import ./placement { Placement, could_hide, place }
import ./plan { Plan, Seat }
import ./rereading { Reading, Readings }
import ./swaps { Move }
import ./views { has_view }
import ./wishes { Layout, Wish }

// The moves that have been accepted so far, of which the hosts may make any.
pub type Retyping {
  moves: Map<Seat, Move> = Map(),  // Each is here under all of its seats.
  readings: Readings,
  lettering: Set<Point>,  // Every point that a name covers now.
}

pub fn Retyping.new(plan: Plan) -> Retyping {
  lettering = Set.of(plan.room.names.flat_map(name => name.points()))
  Retyping { readings: Readings(plan), lettering }
}

// Accepts a move if retyping it, along with any of the others, would lose no promised wish and make
// no name ambiguous. None of its seats may be in an earlier move.
pub fn Retyping.try_add(
  edit self,
  plan: Plan,
  layout: Layout,
  by_seat: Map<Seat, List<Wish>>,
  move: Move,
) -> Bool {
  for seat in move.seats() { @moves[seat] = move }
  is_seated = if move.is_group() {
    @try_retype_together(plan, move)
  } else {
    move.seats().all(seat => @try_retype(plan, move, seat))
  }

  is_safe = is_seated
    and @wishes_at_stake(plan, by_seat, move).all(wish => @keeps(plan, layout, wish, move))
  if not is_safe { @remove(move) }
  is_safe
}

// Takes a move out of those that the hosts may retype.
pub fn Retyping.remove(edit self, move: Move) {
  for seat in move.seats() {
    _ = @moves.swap_remove(seat)
    _ = @readings.retyped.swap_remove(seat)
  }
}

// Notes how `seat` would be read with its new name. Returns false if that name wouldn't
// be seated at the same table, or if it would hide or uncover another.
fn Retyping.try_retype(edit self, plan: Plan, move: Move, seat: Seat) -> Bool {
  own = change_at(plan, move, seat) else return true
  changes = @changes(plan) + [own]
  if not @try_seat(plan, [], changes, own) { return false }
  names_in_any(plan, changes).all(name => {
    is_exposed = own.could_hide(name) and name != own.before and name != own.after
    not is_exposed or @sure_placement(plan, [], changes, name) is not none
  })
}

// The same for a group move's names, which are never read with only some of them retyped.
fn Retyping.try_retype_together(edit self, plan: Plan, move: Move) -> Bool {
  made = move.seats().filter_map(seat => change_at(plan, move, seat))
  earlier = @changes(plan)
  if not made.all(own => @try_seat(plan, made, earlier, own)) { return false }
  names_in_any(plan, earlier).all(name => {
    is_exposed = made.any(own => own.could_hide(name)) and made.all(own => own.before != name)
    not is_exposed
      or (@sure_placement(plan, made, earlier, name) is some(placement)
        and @sure_placement(plan, [], earlier, name) == placement)
  })
}

data Change { seat: Seat, before: Bounds, after: Bounds }

fn Change.could_hide(self, name: Bounds) -> Bool {
  could_hide(@before, name) or could_hide(@after, name)
}

// Returns none if its new name covers the same columns, or has no room. Without room, the
// move will say to redraw, and all that we know is that the chair stays.
fn change_at(plan: Plan, move: Move, seat: Seat) -> Change? {
  Overtyping { before, after, .. } = Overtyping(plan, move, seat)
  if after == before or not could_ever_fit(plan, seat, after) { return none }
  Change { seat, before, after }
}

fn Retyping.changes(self, plan: Plan) -> List<Change> {
  @readings.retyped.map((seat, spot) => Change {
    seat,
    before: plan.spot(seat).name_bounds,
    after: spot.name_bounds,
  })
}

// Where there's a name in the sketch, with any choice of the changes.
fn names_in_any(plan: Plan, changes: [Change]) -> List<Bounds> {
  plan.room.names.map(name => name.bounds) + changes.map(change => change.after)
}

// Notes where a retyped name is seated. Returns false unless that's surely at its chair's table.
fn Retyping.try_seat(
  edit self,
  plan: Plan,
  made: [Change],
  possible: [Change],
  own: Change,
) -> Bool {
  some(:seated(spot)) = @sure_placement(plan, made, possible, own.after) else return false
  @readings.retyped[own.seat] = spot
  spot.table_index == own.seat.table_index
}

// A name's placement once the changes in `made` are, or none if that depends on which `possible`
// ones are made too. Letters only matter by being in the way, so it's enough to try the fewest that
// there can be, and the most.
fn Retyping.sure_placement(
  self,
  plan: Plan,
  made: [Change],
  possible: [Change],
  name: Bounds,
) -> Placement? {
  nearby = possible.filter(change => change.could_hide(name))
  with_fewest = place(plan.room, name, at => {
    @is_lettered(made, at)
      and not nearby.any(change => change.before.has(at) and not change.after.has(at))
  })

  with_most = place(plan.room, name, at => {
    @is_lettered(made, at) or nearby.any(change => change.after.has(at))
  })

  if with_fewest == with_most { with_most } else { none }
}

fn Retyping.is_lettered(self, made: [Change], at: Point) -> Bool {
  made.any(change => change.after.has(at))
    or (@lettering.has(at) and not made.any(change => change.before.has(at)))
}

// The wishes of everyone who may end up in a chair whose relations the move could change.
fn Retyping.wishes_at_stake(
  self,
  plan: Plan,
  by_seat: Map<Seat, List<Wish>>,
  move: Move,
) -> Set<Wish> {
  var wishes = Set<Wish>()
  for seat in move.seats().flat_map(moved => @readings.swayed_by(plan, moved)) {
    for guest in [seat, @moves.get(seat)?.new_seat(seat) else seat] {
      if by_seat.get(guest) is some(theirs) { wishes.extend(theirs) }
    }
  }

  wishes
}

// Whether a wish is read as met for each choice of its guests' moves, and the one that's being
// `added`, that promises it.
fn Retyping.keeps(self, plan: Plan, layout: Layout, wish: Wish, added: Move) -> Bool {
  var moves = Set.of(wish.guests().filter_map(seat => @moves.get(seat)))
  if added.is_group() { moves.add(added) }
  var choices: List<List<Move>> = [[]]
  for move in moves { choices.append(choices.map(taken => taken + [move])) }

  // A choice settles how all of its moves' chairs are read, and not only the wish's guests' own.
  settled = moves.keys().flat_map(move => move.seats())
  choices.all(taken => {
    is_promised = layout.meets(wish) or taken.any(move => move.grants(layout, wish))
    not is_promised
      or @is_read_as_met(plan, wish, taken, settled.map(seat => @reading(plan, seat, taken)))
  })
}

fn Retyping.is_read_as_met(self, plan: Plan, wish: Wish, taken: [Move], known: [Reading]) -> Bool {
  guest = @reading(plan, wish.guest, taken)
  holds: Bool? = match wish.want {
    :related(relation, other) =>
      @readings.are(plan, relation, guest, @reading(plan, other, taken), known)
    :related_to_any(_, _) =>
      wish.alternatives().any(alternative => @is_read_as_met(plan, alternative, taken, known))
    :apart_from(seat) => {
      other = @reading(plan, seat, taken)
      if guest.seat.table_index == other.seat.table_index {
        false
      } else {
        @readings.are(plan, :back_to_back, guest, other, known).map(is_behind => not is_behind)
      }
    }
    :view_of(sight) => has_view(plan, guest.spot, sight)
    :at_table(_) | :in_seat(_) => return true  // Every name stays at its table and in its chair.
  }

  holds == some(not wish.is_negated)
}

// Where the guest from `seat` is read to be, once the moves in `taken` are retyped.
fn Retyping.reading(self, plan: Plan, seat: Seat, taken: [Move]) -> Reading {
  move = taken.first_where(each_move => each_move.involves(seat))
    else return Reading { seat, spot: plan.spot(seat) }
  new_seat = move.new_seat(seat)
  Reading { seat: new_seat, spot: @readings.retyped.get(new_seat) else plan.spot(new_seat) }
}
