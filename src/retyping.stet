// The hosts make a swap by retyping two names, and a name of another length can be read
// differently. This finds out whether the retyped sketch would still show the wishes that were
// promised.
import ./fitting { Exchange, Overtyping, name_spacing }
import ./geometry { Bounds, Point }
import ./placement { Placement, Spot, Stance, could_hide, has_stance, place }
import ./plan { Plan, Seat }
import ./rereading { Reading, Readings }
import ./swaps { Move }
import ./views { has_view }
import ./wishes { Layout, Wish }

// The moves that have been accepted so far, of which the hosts may make any.
pub type Retyping {
  moves: Map<Seat, Move> = Map(),  // Each is here under all of its seats.
  readings: Readings,
  lettering: Set<Point>,  // Every point that a name covers now.
}

pub fn Retyping.new(plan: Plan) -> Retyping {
  lettering = Set.of(plan.room.names.flat_map(name => name.points()))
  Retyping { readings: Readings(plan), lettering }
}

// Accepts a move if retyping it, along with any of the others, would lose no promised wish and make
// no name ambiguous. None of its seats may be in an earlier move.
pub fn Retyping.try_add(
  edit self,
  plan: Plan,
  layout: Layout,
  by_seat: Map<Seat, List<Wish>>,
  move: Move,
) -> Bool {
  for seat in move.seats() { @moves[seat] = move }
  is_safe = move.seats().all(seat => @try_retype(plan, seat, move.new_seat(seat)))
    and @wishes_at_stake(plan, by_seat, move).all(wish => @keeps(plan, layout, wish))
  if not is_safe {
    for seat in move.seats() {
      _ = @moves.swap_remove(seat)
      _ = @readings.retyped.swap_remove(seat)
    }
  }

  is_safe
}

// Notes how `seat` would be read with the name from `source`. Returns false if that name wouldn't
// be seated at the same table, or if it would hide or uncover another.
fn Retyping.try_retype(edit self, plan: Plan, seat: Seat, source: Seat) -> Bool {
  Overtyping { before, after, .. } = overtyping(plan, seat, source)

  // If there's no room, the swap will say to redraw, and all that we know is that the chair stays.
  if after == before or not has_room(plan, seat, after) { return true }

  var changes = @readings.retyped.map((other, spot) => Change {
    before: plan.spot(other).name_bounds,
    after: spot.name_bounds,
  })

  changes.push(Change { before, after })
  some(:seated(spot)) = @sure_placement(plan, changes, after) else return false
  @readings.retyped[seat] = spot

  names = plan.room.names.map(name => name.bounds) + changes.map(change => change.after)
  spot.table_index == seat.table_index and names.all(name => {
    is_exposed =
      (could_hide(before, name) or could_hide(after, name)) and name != before and name != after
    not is_exposed or @sure_placement(plan, changes, name) is not none
  })
}

data Change { before: Bounds, after: Bounds }

// A name's placement, or none if that depends on which of the changes are made. Letters only matter
// by being in the way, so it's enough to try the fewest that there can be, and the most.
fn Retyping.sure_placement(self, plan: Plan, changes: [Change], name: Bounds) -> Placement? {
  nearby =
    changes.filter(change => could_hide(change.before, name) or could_hide(change.after, name))
  with_fewest = place(plan.room, name, at => {
    @lettering.has(at)
      and not nearby.any(change => change.before.has(at) and not change.after.has(at))
  })

  with_most =
    place(plan.room, name, at => @lettering.has(at) or nearby.any(change => change.after.has(at)))
  if with_fewest == with_most { with_most } else { none }
}

pub fn exchange(plan: Plan, move: Move) -> Exchange {
  Exchange { names: move.seats().map(seat => overtyping(plan, seat, move.new_seat(seat))) }
}

fn overtyping(plan: Plan, seat: Seat, source: Seat) -> Overtyping {
  (spot, name) = (plan.spot(seat), plan.spot(source).name_bounds)
  Overtyping {
    before: spot.name_bounds,
    after: retyped_bounds(plan, spot, name.width()),
    source: name,
  }
}

// Where README.md says to type a name that ends `width` columns after it starts.
fn retyped_bounds(plan: Plan, spot: Spot, width: Int) -> Bounds {
  name = spot.name_bounds
  near = plan.room.tables[spot.table_index]
  left = if width == name.width() {
    name.left
  } else if spot.is_at_side(plan.room) {
    if name.left > spot.edge.x { name.left } else { name.right - width }
  } else if near.shape is not :round {
    spot.edge.x - width / 2
  } else if [Stance.over, :under].any(stance => has_stance(near, spot, stance)) {
    near.bounds.middle().x - width / 2
  } else {
    name.middle().x - width / 2
  }

  Bounds { ..name, left, right: left + width }
}

// Whether a name stays clear of the drawing, and of the names across an aisle, however short those
// become. One that runs into anything else is judged as if it fit, and `fitting.fits` catches it.
fn has_room(plan: Plan, seat: Seat, name: Bounds) -> Bool {
  name.top_row().all(at => not plan.room.obstacles.has(at)) and plan.chairs.all(chair => {
    chair.spot.name_bounds.top != name.top
      or chair.name == plan.chairs[seat.chair].name
      or chair.is_held
      or not chair.spot.is_at_side(plan.room)
      or name.columns_to(retyped_bounds(plan, chair.spot, 0)) > name_spacing
  })
}

// The wishes of everyone who may end up in a chair whose relations the move could change.
fn Retyping.wishes_at_stake(
  self,
  plan: Plan,
  by_seat: Map<Seat, List<Wish>>,
  move: Move,
) -> Set<Wish> {
  var wishes = Set<Wish>()
  for seat in move.seats().flat_map(moved => @readings.swayed_by(plan, moved)) {
    for guest in [seat, @moves.get(seat)?.new_seat(seat) else seat] {
      if by_seat.get(guest) is some(theirs) { wishes.extend(theirs) }
    }
  }

  wishes
}

// Whether a wish is read as met for each choice of its guests' moves that promises it.
fn Retyping.keeps(self, plan: Plan, layout: Layout, wish: Wish) -> Bool {
  var choices: List<List<Move>> = [[]]
  for move in Set.of(wish.guests().filter_map(seat => @moves.get(seat))) {
    choices.append(choices.map(taken => taken + [move]))
  }

  choices.all(taken => {
    is_promised = layout.meets(wish) or taken.any(move => move.grants(layout, wish))
    not is_promised or @is_read_as_met(plan, wish, taken)
  })
}

fn Retyping.is_read_as_met(self, plan: Plan, wish: Wish, taken: [Move]) -> Bool {
  guest = @reading(plan, wish.guest, taken)
  holds: Bool? = match wish.want {
    :related(relation, other) => @readings.are(plan, relation, guest, @reading(plan, other, taken))
    :apart_from(seat) => {
      other = @reading(plan, seat, taken)
      if guest.seat.table_index == other.seat.table_index {
        false
      } else {
        @readings.are(plan, :back_to_back, guest, other).map(is_behind => not is_behind)
      }
    }
    :view_of(sight) => has_view(plan, guest.spot, sight)
    :at_table(_) | :in_seat(_) => return true  // Every name stays at its table and in its chair.
  }

  holds == some(not wish.is_negated)
}

// Where the guest from `seat` is read to be, once the moves in `taken` are retyped.
fn Retyping.reading(self, plan: Plan, seat: Seat, taken: [Move]) -> Reading {
  move = taken.first_where(each_move => each_move.involves(seat))
    else return Reading { seat, spot: plan.spot(seat) }
  new_seat = move.new_seat(seat)
  Reading { seat: new_seat, spot: @readings.retyped.get(new_seat) else plan.spot(new_seat) }
}
