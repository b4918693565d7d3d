// Where the hosts type each name when they make a move, by the rule that README.md gives them.
import ./geometry { Bounds }
import ./placement { Spot, is_at_middle }
import ./plan { Plan, Seat }
import ./room { Room }
import ./swaps { Move }
import ./tables { Table }

// One name is rubbed out, and the one from `source` is typed in its place.
pub data Overtyping { before: Bounds, after: Bounds, source: Bounds }

// What it takes to make one move. All of these are typed, or none.
pub data Exchange { names: List<Overtyping> }

pub fn exchange(plan: Plan, move: Move) -> Exchange {
  Exchange { names: move.seats().map(seat => Overtyping(plan, move, seat)) }
}

// What a move types at one of its seats.
pub fn Overtyping.new(plan: Plan, move: Move, seat: Seat) -> Overtyping {
  (spot, name) = (plan.spot(seat), plan.spot(move.new_seat(seat)).name_bounds)
  Overtyping {
    before: spot.name_bounds,
    after: where_to_type(plan, spot, name.width()),
    source: name,
  }
}

// Where to type a name that ends `width` columns after it starts.
pub fn where_to_type(plan: Plan, spot: Spot, width: Int) -> Bounds {
  name = spot.name_bounds
  near = plan.room.tables[spot.table_index]
  left = if width == name.width() {
    name.left
  } else if spot.is_at_side(plan.room) {
    if is_right_of(near, spot) { name.left } else { name.right - width }
  } else if near.shape is not :round {
    middle_or_corner(plan.room, spot) - width / 2
  } else {
    circle = circle_as_drawn(plan.room, near)
    (if is_at_middle(circle, name) { circle } else { name }).middle().x - width / 2
  }

  Bounds { ..name, left, right: left + width }
}

// The column of a name's middle, or of the corner that it's past. A thick corner goes on beyond the
// rim, in the same mark.
fn middle_or_corner(room: Room, spot: Spot) -> Int {
  middle = spot.name_bounds.middle().x
  var at = spot.edge
  while at.x != middle and not room.grid.glyph(at).is_space() {
    next = at.shifted((middle - at.x).sign(), 0)
    if room.grid.glyph(next) != room.grid.glyph(at) or room.obstacles.has(next) { break }
    at = next
  }

  at.x
}

// If a circle's rim ends in a closed gap, its side is typed one column further on.
fn circle_as_drawn(room: Room, round: Table) -> Bounds {
  right = round.bounds.right
  ends_in_gap = round.surface.all(at => at.x < right or room.grid.glyph(at).is_space())
  Bounds { ..round.bounds, right: right + Int(ends_in_gap) }
}

// Whether a name at a table's side has the table on its left. At a circle, the chair's own point of
// the rim can't tell us, since that may be over or under the name.
fn is_right_of(near: Table, spot: Spot) -> Bool {
  name = spot.name_bounds
  if spot.edge.y == name.top { return spot.edge.x < name.left }
  near.surface.any(at => at.y == name.top and at.x < name.left)
}
