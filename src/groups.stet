// Searches for group moves that grant a wish which no single swap can.
//
// Every such move has a swap that takes one of the wish's guests, so the search opens with each of
// those. That swap alone leaves some wishes short, and they say who else has to move, and where to.
import ./plan { Plan, Seat }
import ./swaps { Move, Swap, clash }
import ./wishes { Layout, Wish }

// How many chairs a run may have.
const shortest_run = 3
const longest_run = 6

pub type GroupSearch {
  plan: read Plan,
  layout: read Layout,
  by_seat: read Map<Seat, List<Wish>>,
  movable: read Set<Seat>,
  tables: List<List<Seat>>,   // Each table's seats, in the order that `seats` lists them.
  positions: Map<Seat, Int>,  // Where each seat comes in the whole of that list.
  linked: Map<Seat, List<Seat>>,
  rows: Map<Seat, Row>,
  taken: Map<Seat, Move> = Map(),  // The suggestions so far, each under all of its seats.
}

// The chairs on each side of a seat that a run through it could reach, with the nearest first.
data Row { behind: List<Seat>, ahead: List<Seat> }

pub fn GroupSearch.new(
  plan: Plan,
  layout: Layout,
  by_seat: Map<Seat, List<Wish>>,
  movable: Set<Seat>,
) -> GroupSearch {
  tables = List.filled_by(plan.room.tables.size, table_index => plan.seats_around(table_index))
  var positions = Map<Seat, Int>()
  for position, seat in tables.join([]) { positions[seat] = position }
  linked = Map.of(plan.seats(), seat => (seat, layout.neighbors.linked_to(seat)))
  var rows = Map<Seat, Row>()
  for ring in tables {
    for start, seat in ring {
      rows[seat] = Row {
        behind: reach(layout, ring, start, -1),
        ahead: reach(layout, ring, start, 1),
      }
    }
  }

  GroupSearch { plan, layout, by_seat, movable, tables, positions, linked, rows }
}

// Goes around a table from `start`, for as long as each chair is beside the last.
fn reach(layout: Layout, ring: [Seat], start: Int, step: Int) -> List<Seat> {
  var seats = List<Seat>()
  for distance in 1..min(longest_run, ring.size) {
    seat = ring[(start + step * distance).floor_mod(ring.size)]
    if not layout.neighbors.are(:beside, seats.last() else ring[start], seat) { break }
    seats.push(seat)
  }

  seats
}

// Later proposals keep off this suggestion's chairs, and are safe whether or not it's taken.
pub fn GroupSearch.allow_for(edit self, move: Move) {
  for seat in move.seats() { @taken[seat] = move }
}

// The safe group moves that would grant `wish`, with the best first. It must have no safe swap.
pub fn GroupSearch.proposals(self, wish: Wish) -> List<Move> {
  openings = @openings(wish)
  var found = openings.flat_map(opening => @pairs(opening, wish))

  // Runs that come to only two swaps are among the pairs, and any others have more.
  if found.is_empty() { found = openings.flat_map(opening => @runs(opening, wish)) }
  ranked = found.map(move => @arranged(move)).map(move => (@rank(move), move))
  ranked.sorted_by(((rank, _)) => rank).map(((_, move)) => move)
}

// A first swap, and the guests that it leaves behind.
data Opening { swap: Swap, followers: List<Follower> }

// A guest who has to move as well if `wish` is to be met, now that its other guest is in `partner`.
data Follower { seat: Seat, wish: Wish, partner: Seat }

fn GroupSearch.openings(self, wish: Wish) -> List<Opening> {
  free = @movable.keys().filter(seat => @is_free(seat))
  wish.guests().filter(one => @is_free(one)).flat_map(one => {
    free.filter_map(other => if other == one { none } else { @opening(Swap { one, other }, wish) })
  })
}

// Returns none if the swap leaves a wish short, and no other swap could make up for that.
fn GroupSearch.opening(self, swap: Swap, wish: Wish) -> Opening? {
  move = swap.alone()
  var followers = List<Follower>()
  if not move.grants(@layout, wish) { followers.push(try @follower(move, wish)) }
  for seat in [swap.one, swap.other] {
    for theirs in @wishes_of(seat) {
      if @harms(move, theirs) { followers.push(try @follower(move, theirs)) }
    }
  }

  Opening { swap, followers }
}

fn GroupSearch.follower(self, move: Move, wish: Wish) -> Follower? {
  other = try wish.other_guest()
  (moved, seat) = if move.involves(other) { (other, wish.guest) } else { (wish.guest, other) }
  if move.involves(seat) or not @is_free(seat) { return none }
  Follower { seat, wish, partner: move.new_seat(moved) }
}

// The moves of two swaps that begin with `opening`, and work.
fn GroupSearch.pairs(self, opening: Opening, wish: Wish) -> List<Move> {
  follower = opening.followers.first() else panic("a swap that works alone has been suggested")
  destinations: List<Seat> = match opening.followers.first_where(
    second => second.seat != follower.seat
  ) {
    some(second) => [second.seat]
    none => @destinations(follower)
  }

  destinations
    .filter(other => @is_free(other))
    .map(other => Move { swaps: [opening.swap, Swap { one: follower.seat, other }] })
    .filter(move => @works(move, wish) and move.has_no_chair_twice())
}

// Seats that include all those where the follower's wish would be met.
fn GroupSearch.destinations(self, follower: Follower) -> List<Seat> {
  Follower { wish, partner, .. } = follower
  match (wish.want, wish.is_negated) {
    (:related(:companions, _), false) => @tables[partner.table_index]
    (:related(_, _), false) => @linked[partner]
    (:apart_from(_), true) => @tables[partner.table_index] + @linked[partner]
    else => @movable.keys()
  }
}

// The exchanges of two runs that have `opening` among their swaps, and work.
fn GroupSearch.runs(self, opening: Opening, wish: Wish) -> List<Move> {
  Swap { one, other } = opening.swap
  (ours, theirs) = (@rows[one], @rows[other])
  var found = List<Move>()
  for is_reversed in [false, true] {
    behind = @side_by_side(ours.behind, if is_reversed { theirs.ahead } else { theirs.behind })
    ahead = @side_by_side(ours.ahead, if is_reversed { theirs.behind } else { theirs.ahead })
    line = behind.reversed() + [opening.swap] + ahead
    for start in 0..=behind.size {
      for end in max(start + shortest_run, behind.size + 1)..=min(start + longest_run, line.size) {
        // Two empty chairs are left out first, since an earlier suggestion may fill one.
        move = Move { swaps: line[start..end].filter(swap => not @is_idle(swap)) }
        if @works(move, wish) and Move { swaps: copy line[start..end] }.has_no_chair_twice() {
          found.push(move)
        }
      }
    }
  }

  found
}

// Pairs the chairs of two rows, as far as they may be exchanged.
fn GroupSearch.side_by_side(self, ours: [Seat], theirs: [Seat]) -> List<Swap> {
  var swaps = List<Swap>()
  for index in 0..min(ours.size, theirs.size) {
    swap = Swap { one: ours[index], other: theirs[index] }
    if not (@is_idle(swap) or (@is_free(swap.one) and @is_free(swap.other))) { break }
    swaps.push(swap)
  }

  swaps
}

fn GroupSearch.is_idle(self, swap: Swap) -> Bool { @is_empty(swap.one) and @is_empty(swap.other) }

fn GroupSearch.is_free(self, seat: Seat) -> Bool { @movable.has(seat) and not @taken.has(seat) }

fn GroupSearch.wishes_of(self, seat: Seat) -> [Wish] { @by_seat.get(seat) else [] }

// Whether a move grants `wish`, and harms no other.
fn GroupSearch.works(self, move: Move, wish: Wish) -> Bool {
  move.grants(@layout, wish)
    and move.seats().all(seat => @wishes_of(seat).all(theirs => not @harms(move, theirs)))
}

// Whether a move loses a wish, alone or along with an earlier suggestion.
fn GroupSearch.harms(self, move: Move, wish: Wish) -> Bool {
  move.breaks(@layout, wish) or wish.guests().any(seat => {
    @taken.get(seat) is some(earlier) and clash(@layout, wish, earlier, move)
  })
}

// The same move as it's printed: guests before empty chairs, and otherwise in the order of `seats`.
fn GroupSearch.arranged(self, move: Move) -> Move {
  swaps = move.swaps.map(swap => {
    seats = [swap.one, swap.other].sorted_by(seat => (@is_empty(seat), @positions[seat]))
    Swap { one: seats[0], other: seats[1] }
  })

  Move { swaps: swaps.sorted_by(swap => @positions[swap.one]) }
}

fn GroupSearch.is_empty(self, seat: Seat) -> Bool { @plan.occupant(seat) is :nobody }

// The best move has the least rank. The positions of its seats settle any tie.
fn GroupSearch.rank(self, move: Move) -> (Int, Int, Bool, Int, F64, List<Int>) {
  seats = move.seats()

  // A wish is counted under the first of its guests that moves.
  granted = seats.sum(seat => @wishes_of(seat).count(wish => {
    (seat == wish.guest or not move.involves(wish.guest)) and move.grants(@layout, wish)
  }))

  changes_table = seats.any(seat => seat.table_index != seats[0].table_index)
  guests = seats.count(seat => not @is_empty(seat))
  distance = move.swaps.sum(swap => swap.distance(@plan))
  (move.swaps.size, -granted, changes_table, guests, distance, seats.map(seat => @positions[seat]))
}
