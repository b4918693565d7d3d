// Searches for group moves that grant a wish which no single swap can.
//
// Every such move has a swap that takes one of the wish's guests, so the search opens with each of
// those. That swap alone leaves some wishes short, and they say who else has to move, and where to.
// A wish with "or" is searched for one choice at a time, and is kept by any of them.
import ./plan { Plan, Seat }
import ./swaps { Move, Outcome, Swap, add_outcomes, outcomes }
import ./wishes { Layout, Wish }

// How many chairs a run may have.
const shortest_run = 3
const longest_run = 6

pub type GroupSearch {
  plan: read Plan,
  layout: read Layout,
  tables: List<List<Seat>>,   // Each table's seats, in the order that `seats` lists them.
  positions: Map<Seat, Int>,  // Where each seat comes in the whole of that list.
  linked: Map<Seat, List<Seat>>,
  rows: Map<Seat, Row>,
  free: Set<Seat>,                 // The movable seats that no suggestion uses yet.
  stakes: Map<Seat, List<Stake>>,  // The wishes that name the guest in each seat.
}

// A wish, and what becomes of it with each choice of the suggestions so far.
data Stake { wish: Wish, outcomes: List<Outcome> }

// The chairs on each side of a seat that a run through it could reach, with the nearest first.
data Row { behind: List<Seat>, ahead: List<Seat> }

pub fn GroupSearch.new(
  plan: Plan,
  layout: Layout,
  by_seat: Map<Seat, List<Wish>>,
  movable: Set<Seat>,
) -> GroupSearch {
  tables = List.filled_by(plan.room.tables.size, table_index => plan.seats_around(table_index))
  var positions = Map<Seat, Int>()
  for position, seat in tables.join([]) { positions[seat] = position }
  linked = Map.of(plan.seats(), seat => (seat, layout.neighbors.linked_to(seat)))
  var rows = Map<Seat, Row>()
  for ring in tables {
    for start, seat in ring {
      rows[seat] = Row {
        behind: reach(layout, ring, start, -1),
        ahead: reach(layout, ring, start, 1),
      }
    }
  }

  var stakes = Map<Seat, List<Stake>>()
  for seat, wishes in by_seat {
    stakes[seat] = wishes.map(wish => Stake { wish, outcomes: outcomes(layout, wish, []) })
  }

  GroupSearch { plan, layout, tables, positions, linked, rows, free: movable, stakes }
}

// Goes around a table from `start`, for as long as each chair is beside the last.
fn reach(layout: Layout, ring: [Seat], start: Int, step: Int) -> List<Seat> {
  var seats = List<Seat>()
  for distance in 1..min(longest_run, ring.size) {
    seat = ring[(start + step * distance).floor_mod(ring.size)]
    if not layout.neighbors.are(:beside, seats.last() else ring[start], seat) { break }
    seats.push(seat)
  }

  seats
}

// Later proposals keep off this suggestion's chairs, and are safe whether or not it's taken.
pub fn GroupSearch.allow_for(edit self, move: Move) {
  var guests = Set<Seat>()
  for seat in move.seats() {
    _ = @free.swap_remove(seat)
    for stake in @stakes_of(seat) { guests.extend(stake.wish.guests()) }
  }

  for guest in guests {
    for edit stake in @stakes[guest] {
      add_outcomes(edit stake.outcomes, @layout, stake.wish, move)
    }
  }
}

// The safe group moves that would grant `wish`, with the best first. It must have no safe swap.
pub fn GroupSearch.proposals(self, wish: Wish) -> List<Move> {
  openings = wish.alternatives().flat_map(target => @openings(target))
  var found = openings.flat_map(opening => @pairs(opening))

  // Runs that come to only two swaps are among the pairs, and any others have more.
  if found.is_empty() { found = openings.flat_map(opening => @runs(opening)) }
  var ranked = found.map(move => @proposal(@arranged(move)))
  ranked.sort_by(
    proposal => (
      proposal.move.swaps.size,
      -proposal.granted,
      proposal.changes_table,
      proposal.guests_moved,
      proposal.distance,
      proposal.positions[..],
    )
  )

  ranked.map(proposal => proposal.move)
}

// A move, and all that it's ranked by.
data GroupProposal {
  move: Move,
  granted: Int,
  changes_table: Bool,
  guests_moved: Int,
  distance: F64,
  positions: List<Int>,  // Where `seats` lists its chairs, which settles any tie.
}

// A first swap toward `target`, and the wishes that it leaves short, with their guests where it
// puts them. For each of those, one of its other guests has to move as well.
data Opening { swap: Swap, target: Wish, shortfalls: List<Wish> }

fn GroupSearch.openings(self, wish: Wish) -> List<Opening> {
  free = @free.keys()
  wish.guests().filter(one => @is_free(one)).flat_map(one => {
    free.filter_map(other => if other == one { none } else { @opening(Swap { one, other }, wish) })
  })
}

// Returns none if the swap leaves a wish short, and no other swap could make up for that.
fn GroupSearch.opening(self, swap: Swap, wish: Wish) -> Opening? {
  move = swap.alone()
  var shortfalls = List<Wish>()
  if not move.grants(@layout, wish) {
    if not @has_follower(move, wish) { return none }
    shortfalls.push(move.apply(wish))
  }

  for seat in [swap.one, swap.other] {
    for stake in @stakes_of(seat) {
      lost = stake.loss(@layout, move) else continue
      if not @has_follower(move, stake.wish) { return none }
      shortfalls.push(move.apply(lost.moved))
    }
  }

  Opening { swap, target: wish, shortfalls }
}

// Whether another swap could still move the guest in `seat`, after `move`.
fn GroupSearch.can_follow(self, move: Move, seat: Seat) -> Bool {
  not move.involves(seat) and @is_free(seat)
}

fn GroupSearch.has_follower(self, move: Move, wish: Wish) -> Bool {
  wish.has_guest_where(seat => @can_follow(move, seat))
}

// The moves of two swaps that begin with `opening`, and work.
fn GroupSearch.pairs(self, opening: Opening) -> List<Move> {
  short = opening.shortfalls.first() else panic("a swap that works alone has been suggested")
  first = opening.swap.alone()
  short.guests().filter(seat => @can_follow(first, seat)).flat_map(follower => {
    // If the follower has no part in another shortfall, they have to swap with someone who has.
    unserved = opening.shortfalls.first_where(second => not second.guests().has(follower))
    destinations = unserved?.guests() else @destinations(short, follower)
    destinations
      .filter(other => @is_free(other))
      .map(other => Move { swaps: [opening.swap, Swap { one: follower, other }] })
      .filter(move => @works(move, opening.target) and move.has_no_chair_twice())
  })
}

// Seats that include all those where a wish would be met, if its guest in `follower` moved there.
fn GroupSearch.destinations(self, wish: Wish, follower: Seat) -> List<Seat> {
  partners = if follower == wish.guest { copy wish.guests()[1..] } else { [wish.guest] }
  partners.flat_map(partner => match (wish.want, wish.is_negated) {
    (:related(:companions, _) | :related_to_any(:companions, _), false) =>
      @tables[partner.table_index]
    (:related(_, _) | :related_to_any(_, _), false) => @linked[partner]
    (:apart_from(_), true) => @tables[partner.table_index] + @linked[partner]
    else => @free.keys()
  })
}

// The exchanges of two runs that have `opening` among their swaps, and work.
fn GroupSearch.runs(self, opening: Opening) -> List<Move> {
  Swap { one, other } = opening.swap
  (ours, theirs) = (@rows[one], @rows[other])
  var found = List<Move>()
  for is_reversed in [false, true] {
    behind = @side_by_side(ours.behind, if is_reversed { theirs.ahead } else { theirs.behind })
    ahead = @side_by_side(ours.ahead, if is_reversed { theirs.behind } else { theirs.ahead })
    line = behind.reversed() + [opening.swap] + ahead
    for start in 0..=behind.size {
      for end in max(start + shortest_run, behind.size + 1)..=min(start + longest_run, line.size) {
        // Two empty chairs are left out first, since an earlier suggestion may fill one.
        move = Move { swaps: line[start..end].filter(swap => not @is_idle(swap)) }
        if @works(move, opening.target)
            and Move { swaps: copy line[start..end] }.has_no_chair_twice() {
          found.push(move)
        }
      }
    }
  }

  found
}

// Pairs the chairs of two rows, as far as they may be exchanged.
fn GroupSearch.side_by_side(self, ours: [Seat], theirs: [Seat]) -> List<Swap> {
  var swaps = List<Swap>()
  for index in 0..min(ours.size, theirs.size) {
    swap = Swap { one: ours[index], other: theirs[index] }
    if not (@is_idle(swap) or (@is_free(swap.one) and @is_free(swap.other))) { break }
    swaps.push(swap)
  }

  swaps
}

fn GroupSearch.is_idle(self, swap: Swap) -> Bool { @is_empty(swap.one) and @is_empty(swap.other) }

fn GroupSearch.is_free(self, seat: Seat) -> Bool { @free.has(seat) }

fn GroupSearch.stakes_of(self, seat: Seat) -> [Stake] { @stakes.get(seat) else [] }

// Whether a move grants `wish`, and harms no other.
fn GroupSearch.works(self, move: Move, wish: Wish) -> Bool {
  move.grants(@layout, wish)
    and move.seats().all(seat => @stakes_of(seat).all(stake => stake.loss(@layout, move) is none))
}

// An outcome in which a move would lose the wish, if there is one.
fn Stake.loss(self, layout: Layout, move: Move) -> read Outcome? {
  @outcomes.first_where(outcome => outcome.is_lost_by(layout, @wish, move))
}

// The same move as it's printed: guests before empty chairs, and otherwise in the order of `seats`.
fn GroupSearch.arranged(self, move: Move) -> Move {
  swaps = move.swaps.map(swap => {
    seats = [swap.one, swap.other].sorted_by(seat => (@is_empty(seat), @positions[seat]))
    Swap { one: seats[0], other: seats[1] }
  })

  Move { swaps: swaps.sorted_by(swap => @positions[swap.one]) }
}

fn GroupSearch.is_empty(self, seat: Seat) -> Bool { @plan.occupant(seat) is :nobody }

fn GroupSearch.proposal(self, take move: Move) -> GroupProposal {
  seats = move.seats()

  // A wish is counted under the first of its guests that moves.
  granted = seats.sum(seat => @stakes_of(seat).count(stake => {
    move.grants(@layout, stake.wish)
      and stake.wish.guests().first_where(guest => move.involves(guest)) == seat
  }))

  GroupProposal {
    granted,
    changes_table: seats.any(seat => seat.table_index != seats[0].table_index),
    guests_moved: seats.count(seat => not @is_empty(seat)),
    distance: move.swaps.sum(swap => swap.distance(@plan)),
    positions: seats.map(seat => @positions[seat]),
    move,
  }
}
