// Searches for moves that help. It only proposes them. `can_add` decides which are safe among the
// chairs, a `Retyping` whether the sketch will still show that, and `fits` whether there's room.
import ./fitting { fits }
import ./groups { GroupSearch }
import ./overtyping { Exchange, exchange }
import ./plan { Plan, Seat }
import ./retyping { Retyping }
import ./swaps { Move, Swap, are_safe, can_add }
import ./wish_list { Entry }
import ./wishes { Layout, Wish, wishes_by_seat }

// The moves that aren't in `to_redraw` can be retyped in the sketch as it is.
pub data Advice { moves: List<Move>, to_redraw: Set<Move> }

// A wish that's unclear may be met already, so its guests stay put, and so do ambiguous names.
pub fn movable_seats(plan: Plan, entries: [Entry]) -> Set<Seat> {
  claim every seat in result { may_move(plan, entries, seat) }

  var pinned = Set<Seat>()
  for done, entry in entries {
    invariant every earlier in entries[..done] {
      if earlier.meaning is :unclear(seats) {
        every seat in seats { pinned.has(seat) }
      }
    }

    if entry.meaning is :unclear(seats) { pinned.extend(seats) }
  }

  Set.of(plan.seats().filter(seat => plan.occupant(seat) is not :unknown and not pinned.has(seat)))
}

pub spec fn may_move(plan: Plan, entries: [Entry], seat: Seat) -> Bool {
  plan.chairs.get(seat.chair)?.is_held == false
    and every entry in entries { not (entry.meaning is :unclear(seats) and seats.has(seat)) }
}

// Finds at most one move for each unmet wish, and earlier wishes get first pick. Single swaps that
// can be retyped come first, then those that retyping would spoil, and then group moves. Only the
// guests in `movable` seats are moved.
pub fn suggest(plan: Plan, layout: Layout, wishes: [Wish], movable: Set<Seat>) -> Advice {
  claim are_safe(layout, wishes, result.moves)
  claim every move in result.moves {
    any wish in wishes { move.grants(layout, wish) }
  }

  claim every move in result.moves { move.is_among(movable) }

  request = Request { plan, layout, wishes, by_seat: wishes_by_seat(wishes), movable }
  var draft = Draft { retyping: Retyping(plan) }
  spoiled = draft.choose_swaps(request)
  draft.mark_misfits(plan)
  draft.add_last_resorts(request, spoiled)
  draft.add_group_moves(request)
  Advice { moves: draft.moves, to_redraw: draft.to_redraw }
}

data Request {
  plan: read Plan,
  layout: read Layout,
  wishes: [Wish],
  by_seat: Map<Seat, List<Wish>>,
  movable: read Set<Seat>,
}

// The advice so far. Once the misfits are marked, `retyping` and `fitted` both hold just the moves
// that aren't in `to_redraw`.
data Draft {
  moves: List<Move> = [],
  to_redraw: Set<Move> = Set(),
  retyping: Retyping,
  fitted: List<Exchange> = [],
}

// Gives each unmet wish the best safe swap that retyping wouldn't spoil. Returns the safe ones that
// were passed over, each with its wish.
fn Draft.choose_swaps(edit self, request: Request) -> List<(Wish, Move)> {
  proved require is_sound(request, @moves)

  claim is_sound(request, @moves)
  claim every (_, move) in result { is_helpful(request, move) }

  var spoiled = List<(Wish, Move)>()
  for wish in request.wishes {
    invariant every (_, move) in spoiled { is_helpful(request, move) }

    if not @is_wanting(request.layout, wish) { continue }
    for move in proposals(request.plan, request.layout, request.by_seat, wish, request.movable) {
      if not can_add(request.layout, request.wishes, @moves, move) { continue }
      if @retyping.try_add(request.plan, request.layout, request.by_seat, move) {
        @moves.push(move)
        break
      }

      spoiled.push((wish, move))
    }
  }

  spoiled
}

// Marks the swaps whose names have no room. That's no reason to choose another swap, since the
// hosts can make room, so `fits` is only asked once `try_add` has had its say on all of them.
fn Draft.mark_misfits(edit self, plan: Plan) {
  for move in @moves {
    typing = exchange(plan, move)
    if fits(plan.room, @fitted, typing) {
      @fitted.push(typing)
    } else {
      @to_redraw.add(move)
      @retyping.remove(move)
    }
  }
}

// Falls back on the spoiled swaps, for the wishes that still have none.
fn Draft.add_last_resorts(edit self, request: Request, spoiled: [(Wish, Move)]) {
  proved require is_sound(request, @moves)
  proved require every (_, move) in spoiled { is_helpful(request, move) }

  claim is_sound(request, @moves)

  for (wish, move) in spoiled {
    if @is_wanting(request.layout, wish) and can_add(request.layout, request.wishes, @moves, move) {
      @moves.push(move)
      @to_redraw.add(move)
    }
  }
}

// Gives each wish that's left its best safe group move, whether or not that can be retyped.
fn Draft.add_group_moves(edit self, request: Request) {
  proved require is_sound(request, @moves)

  claim is_sound(request, @moves)

  var search = GroupSearch(request.plan, request.layout, request.by_seat, request.movable)
  for move in @moves { search.allow_for(move) }
  for wish in request.wishes {
    if not @is_wanting(request.layout, wish) { continue }
    move = search.proposals(wish).first_where(group => {
      group.grants(request.layout, wish)
        and group.is_among(request.movable)
        and can_add(request.layout, request.wishes, @moves, group)
    }) else continue

    search.allow_for(move)
    @moves.push(move)

    // Unlike a swap, this is chosen already, and both tests only decide whether it says to redraw.
    // `fits` goes first because it changes nothing, while `try_add` keeps a move that it accepts.
    typing = exchange(request.plan, move)
    if fits(request.plan.room, @fitted, typing)
        and @retyping.try_add(request.plan, request.layout, request.by_seat, move) {
      @fitted.push(typing)
    } else {
      @to_redraw.add(move)
    }
  }
}

// Whether a wish isn't met, and no move grants it yet.
fn Draft.is_wanting(self, layout: Layout, wish: Wish) -> Bool {
  not layout.meets(wish) and not @moves.any(move => move.grants(layout, wish))
}

// What each pass keeps true.
spec fn is_sound(request: Request, moves: [Move]) -> Bool {
  are_safe(request.layout, request.wishes, moves)
    and every move in moves { is_helpful(request, move) }
}

spec fn is_helpful(request: Request, move: Move) -> Bool {
  move.is_among(request.movable)
    and any wish in request.wishes { move.grants(request.layout, wish) }
}

data Proposal {
  move: Move,
  granted: Int,
  changes_table: Bool,
  displaces_guest: Bool,
  distance: F64,
}

// The single swaps that would grant `wish`. Those that grant the most come first, and then those
// that disturb least.
fn proposals(
  plan: Plan,
  layout: Layout,
  by_seat: Map<Seat, List<Wish>>,
  wish: Wish,
  movable: Set<Seat>,
) -> List<Move> {
  claim every move in result { move.grants(layout, wish) and move.is_among(movable) }

  var found = List<Proposal>()
  for one in wish.guests().filter(seat => movable.has(seat)) {
    invariant every proposal in found {
      proposal.move.grants(layout, wish) and proposal.move.is_among(movable)
    }

    for other in movable {
      invariant every proposal in found {
        proposal.move.grants(layout, wish) and proposal.move.is_among(movable)
      }

      swap = Swap { one, other }
      move = swap.alone()
      if not move.grants(layout, wish) { continue }
      affected =
        by_seat[one] + (by_seat.get(other) else []).filter(theirs => not theirs.guests().has(one))
      if affected.any(kept => move.breaks(layout, kept)) { continue }
      granted = affected.count(unmet => move.grants(layout, unmet))
      found.push(Proposal {
        move,
        granted,
        changes_table: one.table_index != other.table_index,
        displaces_guest: plan.occupant(other) is :guest,
        distance: swap.distance(plan),
      })
    }
  }

  found.sort_by(proposal => {
    (-proposal.granted, proposal.changes_table, proposal.displaces_guest, proposal.distance)
  })

  found.map(proposal => proposal.move)
}
