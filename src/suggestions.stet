// Searches for moves that help. It only proposes them. `can_add` decides which are safe among the
// chairs, a `Retyping` whether the sketch will still show that, and `fits` whether there's room.
import ./fitting { fits }
import ./groups { GroupSearch }
import ./overtyping { Exchange, exchange }
import ./plan { Plan, Seat }
import ./retyping { Retyping }
import ./swaps { Move, Swap, are_safe, can_add }
import ./wishes { Layout, Wish, wishes_by_seat }

// The moves that aren't in `to_redraw` can be retyped in the sketch as it is.
pub data Advice { moves: List<Move>, to_redraw: Set<Move> }

// Finds at most one move for each unmet wish, and earlier wishes get first pick. Single swaps that
// can be retyped come first, then those that retyping would spoil, and then group moves. Only the
// guests in `movable` seats are moved.
pub fn suggest(plan: Plan, layout: Layout, wishes: [Wish], movable: Set<Seat>) -> Advice {
  claim are_safe(layout, wishes, result.moves)
  claim every move in result.moves {
    any wish in wishes { move.grants(layout, wish) }
  }

  claim every move in result.moves { move.is_among(movable) }

  by_seat = wishes_by_seat(wishes)
  var suggested = List<Move>(), spoiled = List<(Wish, Move)>(), retyping = Retyping(plan)
  for wish in wishes {
    invariant every (_, move) in spoiled { is_helpful(layout, wishes, movable, move) }

    if layout.meets(wish) or is_granted(layout, suggested, wish) { continue }
    for move in proposals(plan, layout, by_seat, wish, movable) {
      if not can_add(layout, wishes, suggested, move) { continue }
      if retyping.try_add(plan, layout, by_seat, move) {
        suggested.push(move)
        break
      }

      spoiled.push((wish, move))
    }
  }

  var fitted = List<Exchange>(), to_redraw = Set<Move>()
  for move in suggested {
    typing = exchange(plan, move)
    if fits(plan.room, fitted, typing) {
      fitted.push(typing)
    } else {
      to_redraw.add(move)
      retyping.remove(move)
    }
  }

  for (wish, move) in spoiled {
    if not is_granted(layout, suggested, wish) and can_add(layout, wishes, suggested, move) {
      suggested.push(move)
      to_redraw.add(move)
    }
  }

  var search = GroupSearch(plan, layout, by_seat, movable)
  for move in suggested { search.allow_for(move) }
  for wish in wishes {
    if layout.meets(wish) or is_granted(layout, suggested, wish) { continue }
    move = search.proposals(wish).first_where(group => {
      group.grants(layout, wish)
        and group.is_among(movable)
        and can_add(layout, wishes, suggested, group)
    }) else continue

    search.allow_for(move)
    suggested.push(move)
    typing = exchange(plan, move)
    if fits(plan.room, fitted, typing) and retyping.try_add(plan, layout, by_seat, move) {
      fitted.push(typing)
    } else {
      to_redraw.add(move)
    }
  }

  Advice { moves: suggested, to_redraw }
}

spec fn is_helpful(layout: Layout, wishes: [Wish], movable: Set<Seat>, move: Move) -> Bool {
  move.is_among(movable) and any wish in wishes { move.grants(layout, wish) }
}

fn is_granted(layout: Layout, moves: [Move], wish: Wish) -> Bool {
  moves.any(move => move.grants(layout, wish))
}

data Proposal {
  move: Move,
  granted: Int,
  changes_table: Bool,
  displaces_guest: Bool,
  distance: F64,
}

// The single swaps that would grant `wish`. Those that grant the most come first, and then those
// that disturb least.
fn proposals(
  plan: Plan,
  layout: Layout,
  by_seat: Map<Seat, List<Wish>>,
  wish: Wish,
  movable: Set<Seat>,
) -> List<Move> {
  claim every move in result { move.grants(layout, wish) and move.is_among(movable) }

  var found = List<Proposal>()
  for one in wish.guests().filter(seat => movable.has(seat)) {
    invariant every proposal in found {
      proposal.move.grants(layout, wish) and proposal.move.is_among(movable)
    }

    for other in movable {
      invariant every proposal in found {
        proposal.move.grants(layout, wish) and proposal.move.is_among(movable)
      }

      swap = Swap { one, other }
      move = swap.alone()
      if not move.grants(layout, wish) { continue }
      affected =
        by_seat[one] + (by_seat.get(other) else []).filter(theirs => not theirs.guests().has(one))
      if affected.any(kept => move.breaks(layout, kept)) { continue }
      granted = affected.count(unmet => move.grants(layout, unmet))
      found.push(Proposal {
        move,
        granted,
        changes_table: one.table_index != other.table_index,
        displaces_guest: plan.occupant(other) is :guest,
        distance: swap.distance(plan),
      })
    }
  }

  found.sort_by(proposal => {
    (-proposal.granted, proposal.changes_table, proposal.displaces_guest, proposal.distance)
  })

  found.map(proposal => proposal.move)
}
