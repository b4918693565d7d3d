// Searches for swaps that help. It only proposes them. `can_add` decides which are safe among the
// chairs, a `Retyping` whether the sketch will still show that, and `fits` whether there's room.
import ./fitting { Exchange, fits }
import ./plan { Plan, Seat }
import ./retyping { Retyping, exchange }
import ./swaps { Swap, are_safe, can_add }
import ./wishes { Layout, Wish, wishes_by_seat }

// The swaps that aren't in `to_redraw` can be retyped in the sketch as it is.
pub data Advice { swaps: List<Swap>, to_redraw: Set<Swap> }

// Finds at most one swap for each unmet wish, and earlier wishes get first pick. Swaps that
// retyping would spoil are a last resort. Only the guests in `movable` seats are moved.
pub fn suggest(plan: Plan, layout: Layout, wishes: [Wish], movable: Set<Seat>) -> Advice {
  claim are_safe(layout, wishes, result.swaps)
  claim every swap in result.swaps {
    any wish in wishes { swap.grants(layout, wish) }
  }

  claim every swap in result.swaps { movable.has(swap.one) and movable.has(swap.other) }

  by_seat = wishes_by_seat(wishes)
  var suggested = List<Swap>(), spoiled = List<(Wish, Swap)>(), retyping = Retyping(plan)
  for wish in wishes {
    invariant every (_, swap) in spoiled { is_helpful(layout, wishes, movable, swap) }

    if layout.meets(wish) or is_granted(layout, suggested, wish) { continue }
    for swap in proposals(plan, layout, by_seat, wish, movable) {
      if not can_add(layout, wishes, suggested, swap) { continue }
      if retyping.try_add(plan, layout, by_seat, swap) {
        suggested.push(swap)
        break
      }

      spoiled.push((wish, swap))
    }
  }

  var to_redraw = misfits(plan, suggested)
  for (wish, swap) in spoiled {
    if not is_granted(layout, suggested, wish) and can_add(layout, wishes, suggested, swap) {
      suggested.push(swap)
      to_redraw.add(swap)
    }
  }

  Advice { swaps: suggested, to_redraw }
}

spec fn is_helpful(layout: Layout, wishes: [Wish], movable: Set<Seat>, swap: Swap) -> Bool {
  movable.has(swap.one)
    and movable.has(swap.other)
    and any wish in wishes { swap.grants(layout, wish) }
}

fn is_granted(layout: Layout, swaps: [Swap], wish: Wish) -> Bool {
  swaps.any(swap => swap.grants(layout, wish))
}

// The swaps whose names don't fit. Of two that only fit one at a time, this has the later.
fn misfits(plan: Plan, swaps: [Swap]) -> Set<Swap> {
  var fitted = List<Exchange>(), left_over = Set<Swap>()
  for swap in swaps {
    typing = exchange(plan, swap)
    if fits(plan.room, fitted, typing) { fitted.push(typing) } else { left_over.add(swap) }
  }

  left_over
}

data Proposal { swap: Swap, granted: Int, displaces_guest: Bool, distance: F64 }

// The swaps that would grant `wish`. Those that grant the most come first, and then those that
// disturb least.
fn proposals(
  plan: Plan,
  layout: Layout,
  by_seat: Map<Seat, List<Wish>>,
  wish: Wish,
  movable: Set<Seat>,
) -> List<Swap> {
  claim every swap in result {
    swap.grants(layout, wish) and movable.has(swap.one) and movable.has(swap.other)
  }

  var found = List<Proposal>()
  for one in wish.guests().filter(seat => movable.has(seat)) {
    for other in movable {
      swap = Swap { one, other }
      if not swap.grants(layout, wish) { continue }
      affected =
        by_seat[one] + (by_seat.get(other) else []).filter(theirs => not theirs.guests().has(one))
      if affected.any(kept => swap.breaks(layout, kept)) { continue }
      found.push(Proposal {
        swap,
        granted: affected.count(unmet => swap.grants(layout, unmet)),
        displaces_guest: plan.occupant(other) is :guest,
        distance: plan.spot(one).edge.distance_to(plan.spot(other).edge),
      })
    }
  }

  found.sort_by(proposal => {
    changes_table = proposal.swap.one.table_index != proposal.swap.other.table_index
    (-proposal.granted, changes_table, proposal.displaces_guest, proposal.distance)
  })

  found.map(proposal => proposal.swap)
}
