// Searches for swaps that help. It only proposes them, and `can_add` decides which are safe.
import ./plan { Plan, Seat }
import ./swaps { Swap, are_safe, can_add }
import ./wishes { Layout, Wish }

// Finds at most one swap for each unmet wish, and earlier wishes get first pick. Only the guests in
// `movable` seats are moved.
pub fn suggest(plan: Plan, layout: Layout, wishes: [Wish], movable: Set<Seat>) -> List<Swap> {
  claim are_safe(layout, wishes, result)
  claim every swap in result {
    any wish in wishes { swap.grants(layout, wish) }
  }

  claim every swap in result { movable.has(swap.one) and movable.has(swap.other) }

  by_seat = wishes_by_seat(wishes)
  var suggested = List<Swap>()
  for wish in wishes {
    if layout.meets(wish) or suggested.any(swap => swap.grants(layout, wish)) { continue }
    for swap in proposals(plan, layout, by_seat, wish, movable) {
      if can_add(layout, wishes, suggested, swap) {
        suggested.push(swap)
        break
      }
    }
  }

  suggested
}

fn guests_of(wish: Wish) -> List<Seat> {
  if wish.other_guest() is some(other) { [wish.guest, other] } else { [wish.guest] }
}

fn wishes_by_seat(wishes: [Wish]) -> Map<Seat, List<Wish>> {
  var by_seat = Map<Seat, List<Wish>>()
  for wish in wishes {
    for seat in guests_of(wish) { by_seat.get_or_insert(seat, []).push(wish) }
  }

  by_seat
}

data Proposal { swap: Swap, granted: Int, displaces_guest: Bool, distance: F64 }

// The swaps that would grant `wish`. Those that grant the most come first, and then those that
// disturb least.
fn proposals(
  plan: Plan,
  layout: Layout,
  by_seat: Map<Seat, List<Wish>>,
  wish: Wish,
  movable: Set<Seat>,
) -> List<Swap> {
  claim every swap in result {
    swap.grants(layout, wish) and movable.has(swap.one) and movable.has(swap.other)
  }

  var found = List<Proposal>()
  for one in guests_of(wish).filter(seat => movable.has(seat)) {
    for other in movable {
      swap = Swap { one, other }
      if not swap.grants(layout, wish) { continue }
      affected =
        by_seat[one] + (by_seat.get(other) else []).filter(theirs => not guests_of(theirs).has(one))
      if affected.any(kept => swap.breaks(layout, kept)) { continue }
      found.push(Proposal {
        swap,
        granted: affected.count(unmet => swap.grants(layout, unmet)),
        displaces_guest: plan.occupant(other) is :guest,
        distance: plan.spot(one).edge.distance_to(plan.spot(other).edge),
      })
    }
  }

  found.sort_by(proposal => {
    changes_table = proposal.swap.one.table_index != proposal.swap.other.table_index
    (-proposal.granted, changes_table, proposal.displaces_guest, proposal.distance)
  })

  found.map(proposal => proposal.swap)
}
