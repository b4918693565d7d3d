// What the hosts can wish for, and whether a wish is met. A guest is known by their seat.
import ./neighbors { Neighbors, Relation }
import ./plan { Plan, Seat }
import ./views { Sight, has_view }

pub type Want =
  | related(Relation, Seat)
  | apart_from(Seat)
  | at_table(Size)
  | view_of(Sight)
  | in_seat(Seat)

pub data Wish { guest: Seat, want: Want, is_negated: Bool = false }

pub fn Wish.other_guest(self) -> Seat? {
  match @want {
    :related(_, other) | :apart_from(other) => other
    :at_table(_) | :view_of(_) | :in_seat(_) => none
  }
}

// All that the wishes ask about the chairs. None of it depends on who sits in them.
pub type Layout { neighbors: Neighbors, views: Set<(Seat, Sight)> }

// The layout knows the views of just those sights that `wishes` name, from every seat.
pub fn Layout.new(plan: Plan, wishes: [Wish]) -> Layout {
  var views = Set<(Seat, Sight)>(), sights = Set<Sight>()
  for wish in wishes {
    :view_of(sight) = wish.want else continue
    if not sights.add(sight) { continue }
    for seat in plan.seats() {
      if has_view(plan, plan.spot(seat), sight) { views.add((seat, sight)) }
    }
  }

  Layout { neighbors: Neighbors(plan), views }
}

pub fn Layout.meets(self, wish: Wish) -> Bool {
  // No wish to be with, beside or opposite someone is met from another table.
  claim if wish.want is :related(relation, other) and relation is not :back_to_back {
    if other.table_index != wish.guest.table_index { result == wish.is_negated }
  }

  guest = wish.guest
  holds = match wish.want {
    :related(relation, other) => @neighbors.are(relation, guest, other)
    :apart_from(other) =>
      not (@neighbors.are(:companions, guest, other) or @neighbors.are(:back_to_back, guest, other))
    :at_table(index) => guest.table_index == index
    :view_of(sight) => @views.has((guest, sight))
    :in_seat(seat) => guest == seat
  }

  holds != wish.is_negated
}
