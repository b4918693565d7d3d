// What the hosts can wish for, and whether a wish is met. A guest is known by their seat.
import ./neighbors { Neighbors, Relation }
import ./plan { Plan, Seat }
import ./views { Sight, has_view }

pub type Want =
  | related(Relation, Seat)
  | related_to_any(Relation, List<Seat>)  // The choices of a wish with "or", which has no "not".
  | apart_from(Seat)
  | at_table(Size)
  | view_of(Sight)
  | in_seat(Seat)

pub data Wish { guest: Seat, want: Want, is_negated: Bool = false }

// Returns none unless the wish is between just two guests.
pub fn Wish.other_guest(self) -> Seat? {
  match @want {
    :related(_, other) | :apart_from(other) => other
    :related_to_any(_, _) | :at_table(_) | :view_of(_) | :in_seat(_) => none
  }
}

pub fn Wish.guests(self) -> List<Seat> {
  match @want {
    :related(_, other) | :apart_from(other) => [@guest, other]
    :related_to_any(_, choices) => [@guest] + choices
    :at_table(_) | :view_of(_) | :in_seat(_) => [@guest]
  }
}

pub fn Wish.has_guest_where(self, is_sought: fn(Seat) -> Bool) -> Bool {
  is_sought(@guest) or match @want {
    :related(_, other) | :apart_from(other) => is_sought(other)
    :related_to_any(_, choices) => choices.any(choice => is_sought(choice))
    :at_table(_) | :view_of(_) | :in_seat(_) => false
  }
}

// The wishes without "or" of which any one would do. That's just this one, unless it has choices.
pub fn Wish.alternatives(self) -> List<Wish> {
  :related_to_any(relation, choices) = @want else return [self]
  choices.map(choice => Wish { guest: @guest, want: :related(relation, choice) })
}

pub fn wishes_by_seat(wishes: [Wish]) -> Map<Seat, List<Wish>> {
  var by_seat = Map<Seat, List<Wish>>()
  for wish in wishes {
    for seat in wish.guests() { by_seat.get_or_insert(seat, []).push(wish) }
  }

  by_seat
}

// All that the wishes ask about the chairs, as they stand in the sketch.
pub type Layout { pub readonly neighbors: Neighbors, views: Map<Sight, Set<Seat>> }

// The layout knows the views of just those sights that `wishes` name, from every seat.
pub fn Layout.new(plan: Plan, wishes: [Wish]) -> Layout {
  claim every wish in wishes { result.can_judge(plan, wish) }

  var views = Map<Sight, Set<Seat>>()
  for done, wish in wishes {
    invariant every sight, seats in views { are_viewers(seats, plan, sight) }
    invariant every earlier in wishes[..done] {
      if earlier.want is :view_of(sight) { views.has(sight) }
    }

    :view_of(sight) = wish.want else continue
    if not views.has(sight) { views[sight] = viewers(plan, sight) }
  }

  Layout { neighbors: Neighbors(plan), views }
}

fn viewers(plan: Plan, sight: Sight) -> Set<Seat> {
  claim are_viewers(result, plan, sight)

  var seats = Set<Seat>()
  for index, chair in plan.chairs {
    invariant every seat in seats { seat.chair < index }
    invariant every earlier in 0..index {
      if has_view(plan, plan.chairs[earlier].spot, sight) returns is_seen {
        seats.has(Seat { table_index: plan.chairs[earlier].spot.table_index, chair: earlier })
          == is_seen
      }
    }

    if has_view(plan, chair.spot, sight) {
      seats.add(Seat { table_index: chair.spot.table_index, chair: index })
    }
  }

  seats
}

// Whether the layout knows the view that a wish asks for, from any seat that its guest may move to.
pub spec fn Layout.can_judge(self, plan: Plan, wish: Wish) -> Bool {
  if wish.want is :view_of(sight) {
    @views.get(sight) is some(seats) and are_viewers(seats, plan, sight)
  } else {
    true
  }
}

spec fn are_viewers(seats: Set<Seat>, plan: Plan, sight: Sight) -> Bool {
  every index, chair in plan.chairs {
    if has_view(plan, chair.spot, sight) returns is_seen {
      seats.has(Seat { table_index: chair.spot.table_index, chair: index }) == is_seen
    }
  }
}

pub fn Layout.meets(self, wish: Wish) -> Bool {
  // No wish to be with, beside or opposite someone is met from another table.
  claim if wish.want is :related(relation, other) and relation is not :back_to_back {
    if other.table_index != wish.guest.table_index { result == wish.is_negated }
  }

  // Nor is one with "or", if all of its choices are at other tables.
  claim if wish.want is :related_to_any(relation, choices) and relation is not :back_to_back {
    if choices.all(choice => choice.table_index != wish.guest.table_index) {
      result == wish.is_negated
    }
  }

  // No wish to be apart is met at one table or back to back, and one to stay is met in just one
  // chair.
  claim if wish.want is :apart_from(other) and result and not wish.is_negated {
    other.table_index != wish.guest.table_index
      and not @neighbors.are(:back_to_back, wish.guest, other)
  }

  claim if wish.want is :in_seat(seat) and not wish.is_negated { result == (wish.guest == seat) }

  guest = wish.guest
  holds = match wish.want {
    :related(relation, other) => @neighbors.are(relation, guest, other)
    :related_to_any(relation, choices) =>
      choices.any(choice => @neighbors.are(relation, guest, choice))
    :apart_from(other) =>
      not (@neighbors.are(:companions, guest, other) or @neighbors.are(:back_to_back, guest, other))
    :at_table(index) => guest.table_index == index
    :view_of(sight) => @views.get(sight) is some(seats) and seats.has(guest)
    :in_seat(seat) => guest == seat
  }

  holds != wish.is_negated
}

// A wish with "or" is met just when one of its choices would be met as a wish by itself.
pub proof fn any_choice_will_do(
  layout: Layout,
  guest: Seat,
  relation: Relation,
  choices: List<Seat>,
) {
  claim layout.meets(Wish { guest, want: :related_to_any(relation, choices) })
    == any choice in choices {
      layout.meets(Wish { guest, want: :related(relation, choice) })
    }
}
