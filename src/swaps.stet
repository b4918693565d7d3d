// What a swap does to a wish, and which swaps are safe to suggest together.
import ./plan { Seat }
import ./wishes { Layout, Want, Wish }

// Whoever is in each of these seats moves to the other.
pub data Swap { one: Seat, other: Seat }

pub fn Swap.moves(self, seat: Seat) -> Bool { seat == @one or seat == @other }

pub fn Swap.new_seat(self, seat: Seat) -> Seat {
  if seat == @one { @other } else if seat == @other { @one } else { seat }
}

// The same wish, with its guests in their new seats.
pub fn Swap.apply(self, wish: Wish) -> Wish {
  want: Want = match wish.want {
    :related(relation, other) => :related(relation, @new_seat(other))
    :apart_from(other) => :apart_from(@new_seat(other))
    :at_table(_) | :view_of(_) | :in_seat(_) => wish.want
  }

  Wish { ..wish, guest: @new_seat(wish.guest), want }
}

pub fn Swap.grants(self, layout: Layout, wish: Wish) -> Bool {
  layout.meets(@apply(wish)) and not layout.meets(wish)
}

pub fn Swap.breaks(self, layout: Layout, wish: Wish) -> Bool {
  layout.meets(wish) and not layout.meets(@apply(wish))
}

fn Swap.affects(self, wish: Wish) -> Bool {
  @moves(wish.guest) or (wish.other_guest() is some(other) and @moves(other))
}

// Whether two swaps each move one of a wish's guests, and together lose what one alone would meet.
fn clash(layout: Layout, wish: Wish, first: Swap, second: Swap) -> Bool {
  first.affects(wish)
    and second.affects(wish)
    and (layout.meets(first.apply(wish)) or layout.meets(second.apply(wish)))
    and not layout.meets(second.apply(first.apply(wish)))
}

// The hosts may take any of the suggestions, and leave the rest. Nobody moves twice and a wish has
// at most two guests, so it's enough to try each swap alone and with each of the others.
pub fn can_add(layout: Layout, wishes: [Wish], suggested: [Swap], swap: Swap) -> Bool {
  claim if result and are_safe(layout, wishes, suggested) {
    are_safe(layout, wishes, suggested + [swap])
  }

  suggested.all(earlier => not earlier.moves(swap.one) and not earlier.moves(swap.other))
    and wishes.all(wish => {
      not swap.affects(wish)
        or (not swap.breaks(layout, wish)
          and suggested.all(earlier => not clash(layout, wish, earlier, swap)))
    })
}

// What `can_add` maintains. `any_choice_is_safe` says what it means for the hosts.
pub spec fn are_safe(layout: Layout, wishes: [Wish], swaps: [Swap]) -> Bool {
  nobody_moves_twice(swaps) and every wish in wishes { are_safe_for(layout, wish, swaps) }
}

spec fn nobody_moves_twice(swaps: [Swap]) -> Bool {
  every index, later in swaps {
    every earlier in 0..index {
      not swaps[earlier].moves(later.one) and not swaps[earlier].moves(later.other)
    }
  }
}

spec fn are_safe_for(layout: Layout, wish: Wish, swaps: [Swap]) -> Bool {
  every index, later in swaps {
    not later.breaks(layout, wish)
      and every earlier in 0..index { not clash(layout, wish, swaps[earlier], later) }
  }
}

// Where the guest from `seat` ends up when the hosts go through the first `count` swaps, and make
// those whose indexes are in `taken`.
spec fn final_seat(swaps: [Swap], taken: Set<Int>, count: Int, seat: Seat) -> Seat {
  if count <= 0 or count > swaps.size { return seat }
  current = final_seat(swaps, taken, count - 1, seat)
  if not taken.has(count - 1) { return current }
  swap = swaps[count - 1]
  if current == swap.one { swap.other } else if current == swap.other { swap.one } else { current }
}

spec fn final_wish(swaps: [Swap], taken: Set<Int>, wish: Wish) -> Wish {
  want: Want = match wish.want {
    :related(relation, other) => :related(relation, final_seat(swaps, taken, swaps.size, other))
    :apart_from(other) => :apart_from(final_seat(swaps, taken, swaps.size, other))
    :at_table(_) | :view_of(_) | :in_seat(_) => wish.want
  }

  Wish { ..wish, guest: final_seat(swaps, taken, swaps.size, wish.guest), want }
}

// What the hosts are promised about a wish, if they make the swaps whose indexes are in `taken`.
pub spec fn is_promise_kept(layout: Layout, swaps: [Swap], taken: Set<Int>, wish: Wish) -> Bool {
  // A wish that was met still is, and so is one that any of those swaps would have granted alone.
  is_promised = layout.meets(wish)
    or any index, swap in swaps { taken.has(index) and swap.grants(layout, wish) }
  not is_promised or layout.meets(final_wish(swaps, taken, wish))
}

pub proof fn any_choice_is_safe(
  layout: Layout,
  wishes: [Wish],
  swaps: [Swap],
  taken: Set<Int>,
  wish: Wish,
) {
  require are_safe(layout, wishes, swaps), wishes.has(wish)

  claim is_promise_kept(layout, swaps, taken, wish)

  // Whichever swaps are taken, a wish that was met is still met.
  claim if layout.meets(wish) { layout.meets(final_wish(swaps, taken, wish)) }

  // Each swap that's taken still grants all that it would have granted alone.
  claim every index, swap in swaps {
    if taken.has(index) and swap.grants(layout, wish) {
      layout.meets(final_wish(swaps, taken, wish))
    }
  }

  prove are_safe_for(layout, wish, swaps)

  other = wish.other_guest() else wish.guest
  moved_at_most_once(swaps, taken, swaps.size, wish.guest)
  moved_at_most_once(swaps, taken, swaps.size, other)
}

// The index of the last swap that's taken and names `seat`, among the first `count`.
spec fn mover(swaps: [Swap], taken: Set<Int>, count: Int, seat: Seat) -> Int? {
  if count <= 0 or count > swaps.size { return none }
  if taken.has(count - 1) and swaps[count - 1].moves(seat) { return count - 1 }
  mover(swaps, taken, count - 1, seat)
}

proof fn moved_at_most_once(swaps: [Swap], taken: Set<Int>, count: Int, seat: Seat) {
  require nobody_moves_twice(swaps), 0 <= count <= swaps.size

  claim match mover(swaps, taken, count, seat) {
    none => final_seat(swaps, taken, count, seat) == seat
    some(index) => 0 <= index < count
      and swaps[index].moves(seat)
      and final_seat(swaps, taken, count, seat) == swaps[index].new_seat(seat)
  }

  claim every index in 0..count {
    if taken.has(index) and swaps[index].moves(seat) { mover(swaps, taken, count, seat) == index }
  }

  if count > 0 { moved_at_most_once(swaps, taken, count - 1, seat) }
}
