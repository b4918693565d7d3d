// What a swap does to a wish, and which swaps are safe to suggest together.
import ./plan { Seat }
import ./wishes { Layout, Want, Wish }

// Whoever is in each of these seats moves to the other.
pub data Swap { one: Seat, other: Seat }

pub fn Swap.moves(self, seat: Seat) -> Bool { seat == @one or seat == @other }

fn Swap.new_seat(self, seat: Seat) -> Seat {
  if seat == @one { @other } else if seat == @other { @one } else { seat }
}

// The same wish, with its guests in their new seats.
pub fn Swap.apply(self, wish: Wish) -> Wish {
  want: Want = match wish.want {
    :related(relation, other) => :related(relation, @new_seat(other))
    :apart_from(other) => :apart_from(@new_seat(other))
    :at_table(_) | :view_of(_) | :in_seat(_) => wish.want
  }

  Wish { ..wish, guest: @new_seat(wish.guest), want }
}

pub fn Swap.grants(self, layout: Layout, wish: Wish) -> Bool {
  layout.meets(@apply(wish)) and not layout.meets(wish)
}

pub fn Swap.breaks(self, layout: Layout, wish: Wish) -> Bool {
  layout.meets(wish) and not layout.meets(@apply(wish))
}

fn Swap.affects(self, wish: Wish) -> Bool {
  @moves(wish.guest) or (wish.other_guest() is some(other) and @moves(other))
}

// Whether two swaps each move one of a wish's guests, and together lose what one alone would meet.
fn clash(layout: Layout, wish: Wish, first: Swap, second: Swap) -> Bool {
  first.affects(wish)
    and second.affects(wish)
    and (layout.meets(first.apply(wish)) or layout.meets(second.apply(wish)))
    and not layout.meets(second.apply(first.apply(wish)))
}

// The hosts may take any of the suggestions, and leave the rest. Nobody moves twice and a wish has
// at most two guests, so it's enough to try each swap alone and with each of the others.
pub fn can_add(layout: Layout, wishes: [Wish], suggested: [Swap], swap: Swap) -> Bool {
  suggested.all(earlier => not earlier.moves(swap.one) and not earlier.moves(swap.other))
    and wishes.all(wish => {
      not swap.affects(wish)
        or (not swap.breaks(layout, wish)
          and suggested.all(earlier => not clash(layout, wish, earlier, swap)))
    })
}
