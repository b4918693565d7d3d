// What a move does to a wish, and which moves are safe to suggest together.
import ./plan { Plan, Seat }
import ./wishes { Layout, Want, Wish }

// Whoever is in each of these seats moves to the other.
pub data Swap { one: Seat, other: Seat }

fn Swap.moves(self, seat: Seat) -> Bool { seat == @one or seat == @other }

fn Swap.new_seat(self, seat: Seat) -> Seat {
  if seat == @one { @other } else if seat == @other { @one } else { seat }
}

pub fn Swap.distance(self, plan: Plan) -> F64 {
  plan.spot(@one).edge.distance_to(plan.spot(@other).edge)
}

// One suggestion: swaps that are made all together or not at all. With several, it's a group move.
pub data Move { swaps: List<Swap> }

pub fn Swap.alone(self) -> Move { Move { swaps: [self] } }

pub fn Move.is_group(self) -> Bool { @swaps.size > 1 }

pub fn Move.seats(self) -> List<Seat> { @swaps.flat_map(swap => [swap.one, swap.other]) }

pub fn Move.is_among(self, seats: Set<Seat>) -> Bool {
  @swaps.all(swap => seats.has(swap.one) and seats.has(swap.other))
}

pub fn Move.involves(self, seat: Seat) -> Bool { @swaps.any(swap => swap.moves(seat)) }

pub fn Move.new_seat(self, seat: Seat) -> Seat {
  claim if @involves(seat) { @involves(result) } else { result == seat }

  if @swaps.first_where(swap => swap.moves(seat)) is some(swap) {
    swap.new_seat(seat)
  } else {
    seat
  }
}

// The same wish, with its guests in their new seats.
pub fn Move.apply(self, wish: Wish) -> Wish {
  want: Want = match wish.want {
    :related(relation, other) => :related(relation, @new_seat(other))
    :related_to_any(relation, choices) =>
      :related_to_any(relation, choices.map(choice => @new_seat(choice)))
    :apart_from(other) => :apart_from(@new_seat(other))
    :at_table(_) | :view_of(_) | :in_seat(_) => wish.want
  }

  Wish { ..wish, guest: @new_seat(wish.guest), want }
}

pub fn Move.grants(self, layout: Layout, wish: Wish) -> Bool {
  layout.meets(@apply(wish)) and not layout.meets(wish)
}

pub fn Move.breaks(self, layout: Layout, wish: Wish) -> Bool {
  layout.meets(wish) and not layout.meets(@apply(wish))
}

fn Move.affects(self, wish: Wish) -> Bool { wish.has_guest_where(seat => @involves(seat)) }

// What becomes of a wish if the hosts take some of the suggestions. `moved` has its guests in their
// new seats. It's promised if it was met, or if one of those suggestions grants it.
pub data Outcome { moved: Wish, is_promised: Bool }

fn Outcome.after(self, layout: Layout, wish: Wish, move: Move) -> Outcome {
  Outcome { moved: move.apply(@moved), is_promised: @is_promised or move.grants(layout, wish) }
}

// Whether the hosts would lose a wish that they're promised, if they made `move` as well.
pub fn Outcome.is_lost_by(self, layout: Layout, wish: Wish, move: Move) -> Bool {
  (@is_promised or move.grants(layout, wish)) and not layout.meets(move.apply(@moved))
}

// A wish's outcome for each choice of `moves`.
pub fn outcomes(layout: Layout, wish: Wish, moves: [Move]) -> List<Outcome> {
  claim if nobody_moves_twice(moves) {
    every taken: Set<Int> {
      result.has(outcome_after(layout, moves, taken, moves.size, wish))
    }
  }

  var found: List<Outcome> = [Outcome { moved: wish, is_promised: layout.meets(wish) }]
  for done, move in moves {
    invariant if nobody_moves_twice(moves) {
      every taken: Set<Int> { found.has(outcome_after(layout, moves, taken, done, wish)) }
    }

    prove every taken: Set<Int> {
      if nobody_moves_twice(moves) { is_next_outcome(layout, moves, taken, done, wish) }
    } by {
      if nobody_moves_twice(moves) { one_more_move(layout, moves, taken, done, wish) }
    }

    add_outcomes(edit found, layout, wish, move)
  }

  found
}

// Adds the outcomes in which one more move is taken. Nobody moves twice, so the list doubles at
// most once for each of the wish's guests.
pub fn add_outcomes(edit found: List<Outcome>, layout: Layout, wish: Wish, move: Move) {
  claim every outcome in old found {
    found.has(outcome) and (not move.affects(wish) or found.has(outcome.after(layout, wish, move)))
  }

  if move.affects(wish) {
    found.append(found.map(outcome => outcome.after(layout, wish, move)))
  }
}

// The hosts may take any of the suggestions and leave the rest, so this tries `move` with each
// choice of the others.
pub fn can_add(layout: Layout, wishes: [Wish], suggested: [Move], move: Move) -> Bool {
  claim if result and are_safe(layout, wishes, suggested) {
    are_safe(layout, wishes, suggested + [move])
  }

  move.has_no_chair_twice()
    and suggested.all(earlier => are_apart(earlier, move))
    and wishes.all(wish => is_harmless(layout, wish, suggested, move))
}

// Whether `move` keeps what's promised about one wish, with each choice of the others.
fn is_harmless(layout: Layout, wish: Wish, suggested: [Move], move: Move) -> Bool {
  claim if result
      and nobody_moves_twice(suggested + [move])
      and are_safe_for(layout, wish, suggested) {
    are_safe_for(layout, wish, suggested + [move])
  }

  prove every taken: Set<Int> {
    if nobody_moves_twice(suggested + [move]) { is_extended(layout, suggested, move, taken, wish) }
  } by {
    if nobody_moves_twice(suggested + [move]) { extended(layout, suggested, move, taken, wish) }
  }

  not move.affects(wish)
    or outcomes(layout, wish, suggested).all(outcome => not outcome.is_lost_by(layout, wish, move))
}

pub fn Move.has_no_chair_twice(self) -> Bool {
  claim if result { are_separate(@swaps) }

  for index, later in @swaps {
    if later.one == later.other
        or @swaps[..index].any(earlier => earlier.moves(later.one) or earlier.moves(later.other)) {
      return false
    }
  }

  true
}

fn are_apart(earlier: Move, later: Move) -> Bool {
  claim if result { share_no_chair(earlier, later) }

  later.swaps.all(swap => not earlier.involves(swap.one) and not earlier.involves(swap.other))
}

// What `can_add` maintains. `any_choice_is_safe` says what it means for the hosts.
pub spec fn are_safe(layout: Layout, wishes: [Wish], moves: [Move]) -> Bool {
  nobody_moves_twice(moves) and every wish in wishes { are_safe_for(layout, wish, moves) }
}

spec fn nobody_moves_twice(moves: [Move]) -> Bool {
  every index, later in moves {
    are_separate(later.swaps)
      and every earlier in 0..index { share_no_chair(moves[earlier], later) }
  }
}

spec fn share_no_chair(earlier: Move, later: Move) -> Bool {
  every seat: Seat { not (earlier.involves(seat) and later.involves(seat)) }
}

spec fn are_separate(swaps: [Swap]) -> Bool {
  every index, later in swaps {
    later.one != later.other and every earlier in 0..index {
      not swaps[earlier].moves(later.one) and not swaps[earlier].moves(later.other)
    }
  }
}

spec fn are_safe_for(layout: Layout, wish: Wish, moves: [Move]) -> Bool {
  every taken: Set<Int> { is_promise_kept(layout, moves, taken, wish) }
}

// Where the guest from `seat` ends up when the first `count` swaps are made, one after another.
spec fn seat_after(swaps: [Swap], count: Int, seat: Seat) -> Seat {
  if count <= 0 or count > swaps.size { return seat }
  current = seat_after(swaps, count - 1, seat)
  swap = swaps[count - 1]
  if current == swap.one { swap.other } else if current == swap.other { swap.one } else { current }
}

// Where the guest from `seat` ends up when the hosts go through the first `count` moves, and make
// those whose indexes are in `taken`.
spec fn final_seat(moves: [Move], taken: Set<Int>, count: Int, seat: Seat) -> Seat {
  if count <= 0 or count > moves.size { return seat }
  current = final_seat(moves, taken, count - 1, seat)
  if not taken.has(count - 1) { return current }
  swaps = moves[count - 1].swaps
  seat_after(swaps, swaps.size, current)
}

spec fn final_wish(moves: [Move], taken: Set<Int>, count: Int, wish: Wish) -> Wish {
  want: Want = match wish.want {
    :related(relation, other) => :related(relation, final_seat(moves, taken, count, other))
    :related_to_any(relation, choices) =>
      :related_to_any(relation, choices.map(choice => final_seat(moves, taken, count, choice)))
    :apart_from(other) => :apart_from(final_seat(moves, taken, count, other))
    :at_table(_) | :view_of(_) | :in_seat(_) => wish.want
  }

  Wish { ..wish, guest: final_seat(moves, taken, count, wish.guest), want }
}

// What the hosts are promised about a wish, if they make the moves whose indexes are in `taken`.
pub spec fn is_promise_kept(layout: Layout, moves: [Move], taken: Set<Int>, wish: Wish) -> Bool {
  // A wish that was met still is, and so is one that any of those moves would have granted alone.
  is_promised = layout.meets(wish)
    or any index, move in moves { taken.has(index) and move.grants(layout, wish) }
  not is_promised or layout.meets(final_wish(moves, taken, moves.size, wish))
}

pub proof fn any_choice_is_safe(
  layout: Layout,
  wishes: [Wish],
  moves: [Move],
  taken: Set<Int>,
  wish: Wish,
) {
  require are_safe(layout, wishes, moves), wishes.has(wish)

  claim is_promise_kept(layout, moves, taken, wish)

  // Whichever moves are taken, a wish that was met is still met.
  claim if layout.meets(wish) { layout.meets(final_wish(moves, taken, moves.size, wish)) }

  // Each move that's taken still grants all that it would have granted alone.
  claim every index, move in moves {
    if taken.has(index) and move.grants(layout, wish) {
      layout.meets(final_wish(moves, taken, moves.size, wish))
    }
  }
}

// The outcome that the hosts reach after the first `count` moves.
spec fn outcome_after(
  layout: Layout,
  moves: [Move],
  taken: Set<Int>,
  count: Int,
  wish: Wish,
) -> Outcome {
  Outcome {
    moved: final_wish(moves, taken, count, wish),
    is_promised: layout.meets(wish) or any index, move in moves {
      index < count and taken.has(index) and move.grants(layout, wish)
    },
  }
}

spec fn is_next_outcome(
  layout: Layout,
  moves: [Move],
  taken: Set<Int>,
  count: Int,
  wish: Wish,
) -> Bool {
  move = moves.get(count) else return false
  before = outcome_after(layout, moves, taken, count, wish)
  outcome_after(layout, moves, taken, count + 1, wish)
    == if taken.has(count) and move.affects(wish) {
      before.after(layout, wish, move)
    } else {
      before
    }
}

// A move only changes a wish's outcome if it's taken, and involves the seat where a guest began.
proof fn one_more_move(layout: Layout, moves: [Move], taken: Set<Int>, count: Int, wish: Wish) {
  require nobody_moves_twice(moves), 0 <= count < moves.size

  claim is_next_outcome(layout, moves, taken, count, wish)

  move = moves[count]
  prove every seat: Seat {
    move.involves(final_seat(moves, taken, count, seat)) == move.involves(seat)
  } by {
    moved_at_most_once(moves, taken, count, seat)
  }

  prove every seat: Seat {
    seat_after(move.swaps, move.swaps.size, seat) == move.new_seat(seat)
  } by {
    made_in_turn(move, seat)
  }

  before = final_wish(moves, taken, count, wish)
  prove final_wish(moves, taken, count + 1, wish)
    == if taken.has(count) { move.apply(before) } else { before }
  prove if not move.affects(wish) { move.apply(before) == before and move.apply(wish) == wish }
}

// What a new move does to the promise about a wish, for one choice of the moves.
spec fn is_extended(
  layout: Layout,
  moves: [Move],
  move: Move,
  taken: Set<Int>,
  wish: Wish,
) -> Bool {
  is_promise_kept(layout, moves + [move], taken, wish)
    == if taken.has(moves.size) and move.affects(wish) {
      not outcome_after(layout, moves, taken, moves.size, wish).is_lost_by(layout, wish, move)
    } else {
      is_promise_kept(layout, moves, taken, wish)
    }
}

proof fn extended(layout: Layout, moves: [Move], move: Move, taken: Set<Int>, wish: Wish) {
  require nobody_moves_twice(moves + [move])

  claim is_extended(layout, moves, move, taken, wish)

  prove every seat: Seat {
    final_seat(moves + [move], taken, moves.size, seat)
      == final_seat(moves, taken, moves.size, seat)
  }

  prove outcome_after(layout, moves + [move], taken, moves.size, wish)
    == outcome_after(layout, moves, taken, moves.size, wish)

  one_more_move(layout, moves + [move], taken, moves.size, wish)
}

// The index of the last move that's taken and involves `seat`, among the first `count`.
spec fn mover(moves: [Move], taken: Set<Int>, count: Int, seat: Seat) -> Int? {
  if count <= 0 or count > moves.size { return none }
  if taken.has(count - 1) and moves[count - 1].involves(seat) { return count - 1 }
  mover(moves, taken, count - 1, seat)
}

proof fn moved_at_most_once(moves: [Move], taken: Set<Int>, count: Int, seat: Seat) {
  require nobody_moves_twice(moves), 0 <= count <= moves.size

  claim match mover(moves, taken, count, seat) {
    none => final_seat(moves, taken, count, seat) == seat
    some(index) => 0 <= index < count
      and moves[index].involves(seat)
      and final_seat(moves, taken, count, seat) == moves[index].new_seat(seat)
  }

  claim every index in 0..count {
    if taken.has(index) and moves[index].involves(seat) {
      mover(moves, taken, count, seat) == index
    }
  }

  if count > 0 {
    moved_at_most_once(moves, taken, count - 1, seat)
    made_in_turn(moves[count - 1], final_seat(moves, taken, count - 1, seat))
  }
}

// Making a move's swaps one after another puts each guest where `new_seat` says.
proof fn made_in_turn(move: Move, seat: Seat) {
  require are_separate(move.swaps)

  claim seat_after(move.swaps, move.swaps.size, seat) == move.new_seat(seat)

  swapped_at_most_once(move.swaps, move.swaps.size, seat)
}

proof fn swapped_at_most_once(swaps: [Swap], count: Int, seat: Seat) {
  require are_separate(swaps), 0 <= count <= swaps.size

  claim seat_after(swaps, count, seat) == seat or any index in 0..count { swaps[index].moves(seat) }
  claim every index in 0..count {
    if swaps[index].moves(seat) {
      seat_after(swaps, count, seat) == swaps[index].new_seat(seat)
    }
  }

  if count > 0 { swapped_at_most_once(swaps, count - 1, seat) }
}
