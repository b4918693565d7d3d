// These tests ask a `Retyping` directly which moves it accepts, and what it foresees. redraw.tests
// has the tests of what `check` then prints.
import random
import ./halls { Hall, each_hall }
import ./hosts { make_wishes, open_chairs, roughen, swapped }
import ./neighbors { Neighbors, Relation }
import ./sketches { plan_of }
import ./swaps { Swap }
import ./wish_list { read_wishes }
import ./wishes { wishes_by_seat }

// Pairs off some open chairs. Returns their move, and the hall as it is after that, if there's
// room.
fn pair_off(hall: Hall, chairs: [(Seat, Int)]) -> (Move, Hall?) {
  var swaps = List<Swap>(), indexes = List<(Int, Int)>()
  for pair in chairs.chunks(2) {
    [(one, one_index), (other, other_index)] = pair else continue
    swaps.push(Swap { one, other })
    indexes.push((one_index, other_index))
  }

  (Move { swaps }, swapped(hall, indexes))
}

test "whichever accepted moves are retyped, every chair and relation is read as was foreseen" (
  seed: u64,
) {
  var hall = each_hall(seed), rng = random.new(hall.sketch().size)
  roughen(edit hall, edit rng)
  seating = plan_of(hall.sketch())
  layout = Layout(seating, [])
  var chairs = open_chairs(hall, seating), retyping = Retyping(seating)
  var after = hall, taken = List<Move>()
  rng.shuffle(edit chairs)
  for group in chairs.chunks(2 * [1, 1, 2, 3][rng.below(4)]) {
    if group.size < 2 { continue }
    (move, moved) = pair_off(after, group)
    before = (retyping.moves, retyping.changes, retyping.readings.retyped)
    if not retyping.try_add(seating, layout, Map(), move) {
      expect (retyping.moves, retyping.changes, retyping.readings.retyped) == before
    } else if rng.below(3) > 0 {
      after = moved else continue
      taken.push(move)
    }
  }

  reread = plan_of(after.sketch())
  foreseen = seating.seats().map(seat => retyping.reading(seating, seat, taken))
  is_as_foreseen = reread.ambiguities == seating.ambiguities
    and foreseen.all(reading => reread.spot(reading.seat) == reading.spot)
  hall.show_if(not is_as_foreseen)
  after.show_if(not is_as_foreseen)
  expect is_as_foreseen

  neighbors = Neighbors(reread)
  for index, one in foreseen {
    for other in foreseen[..index] {
      for relation in Relation.all {
        answer = retyping.readings.are(seating, relation, one, other) else continue
        expect answer == neighbors.are(relation, one.seat, other.seat)
      }
    }
  }
}

test "a move that can be retyped is only refused if that loses a wish, or changes who is ambiguous" (
  seed: u64,
) {
  var hall = each_hall(seed), rng = random.new(hall.sketch().size)
  roughen(edit hall, edit rng)
  seating = plan_of(hall.sketch())
  text = make_wishes(hall, edit rng).join("\n")
  wishes = read_wishes(seating, text).filter_map(entry => entry.wish())
  layout = Layout(seating, wishes)
  chairs = open_chairs(hall, seating)
  if chairs.size < 2 { return }
  for attempt in 0..15 {
    // A group move's chairs are drawn from few, so that their names often bear on each other.
    picked = if attempt < 10 {
      rng.sample(chairs, 2)
    } else {
      near = chairs[rng.below(chairs.size - 1)..].first_items(10)
      rng.sample(near, min(near.size, rng.between(4, 8)))
    }

    (move, some(after)) = pair_off(hall, picked) else continue
    kept = wishes.filter(wish => not move.breaks(layout, wish))
    var retyping = Retyping(seating)
    if retyping.try_add(seating, layout, wishes_by_seat(kept), move) { continue }

    reread = plan_of(after.sketch())
    promised = kept.map(wish => move.apply(wish)).filter(wish => layout.meets(wish))
    new_layout = Layout(reread, promised)
    is_justified = reread.ambiguities != seating.ambiguities
      or reread.seats() != seating.seats()
      or promised.any(wish => not new_layout.meets(wish))
    hall.show_if(not is_justified)
    after.show_if(not is_justified)
    expect is_justified
  }
}

// Whether the swaps between these guests are accepted, as one move.
fn is_accepted(sketch: Str, text: Str, names: [(Str, Str)]) -> Bool {
  seating = plan_of(sketch)
  wishes = read_wishes(seating, text).filter_map(entry => entry.wish())
  by_name = Map.of(seating.seats(), seat => (seating.label(seat), seat))
  swaps = names.map(((one, other)) => Swap { one: by_name[one], other: by_name[other] })
  var retyping = Retyping(seating)
  retyping.try_add(seating, Layout(seating, wishes), wishes_by_seat(wishes), Move { swaps })
}

test "a group move may uncover a hidden name with one swap, and cover it with another" {
  sketch = `
               Zed
      Bartholomew   Al                 Cy        Christopher
    +---------------------+        +---------------------------+
    |          T          |        |             U             |
    +---------------------+        +---------------------------+
    `
  expect not is_accepted(sketch, "", [("Bartholomew", "Cy")])
  expect is_accepted(sketch, "", [("Bartholomew", "Cy"), ("Al", "Christopher")])
}

test "a group move may keep a wish that one of its swaps would lose by itself" {
  sketch = `
                       Alan
    +----------------------------------------+    +---+
    |                   T                    |    | U | Bartholomew Fox
    |                                        |    |   | Cyrus Fox-Smyth
    +----------------------------------------+    +---+
                Ed               Di
    `
  wish = "Cyrus Fox-Smyth not opposite Alan"
  expect not is_accepted(sketch, wish, [("Cyrus Fox-Smyth", "Di")])
  expect is_accepted(sketch, wish, [("Cyrus Fox-Smyth", "Di"), ("Bartholomew Fox", "Ed")])
}

test "retyping may lose one choice of a wish with \"or\", so long as another is left" {
  sketch = `
      Al   Bartholomew Fox Jr.   Alexandria Montague
    +------------------------------------------------+      +---+
    |                       T                        |      | U | Di
    +------------------------------------------------+      +---+
      Cy
    `
  swap = [("Cy", "Bartholomew Fox Jr.")]
  expect is_accepted(sketch, "Cy beside Alexandria Montague or Al", swap)
  expect not is_accepted(sketch, "Cy beside Di or Alexandria Montague", swap)
}

test "a swap's two names are never read with only one of them retyped" {
  sketch = `
    Zelda
          A  ___ Bartlet
      Cyd .-'   '-.
        (           )  Dora
     Eve  '-.___.-' Florence
    `
  expect is_accepted(sketch, "Cyd beside Zelda", [("A", "Cyd")])
}
