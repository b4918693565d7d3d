// Tests of which single swaps are suggested. Group moves are in groups.tests, and the `redraw` line
// is in redraw.tests.
import server/scenarios { CommandResult }
import ./hosts { each_cramped_hall, open_chairs, suggestions_in }
import ./main { check_wishes, four_guests, no_swap, with_tool }
import ./printed { checked, met_in, names_in_swap, printed_in }
import ./report { Furnishings, draw_room }
import ./room { read_room }
import ./sketches { plan_of }
import ./wish_list { read_wishes }

test "check explains an unmet wish, and finds a swap that keeps the others" with scenarios {
  stdout = `
    Wishes (1 of 2 met)
      met      Al stays
      NOT MET  Al beside Di  both at Roses

    Swaps that would help (take any or all)
      Swap Di (Roses) and Bo (Roses)
        grants: Al beside Di

    `
  with_tool(() => {
    expect check_wishes(four_guests, "Al stays\nAl beside Di")
      == CommandResult { exit_code: 1, stdout }
  })
}

test "one met wish isn't traded for two unmet ones" with scenarios {
  with_tool(() => {
    outcome = check_wishes(four_guests, "Al opposite Cy\nAl beside Cy\nCy not opposite Al")
    expect outcome.stdout.ends_with(no_swap)
  })
}

test "an empty chair is used before a guest is disturbed" with scenarios {
  with_tool(() => {
    outcome = check_wishes(four_guests.replace("Bo", "empty"), "Al beside Di")
    expect outcome.stdout.contains("Move Di (Roses) to the empty chair on line 1, column 9 (Roses)")
  })
}

test "neither an ambiguous name nor the guest of an unclear wish is moved" with scenarios {
  with_tool(() => {
    outcome = check_wishes(four_guests.replace("Bo", "Bo/Ed"), "Cy with Bo/Ed\nAl beside Di")
    expect outcome.stdout.contains("UNCLEAR  Cy with Bo/Ed  a name is ambiguous")
    expect outcome.stdout.contains(no_swap)
  })
}

test "two swaps that are each safe, but not together, aren't both suggested" with scenarios {
  sketch = `
       +---+          +---+          +---+
    Al | A |       Bo | B |       Cy | C | Di
       +---+          +---+          +---+
    `
  with_tool(() => {
    expect check_wishes(sketch, "Al and Bo at C").stdout.count("grants:") == 2
    expect check_wishes(sketch, "Al and Bo at C\nAl not with Bo").stdout.count("grants:") == 1
  })
}

table Phrasing | text: Str {
  beside       | "beside %"
  opposite     | "opposite %"
  companions   | "with %"
  apart        | "apart from %"
  back_to_back | "back to back with %"
  sees         | "sees the band"
}

const band = "\n\n                    [Band]"

data DrawnWish { guest: u8, phrasing: Phrasing, other: u8, is_negated: Bool }

fn write_wishes(names: [Text], drawn_wishes: [DrawnWish]) -> List<Text> {
  var lines = List<Text>()
  for wish in drawn_wishes {
    guest = Int(wish.guest) % names.size
    other = (guest + 1 + Int(wish.other) % (names.size - 1)) % names.size
    negation = if wish.is_negated { "not" } else { "" }
    lines.push("{names[guest]} {negation} {wish.phrasing.text.replace("%", names[other])}")
  }

  lines
}

test "retyping any of the printed swaps keeps the met wishes, and grants the promised ones" (
  furnishings: Furnishings,
  drawn_wishes: List<DrawnWish>,
  skipped: [Bool; 4],
) {
  var sketch = draw_room(furnishings) + band
  wishes = write_wishes(read_room(sketch).names.map(name => name.text), drawn_wishes)
  advice = checked(plan_of(sketch), wishes)
  var promised = met_in(advice)
  for index, suggestion in printed_in(advice) {
    if skipped[index % 4] { continue }
    for line in suggestion.swaps {
      (one, other) = names_in_swap(line)
      sketch = sketch.replace(" {one}", " %").replace(" {other}", " {one}").replace("%", other)
    }

    promised.extend(suggestion.grants)
  }

  met = met_in(checked(plan_of(sketch), wishes))
  expect promised.filter(wish => not met.has(wish)) == []
}

test "a swap is suggested whenever trying every pair finds a safe one that helps" (
  furnishings: Furnishings,
  drawn_wishes: List<DrawnWish>,
) {
  seating = plan_of(draw_room(furnishings) + band)
  lines = write_wishes(seating.room.names.map(name => name.text), drawn_wishes)
  wishes = read_wishes(seating, lines.join("\n")).filter_map(entry => entry.wish())
  layout = Layout(seating, wishes)
  everyone = seating.seats()
  can_help = everyone.any(one => everyone.any(other => {
    swap = Swap { one, other }.alone()
    wishes.any(wish => swap.grants(layout, wish))
      and not wishes.any(wish => swap.breaks(layout, wish))
  }))

  expect checked(seating, lines).contains("\n  Swap ") == can_help
}

test "a wish only goes without a swap if none is safe for the chairs, along with the others" (
  seed: u64,
) {
  (hall, lines) = each_cramped_hall(seed)
  seating = plan_of(hall.sketch())
  wishes = read_wishes(seating, lines.join("\n")).filter_map(entry => entry.wish())
  layout = Layout(seating, wishes)
  seats = Map.of(open_chairs(hall, seating), ((seat, index)) => (index, seat))
  suggested = suggestions_in(hall, checked(seating, lines))
    .filter(suggestion => suggestion.swaps.size == 1)
    .flat_map(suggestion => suggestion.swaps)
    .map(((one, other)) => Swap { one: seats[one], other: seats[other] }.alone())
  for wish in wishes {
    if suggested.any(swap => swap.grants(layout, wish)) { continue }
    missed = wish.guests()
      .flat_map(one => seats.values().map(other => Swap { one, other }.alone()))
      .filter(swap => swap.grants(layout, wish) and can_add(layout, wishes, suggested, swap))
    hall.show_if(not missed.is_empty())
    expect missed == []
  }
}
