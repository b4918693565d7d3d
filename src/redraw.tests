// Tests of which suggestions say to redraw. Those that are drawn by hand come first, and then those
// that retype generated sketches as a host would, and check them again from scratch.
import random { Rng }
import server/scenarios { CommandResult }
import ./halls { Hall }
import ./hosts { Suggestion, each_cramped_hall, suggestions_in, swapped }
import ./main { check_wishes, with_tool }
import ./neighbors { Neighbors }
import ./plan { Plan }
import ./printed { checked, met_in, names_in_swap, printed_in }
import ./sketches { plan_of }

const redraw = "    redraw: these names won't fit as drawn, so make room and check again\n"

// Expects one swap, which says to redraw unless `guest` has the name `harmless`.
fn expect_redraw_unless_as(sketch: Str, wishes: Str, guest: Str, harmless: Str) {
  advice = check_wishes(sketch, wishes).stdout
  expect advice.count("  Swap ") == 1 and advice.ends_with(redraw)
  renamed = check_wishes(sketch.replace(guest, harmless), wishes.replace(guest, harmless)).stdout
  expect renamed.contains("  Swap ") and not renamed.contains(redraw)
}

fn lines_with(outcome: CommandResult, start: Str) -> List<Text> {
  outcome.stdout.lines().filter(line => line.starts_with(start)).map(line => "{line}")
}

test "a name with no room to be typed is still swapped, since the chair is right" with scenarios {
  sketch = `
    +---+         +---+
    | L | Al   Bo | R | Rosalie
    +---+         +---+
    `
  with_tool(() => {
    expect check_wishes(sketch, "Rosalie at L").stdout
      .ends_with("Swap Rosalie (R) and Al (L)\n    grants: Rosalie at L\n{redraw}")
  })
}

test "a swap whose name would run off the left edge says to redraw" with scenarios {
  sketch = `
       +-----+
    Bo |  1  | Cy
    Al |     | Bartholomew Jones
       +-----+
    `
  stdout = `
    Wishes (2 of 3 met)
      met      Al stays
      met      Cy stays
      NOT MET  Bartholomew Jones beside Al  both at Table 1

    Swaps that would help (take any or all)
      Swap Bartholomew Jones (Table 1) and Bo (Table 1)
        grants: Bartholomew Jones beside Al
        redraw: these names won't fit as drawn, so make room and check again

    `
  with_tool(() => {
    expect check_wishes(sketch, "Al stays\nCy stays\nBartholomew Jones beside Al")
      == CommandResult { exit_code: 1, stdout }
  })
}

test "a swap that only retyping would spoil is suggested, and says to redraw" with scenarios {
  sketch = `
    +-----+           +-----+
    |  1  | Bo        |  2  | Christina
    +-----+           +-----+
    `
  stdout = `
    Wishes (0 of 1 met)
      NOT MET  Christina at Table 1  at Table 2, facing west

    Swaps that would help (take any or all)
      Swap Christina (Table 2) and Bo (Table 1)
        grants: Christina at Table 1
        redraw: these names won't fit as drawn, so make room and check again

    `
  with_tool(() => {
    expect check_wishes(sketch, "Christina at Table 1") == CommandResult { exit_code: 1, stdout }
  })
}

test "a swap that only retyping would spoil comes last, and takes no other's chair" with scenarios {
  sketch = `
    +---+           +---+
    | L | Bo        | R | Christina
    |   |           |   | Di
    +---+           +---+
    `
  with_tool(() => {
    expect lines_with(check_wishes(sketch, "Christina and Di at L"), "  Swap ")
      == ["  Swap Di (R) and Bo (L)"]
    roomier = sketch.replace("|   |      ", "|   | Al   ")
    expect lines_with(check_wishes(roomier, "Christina and Di at L"), "  Swap ")
      == ["  Swap Di (R) and Al (L)", "  Swap Christina (R) and Bo (L)"]
  })
}

test "of two swaps that each fit, but not together, the later says to redraw" with scenarios {
  sketch = `
        Al     Bo
    +---------------+      +---+
    |       T       |      | U | Cyril F
    |               |      |   | Diana G
    +---------------+      +---+
    `
  with_tool(() => {
    expect not check_wishes(sketch, "{each("Cyril F", "Diana G")} at T").stdout.contains(redraw)
    both = check_wishes(sketch, "Cyril F and Diana G at T").stdout
    expect both.count(redraw) == 1 and both.ends_with("grants: Diana G at T\n{redraw}")
  })
}

test "a swap says to redraw if a name would be read differently in its new place" with scenarios {
  sketch = `
    +---+                  +---+
    |   | Ann  * *         |   |
    | T | Bob              | U | Sam (veg)
    |   | Cyd  * *         |   |
    +---+                  +---+
    `
  wishes = "Ann and Cyd stay\nSam (veg) at T"

  // Between the stars, the aside's brackets would be taken for the sides of a shape.
  with_tool(() => {
    expect check_wishes(sketch, wishes).stdout.ends_with(redraw)
    expect check_wishes(sketch.replace("*", " "), wishes).stdout.ends_with("Sam (veg) at T\n")
  })
}

test "a short name needs redrawing where only a long one reaches its neighbor" with scenarios {
  sketch = `
      Bartholomew Fox Jr.   Alexandria Montague
    +-------------------------------------------+
    |                     T                     |
    +-------------------------------------------+
      Cy
    `
  wishes = "Alexandria Montague stays\nCy beside Alexandria Montague"
  with_tool(() => expect_redraw_unless_as(sketch, wishes, "Cy", "Cyrus Fox-Smythe Jr."))
}

test "a long name needs redrawing where it would be opposite the wrong guest" with scenarios {
  sketch = `
                Al       Bo
         +--------------------------+          +---+
         |            T             |          | U | Bartholomew Fox Jr.
         +--------------------------+          +---+
                                 Cy
    `
  wishes = "Al and Cy stay\nBartholomew Fox Jr. not opposite Cy\nBartholomew Fox Jr. at T"
  with_tool(() => expect_redraw_unless_as(sketch, wishes, "Bartholomew Fox Jr.", "Bart"))
}

test "a long name needs redrawing where it would be back to back with a foe" with scenarios {
  sketch = `
    +---+                                   +---+
    | L | Al               Uncle Montgomery | R | Bartholomew Fox
    +---+                                   +---+
    `
  wishes = "Bartholomew Fox not back to back with Uncle Montgomery\nBartholomew Fox at L"
  with_tool(() => expect_redraw_unless_as(sketch, wishes, "Bartholomew Fox", "Bart"))
}

test "a long name needs redrawing where it would be midway between tables" with scenarios {
  sketch = `
    +---+             +---+
    | L | Al          | R | Bartholomew
    +---+             +---+
    `
  with_tool(() => expect_redraw_unless_as(sketch, "Bartholomew at L", "Bartholomew", "Bart"))
}

test "a long name needs redrawing where it would come between two other guests" with scenarios {
  sketch = `
                      Alan
    +----------------------------------------+    +---+
    |                   T                    |    | U | Cyrus Fox-Smyth
    +----------------------------------------+    +---+
               Ed        Bartholomew Fox
    `
  wishes = "Alan opposite Bartholomew Fox\nCyrus Fox-Smyth at T"
  with_tool(() => expect_redraw_unless_as(sketch, wishes, "Cyrus Fox-Smyth", "Cyrus"))
}

const backs = `
                                          +---+
  +---+                                Ed | R |
  |   |                                   +---+    +---+
  | L | Alan Smith                                 | U | Cyrus Fox-Smythe III
  |   |                                   +---+    +---+
  |   |                                   |   |
  +---+              Bartholomew Fox-Holt | S | Dana Smith
                                          +---+
  `

test "a long name needs redrawing where it would come between two other backs" with scenarios {
  wishes = "Alan Smith back to back with Bartholomew Fox-Holt\nCyrus Fox-Smythe III at R"
  with_tool(() => expect_redraw_unless_as(backs, wishes, "Cyrus Fox-Smythe III", "Cyrus"))
}

test "a long name needs redrawing where it would undo what an earlier swap grants" with scenarios {
  wishes = "Dana Smith back to back with Bartholomew Fox-Holt\nCyrus Fox-Smythe III at R"
  with_tool(() => {
    advice = check_wishes(backs, wishes).stdout
    expect advice.count("  Swap ") == 2 and advice.count(redraw) == 1
    expect advice.ends_with("grants: Cyrus Fox-Smythe III at R\n{redraw}")
    shortened =
      check_wishes(backs.replace(" Fox-Smythe III", ""), wishes.replace(" Fox-Smythe III", ""))
    expect shortened.stdout.count("  Swap ") == 2 and not shortened.stdout.contains(redraw)
  })
}

test "a long name needs redrawing where it would change who else is opposite at a circle"
    with scenarios {
  sketch = `
     Ed
        ____          +---+
     D /    \ A       | U | Cyrus Fox Jr.
    C |  T   | B      +---+
       '----'
         Fi
    `
  wishes = "A, D and Fi stay\nB opposite C\nCyrus Fox Jr. at T"
  with_tool(() => expect_redraw_unless_as(sketch, wishes, "Cyrus Fox Jr.", "Cy"))
}

test "a swap at a circle's upper right says to redraw if retyping it would lose the wish"
    with scenarios {
  sketch = `
                       Grace
          Jo .-----. Bob
           /         \
          |     1     |
           \         /
          Di '-----'  Hugo
               Flo
    `
  wishes = `
    Hugo opposite Di
    Grace, Jo, Di and Flo stay
    `
  stdout = `
    Wishes (4 of 5 met)
      NOT MET  Hugo opposite Di  both at Table 1
      met      Grace stay
      met      Jo stay
      met      Di stay
      met      Flo stay

    Swaps that would help (take any or all)
      Swap Hugo (Table 1) and Bob (Table 1)
        grants: Hugo opposite Di
        redraw: these names won't fit as drawn, so make room and check again

    `
  with_tool(() => {
    expect check_wishes(sketch, wishes) == CommandResult { exit_code: 1, stdout }

    // Here it would hide Ann.
    expect check_wishes(sketch.replace("Grace", "Ann"), wishes.replace("Grace", "Ann")).stdout
      .ends_with("grants: Hugo opposite Di\n{redraw}")
  })
}

test "a long name at a circle's upper right runs away from it, and needs no redrawing"
    with scenarios {
  sketch = `
                   Ann
             Jo  .-----. Bob
               /         \
              |     1     |
               \         /
      Nathaniel  '-----'  Cy
                   Flo
    `
  wishes = `
    Nathaniel beside Ann
    Ann, Jo, Flo, Cy stay
    `
  stdout = `
    Wishes (4 of 5 met)
      NOT MET  Nathaniel beside Ann  both at Table 1
      met      Ann stay
      met      Jo stay
      met      Flo stay
      met      Cy stay

    Swaps that would help (take any or all)
      Swap Nathaniel (Table 1) and Bob (Table 1)
        grants: Nathaniel beside Ann

    `
  with_tool(() => {
    expect check_wishes(sketch, wishes) == CommandResult { exit_code: 1, stdout }
  })
}

test "a name is foreseen at the middle or the corner that the hosts can see" with scenarios {
  // This circle's right side is beyond a gap, and Dee would come within a space of Ann.
  gapped = `
         Eleanor .---.
          Dee  (   T   )
          Fiona  '---'
             Candice  Ann
    `

  // Cy would start at the outer of the two corner marks, which is past the table's edge.
  thick = `
              Benjamin
    Al   ++=====++
         ||  T  ||
         ||     || Cy
         ++=====++
    `
  with_tool(() => {
    expect check_wishes(gapped, "Eleanor, Fiona and Ann stay\nDee beside Ann").stdout
      .ends_with(redraw)
    expect check_wishes(thick, "Al stays\nAl not beside Benjamin").stdout.ends_with(redraw)
  })
}

test "a group move whose names won't fit says to redraw, once and last" with scenarios {
  sketch = `
        +-------+               +-------+
     Al |   1   | Bo         Cy |   2   | Christina
     Di |       | Ed        Flo |       | Gus
        +-------+               +-------+
    `
  wishes = `
    Bo, Ed, Cy and Flo stay
    Christina beside Gus
    Christina opposite Bo
    `
  stdout = `
    Wishes (5 of 6 met)
      met      Bo stay
      met      Ed stay
      met      Cy stay
      met      Flo stay
      met      Christina beside Gus
      NOT MET  Christina opposite Bo  at Table 2 and Table 1

    Swaps that would help (take any or all)
      Make all of these together:
        Swap Di (Table 1) and Gus (Table 2)
        Swap Al (Table 1) and Christina (Table 2)
        grants: Christina opposite Bo
        redraw: these names won't fit as drawn, so make room and check again

    `
  with_tool(() => {
    expect check_wishes(sketch, wishes) == CommandResult { exit_code: 1, stdout }
  })
}

test "a group move's long name may take the room that another of its names leaves" with scenarios {
  sketch = `
         Al   Bartholomew
    +---------------------+      +---+
    |          T          |      | U | Di
    |                     |      |   | Christine
    +---------------------+      +---+
    `
  wishes = "Christine beside Di\nChristine at T"
  with_tool(() => {
    expect check_wishes(sketch, "Bartholomew stays\nChristine at T").stdout.ends_with(redraw)
    expect check_wishes(sketch, wishes).stdout
      .ends_with("Swap Bartholomew (T) and Di (U)\n    grants: Christine at T\n")
  })
}

test "a group move says to redraw if it doesn't fit with an earlier swap, unless that says so"
    with scenarios {
  sketch = `
       Al     Bo     Cy
    +---------------------+      +---+                +---+
    |          T          |      | U | Ed             | V | Cyril F
    |                     |      |   | Diana G        +---+
    +---------------------+      +---+
    `

  couple = "Diana G beside Ed\nBo and Cy not at V\nAl not at U\nDiana G at T"
  both = couple + "\nCyril F at T"
  group = `
      Make all of these together:
        Swap Bo (T) and Diana G (U)
        Swap Cy (T) and Ed (U)
        grants: Diana G at T

    `
  with_tool(() => {
    expect check_wishes(sketch, couple).stdout.ends_with(group)
    expect check_wishes(sketch, both).stdout.ends_with("grants: Cyril F at T\n{group}{redraw}")

    // This name runs off the left edge by itself.
    longer =
      check_wishes(sketch.replace("Cyril F", "Cyril Fox"), both.replace("Cyril F", "Cyril Fox"))
    expect longer.stdout.ends_with("grants: Cyril Fox at T\n{redraw}{group}")
  })
}

// Whether a retyped hall shows the promised wishes, and has the same chairs and ambiguous names.
fn shows_all(seating: Plan, after: Hall, wishes: [Text], promised: [Text]) -> Bool {
  reread = plan_of(after.sketch())
  met = met_in(checked(reread, wishes))
  promised.all(wish => met.has(wish))
    and reread.ambiguities == seating.ambiguities
    and reread.seats() == seating.seats()
}

fn expect_promises_kept(hall: Hall, seating: Plan, wishes: [Text], advice: Str, seed: u64) {
  var rng = random.new(seed)
  suggestions = suggestions_in(hall, advice).filter(suggestion => not suggestion.says_to_redraw)
  for quarters_taken in 1..=4 {
    var after = hall, promised = met_in(advice)
    for suggestion in suggestions {
      if rng.below(4) >= quarters_taken { continue }
      after = swapped(after, suggestion.swaps)
        else panic("no room for {suggestion.grants} in\n{after.sketch()}")
      promised.extend(suggestion.grants)
    }

    is_kept = shows_all(seating, after, wishes, promised)
    hall.show_if(not is_kept)
    after.show_if(not is_kept)
    expect is_kept
  }
}

fn expect_no_needless_redraw(hall: Hall, seating: Plan, wishes: [Text], advice: Str) {
  suggestions = suggestions_in(hall, advice)
  for index, Suggestion { swaps, grants, says_to_redraw } in suggestions {
    if not says_to_redraw { continue }
    alone = swapped(hall, swaps) else continue
    promised = met_in(advice) + grants
    is_justified = not shows_all(seating, alone, wishes, promised)
      or suggestions[..index].any(earlier => {
        if earlier.says_to_redraw { return false }
        both = swapped(alone, earlier.swaps) else return true
        not shows_all(seating, both, wishes, promised + earlier.grants)
      })

    hall.show_if(not is_justified)
    expect is_justified
  }
}

test "any of the moves that don't say to redraw can be retyped, and show all that was promised" (
  seed: u64,
) {
  (hall, wishes) = each_cramped_hall(seed)
  seating = plan_of(hall.sketch())
  expect_promises_kept(hall, seating, wishes, checked(seating, wishes), seed)
}

test "a move only says to redraw if retyping it fails, alone or with an earlier one" (seed: u64) {
  (hall, wishes) = each_cramped_hall(seed)
  seating = plan_of(hall.sketch())
  expect_no_needless_redraw(hall, seating, wishes, checked(seating, wishes))
}

// Wishes most guests beside a neighbor, so that few single swaps are safe.
fn couples_in(seating: Plan) -> List<Text> {
  neighbors = Neighbors(seating)
  var wishes = List<Text>()
  for table_index in 0..seating.room.tables.size {
    for pair in seating.seats_around(table_index).chunks(2) {
      [one, other] = pair else continue
      if pair.all(seat => seating.occupant(seat) is :guest) and neighbors.are(:beside, one, other) {
        wishes.push("{seating.label(one)} beside {seating.label(other)}")
      }
    }
  }

  wishes
}

test "in a hall of couples, just the moves that can't be retyped say to redraw" (seed: u64) {
  (hall, others) = each_cramped_hall(seed)
  seating = plan_of(hall.sketch())
  wishes = couples_in(seating) + others.first_items(12)
  advice = checked(seating, wishes)
  if not advice.contains("Make all of these together") { return }
  expect_promises_kept(hall, seating, wishes, advice, seed)
  expect_no_needless_redraw(hall, seating, wishes, advice)
}

// Wishes guests beside any of a few others, who are often their neighbors or nearly so.
fn choices_in(seating: Plan, edit rng: Rng) -> List<Text> {
  guests = seating.seats().filter(seat => seating.occupant(seat) is :guest)
  var wishes = List<Text>()
  if guests.size < 3 { return wishes }
  for seat in rng.sample(guests, rng.between(1, min(guests.size, 12))) {
    others = guests
      .filter(other => other != seat)
      .sorted_by(other => seating.spot(seat).edge.distance_to(seating.spot(other).edge))
    pool = others.first_items([3, 6, others.size][rng.below(3)])
    names = rng.sample(pool, min(pool.size, rng.between(2, 4))).map(other => seating.label(other))
    verb = if rng.below(6) == 0 { "with" } else { "beside" }
    wishes.push("{seating.label(seat)} {verb} {names.join(" or ")}")
  }

  wishes
}

test "with wishes that say \"or\", just the moves that can't be retyped say to redraw" (seed: u64) {
  (hall, others) = each_cramped_hall(seed)
  seating = plan_of(hall.sketch())
  var rng = random.new(seed)
  couples = if rng.below(3) == 0 { couples_in(seating) } else { [] }
  wishes = choices_in(seating, edit rng) + others.first_items(6) + couples
  advice = checked(seating, wishes)
  expect_promises_kept(hall, seating, wishes, advice, seed)
  expect_no_needless_redraw(hall, seating, wishes, advice)
}

// Outlines whose lines step in by more than one column, so that a name at a side can be over or
// under the rim too. Some are lopsided, and some close by a gap.
const flat_outlines = `
     .-----.       _.---._         ___        .--.         .-------.
   /         \   .'       '.    .-'   '-.    /    '--.    /         \
  |           | |           | (           ) |         \  /           \
   \         /   '._     _.'    '-.___.-'    \        |  '-.       .-'
     '-----'        '---'                     '------'      '-----'
  `

// A name that's typed beside line `y` of an outline, `gap` columns from its rim.
data SideName { y: Int, is_east: Bool, gap: Int, name: Text }

// The outline has a guest over it, who may be hidden, and its names keep the end that's next to it.
fn typed_beside(outline: [Text], heading: Str, names: [SideName]) -> Text {
  var lines = outline.map(line => " ".repeat(30) + line)
  for SideName { y, is_east, gap, name } in names {
    rim = lines[y].trim_start()
    lines[y] = if is_east {
      lines[y] + " ".repeat(gap) + name
    } else {
      (name + " ".repeat(gap)).pad_start(lines[y].size - rim.size) + rim
    }
  }

  "{heading}\n{lines.join("\n")}"
}

test "beside any outline, just the moves that can't be retyped say to redraw" (seed: u64) {
  var rng = random.stream(seed, each(0..20))
  starts = [0, 14, 28, 42, 55, 69]
  style = rng.below(5)
  outline: List<Text> = flat_outlines.lines()
    .map(line => "{line.pad_end(69)[starts[style]..starts[style + 1]].trim_end()}")
    .filter(line => not line.is_empty())
  heading = " ".repeat(rng.between(26, 50)) + "Zelda"
  var names = List<SideName>()
  for y in 0..outline.size {
    for is_east in [false, true] {
      name = "ABCDEFGHIJ"[names.size..][..1] + "x".repeat(rng.below(9))
      if rng.below(3) > 0 {
        names.push(SideName { y, is_east, gap: rng.between(1, 2), name })
      }
    }
  }

  if names.size < 2 { return }
  seating = plan_of(typed_beside(outline, heading, names))
  expect seating.room.tables.map(found => found.shape) == [:round]
  wishes = List.filled_by(4, _ => {
    rng.sample(names, 2).map(typed => typed.name).join([" beside ", " opposite "][rng.below(2)])
  })

  // Couples leave few single swaps, and so call for group moves.
  all_wishes = if rng.below(2) == 0 { wishes[..1] + couples_in(seating) } else { wishes }
  is_heading_seated = seating.seats().any(seat => seating.label(seat) == "Zelda")
  asked = if is_heading_seated { all_wishes + ["Zelda stays"] } else { all_wishes }
  advice = checked(seating, asked)
  for index, suggestion in printed_in(advice) {
    var after = copy names
    for line in suggestion.swaps {
      (one, other) = names_in_swap(line)
      ends = [one, other].map(name => {
        names.find_where(typed => typed.name == name) else panic("a guest is moved")
      })

      after[ends[0]].name = names[ends[1]].name
      after[ends[1]].name = names[ends[0]].name
    }

    reread = plan_of(typed_beside(outline, heading, after))
    met = met_in(checked(reread, asked))
    is_kept = (met_in(advice) + suggestion.grants).all(wish => met.has(wish))
      and reread.ambiguities == seating.ambiguities

    // A later move may also say to redraw because of an earlier one.
    if index == 0 or not is_kept { expect suggestion.says_to_redraw == not is_kept }
  }
}
