// These tests make the suggested swaps as a host would, by retyping the names in a generated hall,
// and then check the new sketch from scratch.
import random { Rng }
import unicode
import ./halls { DrawnChair, Hall, do_collide, each_hall, table_name }
import ./neighbors { Neighbors, Relation }
import ./printed { checked, met_in, names_in_swap, printed_in }
import ./sketches { plan_of }
import ./swaps { Swap, can_add }
import ./wish_list { read_wishes }
import ./wishes { wishes_by_seat }

// Pushes names off their middles, empties some chairs and makes some names ambiguous.
fn roughen(edit hall: Hall, edit rng: Rng) {
  for index in 0..hall.chairs.size {
    var chair = hall.chairs[index]
    width = unicode.display_width(chair.name)
    match rng.below(12) {
      0 => chair.name = "empty"
      1 => chair.name = "{chair.name[..2]}/Y"
      2..=7 => chair.slant = rng.between(-(width / 2), (width - 1) / 2)
      else => {}
    }

    if hall.is_unmistakable(chair) { hall.chairs[index] = chair }
  }
}

// Takes away the room that a longer name would need: the left margin, and some of the floor.
fn cramp(edit hall: Hall, edit rng: Rng) {
  hall.landmarks.retain(((name, _)) => name == "[Band]")
  for index, chair in hall.chairs {
    if rng.below(6) > 0 { continue }
    (clutter, width) = if rng.below(2) == 0 { ("*", 1) } else { ("[L{index.zero_pad(3)}]", 6) }
    name = chair.name_bounds()
    gap = rng.between(2, 5)
    left = if rng.below(2) == 0 { name.right + gap } else { name.left - gap - width + 1 }
    taken = Bounds { ..name, left, right: left + width - 1 }
    is_floor = hall.tables.all(drawn => taken.distance_to(drawn.bounds()) > 2.0)
      and hall.drawing().all(at => taken.distance_to(at.bounds()) > 3.0)
      and hall.chairs.all(other => taken.distance_to(other.name_bounds()) > 1.0)
    if is_floor and left >= 0 { hall.landmarks.push((clutter, taken.top_left())) }
  }

  typed = hall.drawing() + hall.chairs.map(chair => chair.name_bounds().top_left())
  hall.shift_left(Bounds.enclosing(typed).left)
}

// README.md's rule for typing a name in place of another.
fn retyped(hall: Hall, chair: DrawnChair, name: Str) -> DrawnChair {
  was = chair.name_bounds()
  if chair.place.side is :east | :west or unicode.display_width(name) == was.width() + 1 {
    return DrawnChair { ..chair, name }
  }

  drawn = hall.tables[chair.table_index]
  circle = drawn.bounds()
  middle = if drawn.shape is not :round {
    edges = drawn.rim.keys()
      .filter(at => at.y == chair.place.edge.y and was.left <= at.x <= was.right)
      .filter(at => not drawn.covers(at.step(chair.place.side)))
    edges.min_by(at => (at.x - was.middle().x).abs())?.x else panic("a name is over its table")
  } else if 2 * was.left - 3 <= circle.left + circle.right <= 2 * was.right + 3 {
    circle.middle().x
  } else {
    was.middle().x
  }

  DrawnChair { ..chair, name, slant: middle - chair.place.edge.x }
}

// Returns none if a name would run into something, so that the hall would have to be redrawn.
fn swapped(hall: Hall, swaps: [(Int, Int)]) -> Hall? {
  var after = hall
  for (one, other) in swaps {
    after.chairs[one] = retyped(hall, hall.chairs[one], hall.chairs[other].name)
    after.chairs[other] = retyped(hall, hall.chairs[other], hall.chairs[one].name)
  }

  for index in swaps.flat_map(((one, other)) => [one, other]) {
    name = after.chairs[index].name_bounds()
    if name.left < 0
        or after.chairs.count(chair => do_collide(name, chair.name_bounds())) > 1
        or after.drawing().any(at => name.has(at)) {
      return none
    }
  }

  after
}

const verbs: List<Text> = ["beside", "opposite", "back to back with", "apart from", "with"]

// Half of these wishes are about guests who are neighbors or nearly so, which retyping could upset.
// The rest would put someone else in such a guest's place, and so call for swaps.
fn make_wishes(hall: Hall, edit rng: Rng) -> List<Text> {
  seating = plan_of(hall.sketch())
  neighbors = Neighbors(seating)
  guests = seating.seats().filter(seat => seating.occupant(seat) is :guest)
  var wishes = List<Text>()
  if guests.size < 2 { return wishes }
  for _ in 0..rng.between(1, guests.size) {
    seat = guests[rng.below(guests.size)]
    nearest =
      guests.sorted_by(other => seating.spot(seat).edge.distance_to(seating.spot(other).edge))
    close = (neighbors.linked_to(seat) + nearest.first_items(4)).filter(
      other => other != seat and guests.has(other)
    )
    other = seating.label(close[rng.below(close.size)])
    sought = table_name(rng.below(hall.tables.size))
    wanted = match rng.below(16) {
      0..=10 => "{verbs[rng.below(9) / 2]} {other}"
      11 | 12 => "sees the band"
      13 => "sees {sought}"
      14 => "at {sought}"
      else => "stays"
    }

    wish = read_wishes(seating, "{seating.label(seat)} {wanted}")[0].wish() else panic("it's clear")
    is_met = Layout(seating, [wish]).meets(wish)
    guest = seating.label(if rng.below(2) == 0 { guests[rng.below(guests.size)] } else { seat })
    if guest != other {
      wishes.push("{guest} {if is_met { "" } else { "not " }}{wanted}")
    }
  }

  wishes
}

data Suggestion { swaps: List<(Int, Int)>, grants: List<Text>, says_to_redraw: Bool }

fn suggestions_in(hall: Hall, advice: Str) -> List<Suggestion> {
  printed_in(advice).map(printed => Suggestion {
    swaps: printed.swaps.map(line => chairs_named(hall, line)),
    grants: printed.grants,
    says_to_redraw: printed.says_to_redraw,
  })
}

fn chairs_named(hall: Hall, line: Str) -> (Int, Int) {
  (mover, target) = names_in_swap(line)
  one = hall.chairs.find_where(chair => chair.name == mover)
  other = hall.chairs.find_where(chair => {
    chair.name == target or chair.name_bounds().top_left().describe() == target
  })

  (one else panic("a guest is moved"), other else panic("a chair is named"))
}

fn each_cramped_hall(seed: u64) -> (Hall, List<Text>) {
  var hall = each_hall(seed), rng = random.new(hall.sketch().size)
  roughen(edit hall, edit rng)
  if rng.below(2) == 0 { cramp(edit hall, edit rng) }
  wishes = make_wishes(hall, edit rng)
  (hall, wishes)
}

// Whether a retyped hall shows the promised wishes, and has the same chairs and ambiguous names.
fn shows_all(seating: Plan, after: Hall, wishes: [Text], promised: [Text]) -> Bool {
  reread = plan_of(after.sketch())
  met = met_in(checked(reread, wishes))
  promised.all(wish => met.has(wish))
    and reread.ambiguities == seating.ambiguities
    and reread.seats() == seating.seats()
}

test "any of the moves that don't say to redraw can be retyped, and show all that was promised" (
  seed: u64,
) {
  (hall, wishes) = each_cramped_hall(seed)
  seating = plan_of(hall.sketch())
  expect_promises_kept(hall, seating, wishes, checked(seating, wishes), seed)
}

fn expect_promises_kept(hall: Hall, seating: Plan, wishes: [Text], advice: Str, seed: u64) {
  var rng = random.new(seed)
  suggestions = suggestions_in(hall, advice).filter(suggestion => not suggestion.says_to_redraw)
  for quarters_taken in 1..=4 {
    var after = hall, promised = met_in(advice)
    for suggestion in suggestions {
      if rng.below(4) >= quarters_taken { continue }
      after = swapped(after, suggestion.swaps)
        else panic("no room for {suggestion.grants} in\n{after.sketch()}")
      promised.extend(suggestion.grants)
    }

    is_kept = shows_all(seating, after, wishes, promised)
    hall.show_if(not is_kept)
    after.show_if(not is_kept)
    expect is_kept
  }
}

test "a move only says to redraw if retyping it fails, alone or with an earlier one" (seed: u64) {
  (hall, wishes) = each_cramped_hall(seed)
  seating = plan_of(hall.sketch())
  expect_no_needless_redraw(hall, seating, wishes, checked(seating, wishes))
}

fn expect_no_needless_redraw(hall: Hall, seating: Plan, wishes: [Text], advice: Str) {
  suggestions = suggestions_in(hall, advice)
  for index, Suggestion { swaps, grants, says_to_redraw } in suggestions {
    if not says_to_redraw { continue }
    alone = swapped(hall, swaps) else continue
    promised = met_in(advice) + grants
    is_justified = not shows_all(seating, alone, wishes, promised)
      or suggestions[..index].any(earlier => {
        if earlier.says_to_redraw { return false }
        both = swapped(alone, earlier.swaps) else return true
        not shows_all(seating, both, wishes, promised + earlier.grants)
      })

    hall.show_if(not is_justified)
    expect is_justified
  }
}

// Wishes most guests beside a neighbor, so that few single swaps are safe.
fn couples_in(seating: Plan) -> List<Text> {
  neighbors = Neighbors(seating)
  var wishes = List<Text>()
  for table_index in 0..seating.room.tables.size {
    for pair in seating.seats_around(table_index).chunks(2) {
      [one, other] = pair else continue
      if pair.all(seat => seating.occupant(seat) is :guest) and neighbors.are(:beside, one, other) {
        wishes.push("{seating.label(one)} beside {seating.label(other)}")
      }
    }
  }

  wishes
}

test "in a hall of couples, just the moves that can't be retyped say to redraw" (seed: u64) {
  (hall, others) = each_cramped_hall(seed)
  seating = plan_of(hall.sketch())
  wishes = couples_in(seating) + others.first_items(12)
  advice = checked(seating, wishes)
  if not advice.contains("Make all of these together") { return }
  expect_promises_kept(hall, seating, wishes, advice, seed)
  expect_no_needless_redraw(hall, seating, wishes, advice)
}

// Wishes guests beside any of a few others, who are often their neighbors or nearly so.
fn choices_in(seating: Plan, edit rng: Rng) -> List<Text> {
  guests = seating.seats().filter(seat => seating.occupant(seat) is :guest)
  var wishes = List<Text>()
  if guests.size < 3 { return wishes }
  for seat in rng.sample(guests, rng.between(1, min(guests.size, 12))) {
    others = guests
      .filter(other => other != seat)
      .sorted_by(other => seating.spot(seat).edge.distance_to(seating.spot(other).edge))
    pool = others.first_items([3, 6, others.size][rng.below(3)])
    names = rng.sample(pool, min(pool.size, rng.between(2, 4))).map(other => seating.label(other))
    verb = if rng.below(6) == 0 { "with" } else { "beside" }
    wishes.push("{seating.label(seat)} {verb} {names.join(" or ")}")
  }

  wishes
}

test "with wishes that say \"or\", just the moves that can't be retyped say to redraw" (seed: u64) {
  (hall, others) = each_cramped_hall(seed)
  seating = plan_of(hall.sketch())
  var rng = random.new(seed)
  couples = if rng.below(3) == 0 { couples_in(seating) } else { [] }
  wishes = choices_in(seating, edit rng) + others.first_items(6) + couples
  advice = checked(seating, wishes)
  expect_promises_kept(hall, seating, wishes, advice, seed)
  expect_no_needless_redraw(hall, seating, wishes, advice)
}

// The seats that a swap may use, each with its index in the hall.
fn open_chairs(hall: Hall, seating: Plan) -> List<(Seat, Int)> {
  seating.seats().filter(seat => seating.occupant(seat) is not :unknown).map(seat => {
    index = hall.chairs.find_where(chair => chair.name_bounds() == seating.spot(seat).name_bounds)
    (seat, index else panic("a seat was drawn"))
  })
}

test "a wish only goes without a swap if none is safe for the chairs, along with the others" (
  seed: u64,
) {
  (hall, lines) = each_cramped_hall(seed)
  seating = plan_of(hall.sketch())
  wishes = read_wishes(seating, lines.join("\n")).filter_map(entry => entry.wish())
  layout = Layout(seating, wishes)
  seats = Map.of(open_chairs(hall, seating), ((seat, index)) => (index, seat))
  suggested = suggestions_in(hall, checked(seating, lines))
    .filter(suggestion => suggestion.swaps.size == 1)
    .flat_map(suggestion => suggestion.swaps)
    .map(((one, other)) => Swap { one: seats[one], other: seats[other] }.alone())
  for wish in wishes {
    if suggested.any(swap => swap.grants(layout, wish)) { continue }
    missed = wish.guests()
      .flat_map(one => seats.values().map(other => Swap { one, other }.alone()))
      .filter(swap => swap.grants(layout, wish) and can_add(layout, wishes, suggested, swap))
    hall.show_if(not missed.is_empty())
    expect missed == []
  }
}

// Pairs off some open chairs. Returns their move, and the hall as it is after that, if there's
// room.
fn pair_off(hall: Hall, chairs: [(Seat, Int)]) -> (Move, Hall?) {
  var swaps = List<Swap>(), indexes = List<(Int, Int)>()
  for pair in chairs.chunks(2) {
    [(one, one_index), (other, other_index)] = pair else continue
    swaps.push(Swap { one, other })
    indexes.push((one_index, other_index))
  }

  (Move { swaps }, swapped(hall, indexes))
}

test "whichever accepted moves are retyped, every chair and relation is read as was foreseen" (
  seed: u64,
) {
  var hall = each_hall(seed), rng = random.new(hall.sketch().size)
  roughen(edit hall, edit rng)
  seating = plan_of(hall.sketch())
  layout = Layout(seating, [])
  var chairs = open_chairs(hall, seating), retyping = Retyping(seating)
  var after = hall, taken = List<Move>()
  rng.shuffle(edit chairs)
  for group in chairs.chunks(2 * [1, 1, 2, 3][rng.below(4)]) {
    if group.size < 2 { continue }
    (move, moved) = pair_off(after, group)
    before = (retyping.moves, retyping.changes, retyping.readings.retyped)
    if not retyping.try_add(seating, layout, Map(), move) {
      expect (retyping.moves, retyping.changes, retyping.readings.retyped) == before
    } else if rng.below(3) > 0 {
      after = moved else continue
      taken.push(move)
    }
  }

  reread = plan_of(after.sketch())
  foreseen = seating.seats().map(seat => retyping.reading(seating, seat, taken))
  is_as_foreseen = reread.ambiguities == seating.ambiguities
    and foreseen.all(reading => reread.spot(reading.seat) == reading.spot)
  hall.show_if(not is_as_foreseen)
  after.show_if(not is_as_foreseen)
  expect is_as_foreseen

  neighbors = Neighbors(reread)
  for index, one in foreseen {
    for other in foreseen[..index] {
      for relation in Relation.all {
        answer = retyping.readings.are(seating, relation, one, other) else continue
        expect answer == neighbors.are(relation, one.seat, other.seat)
      }
    }
  }
}

test "a move that can be retyped is only refused if that loses a wish, or changes who is ambiguous" (
  seed: u64,
) {
  var hall = each_hall(seed), rng = random.new(hall.sketch().size)
  roughen(edit hall, edit rng)
  seating = plan_of(hall.sketch())
  text = make_wishes(hall, edit rng).join("\n")
  wishes = read_wishes(seating, text).filter_map(entry => entry.wish())
  layout = Layout(seating, wishes)
  chairs = open_chairs(hall, seating)
  if chairs.size < 2 { return }
  for attempt in 0..15 {
    // A group move's chairs are drawn from few, so that their names often bear on each other.
    picked = if attempt < 10 {
      rng.sample(chairs, 2)
    } else {
      near = chairs[rng.below(chairs.size - 1)..].first_items(10)
      rng.sample(near, min(near.size, rng.between(4, 8)))
    }

    (move, some(after)) = pair_off(hall, picked) else continue
    kept = wishes.filter(wish => not move.breaks(layout, wish))
    var retyping = Retyping(seating)
    if retyping.try_add(seating, layout, wishes_by_seat(kept), move) { continue }

    reread = plan_of(after.sketch())
    promised = kept.map(wish => move.apply(wish)).filter(wish => layout.meets(wish))
    new_layout = Layout(reread, promised)
    is_justified = reread.ambiguities != seating.ambiguities
      or reread.seats() != seating.seats()
      or promised.any(wish => not new_layout.meets(wish))
    hall.show_if(not is_justified)
    after.show_if(not is_justified)
    expect is_justified
  }
}

// Whether the swaps between these guests are accepted, as one move.
fn is_accepted(sketch: Str, text: Str, names: [(Str, Str)]) -> Bool {
  seating = plan_of(sketch)
  wishes = read_wishes(seating, text).filter_map(entry => entry.wish())
  by_name = Map.of(seating.seats(), seat => (seating.label(seat), seat))
  swaps = names.map(((one, other)) => Swap { one: by_name[one], other: by_name[other] })
  var retyping = Retyping(seating)
  retyping.try_add(seating, Layout(seating, wishes), wishes_by_seat(wishes), Move { swaps })
}

test "a group move may uncover a hidden name with one swap, and cover it with another" {
  sketch = `
               Zed
      Bartholomew   Al                 Cy        Christopher
    +---------------------+        +---------------------------+
    |          T          |        |             U             |
    +---------------------+        +---------------------------+
    `
  expect not is_accepted(sketch, "", [("Bartholomew", "Cy")])
  expect is_accepted(sketch, "", [("Bartholomew", "Cy"), ("Al", "Christopher")])
}

test "a group move may keep a wish that one of its swaps would lose by itself" {
  sketch = `
                       Alan
    +----------------------------------------+    +---+
    |                   T                    |    | U | Bartholomew Fox
    |                                        |    |   | Cyrus Fox-Smyth
    +----------------------------------------+    +---+
                Ed               Di
    `
  wish = "Cyrus Fox-Smyth not opposite Alan"
  expect not is_accepted(sketch, wish, [("Cyrus Fox-Smyth", "Di")])
  expect is_accepted(sketch, wish, [("Cyrus Fox-Smyth", "Di"), ("Bartholomew Fox", "Ed")])
}

test "retyping may lose one choice of a wish with \"or\", so long as another is left" {
  sketch = `
      Al   Bartholomew Fox Jr.   Alexandria Montague
    +------------------------------------------------+      +---+
    |                       T                        |      | U | Di
    +------------------------------------------------+      +---+
      Cy
    `
  swap = [("Cy", "Bartholomew Fox Jr.")]
  expect is_accepted(sketch, "Cy beside Alexandria Montague or Al", swap)
  expect not is_accepted(sketch, "Cy beside Di or Alexandria Montague", swap)
}

// Outlines whose lines step in by more than one column, so that a name at a side can be over or
// under the rim too. Some are lopsided, and some close by a gap.
const flat_outlines = `
     .-----.       _.---._         ___        .--.         .-------.
   /         \   .'       '.    .-'   '-.    /    '--.    /         \
  |           | |           | (           ) |         \  /           \
   \         /   '._     _.'    '-.___.-'    \        |  '-.       .-'
     '-----'        '---'                     '------'      '-----'
  `

// A name that's typed beside line `y` of an outline, `gap` columns from its rim.
data SideName { y: Int, is_east: Bool, gap: Int, name: Text }

// The outline has a guest over it, who may be hidden, and its names keep the end that's next to it.
fn typed_beside(outline: [Text], heading: Str, names: [SideName]) -> Text {
  var lines = outline.map(line => " ".repeat(30) + line)
  for SideName { y, is_east, gap, name } in names {
    rim = lines[y].trim_start()
    lines[y] = if is_east {
      lines[y] + " ".repeat(gap) + name
    } else {
      (name + " ".repeat(gap)).pad_start(lines[y].size - rim.size) + rim
    }
  }

  "{heading}\n{lines.join("\n")}"
}

test "beside any outline, just the moves that can't be retyped say to redraw" (seed: u64) {
  var rng = random.stream(seed, each(0..20))
  starts = [0, 14, 28, 42, 55, 69]
  style = rng.below(5)
  outline: List<Text> = flat_outlines.lines()
    .map(line => "{line.pad_end(69)[starts[style]..starts[style + 1]].trim_end()}")
    .filter(line => not line.is_empty())
  heading = " ".repeat(rng.between(26, 50)) + "Zelda"
  var names = List<SideName>()
  for y in 0..outline.size {
    for is_east in [false, true] {
      name = "ABCDEFGHIJ"[names.size..][..1] + "x".repeat(rng.below(9))
      if rng.below(3) > 0 {
        names.push(SideName { y, is_east, gap: rng.between(1, 2), name })
      }
    }
  }

  if names.size < 2 { return }
  seating = plan_of(typed_beside(outline, heading, names))
  expect seating.room.tables.map(found => found.shape) == [:round]
  wishes = List.filled_by(4, _ => {
    rng.sample(names, 2).map(typed => typed.name).join([" beside ", " opposite "][rng.below(2)])
  })

  // Couples leave few single swaps, and so call for group moves.
  all_wishes = if rng.below(2) == 0 { wishes[..1] + couples_in(seating) } else { wishes }
  is_heading_seated = seating.seats().any(seat => seating.label(seat) == "Zelda")
  asked = if is_heading_seated { all_wishes + ["Zelda stays"] } else { all_wishes }
  advice = checked(seating, asked)
  for index, suggestion in printed_in(advice) {
    var after = copy names
    for line in suggestion.swaps {
      (one, other) = names_in_swap(line)
      ends = [one, other].map(name => {
        names.find_where(typed => typed.name == name) else panic("a guest is moved")
      })

      after[ends[0]].name = names[ends[1]].name
      after[ends[1]].name = names[ends[0]].name
    }

    reread = plan_of(typed_beside(outline, heading, after))
    met = met_in(checked(reread, asked))
    is_kept = (met_in(advice) + suggestion.grants).all(wish => met.has(wish))
      and reread.ambiguities == seating.ambiguities

    // A later move may also say to redraw because of an earlier one.
    if index == 0 or not is_kept { expect suggestion.says_to_redraw == not is_kept }
  }
}

test "a swap's two names are never read with only one of them retyped" {
  sketch = `
    Zelda
          A  ___ Bartlet
      Cyd .-'   '-.
        (           )  Dora
     Eve  '-.___.-' Florence
    `
  expect is_accepted(sketch, "Cyd beside Zelda", [("A", "Cyd")])
}
