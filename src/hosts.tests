// Does to a generated hall what its hosts would: crowds it, makes wishes, and retypes its names.
import random { Rng }
import unicode
import ./geometry { Bounds }
import ./halls { DrawnChair, Hall, do_collide, each_hall, table_name }
import ./neighbors { Neighbors }
import ./plan { Plan, Seat }
import ./printed { names_in_swap, printed_in }
import ./sketches { plan_of }
import ./wish_list { read_wishes }
import ./wishes { Layout }

// Pushes names off their middles, empties some chairs and makes some names ambiguous.
pub fn roughen(edit hall: Hall, edit rng: Rng) {
  for index in 0..hall.chairs.size {
    var chair = hall.chairs[index]
    width = unicode.display_width(chair.name)
    match rng.below(12) {
      0 => chair.name = "empty"
      1 => chair.name = "{chair.name[..2]}/Y"
      2..=7 => chair.slant = rng.between(-(width / 2), (width - 1) / 2)
      else => {}
    }

    if hall.is_unmistakable(chair) { hall.chairs[index] = chair }
  }
}

// Takes away the room that a longer name would need: the left margin, and some of the floor.
fn cramp(edit hall: Hall, edit rng: Rng) {
  hall.landmarks.retain(((name, _)) => name == "[Band]")
  for index, chair in hall.chairs {
    if rng.below(6) > 0 { continue }
    (clutter, width) = if rng.below(2) == 0 { ("*", 1) } else { ("[L{index.zero_pad(3)}]", 6) }
    name = chair.name_bounds()
    gap = rng.between(2, 5)
    left = if rng.below(2) == 0 { name.right + gap } else { name.left - gap - width + 1 }
    taken = Bounds { ..name, left, right: left + width - 1 }
    is_floor = hall.tables.all(drawn => taken.distance_to(drawn.bounds()) > 2.0)
      and hall.drawing().all(at => taken.distance_to(at.bounds()) > 3.0)
      and hall.chairs.all(other => taken.distance_to(other.name_bounds()) > 1.0)
    if is_floor and left >= 0 { hall.landmarks.push((clutter, taken.top_left())) }
  }

  typed = hall.drawing() + hall.chairs.map(chair => chair.name_bounds().top_left())
  hall.shift_left(Bounds.enclosing(typed).left)
}

// README.md's rule for typing a name in place of another.
fn retyped(hall: Hall, chair: DrawnChair, name: Str) -> DrawnChair {
  was = chair.name_bounds()
  if chair.place.side is :east | :west or unicode.display_width(name) == was.width() + 1 {
    return DrawnChair { ..chair, name }
  }

  drawn = hall.tables[chair.table_index]
  circle = drawn.bounds()
  middle = if drawn.shape is not :round {
    edges = drawn.rim.keys()
      .filter(at => at.y == chair.place.edge.y and was.left <= at.x <= was.right)
      .filter(at => not drawn.covers(at.step(chair.place.side)))
    edges.min_by(at => (at.x - was.middle().x).abs())?.x else panic("a name is over its table")
  } else if 2 * was.left - 3 <= circle.left + circle.right <= 2 * was.right + 3 {
    circle.middle().x
  } else {
    was.middle().x
  }

  DrawnChair { ..chair, name, slant: middle - chair.place.edge.x }
}

// Returns none if a name would run into something, so that the hall would have to be redrawn.
pub fn swapped(hall: Hall, swaps: [(Int, Int)]) -> Hall? {
  var after = hall
  for (one, other) in swaps {
    after.chairs[one] = retyped(hall, hall.chairs[one], hall.chairs[other].name)
    after.chairs[other] = retyped(hall, hall.chairs[other], hall.chairs[one].name)
  }

  for index in swaps.flat_map(((one, other)) => [one, other]) {
    name = after.chairs[index].name_bounds()
    if name.left < 0
        or after.chairs.count(chair => do_collide(name, chair.name_bounds())) > 1
        or after.drawing().any(at => name.has(at)) {
      return none
    }
  }

  after
}

const verbs: List<Text> = ["beside", "opposite", "back to back with", "apart from", "with"]

// Half of these wishes are about guests who are neighbors or nearly so, which retyping could upset.
// The rest would put someone else in such a guest's place, and so call for swaps.
pub fn make_wishes(hall: Hall, edit rng: Rng) -> List<Text> {
  seating = plan_of(hall.sketch())
  neighbors = Neighbors(seating)
  guests = seating.seats().filter(seat => seating.occupant(seat) is :guest)
  var wishes = List<Text>()
  if guests.size < 2 { return wishes }
  for _ in 0..rng.between(1, guests.size) {
    seat = guests[rng.below(guests.size)]
    nearest =
      guests.sorted_by(other => seating.spot(seat).edge.distance_to(seating.spot(other).edge))
    close = (neighbors.linked_to(seat) + nearest.first_items(4)).filter(
      other => other != seat and guests.has(other)
    )
    other = seating.label(close[rng.below(close.size)])
    sought = table_name(rng.below(hall.tables.size))
    wanted = match rng.below(16) {
      0..=10 => "{verbs[rng.below(9) / 2]} {other}"
      11 | 12 => "sees the band"
      13 => "sees {sought}"
      14 => "at {sought}"
      else => "stays"
    }

    wish = read_wishes(seating, "{seating.label(seat)} {wanted}")[0].wish() else panic("it's clear")
    is_met = Layout(seating, [wish]).meets(wish)
    guest = seating.label(if rng.below(2) == 0 { guests[rng.below(guests.size)] } else { seat })
    if guest != other {
      wishes.push("{guest} {if is_met { "" } else { "not " }}{wanted}")
    }
  }

  wishes
}

pub data Suggestion { swaps: List<(Int, Int)>, grants: List<Text>, says_to_redraw: Bool }

pub fn suggestions_in(hall: Hall, advice: Str) -> List<Suggestion> {
  printed_in(advice).map(printed => Suggestion {
    swaps: printed.swaps.map(line => chairs_named(hall, line)),
    grants: printed.grants,
    says_to_redraw: printed.says_to_redraw,
  })
}

fn chairs_named(hall: Hall, line: Str) -> (Int, Int) {
  (mover, target) = names_in_swap(line)
  one = hall.chairs.find_where(chair => chair.name == mover)
  other = hall.chairs.find_where(chair => {
    chair.name == target or chair.name_bounds().top_left().describe() == target
  })

  (one else panic("a guest is moved"), other else panic("a chair is named"))
}

pub fn each_cramped_hall(seed: u64) -> (Hall, List<Text>) {
  var hall = each_hall(seed), rng = random.new(hall.sketch().size)
  roughen(edit hall, edit rng)
  if rng.below(2) == 0 { cramp(edit hall, edit rng) }
  wishes = make_wishes(hall, edit rng)
  (hall, wishes)
}

// The seats that a swap may use, each with its index in the hall.
pub fn open_chairs(hall: Hall, seating: Plan) -> List<(Seat, Int)> {
  seating.seats().filter(seat => seating.occupant(seat) is not :unknown).map(seat => {
    index = hall.chairs.find_where(chair => chair.name_bounds() == seating.spot(seat).name_bounds)
    (seat, index else panic("a seat was drawn"))
  })
}
