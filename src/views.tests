import server/scenarios { CommandResult }
import ./geometry { Bounds, Point }
import ./halls { Hall, each_hall, table_name }
import ./main { check_wishes, with_tool }
import ./sketches { plan_of }
import ./wish_list { read_wishes }
import ./wishes { Layout }

fn viewers(sketch: Str, sight: Sight) -> Text {
  seating = plan_of(sketch)
  seats = seating.seats().filter(seat => has_view(seating, seating.spot(seat), sight))
  seats.map(seat => seating.label(seat)).join(" ")
}

test "a view needs the right facing, and no other table in the way" {
  sketch = `
                        Sideways
           +---+         +---+                  +---+
     Bride |   |    Back |   | Front            |   | Hidden
           +---+         +---+                  +---+


                                                +---+
                                                |   | Aslant
                                                +---+
    `
  expect viewers(sketch, :whole_table(0)) == "Bride Front Aslant"
}

test "a pillar hides a landmark, but a dance floor doesn't" {
  sketch = `
              +---------+   ##     +---+
    [Band]    | [Floor] |   ##     |   | Al
              +---------+   ##     +---+
    `
  expect viewers(sketch, :landmark(1)) == ""
  expect viewers(sketch.replace("#", " "), :landmark(1)) == "Al"
  expect viewers(sketch.replace("#", " ").replace("[Floor]", " Floor "), :landmark(0)) == "Al"
}

test "a guest turns their head by 60 degrees either way, and no more" {
  // Four rows are as far as eight columns, so 14 columns aside is 60 degrees, and 15 is 62.
  (aside, expected) = each((-15, ""), (-14, "Al"), (0, "Al"), (14, "Al"), (15, ""))
  sketch = `

                       +-+
                       | |
                       +-+
                        Al
    `
  expect viewers(" ".repeat(19 + aside) + "[X]\n" + sketch, :landmark(0)) == expected
}

test "an empty chair or an ambiguous name makes a table hide what's behind it" {
  sketch = `
              +---+    +---+
    [Band]    |   |    |   | Al
              +---+    +---+
    `
  expect viewers(sketch, :landmark(0)) == "Al"
  expect not viewers(sketch + "\n" + " ".repeat(10) + each("empty", "Bo/Cy"), :landmark(0))
    .contains("Al")
}

// Whether a guest sees a point, going by the hall as it was drawn. This follows the true line of
// sight, and returns none if that grazes something, since the answer then depends on rounding.
fn should_see(hall: Hall, chair: Int, facing: Int, target: Point, seen_table: Int?) -> Bool? {
  own = hall.chairs[chair].table_index
  if seen_table == own { return true }
  eye = hall.chairs[chair].place.edge
  across = F64(target.x - eye.x)
  down = F64(target.y - eye.y)
  ahead = across * F64(facing).to_radians().sin() - 2.0 * down * F64(facing).to_radians().cos()
  cosine = ahead / across.hypot(2.0 * down)
  if cosine < 0.49 { return false }

  var blockers = List<Bounds>()
  if not hall.wall.is_empty() { blockers.push(Bounds.enclosing(hall.wall)) }
  for index, drawn in hall.tables {
    if index != own
        and seen_table != index
        and hall.chairs.any(other => other.table_index == index) {
      blockers.extend(drawn.floor_space)
    }
  }

  if blockers.any(area => does_cross(eye, target, area, 0.0)) { return false }
  if cosine < 0.5 or blockers.any(area => does_cross(eye, target, area, 0.51)) {
    none
  } else {
    true
  }
}

// Whether the line between two points meets a rectangle that's been grown by `margin` on each side.
fn does_cross(start: Point, end: Point, area: Bounds, margin: F64) -> Bool {
  var enters = 0.0, leaves = 1.0
  for (from, to, low, high) in [
    (start.x, end.x, area.left, area.right),
    (start.y, end.y, area.top, area.bottom),
  ] {
    if from == to {
      if from < low or from > high { return false }
      continue
    }

    one = (F64(low - from) - margin) / F64(to - from)
    other = (F64(high - from) + margin) / F64(to - from)
    enters = max(enters, min(one, other))
    leaves = min(leaves, max(one, other))
  }

  enters <= leaves
}

test "a wish for a view is met just if the line of sight is ahead and clear" (seed: u64) {
  hall = each_hall(seed)
  seating = plan_of(hall.sketch())
  var sights = List<(Text, Point, Int?)>()
  for (name, at) in hall.landmarks {
    sights.push((name.trim_chars(brackets), at.shifted((name.size - 1) / 2, 0), none))
  }

  for index, drawn in hall.tables {
    sights.push((table_name(index), drawn.bounds().middle(), index))
  }

  lines = hall.chairs.flat_map(chair => sights.map(sight => "{chair.name} sees {sight.0}"))
  wishes = read_wishes(seating, lines.join("\n")).filter_map(entry => entry.wish())
  layout = Layout(seating, wishes)
  var mistakes = List<Text>()
  for chair, seat in hall.seats_in(seating) {
    for index, (_, target, seen_table) in sights {
      number = chair * sights.size + index
      is_met = layout.meets(wishes[number])
      if should_see(hall, chair, seating.spot(seat).facing, target, seen_table)
          == some(not is_met) {
        mistakes.push("{lines[number]}: {is_met}")
      }
    }
  }

  hall.show_if(not mistakes.is_empty())
  expect mistakes == []
}

const brackets = ascii_set("[]")

test "a slanted wall hides what's behind it" {
  sketch = `
       [X]  /
           /
          /
         /
        /     +-+
       /      | | Al
      /       +-+
    `
  expect viewers(sketch, :landmark(0)) == ""
}

test "a table doesn't hide the cake that stands on it" {
  sketch = `
       Bride   Groom
    +----------------+
    |  Head  [Cake]  |
    +----------------+

    +----------------+
    |                |
    +----------------+
         Grandma
    `
  expect viewers(sketch, :landmark(0)) == "Groom Grandma"  // It's off to the bride's side.
}

test "a landmark on a table is hidden only by what would hide that table" (seed: u64) {
  var hall = each_hall(seed)
  holder = hall.tables.find_where(drawn => drawn.floor_space[0].width() >= 16) else return
  cake = hall.tables[holder].floor_space[0].top_left().shifted(3, 1)
  hall.landmarks = [("[C]", cake.shifted(-1, 0))]
  seating = plan_of(hall.sketch())
  for chair, seat in hall.seats_in(seating) {
    spot = seating.spot(seat)
    seen_table: Int? = if hall.chairs[chair].table_index == holder { none } else { holder }
    expected = should_see(hall, chair, spot.facing, cake, seen_table) else continue
    expect has_view(seating, spot, :landmark(0)) == expected
  }
}

test "a side room of bracketed words hides nothing, unless its outer wall is left off" {
  sketch = `
    +-----------------+
    |     [Band]      |
    |   +-------------+
    |   |  [Kitchen]  |
    |   +-------------+
    |                 |
    |     +-----+     |
    |     |  1  |     |
    |     +-----+     |
    |       Ann       |
    +-----------------+
    `
  is_open = each(false, true)
  seating = plan_of(if is_open { sketch.replace("]  |", "]") } else { sketch })
  band = seating.room.landmarks.find_where(found => found.name == "Band") else panic("it's typed")
  expect has_view(seating, seating.spot(seating.seats()[0]), :landmark(band)) == not is_open
}

test "check says where a guest with no view sits, and which way they face" with scenarios {
  sketch = `
                    +---+             +---+
    [Band]      Ann | 1 | Bob         | 2 | Cy
                    +---+             +---+



               |
               |                      +---+
    [Bar]      |                      | 3 | Di
               |                      +---+
               |
    `
  wishes = `
    # Nobody moves.
    Ann, Bob, Cy and Di stay

    Bob sees the band
    Ann sees the band
    Cy sees the band
    Cy sees Table 1
    Di sees the bar
    `
  stdout = `
    Wishes (6 of 9 met)
      met      Ann stay
      met      Bob stay
      met      Cy stay
      met      Di stay
      met      Bob sees the band
      NOT MET  Ann sees the band  at Table 1, facing east
      NOT MET  Cy sees the band   at Table 2, facing west
      met      Cy sees Table 1
      NOT MET  Di sees the bar    at Table 3, facing west

    No swap or group move helps without putting another wish at risk.

    `
  with_tool(() => {
    expect check_wishes(sketch, wishes) == CommandResult { exit_code: 1, stdout }
  })
}
