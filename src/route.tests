import server/scenarios { CommandResult, run_command }
import ./halls { Hall, each_hall, table_name }
import ./main { four_guests, with_tool }
import ./report { cards }
import ./room { read_room }
import ./sketches { plan_of }

const sketch = `
  +-+   +-+   +-+
  |0|   |1|   |2|
  +-+   +-+   +-+


  +-+   +-+   +-+
  |3|   |4|   |5|
  +-+   +-+   +-+
  `

test "the walk snakes through the room, from the entrance if there is one" {
  expect walking_order(read_room(sketch)) == [0, 1, 2, 5, 4, 3]
  expect walking_order(read_room(sketch + "  [Main door]")) == [5, 4, 3, 0, 1, 2]
  expect walking_order(read_room("")).is_empty()
}

test "the walk starts at the first landmark that has the word for a way in" {
  (landmarks, first) = each(
    ("[Entrance]", 5),
    ("[FRONT DOORS]", 5),
    ("[Band]", 0),
    ("[Outdoor bar]", 0),
    ("[Door]\n[Entrance]", 5),
    ("[Bar]\n[Door]", 3),
  )

  expect walking_order(read_room(sketch + "  " + landmarks))[0] == first
}

test "of two tables that are equally near, the walk takes the one that's drawn first" {
  tied = `
    +-+          +-+
    | |  [Door]  | |
    +-+          +-+
    `
  expect walking_order(read_room(tied)) == [0, 1]
}

// The square of the floor between two rectangles, in columns.
fn gap(one: Bounds, other: Bounds) -> Int {
  across = max(0, max(one.left, other.left) - min(one.right, other.right))
  down = 2 * max(0, max(one.top, other.top) - min(one.bottom, other.bottom))
  across * across + down * down
}

fn plain_walk(hall: Hall) -> List<Int> {
  (door, at) = hall.landmarks[1]
  var here = Bounds.enclosing([at, at.shifted(door.size - 1, 0)]), walk = List<Int>()
  everywhere = List.filled_by(hall.tables.size, index => index)
  while everywhere.filter(index => not walk.has(index)).min_by(index => {
    bounds = hall.tables[index].bounds()
    (gap(here, bounds), bounds.top, bounds.left)
  }) is some(nearest) {
    walk.push(nearest)
    here = hall.tables[nearest].bounds()
  }

  walk
}

// A table's guests, clockwise from its top.
fn plain_round(hall: Hall, table_index: Int) -> List<Text> {
  hall.chairs.filter(chair => chair.table_index == table_index).map(chair => chair.name)
}

test "the printed cards number each guest of a hall once, in the order that a walk passes them" (
  seed: u64,
) {
  hall = each_hall(seed)
  var expected = List<Text>(), number = 0
  for table_index in plain_walk(hall) {
    guests = plain_round(hall, table_index)
    shape = hall.tables[table_index].shape.text
    expected.push("{table_name(table_index)} ({shape}, {guests.size.with_noun("guest", "guests")})")
    for name in guests {
      number += 1
      expected.push("{number}. {name}")
    }
  }

  printed = cards(plan_of(hall.sketch())).text
    .lines()
    .filter(line => not line.is_empty())
    .map(line => line.cut_text("  faces ").0.words().list().join(" "))
  hall.show_if(printed != expected)
  expect printed == expected
}

test "cards go clockwise, and an empty chair gets none" with scenarios {
  stdout = `
    Roses (long, 3 guests)
      1.  Al       faces south
       -  (empty)  faces south
      2.  Di       faces north
      3.  Cy       faces north

    `
  with_tool(() => {
    expect run_command("cards -", input: four_guests.replace("Bo", "empty"))
      == CommandResult { stdout }
  })
}

test "the cards start at the table nearest the entrance, and go through the inside of a U"
    with scenarios {
  input = `
          Ann     Bob
       +---------------+
       |    Friends    |
       |  +---------+  |
       |  |         |  |
    Jo |  | Gus  Fi |  | Cy          +---+
    Io |  | Hal  Ed |  | empty       | 2 | Kim
       +--+         +--+             +---+

                                    [Entrance]
    `
  stdout = `
    Table 2 (long, 1 guest)
       1.  Kim  faces west

    Friends (U-shaped, 9 guests)
       2.  Ann      faces south
       3.  Bob      faces south
       4.  Cy       faces west
        -  (empty)  faces west
       5.  Ed       faces east
       6.  Fi       faces east
       7.  Gus      faces west
       8.  Hal      faces west
       9.  Io       faces east
      10.  Jo       faces east

    `
  with_tool(() => {
    expect run_command("cards -", input: input) == CommandResult { stdout }
  })
}
