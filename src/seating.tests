// These tests read generated halls, and compare what's found with what was drawn.
import ./geometry { Bounds, angle_between }
import ./halls { DrawnChair, Hall, table_name }
import ./plan { Plan }
import ./room { read_room }

test "every table of a hall is found with its shape, and every guest is seated at theirs" (
  seed: u64,
) {
  hall = Hall(seed)
  seating = Plan(read_room(hall.sketch()))
  expect seating.ambiguities == [] and seating.chairs.size == hall.chairs.size
  expect seating.room.tables
      .map(found => (found.name, found.shape, found.bounds))
      .sorted_by(found => found.0)
    == List.filled_by(
      hall.tables.size,
      index => (table_name(index), hall.tables[index].shape, hall.tables[index].bounds()),
    )
  for index, seat in hall.seats_in(seating) {
    chair = hall.chairs[index]
    expect seating.room.tables[seat.table_index].name == table_name(chair.table_index)
    expect seating.spot(seat).edge == chair.place.edge
  }
}

// The bearing from a chair to the middle of its circle, once that's stretched to be truly round.
fn toward_middle(circle: Bounds, chair: DrawnChair) -> Int {
  edge = chair.place.edge.step(chair.place.side)
  across = F64(circle.left + circle.right - 2 * edge.x) / F64(circle.right - circle.left + 2)
  up = F64(2 * edge.y - circle.top - circle.bottom) / F64(circle.bottom - circle.top + 2)
  (across.atan2(up).to_degrees().round().to_int() else panic("an angle")).floor_mod(360)
}

test "guests sit square to a straight edge, and face a circle's middle" (seed: u64) {
  hall = Hall(seed)
  seating = Plan(read_room(hall.sketch()))
  for index, seat in hall.seats_in(seating) {
    chair = hall.chairs[index]
    drawn = hall.tables[chair.table_index]
    facing = seating.spot(seat).facing
    if drawn.shape is :round {
      // A sketch is only good to about half a point of the compass.
      expect angle_between(facing, toward_middle(drawn.bounds(), chair)) <= 23
    } else {
      expect facing == match chair.place.side {
        :north => 180
        :east => 270
        :south => 0
        :west => 90
      }
    }
  }
}
