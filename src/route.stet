// The order in which to visit the tables when laying out place cards.
import ./geometry { Bounds, Point }
import ./phrases { is_entrance }
import ./room { Room }

// Starts at the entrance, or else at the top left, and always goes on to the nearest table.
pub fn walking_order(room: Room) -> List<Size> {
  // Each table is visited once.
  claim result.size == room.tables.size
  claim every index in 0..room.tables.size { result.count(visited => visited == index) == 1 }
  claim every visited in result { visited < room.tables.size }

  // No table that's left for later is nearer than the one that's visited next.
  claim every step in 0..result.size { goes_to_nearest(room, result, step) }

  var here = start_of_walk(room)
  var order: List<Size> = List.filled_by(room.tables.size, index => index)
  for visited in 0..order.size {
    invariant is_permutation(order, range_list(0, room.tables.size))
    invariant here == position_before(room, order, visited)
    invariant every step in 0..visited { goes_to_nearest(room, order, step) }

    nearest = order[visited..].find_min_by(
      index => (here.distance_to(room.tables[index].bounds), index)
    ) else panic("a table is left")
    order.swap(visited, visited + nearest)
    here = room.tables[order[visited]].bounds
  }

  order
}

spec fn position_before(room: Room, order: [Size], step: Int) -> Bounds {
  if step == 0 { start_of_walk(room) } else { room.tables[order[step - 1]].bounds }
}

spec fn goes_to_nearest(room: Room, order: [Size], step: Int) -> Bool {
  here = position_before(room, order, step)
  every later in step..order.size {
    not (here.distance_to(room.tables[order[later]].bounds)
      < here.distance_to(room.tables[order[step]].bounds))
  }
}

fn start_of_walk(room: Room) -> Bounds {
  entrance = room.landmarks.first_where(landmark => is_entrance(landmark.name))
  entrance?.bounds else Point { x: 0, y: 0 }.bounds()
}
