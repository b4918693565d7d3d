// The order in which to visit the tables when laying out place cards.
import ./geometry { Point }
import ./phrases { name_key }
import ./room { Room }

// Starts at the entrance, or else at the top left, and always goes on to the nearest table.
pub fn walking_order(room: Room) -> List<Size> {
  // Each table is visited once.
  claim result.size == room.tables.size
  claim every index in 0..room.tables.size { result.has(index) }

  entrance = room.landmarks.first_where(landmark => is_entrance(landmark.name))
  var here = entrance?.bounds else Point { x: 0, y: 0 }.bounds()
  var order: List<Size> = List.filled_by(room.tables.size, index => index)
  for visited in 0..order.size {
    nearest = order[visited..].find_min_by(
      index => (here.distance_to(room.tables[index].bounds), index)
    ) else panic("a table is left")
    order.swap(visited, visited + nearest)
    here = room.tables[order[visited]].bounds
  }

  order
}

fn is_entrance(name: Str) -> Bool {
  name_key(name).words().any(word => word is "entrance" | "door" | "doors")
}
