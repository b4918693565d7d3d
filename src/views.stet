// Decides what can be seen from a chair.
import ./geometry { Bounds, angle_between }
import ./placement { Spot }
import ./room { Room }

// Something to look at, as an index into the room's tables or landmarks.
pub type Sight = whole_table(Size) | landmark(Size)

// How many degrees a guest can comfortably turn their head.
const max_turn = 60

// A guest has a view of something if its middle is ahead of them, with no other table and no wall
// in the way. Landmarks hide nothing, since a dance floor is flat.
pub fn has_view(room: Room, spot: Spot, sight: Sight) -> Bool {
  match sight {
    :whole_table(index) if index == spot.table_index => true
    :whole_table(index) => can_see(room, spot, room.tables[index].bounds, [spot.table_index, index])
    :landmark(index) => can_see(room, spot, room.landmarks[index].bounds, [spot.table_index])
  }
}

fn can_see(room: Room, spot: Spot, target: Bounds, own_tables: [Size]) -> Bool {
  angle_between(spot.facing, spot.edge.bearing_to(target.middle())) <= max_turn
    and room.is_clear(spot.edge, target.middle(), own_tables)
}
