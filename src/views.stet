// Decides what can be seen from a chair.
import ./geometry { angle_between }
import ./placement { Spot }
import ./plan { Plan }

// Something to look at, as an index into the room's tables or landmarks.
pub type Sight = whole_table(Size) | landmark(Size)

// How many degrees a guest can comfortably turn their head.
const max_turn = 60

// A guest has a view of something if its middle is ahead of them, with no wall and no other table's
// guests in the way. An outline with no chairs hides nothing, since it may be a dance floor.
pub fn has_view(plan: Plan, spot: Spot, sight: Sight) -> Bool {
  target = match sight {
    :whole_table(index) if index == spot.table_index => return true
    :whole_table(index) => plan.room.tables[index].bounds.middle()
    :landmark(index) => plan.room.landmarks[index].bounds.middle()
  }

  angle_between(spot.facing, spot.edge.bearing_to(target)) <= max_turn
    and plan.room.is_clear(spot.edge, target, index => {
      holds_sight = match sight {
        :whole_table(seen) => seen == index
        :landmark(_) => plan.room.tables[index].surface.has(target)
      }

      index == spot.table_index or holds_sight or not has_chairs(plan, index)
    })
}

fn has_chairs(plan: Plan, table_index: Size) -> Bool {
  plan.chairs.any(chair => chair.spot.table_index == table_index)
}
