import ./plan { Plan }
import ./room { read_room }

fn viewers(sketch: Str, sight: Sight) -> Text {
  seating = Plan(read_room(sketch))
  seats = seating.seats().filter(seat => has_view(seating, seating.spot(seat), sight))
  seats.map(seat => seating.label(seat)).join(" ")
}

test "a view needs the right facing, and no other table in the way" {
  sketch = `
                        Sideways
           +---+         +---+                  +---+
     Bride |   |    Back |   | Front            |   | Hidden
           +---+         +---+                  +---+


                                                +---+
                                                |   | Aslant
                                                +---+
    `
  expect viewers(sketch, :whole_table(0)) == "Bride Front Aslant"
}

test "a pillar hides a landmark, but a dance floor doesn't" {
  sketch = `
              +---------+   ##     +---+
    [Band]    | [Floor] |   ##     |   | Al
              +---------+   ##     +---+
    `
  expect viewers(sketch, :landmark(1)) == ""
  expect viewers(sketch.replace("#", " "), :landmark(1)) == "Al"
  expect viewers(sketch.replace("#", " ").replace("[Floor]", " Floor "), :landmark(0)) == "Al"
}
