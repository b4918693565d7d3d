import ./room { read_room }

const sketch = `
  +-+   +-+   +-+
  |0|   |1|   |2|
  +-+   +-+   +-+


  +-+   +-+   +-+
  |3|   |4|   |5|
  +-+   +-+   +-+
  `

test "the walk snakes through the room, from the entrance if there is one" {
  expect walking_order(read_room(sketch)) == [0, 1, 2, 5, 4, 3]
  expect walking_order(read_room(sketch + "  [Main door]")) == [5, 4, 3, 0, 1, 2]
  expect walking_order(read_room("")).is_empty()
}
