import ./phrases { find_phrases }

fn drawn(sketch: Str) -> Drawing {
  grid = Grid(sketch)
  find_drawing(grid, find_phrases(grid))
}

fn areas(sketch: Str) -> List<Int> { drawn(sketch).outlines.map(outline => outline.inside.size) }

test "an outline can be drawn with any marks" {
  expect areas(`
    +---+
    | A |
    +---+
    `)
    == [3]
  expect areas(`
    ┌──┐
    │  │
    └──┘
    `)
    == [2]
  expect areas(`
    ####
    #  #
    ####
    `)
    == [2]
  expect areas(`
     .-.
    ( 1 )
     '-'
    `)
    == [3]
}

test "a gap of one column is closed" {
  expect areas(`
       ___
     /     \
    |   1   |
     \ ___ /
    `).size
    == 1
  expect areas(`
    +- -+
    |   |
    +---+
    `)
    == [3]
}

test "a wider gap leaves an open line, which points to the gap" {
  drawing = drawn(`
    +--  --+
    |      |
    +------+
    `)
  expect drawing.outlines.is_empty()
  expect drawing.open_lines.map(line => line.loose_end) == [Point { x: 2, y: 0 }]
}

test "shapes that are close, or touch, stay separate" {
  sketch = `
    +-+ +--++---+
    | | |  ||   |
    +-+ +--++---+
    `
  expect areas(sketch) == [1, 2, 3]
}

test "blank shapes that share a side are one" {
  sketch = `
    +-+--+  +-----+
    | |  |  | Hi! |
    +-+--+  +-----+
    `
  expect areas(sketch) == [3, 5]
  expect areas(sketch.replace("!", ")")) == [3, 4]
}

test "a shape around another is a room's wall" {
  drawing = drawn(`
    #########
    #       #
    #  +-+  #
    #  | |  #
    #  +-+  #
    #       #
    #########
    `)
  expect drawing.outlines.map(outline => outline.rim.size) == [8]
  expect drawing.walls.size == 28
}

test "stray punctuation isn't a drawing" { expect drawn("Al!  ->  Bo *") == Drawing {} }
