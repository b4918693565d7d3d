// Positions in a sketch. Distances are measured in columns, and bearings in degrees clockwise from
// the top of the page, which is called north.

// A typed character is about twice as tall as it's wide.
pub const row_height = 2

pub table Side | dx: Int | dy: Int {
  north        | 0       | -1
  east         | 1       | 0
  south        | 0       | 1
  west         | -1      | 0
}

// The side that's this many quarter turns further clockwise.
pub fn Side.turned(self, quarters: Int) -> Side { Side.all[(Int(self) + quarters).floor_mod(4)] }

// A column and a row, both counted from 0.
pub data Point { x: Int, y: Int }

pub fn Point.shifted(self, dx: Int, dy: Int) -> Point { Point { x: @x + dx, y: @y + dy } }

pub fn Point.step(self, toward: Side) -> Point { @shifted(toward.dx, toward.dy) }

// The position as an editor shows it.
pub fn Point.describe(self) -> Text { "line {@y + 1}, column {@x + 1}" }

// The four points that share a side with this one.
pub fn Point.adjacent(self) -> List<Point> { Side.all.map(side => @step(side)) }

// The eight points that share a side or a corner with this one.
pub fn Point.around(self) -> List<Point> {
  @adjacent() + [@shifted(-1, -1), @shifted(1, -1), @shifted(1, 1), @shifted(-1, 1)]
}

// A rectangle that includes all four of its edges.
pub data Bounds { left: Int, top: Int, right: Int, bottom: Int } where left <= right, top <= bottom

pub fn Bounds.top_left(self) -> Point { Point { x: @left, y: @top } }

pub fn Bounds.enclosing(points: [Point]) -> Bounds {
  require not points.is_empty()

  var left = points[0].x, top = points[0].y, right = left, bottom = top
  for point in points {
    left = min(left, point.x)
    top = min(top, point.y)
    right = max(right, point.x)
    bottom = max(bottom, point.y)
  }

  Bounds { left, top, right, bottom }
}

pub fn Bounds.width(self) -> Int { @right - @left }

pub fn Bounds.height(self) -> Int { (@bottom - @top) * row_height }
