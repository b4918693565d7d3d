// Positions in a sketch. Distances are measured in columns, and bearings in degrees clockwise from
// the top of the page, which is called north.

// A typed character is about twice as tall as it's wide.
pub const row_height = 2

pub type Bearing = Int where 0 <= it < 360

// The bearing of a move to the right by `dx` and down by `dy`.
pub fn bearing_of(dx: F64, dy: F64) -> Bearing {
  degrees = dx.atan2(-dy).to_degrees().round().to_int() else panic("an angle is finite")
  degrees.floor_mod(360)
}

pub fn reverse_bearing(bearing: Bearing) -> Bearing { (bearing + 180) % 360 }

// The smaller turn from one bearing to the other, from 0 to 180 degrees.
pub fn angle_between(one: Bearing, other: Bearing) -> Int {
  180 - ((one - other).abs() - 180).abs()
}

const compass_points: List<Text> = [
  "north", "northeast", "east", "southeast", "south", "southwest", "west", "northwest",
]

pub fn compass_point(bearing: Bearing) -> Text { compass_points[(bearing + 22) / 45 % 8] }

pub table Side | dx: Int | dy: Int {
  north        | 0       | -1
  east         | 1       | 0
  south        | 0       | 1
  west         | -1      | 0
}

pub fn Side.bearing(self) -> Bearing { Int(self) * 90 }

// The side that's this many quarter turns further clockwise.
pub fn Side.turned(self, quarters: Int) -> Side { Side.all[(Int(self) + quarters).floor_mod(4)] }

// A column and a row, both counted from 0.
pub data Point { x: Int, y: Int }

pub fn Point.shifted(self, dx: Int, dy: Int) -> Point { Point { x: @x + dx, y: @y + dy } }

pub fn Point.step(self, toward: Side) -> Point { @shifted(toward.dx, toward.dy) }

pub fn Point.bearing_to(self, other: Point) -> Bearing {
  bearing_of(F64(other.x - @x), F64((other.y - @y) * row_height))
}

pub fn Point.distance_to(self, other: Point) -> F64 { @bounds().distance_to(other.bounds()) }

// The position as an editor shows it.
pub fn Point.describe(self) -> Text { "line {@y + 1}, column {@x + 1}" }

// The four points that share a side with this one.
pub fn Point.adjacent(self) -> List<Point> { Side.all.map(side => @step(side)) }

// The eight points that share a side or a corner with this one.
pub fn Point.around(self) -> List<Point> {
  @adjacent() + [@shifted(-1, -1), @shifted(1, -1), @shifted(1, 1), @shifted(-1, 1)]
}

// A rectangle that includes all four of its edges.
pub data Bounds { left: Int, top: Int, right: Int, bottom: Int } where left <= right, top <= bottom

pub fn Bounds.top_left(self) -> Point { Point { x: @left, y: @top } }

pub fn Bounds.enclosing(points: [Point]) -> Bounds {
  require not points.is_empty()

  var left = points[0].x, top = points[0].y, right = left, bottom = top
  for point in points {
    left = min(left, point.x)
    top = min(top, point.y)
    right = max(right, point.x)
    bottom = max(bottom, point.y)
  }

  Bounds { left, top, right, bottom }
}

pub fn Bounds.width(self) -> Int { @right - @left }

pub fn Bounds.height(self) -> Int { (@bottom - @top) * row_height }

pub fn Bounds.middle(self) -> Point { Point { x: (@left + @right) / 2, y: (@top + @bottom) / 2 } }

pub fn Bounds.has(self, at: Point) -> Bool { @left <= at.x <= @right and @top <= at.y <= @bottom }

pub fn Bounds.shared_with(self, other: Bounds) -> Bounds? {
  if @rows_to(other) > 0 or @columns_to(other) > 0 { return none }
  Bounds {
    left: max(@left, other.left),
    top: max(@top, other.top),
    right: min(@right, other.right),
    bottom: min(@bottom, other.bottom),
  }
}

pub fn Bounds.shifted(self, dx: Int, dy: Int) -> Bounds {
  Bounds { left: @left + dx, top: @top + dy, right: @right + dx, bottom: @bottom + dy }
}

pub fn Bounds.grown(self, columns: Size, rows: Size) -> Bounds {
  Bounds {
    left: @left - columns,
    top: @top - rows,
    right: @right + columns,
    bottom: @bottom + rows,
  }
}

// The smallest rectangle that holds both.
pub fn Bounds.joined(self, other: Bounds) -> Bounds {
  Bounds {
    left: min(@left, other.left),
    top: min(@top, other.top),
    right: max(@right, other.right),
    bottom: max(@bottom, other.bottom),
  }
}

pub fn Bounds.top_row(self) -> List<Point> {
  List.filled_by(@width() + 1, dx => @top_left().shifted(dx, 0))
}

pub fn Point.bounds(self) -> Bounds { Bounds { left: @x, top: @y, right: @x, bottom: @y } }

// The distance between the nearest columns, which is 0 if the two have a column in common.
pub fn Bounds.columns_to(self, other: Bounds) -> Int {
  max(0, max(other.left - @right, @left - other.right))
}

pub fn Bounds.rows_to(self, other: Bounds) -> Int {
  max(0, max(other.top - @bottom, @top - other.bottom))
}

// The distance between the nearest points.
pub fn Bounds.distance_to(self, other: Bounds) -> F64 {
  F64(@columns_to(other)).hypot(F64(@rows_to(other) * row_height))
}

// This is quicker than `distance_to` for the many things that are far apart.
pub fn Bounds.is_within(self, distance: F64, other: Bounds) -> Bool {
  F64(max(@columns_to(other), @rows_to(other) * row_height)) <= distance
    and @distance_to(other) <= distance
}

// The points that a straight line passes through, without its two ends.
pub fn points_between(start: Point, end: Point) -> List<Point> {
  dx = end.x - start.x
  dy = end.y - start.y
  steps = max(dx.abs(), dy.abs())
  var points = List<Point>()
  for step in 1..steps {
    points.push(start.shifted(rounded_div(dx * step, steps), rounded_div(dy * step, steps)))
  }

  points
}

fn rounded_div(amount: Int, divisor: Int) -> Int { (2 * amount + divisor).floor_div(2 * divisor) }
