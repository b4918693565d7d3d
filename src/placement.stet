// Attaches a name to a table's edge, or says why that would be a guess.
import ./geometry {
  Bearing, Bounds, Point, bearing_of, points_between, reverse_bearing, row_height,
}
import ./room { Lookalike, Room }
import ./tables { Edge, Table }

// How far a name may be from its table.
const reach_in_columns = 12
const reach_in_rows = 2

// A name has to be this much nearer to its table than to any other.
const clear_margin = 2.0

// A table that's further from a name than this has no bearing on it.
const farthest_table = F64(reach_in_columns) + 2.0 * clear_margin

// Where a chair stands.
pub data Spot {
  table_index: Size,
  edge: Point,
  name_bounds: Bounds,
  facing: Bearing,
  clockwise: Int,  // How far around the table: a bearing if it's round, and otherwise a distance.
}

pub type Doubt =
  | no_table
  | on_table
  | open_outline(Point)
  | by_landmark(Size)
  | outside_room
  | between_tables(Size, Size)
  | between_ends(Size)
  | at_corner(Size)
  | behind_name

// An ambiguous name comes with the spots that it may have been meant for, one for each table.
pub type Placement = seated(Spot) | ambiguous(Doubt, List<Spot>)

// How a name lines up with a table: with one of its edges, with two equally, with both ends of a U,
// or with none.
type Fit = one_edge | two_edges | two_ends | off_corner

type Candidate { spot: Spot, distance: F64, fit: Fit }

// `is_lettered` says whether any name covers a point.
pub fn place(room: Room, name: Bounds, is_lettered: fn(Point) -> Bool) -> Placement {
  claim match result {
    :seated(spot) => spot.table_index < room.tables.size
    :ambiguous(_, spots) => every spot in spots { spot.table_index < room.tables.size }
  }

  var candidates = List<Candidate>()
  for index, near in room.tables {
    invariant every candidate in candidates { candidate.spot.table_index < room.tables.size }

    if not name.is_within(farthest_table, near.bounds) { continue }
    if near.surface.has(name.top_left()) { return :ambiguous(:on_table, []) }
    candidates.push(
      if near.shape is :round {
        at_round_table(near, index, name)
      } else {
        at_straight_table(near, index, name)
      }
    )
  }

  candidates.retain(candidate => not is_behind_wall(room, candidate.spot))
  candidates.sort_by(candidate => (candidate.distance, Int(candidate.fit)))
  if nearest_open_line(room, name) is some((line_distance, gap))
      and candidates.all(candidate => line_distance <= candidate.distance) {
    close = candidates.filter(candidate => candidate.distance < line_distance + clear_margin)
    return :ambiguous(:open_outline(gap), close.map(candidate => candidate.spot))
  }

  if nearest_lookalike(room, name) is some((shape_distance, doubt))
      and candidates.all(candidate => shape_distance < candidate.distance) {
    nearest = candidates.first_items(1).map(candidate => candidate.spot)
    return :ambiguous(doubt, nearest.filter(spot => is_in_reach(name, spot.edge.bounds())))
  }

  Candidate { spot, distance, fit } = candidates.first() else return :ambiguous(:no_table, [])
  if not is_in_reach(name, spot.edge.bounds()) { return :ambiguous(:no_table, []) }
  rivals = candidates[1..]
    .filter(other => other.fit is not :off_corner and other.distance < distance + clear_margin)
    .map(other => other.spot)
    .filter(other => not is_behind_name(room, other, is_lettered))

  if is_behind_name(room, spot, is_lettered) {
    :ambiguous(:behind_name, [])
  } else if rivals.first() is some(rival) {
    :ambiguous(:between_tables(spot.table_index, rival.table_index), [spot] + rivals)
  } else if fit is :two_ends {
    :ambiguous(:between_ends(spot.table_index), [spot])
  } else if fit is not :one_edge {
    :ambiguous(:at_corner(spot.table_index), [spot])
  } else {
    :seated(spot)
  }
}

fn is_in_reach(name: Bounds, other: Bounds) -> Bool {
  name.columns_to(other) <= reach_in_columns and name.rows_to(other) <= reach_in_rows
}

// The distance and the loose end of a line that may be the name's table, drawn with a gap.
fn nearest_open_line(room: Room, name: Bounds) -> (F64, Point)? {
  var in_reach = List<(F64, Point)>()
  for line in room.open_lines {
    for at in line.strokes {
      if is_in_reach(name, at.bounds()) {
        in_reach.push((name.distance_to(at.bounds()), line.loose_end))
      }
    }
  }

  in_reach.min_by(((distance, _)) => distance)
}

// The distance to a shape that may be the name's table, and why it isn't read as one.
fn nearest_lookalike(room: Room, name: Bounds) -> (F64, Doubt)? {
  var in_reach = List<(F64, Doubt)>()
  for shape in room.lookalikes {
    if not is_in_reach(name, shape.bounds) or is_in_room(name, shape) { continue }
    doubt: Doubt = if shape.landmark is some(index) { :by_landmark(index) } else { :outside_room }
    for at in shape.rim {
      if is_in_reach(name, at.bounds()) { in_reach.push((name.distance_to(at.bounds()), doubt)) }
    }
  }

  in_reach.min_by(((distance, _)) => distance)
}

fn is_in_room(name: Bounds, shape: Lookalike) -> Bool {
  sides = shape.rim.filter(at => at.y == name.top)
  shape.landmark is none
    and sides.any(at => at.x < name.left)
    and sides.any(at => at.x > name.right)
}

// Everyone faces the center. The drawing stands for a true circle, however squat it is, and only
// the part of a name that's close to the table counts, so that its length doesn't turn the chair.
fn at_round_table(round: Table, table_index: Size, name: Bounds) -> Candidate {
  Bounds { left, top, right, bottom } = round.bounds
  near_left = name.left.clamp(left - row_height, right + row_height)
  near_right = name.right.clamp(left - row_height, right + row_height)
  across = F64(near_left + near_right - left - right) / F64(right - left + 2 * row_height)
  half_rows_down = name.top + name.bottom - top - bottom
  height = F64(bottom - top + 2)

  // Guests face the middle as it looks, but the way around the table, which orders the cards and
  // says who is beside whom, is measured from the middle of its bounds.
  facing = reverse_bearing(bearing_of(across, F64(half_rows_down - round.sag.by_width) / height))
  clockwise = bearing_of(across, F64(half_rows_down) / height)

  // The rim may bulge nearer on another row, but the chair stands in line with its name.
  nearest = nearest_edge(round.edges.keys(), name).at
  faced = faced_edges(round, name)
  edge = if faced.is_empty() { nearest } else { nearest_edge(faced, name).at }
  spot = Spot { table_index, edge, name_bounds: name, facing, clockwise }
  Candidate { spot, distance: name.distance_to(nearest.bounds()), fit: :one_edge }
}

// Everyone sits square to their edge.
fn at_straight_table(straight: Table, table_index: Size, name: Bounds) -> Candidate {
  faced = faced_edges(straight, name)
  edge = nearest_edge(if faced.is_empty() { straight.edges.keys() } else { faced }, name)
  distance = name.distance_to(edge.at.bounds())
  is_tied =
    faced.any(other => other.side != edge.side and name.distance_to(other.at.bounds()) <= distance)

  // Neighboring points of one edge are the same chair, and a name can only be centered to half a
  // column.
  is_midway = faced.any(other => {
    other.at.y == edge.at.y
      and other.side == edge.side
      and (other.at.x - edge.at.x).abs() > 2
      and (other.at.x + edge.at.x - name.left - name.right).abs() <= 1
  })

  fit: Fit = if faced.is_empty() {
    :off_corner
  } else if is_tied {
    :two_edges
  } else if is_midway {
    :two_ends
  } else {
    :one_edge
  }

  facing = edge.side.turned(2).bearing()
  spot = Spot {
    table_index,
    edge: edge.at,
    name_bounds: name,
    facing,
    clockwise: straight.edges[edge],
  }

  Candidate { spot, distance, fit }
}

fn faced_edges(near: Table, name: Bounds) -> List<Edge> {
  near.edges.keys().filter(edge => is_square_to(name, edge) and is_in_reach(name, edge.at.bounds()))
}

// Of equally near edges, this is the one at the middle of the name.
fn nearest_edge(edges: [Edge], name: Bounds) -> Edge {
  edges.min_by(edge => (name.distance_to(edge.at.bounds()), (edge.at.x - name.middle().x).abs()))
    else panic("a table has edges")
}

fn is_square_to(name: Bounds, edge: Edge) -> Bool {
  Point { x, y } = edge.at
  match edge.side {
    :north => name.top < y and name.left <= x <= name.right
    :south => name.top > y and name.left <= x <= name.right
    :west => name.top == y and name.right < x
    :east => name.top == y and name.left > x
  }
}

// Whether a name is to the left or right of its table, and not over or under it.
pub fn Spot.is_at_side(self, room: Room) -> Bool {
  near = room.tables[@table_index]
  @name_bounds.top == @edge.y or (near.shape is :round and @name_bounds.rows_to(near.bounds) == 0)
}

// Where a name can be, compared with a circle's middle. A short one can have two of these.
pub type Stance = west | east | over | under

pub fn has_stance(round: Table, spot: Spot, stance: Stance) -> Bool {
  Bounds { left, top, right, bottom } = round.bounds
  name = spot.name_bounds
  match stance {
    :west => 2 * name.right < left + right
    :east => 2 * name.left > left + right
    :over => is_at_middle(round.bounds, name) and name.bottom < top
    :under => is_at_middle(round.bounds, name) and name.top > bottom
  }
}

// A name may stop a column short of a circle's middle, since nobody centers one exactly.
pub fn is_at_middle(circle: Bounds, name: Bounds) -> Bool {
  sum = circle.left + circle.right
  name.columns_to(Bounds { ..circle, left: sum / 2, right: (sum + 1) / 2 }) <= 1
}

// Whether some letters on one line are near enough to come between a name and any table that it
// may be at.
pub fn could_hide(letters: Bounds, name: Bounds) -> Bool {
  (letters.top == name.top or letters.left <= name.middle().x <= letters.right)
    and name.is_within(farthest_table, letters)
}

fn is_behind_wall(room: Room, spot: Spot) -> Bool {
  name = spot.name_bounds
  nearest_letter = Point { x: spot.edge.x.clamp(name.left, name.right), y: name.top }
  not room.is_clear(nearest_letter, spot.edge, _ => true)
}

// Whether another name is in the way, as when one name is typed on two lines.
fn is_behind_name(room: Room, spot: Spot, is_lettered: fn(Point) -> Bool) -> Bool {
  start = spot.name_bounds.middle()
  end = if spot.is_at_side(room) {
    Point { ..start, x: spot.edge.x }
  } else {
    Point { ..start, y: spot.edge.y }
  }

  points_between(start, end)
    .any(at => is_lettered(at) and spot.name_bounds.distance_to(at.bounds()) > 0.0)
}
