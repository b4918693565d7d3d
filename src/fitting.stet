// Finds out whether swapped names can be typed into the sketch as it's drawn.
import ./geometry { Bounds, Point }
import ./glyphs { enclosure_of }
import ./overtyping { Exchange, Overtyping, where_to_type }
import ./phrases { Phrase, context_columns, context_rows, find_phrases }
import ./plan { Plan, Seat }
import ./room { Room }

// Names with fewer spaces between them are read as one.
const name_spacing = 2

// Whether an exchange fits, whichever of the `earlier` ones are made too.
pub fn fits(room: Room, earlier: [Exchange], exchange: Exchange) -> Bool {
  exchange.names.all(typed => {
    choices_near(earlier, typed).all(taken => {
      var made = taken.flat_map(other => other.names)
      made.extend(exchange.names)
      lands_on_free_floor(room, made, typed) and reads_the_same(room, made, typed)
    })
  })
}

// Whether a name stays clear of the drawing, and of the names across an aisle, however short those
// become. If it doesn't, no other move could make room for it. This is only a first test, and a
// name that passes may still not fit.
pub fn could_ever_fit(plan: Plan, seat: Seat, name: Bounds) -> Bool {
  name.top_row().all(at => not plan.room.obstacles.has(at)) and plan.chairs.all(chair => {
    chair.spot.name_bounds.top != name.top
      or chair.name == plan.chairs[seat.chair].name
      or chair.is_held
      or not chair.spot.is_at_side(plan.room)
      or name.columns_to(where_to_type(plan, chair.spot, 0)) > name_spacing
  })
}

// The choices of exchanges that could matter to `typed`. Several can only spoil something together
// if their surroundings have a point in common, so there are few.
fn choices_near(exchanges: [Exchange], typed: Overtyping) -> List<List<Exchange>> {
  var choices: List<(List<Exchange>, Bounds)> = [([], surroundings(typed))]
  for next in exchanges {
    for area in next.names.map(name => surroundings(name)) {
      for index in 0..choices.size {
        common = choices[index].1.shared_with(area) else continue
        if not choices[index].0.has(next) { choices.push((choices[index].0 + [next], common)) }
      }
    }
  }

  choices.map(((taken, _)) => taken)
}

// All that could be read differently because of this change.
fn surroundings(typed: Overtyping) -> Bounds { with_context(typed.before.joined(typed.after)) }

fn with_context(area: Bounds) -> Bounds { area.grown(context_columns, context_rows) }

// The phrases that are on the same lines as `area`. They have to be in reading order.
fn level_with(phrases: [Phrase], area: Bounds) -> [Phrase] {
  start = phrases.partition_point(phrase => phrase.bounds.top < area.top)
  phrases[start..phrases.partition_point(phrase => phrase.bounds.top <= area.bottom)]
}

// Where a phrase is, once the changes are made.
fn bounds_after(made: [Overtyping], phrase: Bounds) -> Bounds {
  made.first_where(typed => typed.before == phrase)?.after else phrase
}

// Whether a name stays on the page, off the drawing and clear of the other names, once just the
// changes in `made` are typed.
fn lands_on_free_floor(room: Room, made: [Overtyping], typed: Overtyping) -> Bool {
  name = typed.after
  if name == typed.before { return true }
  is_on_floor = name.top_row().all(at => {
    at.x >= 0
      and not room.obstacles.has(at)
      and (room.grid.glyph(at).is_space() or made.any(other => other.before.has(at)))
  })

  is_on_floor and level_with(room.names, name).all(other => {
    other.bounds == typed.before or name.columns_to(bounds_after(made, other.bounds)) > name_spacing
  })
}

// Whether a name and the phrases around it are still read whole, and no further. A name can take in
// a mark that it touches, and its own punctuation can line up with marks above and below.
fn reads_the_same(room: Room, made: [Overtyping], typed: Overtyping) -> Bool {
  near = surroundings(typed)
  expected = level_with(room.phrases, near)
    .map(phrase => bounds_after(made, phrase.bounds))
    .filter(phrase => phrase.shared_with(near) is not none)
  var area = near
  for phrase in expected { area = area.joined(with_context(phrase)) }
  area = with_whole_asides(room, area)
  found = find_phrases(room.grid.collage(area, at => source_of(made, at)))
  expected.all(phrase => found.any(seen => seen.bounds.shifted(area.left, area.top) == phrase))
}

// A bracket or a quote may pair with one that's anywhere on its line.
fn with_whole_asides(room: Room, area: Bounds) -> Bounds {
  var whole = area
  for y in max(0, area.top)..min(area.bottom + 1, room.grid.height()) {
    if area.top_row().any(at => enclosure_of(room.grid.glyph(Point { ..at, y })) is not none) {
      line = Bounds { left: 0, top: y, right: room.grid.width(y), bottom: y }
      whole = whole.joined(line)
    }
  }

  whole
}

// Which point of the old sketch is shown at `at`, or none if that's been rubbed out.
fn source_of(made: [Overtyping], at: Point) -> Point? {
  if made.first_where(typed => typed.after.has(at)) is some(typed) {
    return typed.source.top_left().shifted(at.x - typed.after.left, 0)
  }

  if made.any(typed => typed.before.has(at)) { none } else { at }
}
