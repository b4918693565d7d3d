// These tests type evenly seated round tables in many ways. They know who is opposite whom by
// counting chairs, and use none of the program's geometry. The last few are drawn by hand.
import server/scenarios { CommandResult, run_command }
import ./geometry { Point, reverse_bearing }
import ./halls { Stretch, Style, indent, typed_circle }
import ./main { check_wishes, expect_all_met, with_tool }
import ./neighbors { Neighbors }
import ./plan { Plan, Seat }
import ./printed { checked, names_in_swap, printed_in }
import ./report { cards, seats }
import ./sketches { plan_of }

type Length = Int where 0 <= it <= 18
type Gap = Int where 1 <= it <= 6

// How a chair's name is typed. At a side, `gap` parts it from the rim. Over or under the circle,
// `anchor` picks which of its letters is at the middle.
data Typing { extra_letters: Length, gap: Gap, anchor: u8 }

data Circle {
  style: Style,
  extra_columns: Stretch,
  extra_lines: Stretch,
  is_line_bare: [Bool; 4],  // These count from the middle, both up and down.
  has_ends: Bool,           // Whether there's a chair over the middle and one under.
  typings: [Typing; 18],
}

fn Circle.outline(self) -> List<List<Char>> { typed_circle(@style, @extra_columns, @extra_lines) }

// The lines of the outline that have a chair at each side, from the top down.
fn Circle.seated_lines(self) -> List<Int> {
  outline = @outline()
  first_middle = outline.find_where(line => line[0] != ' ') else panic("a circle has a middle")
  var lines = List<Int>()
  for y in 0..outline.size {
    mirrored = 2 * first_middle + @extra_lines - y
    if 0 <= mirrored < outline.size and not @is_line_bare[(y - mirrored).abs() / 2 % 4] {
      lines.push(y)
    }
  }

  lines
}

type Place = over | east(Int) | under | west(Int)

// The chairs in clockwise order.
fn Circle.places(self) -> List<Place> {
  var places = List<Place>()
  if @has_ends { places.push(:over) }
  for y in @seated_lines() { places.push(:east(y)) }
  if @has_ends { places.push(:under) }
  for y in @seated_lines().reversed() { places.push(:west(y)) }
  places
}

fn Circle.names(self) -> List<Text> {
  List.filled_by(
    @places().size,
    chair => "ABCDEFGHIJKLMNOPQRSTUV"[chair..chair + 1] + "x".repeat(@typing(chair).extra_letters),
  )
}

fn Circle.typing(self, chair: Int) -> Typing { @typings[chair % @typings.size] }

const margin = 30

// Where a chair's name starts on the page, which has the circle's top on its second line.
fn Circle.start(self, chair: Int, name: Str) -> Point {
  outline = @outline()
  Typing { gap, anchor, .. } = @typing(chair)
  across_middle = margin + outline[0].size / 2 - Int(anchor) % name.size
  match @places()[chair] {
    :over => Point { x: across_middle, y: 0 }
    :under => Point { x: across_middle, y: outline.size + 1 }
    :east(y) => Point { x: margin + outline[y].size - indent(outline[y]) + gap, y: y + 1 }
    :west(y) => Point { x: margin + indent(outline[y]) - gap - name.size, y: y + 1 }
  }
}

fn Circle.draw(self, names: [Text]) -> Text {
  outline = @outline()
  var page = List.filled(outline.size + 2, List<Char>.filled(3 * margin, ' '))
  for y, line in outline {
    for x, glyph in line { page[y + 1][margin + x] = glyph }
  }

  for chair, name in names {
    start = @start(chair, name)
    for x, glyph in name.char_list() { page[start.y][start.x + x] = glyph }
  }

  page.map(line => line.map(glyph => "{glyph}").join("").trim_end() + "\n").join("")
}

type Sitter = guest | nobody | ambiguous

// The seats that were read for the circle's chairs, in clockwise order.
fn Circle.ring(self, names: [Text], seating: Plan) -> List<Seat> {
  expect seating.room.tables.map(each_table => each_table.shape) == [:round]
  expect seating.chairs.size == names.size
  by_start = Map.of(seating.seats(), seat => (seating.spot(seat).name_bounds.top_left(), seat))
  List.filled_by(names.size, chair => by_start[@start(chair, names[chair])])
}

fn expect_opposite_halfway(circle: Circle, names: [Text]) {
  seating = plan_of(circle.draw(names))
  neighbors = Neighbors(seating)
  ring = circle.ring(names, seating)
  for chair, seat in ring {
    expect ring.filter(other => neighbors.are(:opposite, seat, other))
      == [ring[(chair + ring.size / 2) % ring.size]]
  }
}

test "at an evenly seated circle, each chair is opposite the one halfway around and no other" (
  circle: Circle,
  sitters: [Sitter; 18],
) {
  var names = circle.names()
  for chair, edit name in names {
    match sitters[chair % sitters.size] {
      :guest => {}
      :nobody => name = "empty"
      :ambiguous => name.add("/Y")
    }
  }

  expect_opposite_halfway(circle, names)
}

test "every way to type a full circle pairs its chairs, with long names all on one side" {
  short = Typing { extra_letters: 0, gap: 1, anchor: 0 }
  long = Typing { extra_letters: 18, gap: 6, anchor: 0 }
  var circle = Circle {
    style: each(0..12),
    extra_columns: 0,
    extra_lines: each(0, 1, 4),
    is_line_bare: [false; 4],
    has_ends: true,
    typings: [short; 18],
  }

  for chair in 0..=circle.places().size / 2 { circle.typings[chair] = long }
  expect_opposite_halfway(circle, circle.names())
}

// This is what decides who is opposite once a chair is taken away.
test "guests whose names are typed alike face each other across a circle's middle" (drawn: Circle) {
  circle = Circle { ..drawn, has_ends: false, typings: [drawn.typings[0]; 18] }
  names = circle.names()
  seating = plan_of(circle.draw(names))
  facings = circle.ring(names, seating).map(seat => seating.spot(seat).facing)
  half = facings.size / 2
  expect facings[..half].map(facing => reverse_bearing(facing)) == facings[half..]
}

test "guests at one circle are never back to back, wherever their names touch it" {
  short = Typing { extra_letters: 0, gap: 1, anchor: 0 }
  long = Typing { extra_letters: 12, gap: 1, anchor: each(0, 6, 12) }
  var circle = Circle {
    style: each(0..12),
    extra_columns: 0,
    extra_lines: each(0, 4),
    is_line_bare: [false; 4],
    has_ends: true,
    typings: [short; 18],
  }

  for chair in [0, circle.places().size / 2] { circle.typings[chair] = long }
  seating = plan_of(circle.draw(circle.names()))
  neighbors = Neighbors(seating)
  for one in seating.seats() {
    expect seating.seats().filter(other => neighbors.are(:back_to_back, one, other)) == []
  }
}

// The names in the order that a report lists them, given the column that they're in.
fn listed(report: Str, column: Int) -> List<Text> {
  report.lines()[1..].map(line => "{line.words().list()[column]}")
}

test "cards and seats start with the chair over a circle's middle, wherever its name leans" (
  drawn: Circle,
) {
  circle = Circle { ..drawn, has_ends: true }
  names = circle.names()
  seating = plan_of(circle.draw(names))
  for order in [listed(cards(seating).text, 1), listed(seats(seating).text, 0)] {
    expect order.size == names.size and order[0] == names[0]
  }
}

test "with two chairs over a circle's middle, or none, the cards start to the right of it" {
  (top, first) = each(("Alan  Bo", "Bo"), (" Al", "Cy"))
  sketch = `
    .----------.
    |          |
    |    T     | Cy
    |          |
    '----------'
    `
  expect listed(cards(plan_of(" {top}\n{sketch}")).text, 1)[0] == first
}

data DrawnWish { guest: u8, other: u8, is_negated: Bool }
data NamedWish { guest: Text, other: Text, is_negated: Bool }

fn NamedWish.text(self) -> Text {
  "{@guest} {if @is_negated { "not opposite" } else { "opposite" }} {@other}"
}

fn NamedWish.is_met(self, names: [Text]) -> Bool {
  chairs_apart = (chair_of(names, @guest) - chair_of(names, @other)).abs()
  (2 * chairs_apart == names.size) != @is_negated
}

fn chair_of(names: [Text], name: Str) -> Int {
  names.find_where(other => other == name) else panic("the guest has a chair")
}

test "at an evenly seated circle, swapping names of any length keeps the wishes that were met" (
  circle: Circle,
  drawn_wishes: List<DrawnWish>,
) {
  var names = circle.names()
  if names.is_empty() { return }
  wishes = drawn_wishes.map(drawn => {
    guest = Int(drawn.guest) % names.size
    other = (guest + 1 + Int(drawn.other) % (names.size - 1)) % names.size
    NamedWish { guest: names[guest], other: names[other], is_negated: drawn.is_negated }
  })

  advice = checked(plan_of(circle.draw(names)), wishes.map(wish => wish.text()))
  promised = wishes.filter(wish => wish.is_met(names) or advice.contains("grants: {wish.text()}\n"))
  for line in printed_in(advice).flat_map(suggestion => suggestion.swaps) {
    (one, other) = names_in_swap(line)
    names.swap(chair_of(names, one), chair_of(names, other))
  }

  expect promised.filter(wish => not wish.is_met(names)) == []
  expect not checked(plan_of(circle.draw(names)), promised.map(wish => wish.text()))
    .contains("NOT MET")
}

const underscored = `
          Ann
         _____
    Hal /     \ Bob
   Gus |   1   | Cy
    Fay \_____/ Di
          Ed
  `

test "eight guests at a circle typed with underscores are opposite in pairs" with scenarios {
  with_tool(() => expect_all_met(underscored, [
    "Ann opposite Ed",
    "Bob opposite Fay",
    "Cy opposite Gus",
    "Di opposite Hal",
    "Gus not opposite Bob",
    "Hal not opposite Cy",
  ]))
}

test "six guests at a taller circle are opposite in pairs" with scenarios {
  sketch = `
            Ann
           ______
          /      \
     Fay |   1    | Bob
      Ed |        | Cy
          \______/
            Di
    `
  with_tool(() => expect_all_met(sketch, [
    "Ann opposite Di",
    "Bob opposite Ed",
    "Cy opposite Fay",
    "Bob not opposite Fay",
    "Cy not opposite Ed",
  ]))
}

test "eight guests with long names at a taller circle are opposite in pairs" with scenarios {
  sketch = `
              Nana Rose
                _____
     Al Green  /     \  Bea Green
              |       |
     Ed Moss  |   1   |  Flo Moss
              |       |
     Ian Poe   \_____/  Jo Poe
               Max Day
    `
  with_tool(() => expect_all_met(sketch, [
    "Nana Rose opposite Max Day",
    "Bea Green opposite Ian Poe",
    "Ed Moss opposite Flo Moss",
    "Al Green opposite Jo Poe",
    "Ed Moss not opposite Bea Green",
  ]))
}

test "ten guests at a taller circle are opposite in pairs" with scenarios {
  sketch = `
            Ann
           ______
      Jo  /      \  Bob
     Ivy |   1    |  Cy
     Hal |        |  Di
      Gus \______/  Ed
            Fay
    `
  with_tool(() => expect_all_met(sketch, [
    "Ann opposite Fay",
    "Bob opposite Gus",
    "Cy opposite Hal",
    "Di opposite Ivy",
    "Ed opposite Jo",
    "Cy not opposite Ivy",
    "Bob not opposite Hal",
  ]))
}

test "six guests with nobody over or under the circle are opposite in pairs" with scenarios {
  sketch = `
           _____
      Hal /     \ Bob
     Gus |   1   | Cy
      Fay \_____/ Di
    `
  with_tool(() => expect_all_met(sketch, [
    "Bob opposite Fay",
    "Cy opposite Gus",
    "Di opposite Hal",
    "Gus not opposite Bob",
  ]))
}

test "a swap at a circle typed with underscores keeps the guests who are opposite" with scenarios {
  stdout = `
    Wishes (2 of 3 met)
      met      Gus opposite Cy
      met      Hal stays
      NOT MET  Hal opposite Bob  both at Table 1

    Swaps that would help (take any or all)
      Swap Bob (Table 1) and Di (Table 1)
        grants: Hal opposite Bob

    `
  with_tool(() => {
    outcome = check_wishes(underscored, "Gus opposite Cy\nHal stays\nHal opposite Bob")
    expect outcome == CommandResult { exit_code: 1, stdout }
  })
}

test "a guest is moved to the empty chair that's halfway around" with scenarios {
  stdout = `
    Wishes (1 of 2 met)
      met      Bob stays
      NOT MET  Gus opposite Bob  both at Table 1

    Swaps that would help (take any or all)
      Move Gus (Table 1) to the empty chair on line 5, column 1 (Table 1)
        grants: Gus opposite Bob
        redraw: these names won't fit as drawn, so make room and check again

    `
  with_tool(() => {
    outcome = check_wishes(underscored.replace("  Fay", "empty"), "Bob stays\nGus opposite Bob")
    expect outcome == CommandResult { exit_code: 1, stdout }
  })
}

test "the guest over a circle's middle gets the first card, even if the name leans left"
    with scenarios {
  input = `
             Ann
           .-------.
      Fay /         \ Bob
         |     1     |
      Ed  \         / Cy
           '-------'
              Di
    `
  stdout = `
    Table 1 (round, 6 guests)
      1.  Ann  faces south
      2.  Bob  faces west
      3.  Cy   faces west
      4.  Di   faces north
      5.  Ed   faces east
      6.  Fay  faces east

    `
  with_tool(() => {
    expect run_command("cards -", input: input) == CommandResult { stdout }
  })
}
