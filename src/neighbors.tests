import server/scenarios { CommandResult, run_command }
import ./main { check_wishes, expect_all_met, with_tool }
import ./sketches { plan_of }

// Every related pair, in alphabetical order.
fn related(sketch: Str, relation: Relation) -> Text {
  seating = plan_of(sketch)
  neighbors = Neighbors(seating)
  var pairs = List<Text>()
  for one in seating.seats() {
    for other in seating.seats() {
      if seating.label(one) < seating.label(other) and neighbors.are(relation, one, other) {
        pairs.push(seating.label(one) + seating.label(other))
      }
    }
  }

  pairs.sorted().join(" ")
}

test "a long table's neighbors go around its corners, but not across a bare end" {
  sketch = `
        A    B    C
      +-------------+
    F |             |
      +-------------+
         E   D
    `
  expect related(sketch, :beside) == "AB AF BC DE EF"
  expect related(sketch, :opposite) == "AE BD"
}

test "an empty chair, an ambiguous name or a long gap parts two guests" {
  sketch = `
     A  empty  B  X/Y  C                    D
    +-----------------------------------------+
    |                                         |
    +-----------------------------------------+
    `
  expect related(sketch, :beside) == "(X/Y?)B (X/Y?)C (empty)A (empty)B"
}

test "a guest who faces the gap between two others is opposite both" {
  sketch = `
      +---+
    A |   |
      |   | C
    B |   |
      +---+
    `
  expect related(sketch, :opposite) == "AC BC"
}

test "a round table's neighbors make a ring, unless half of it is bare" {
  sketch = `
           A
        .-----.
     F /       \ B
      |         |
     E \       / C
        '-----'
           D
    `
  expect related(sketch, :beside) == "AB AF BC CD DE EF"
  expect related(sketch, :opposite) == "AD BE CF"
  expect related(sketch.replace("E", " ").replace("F", " "), :beside) == "AB BC CD"
}

test "guests across a circle of underscores are opposite, even if it isn't evenly seated" {
  sketch = `
          A
        _____
     H /     \ B
    G |       | C
     F \_____/ D
    `
  expect related(sketch, :opposite) == "BF CG DH"
  expect related(sketch.replace("F", " ").replace("D", " "), :opposite) == "CG"
}

test "chairs aren't counted where they're bunched above the middle, or off to one side" {
  bunched = `
          A
        .---.
     F /     \ B
    E |       | C
       \     /
        '---'
          D
    `
  expect related(bunched, :opposite) == "AD CE"
  lopsided = `
      A
        .---.
       /     \
    D |       | B
       \     /
        '---'
      C
    `
  expect related(lopsided, :opposite) == "BD"
}

test "a circle's sides can have chairs above and below it, and several on a line" {
  sketch = `
    Hxxxxxxx  A  B
           .-----.
          /       \
       G |         | C
          \       /
           '-----'
           F  E  Dxxxxxxxxxx
    `
  expect related(sketch, :opposite) == "AE BF CG DxxxxxxxxxxHxxxxxxx"
}

test "a circle that's typed in two styles is evenly seated around either of its middles" {
  sketch = `
        ____
     D /    \ A
    C |      | B
       '----'
    `
  expect related(sketch, :opposite) == "AC BD"
  expect related(sketch.replace("   '----'", " E '----' F"), :opposite) == "AE BC DF"
}

test "two names that share a corner of a circle aren't back to back" {
  sketch = `
       .--.
      /    \
     /      \
    |        |
     \      /
      \    /
       '--' A
         Bartholomew
    `
  expect related(sketch, :back_to_back) == ""
}

test "inside a U, guests are back to back at the same table" {
  sketch = `
      +--------------+
      |              |
      |  +--------+  |
      |  |        |  |
    A |  | B    C |  | D
    E |  |        |  | F
      +--+        +--+
    `
  expect related(sketch, :beside) == "AE DF"
  expect related(sketch, :opposite) == "AB CD"
  expect related(sketch, :back_to_back) == "BC"
  expect related(sketch, :companions).contains("BC")
}

test "a U's other arm keeps backs apart" {
  sketch = `
    +------------+
    |            |
    |  +------+  |       +--+
    |  |      |  |       |  |
    |  | A    |  |     B |  |
    +--+      +--+       +--+
    `
  expect related(sketch, :back_to_back) == ""
}

test "guests back to back at different tables aren't companions, however close they're typed" {
  sketch = `
    +------------+
    |            |
    +------------+
      A        B
      C        D
    +------------+
    |            |
    +------------+
    `
  expect related(sketch, :back_to_back) == "AC BD"
  expect related(sketch, :companions) == "AB CD"
  expect related(sketch, :beside) == "AB CD"
  expect related(sketch, :opposite) == ""
}

test "a wide aisle or a wall keeps backs apart" {
  sketch = `
     .-.          .-.                                  .-.      |      .-.
    (   ) A    B (   ) C                            D (   ) E   |   F (   )
     '-'          '-'                                  '-'      |      '-'
                                                                |
    `
  expect related(sketch, :back_to_back) == "AB"
}

test "between round tables, each back is to the name on its own row" {
  sketch = `
      .---.             .---.
     /     \  A   B    /     \
    |       |         |       |
     \     /  C   D    \     /
      '---'             '---'
    `
  expect related(sketch, :back_to_back) == "AB CD"
}

test "the length of a name doesn't change who is behind it" {
  name = each("B", "Bartholomew Fox Jr.")
  sketch = """
    +-+                          +-+
    | | A  {name.pad_start(21)} | |
    +-+                          +-+
    """
  expect related(sketch, :back_to_back) == "A{name}"
}

type Length = Int where 1 <= it <= 24
type Slide = Int where 0 <= it <= 24

// Two names, one over the other. The shorter is `slide` columns into the longer, or at its end.
data Stack { upper: Length, lower: Length, slide: Slide }
type Stacks = List<Stack> where 1 <= it.size <= 4

// The two lines of names, which have a capital for their line and then a letter for their stack.
fn stacked_names(stacks: [Stack]) -> List<Text> {
  ["A", "B"].map(capital => {
    var line = ""
    for index, Stack { upper, lower, slide } in stacks {
      length = if capital == "A" { upper } else { lower }
      width = max(upper, lower)
      name = capital + "wxyz"[index..index + 1].repeat(length)
      line.add("  " + (" ".repeat(min(slide, width - length)) + name).pad_end(width + 1))
    }

    line
  })
}

test "across an aisle, each name is back to back with the one under it, whatever their lengths" (
  stacks: Stacks,
  has_blank_line: Bool,
) {
  lines = stacked_names(stacks)
  edge = "+{"-".repeat(lines[0].size)}+"
  long_table = "{edge}\n|{" ".repeat(lines[0].size)}|\n{edge}"
  aisle = lines.join(if has_blank_line { "\n\n" } else { "\n" })
  (upper, lower) = (lines[0].words().list(), lines[1].words().list())
  expect related("{long_table}\n{aisle}\n{long_table}", :back_to_back)
    == List.filled_by(stacks.size, index => upper[index] + lower[index]).join(" ")
}

test "a name under a circle is back to back with the one under it, whatever their lengths" {
  long = "Bartholomew Fox-Smythe"[..each(1, 5, 11, 22)]
  (upper, lower) = each(("A", long), (long, "A"))
  start = 24 + each(1..=7)
  is_lined_up_left = each(true, false)
  names = [upper, lower].map(name => {
    if is_lined_up_left { " ".repeat(start) + name } else { name.pad_start(start + 1) }
  })

  circle = [" .-----.", "(       )", " '-----'"].map(line => " ".repeat(24) + line)
  box = ["+-------+", "|       |", "+-------+"].map(line => " ".repeat(24) + line)
  sketch = (circle + names + if each(true, false) { circle } else { box }).join("\n")
  expect related(sketch, :back_to_back) == "A{long}"
}

test "a long name's closest match is the one that's nearest its middle, unless a wall parts them" {
  sketch = `
    +----------------------+
    |                      |
    +----------------------+
      A       B        C

      Bartholomew Fox Jr.
    +----------------------+
    |                      |
    +----------------------+
    `
  expect related(sketch, :back_to_back) == "BBartholomew Fox Jr."
  alone = sketch.replace("B        C", "")
  expect related(alone, :back_to_back) == "ABartholomew Fox Jr."
  expect related(alone.replace("\n\n", "\n{"=".repeat(24)}\n"), :back_to_back) == ""
}

test "names that are lined up on the left are back to back, however long" with scenarios {
  sketch = `
    +------------------------------+
    |              1               |
    +------------------------------+
      Jo                   Al
      Great Aunt Margaret  Bob
    +------------------------------+
    |              2               |
    +------------------------------+
    `
  wishes = `
    Jo apart from Great Aunt Margaret
    Jo apart from Bob
    Jo, Al and Great Aunt Margaret stay
    `
  stdout = `
    Wishes (4 of 5 met)
      NOT MET  Jo apart from Great Aunt Margaret  at Table 1 and Table 2, back to back
      met      Jo apart from Bob
      met      Jo stay
      met      Al stay
      met      Great Aunt Margaret stay

    No swap or group move helps without putting another wish at risk.

    `
  with_tool(() => {
    expect check_wishes(sketch, wishes) == CommandResult { exit_code: 1, stdout }
  })
}

test "names that are lined up on the right are back to back, even with a short one nearby"
    with scenarios {
  sketch = `
    +---------------------------------------------------+
    |                         1                         |
    +---------------------------------------------------+
      Alexandra Richardson                      Di  Ann

                       Flo  Reverend Thomas Greene   Ed
    +---------------------------------------------------+
    |                         2                         |
    +---------------------------------------------------+
    `
  wishes = `
    Flo back to back with Alexandra Richardson
    Di back to back with Reverend Thomas Greene
    Ann back to back with Ed
    Di apart from Ed
    Flo apart from Di
    `
  stdout = `
    Wishes (5 of 5 met)
      met  Flo back to back with Alexandra Richardson
      met  Di back to back with Reverend Thomas Greene
      met  Ann back to back with Ed
      met  Di apart from Ed
      met  Flo apart from Di

    `
  with_tool(() => {
    expect check_wishes(sketch, wishes) == CommandResult { stdout }
  })
}

test "seats names a neighbor once for each way that they're related" with scenarios {
  input = `
       Annabel
     _____
    /     \
    \_____/
       Barnaby
    `
  with_tool(() => {
    expect run_command("seats -", input: input).stdout
      .contains("beside Barnaby; opposite Barnaby\n")
  })
}

test "of several names over a long one, only the nearest to its middle is back to back with it"
    with scenarios {
  sketch = `
    +----------------------+
    |          1           |
    +----------------------+
      Al      Bo       Cy
      Bartholomew Fox Jr.
    +----------------------+
    |          2           |
    +----------------------+
    `
  stdout = `
    Table 1 (long, 3 guests)
      Cy  faces north  beside Bo
      Bo  faces north  beside Cy and Al; back to back with Bartholomew Fox Jr.
      Al  faces north  beside Bo

    Table 2 (long, 1 guest)
      Bartholomew Fox Jr.  faces south  back to back with Bo

    `
  with_tool(() => {
    expect run_command("seats -", input: sketch) == CommandResult { stdout }
    expect_all_met(sketch, [
      "Al apart from Bartholomew Fox Jr.",
      "Bo not apart from Bartholomew Fox Jr.",
    ])
  })
}
