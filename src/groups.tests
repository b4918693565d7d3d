// Most of these tests compare the group moves that `check` prints with a model that tries every
// one, along with every choice of the earlier suggestions. It uses none of the search, or of
// swaps.stet. The last few give the command's whole output.
import random { Rng }
import server/scenarios { CommandResult }
import ./main { check_wishes, with_tool }
import ./printed { Printed, checked, names_in_swap, printed_in }
import ./report { check }
import ./sketches { plan_of, show }
import ./wish_list { Entry, read_wishes }
import ./wishes { Want }

// Each "@@@@@" is a chair, and "#" is the table's number.
const furniture: List<Text> = [
  `
     @@@@@  @@@@@  @@@@@  @@@@@
    +--------------------------+
    |            #             |
    +--------------------------+
    `,
  `
     @@@@@  @@@@@  @@@@@  @@@@@  @@@@@  @@@@@  @@@@@
    +-----------------------------------------------+
    |                       #                       |
    +-----------------------------------------------+
    `,
  `
     @@@@@  @@@@@  @@@@@
    +-------------------+
    |         #         |
    +-------------------+
     @@@@@  @@@@@  @@@@@
    `,
  `
             @@@@@
            .-----.
     @@@@@ /       \ @@@@@
          |    #    |
     @@@@@ \       / @@@@@
            '-----'
             @@@@@
    `,
  `
             @@@@@
            .-----.
           /       \
    @@@@@ |    #    | @@@@@
           \       /
            '-----'
             @@@@@
    `,
]

// Two or three tables, where some chairs may be empty, and some names ambiguous.
fn draw(edit rng: Rng) -> Text {
  var sketch = "             [Band]\n\n", number = 0
  while sketch.count("@@@@@") < 9 {
    number += 1
    sketch.add(furniture[rng.below(furniture.size)].replace("#", "{number}"))
    sketch.add("\n".repeat(rng.between(1, 3)))
  }

  empties = [0, 0, 2, 6][rng.below(4)]
  while sketch.cut_text("@@@@@") is (before, some(after)) {
    name = if rng.below(16) < empties {
      "empty"
    } else if rng.below(30) == 0 {
      "Al/Bo"
    } else {
      "No {after.count("@@@@@").zero_pad(2)}"
    }

    sketch = before + name + after
  }

  sketch
}

const verbs: List<Text> = ["beside", "opposite", "with", "apart from", "back to back with"]

// Ties most guests to their neighbors, in couples or families, and then adds wishes of any kind.
fn make_wishes(plan: Plan, edit rng: Rng) -> Text {
  layout = Layout(plan, [])
  guests = plan.seats().filter(seat => plan.occupant(seat) is :guest)
  var lines = List<Text>()
  if guests.size < 2 { return "" }
  closeness = rng.between(3, 8)
  for index, one in guests {
    for other in guests[..index] {
      if layout.neighbors.are(:beside, one, other) and rng.below(8) < closeness {
        verb = if rng.below(6) == 0 { "with" } else { "beside" }
        lines.push("{plan.label(one)} {verb} {plan.label(other)}")
      }
    }
  }

  for _ in 0..rng.between(2, 6) {
    [one, other] = rng.sample(guests, 2).map(seat => plan.label(seat)) else panic("two were drawn")
    wanted = match rng.below(16) {
      0..=7 => "{verbs[rng.below(verbs.size)]} {other}"
      8..=12 => "at Table {rng.between(1, plan.room.tables.size)}"
      13 => "sees the band"
      14 if plan.keys.has("al/bo") => "with Al/Bo"
      else => "stays"
    }

    lines.push("{one} {if rng.below(5) == 0 { "not " } else { "" }}{wanted}")
    if rng.below(8) == 0 { lines.push(lines[lines.size - 1]) }
  }

  rng.shuffle(edit lines)
  lines.join("\n")
}

// Wishes with "or". Half choose among table companions, and so tend to be met, by several at once.
fn make_choices(plan: Plan, edit rng: Rng) -> Text {
  guests = plan.seats().filter(seat => plan.occupant(seat) is :guest)
  var text = ""
  if guests.size < 3 { return text }
  for _ in 0..rng.between(1, 5) {
    one = guests[rng.below(guests.size)]
    is_near = rng.below(2) == 0
    others =
      guests.filter(seat => seat != one and (not is_near or seat.table_index == one.table_index))
    if others.size < 2 { continue }
    count = min(others.size, [2, 2, 2, 3, 3, 6][rng.below(6)])
    var names = rng.sample(others, count).map(seat => plan.label(seat))
    if rng.below(16) == 0 and plan.keys.has("al/bo") { names[0] = "Al/Bo" }
    text.add("{plan.label(one)} {["with", "beside"][rng.below(2)]} {names.join(" or ")}\n")
  }

  text
}

// Pairs of chairs, each known by its place in the list that `seats` prints.
type Swaps = List<(Int, Int)>

data Model { plan: read Plan, entries: [Entry], layout: Layout, seats: List<Seat> }

fn Model.is_empty(self, chair: Int) -> Bool { @plan.occupant(@seats[chair]) is :nobody }

fn Model.may_use(self, chair: Int) -> Bool {
  @plan.occupant(@seats[chair]) is not :unknown
    and not @entries.any(entry => entry.meaning is :unclear(seats) and seats.has(@seats[chair]))
}

fn chairs_of(swaps: Swaps) -> List<Int> { swaps.flat_map(((one, other)) => [one, other]) }

fn Model.seat_after(self, swaps: Swaps, start: Seat) -> Seat {
  var seat = start
  for (one, other) in swaps {
    if seat == @seats[one] {
      seat = @seats[other]
    } else if seat == @seats[other] {
      seat = @seats[one]
    }
  }

  seat
}

fn Model.is_met(self, entry: Entry, swaps: Swaps) -> Bool {
  wish = entry.wish() else return false
  want: Want = match wish.want {
    :related(relation, other) => :related(relation, @seat_after(swaps, other))
    :apart_from(other) => :apart_from(@seat_after(swaps, other))
    :related_to_any(relation, choices) => return choices.any(choice => {
      @layout.neighbors.are(relation, @seat_after(swaps, wish.guest), @seat_after(swaps, choice))
    })
    else => wish.want
  }

  @layout.meets(Wish { ..wish, guest: @seat_after(swaps, wish.guest), want })
}

fn Model.grants(self, swaps: Swaps) -> List<Entry> {
  @entries.filter(entry => not @is_met(entry, []) and @is_met(entry, swaps))
}

// Every swap that may be made, written as it's printed.
fn Model.all_swaps(self) -> Swaps {
  var swaps: Swaps = []
  for one in 0..@seats.size {
    for other in 0..@seats.size {
      if not @is_empty(one) and (one < other or @is_empty(other)) { swaps.push((one, other)) }
    }
  }

  swaps
}

fn Model.group_moves(self) -> List<Swaps> {
  var found = List<Swaps>()
  swaps = @all_swaps()
  for index, later in swaps {
    for earlier in swaps[..index] { found.push([earlier, later]) }
  }

  runs = @runs()
  for ours in runs {
    for theirs in runs {
      if ours.size != theirs.size or ours.any(chair => theirs.has(chair)) { continue }
      found.push(swaps.filter(((one, other)) => {
        (ours.find(one) is some(index) and theirs[index] == other)
          or (ours.find(other) is some(index) and theirs[index] == one)
      }))
    }
  }

  found.filter(move => move.size >= 2 and Set.of(chairs_of(move)).size == 2 * move.size)
}

// Every run of three to six chairs, each way around.
fn Model.runs(self) -> List<List<Int>> {
  var runs = List<List<Int>>.filled_by(@seats.size, chair => [chair])
  for length in 1..6 {
    for run in runs.filter(shorter => shorter.size == length) {
      for next, seat in @seats {
        if not run.has(next) and @layout.neighbors.are(:beside, @seats[run[length - 1]], seat) {
          runs.push(run + [next])
        }
      }
    }
  }

  runs.filter(run => run.size >= 3)
}

fn Model.is_safe(self, earlier: [Swaps], move: Swaps) -> Bool {
  used = earlier.flat_map(swaps => chairs_of(swaps))
  if chairs_of(move).any(chair => used.has(chair) or not @may_use(chair)) { return false }
  var choices: List<List<Swaps>> = [[move]]
  for swaps in earlier { choices.append(choices.map(taken => taken + [swaps])) }
  choices.all(taken => {
    promised =
      @entries.filter(entry => @is_met(entry, [])) + taken.flat_map(swaps => @grants(swaps))
    promised.all(entry => @is_met(entry, taken.join([])))
  })
}

fn Model.best(self, moves: [Swaps]) -> Swaps? {
  moves.min_by(move => {
    chairs = chairs_of(move)
    tables = Set.of(chairs.map(chair => @seats[chair].table_index))
    distance = move.sum(((one, other)) => {
      @plan.spot(@seats[one]).edge.distance_to(@plan.spot(@seats[other]).edge)
    })

    guests = chairs.count(chair => not @is_empty(chair))
    (move.size, -@grants(move).size, tables.size > 1, guests, distance, chairs)
  })
}

fn Model.describe(self, one: Int, other: Int) -> Text {
  [from, to] =
    [one, other].map(chair => "(Table {@seats[chair].table_index + 1})") else panic("there are two")
  if @is_empty(other) {
    at = @plan.spot(@seats[other]).name_bounds.top_left().describe()
    "{@plan.label(@seats[one])} {from} to the empty chair on {at} {to}"
  } else {
    "{@plan.label(@seats[one])} {from} and {@plan.label(@seats[other])} {to}"
  }
}

// The group moves that should follow some single swaps. Those have to be safe, and leave out none.
fn Model.after(self, singles: [Printed]) -> List<Printed> {
  var suggested = singles.map(single => {
    @all_swaps().filter(((one, other)) => {
      single.swaps[0] == @describe(one, other) or single.swaps[0] == @describe(other, one)
    })
  })

  for index, single in suggested {
    expect @is_safe(suggested[..index], single)
    expect @grants(single).map(entry => entry.text) == singles[index].grants
  }

  for swap in @all_swaps() {
    is_needed = @grants([swap]).any(entry => not suggested.any(swaps => @is_met(entry, swaps)))
    expect not (is_needed and @is_safe(suggested, [swap]))
  }

  met = @entries.filter(entry => @is_met(entry, []))
  harmless = @group_moves().filter(move => met.all(entry => @is_met(entry, move)))
  for entry in @entries {
    if met.has(entry) or suggested.any(swaps => @is_met(entry, swaps)) { continue }
    safe = harmless.filter(move => @is_met(entry, move) and @is_safe(suggested, move))
    suggested.push(@best(safe) else continue)
  }

  suggested[singles.size..].map(move => Printed {
    swaps: move.map(((one, other)) => @describe(one, other)),
    grants: @grants(move).map(entry => entry.text),
  })
}

// Returns the group moves, less their `redraw` lines.
fn expect_as_modeled(sketch: Str, text: Str) -> List<Printed> {
  plan = plan_of(sketch)
  entries = read_wishes(plan, text)
  layout = Layout(plan, entries.filter_map(entry => entry.wish()))
  seats = List.filled_by(plan.room.tables.size, index => plan.seats_around(index)).join([])
  printed = printed_in(check(plan, entries).text)
  singles = printed.count(move => move.swaps.size == 1)
  groups = printed[singles..].map(move => Printed { ..move, says_to_redraw: false })
  expected = Model { plan, entries, layout, seats }.after(printed[..singles])
  if groups != expected { show("{sketch}\n{text}") }
  expect groups == expected
  groups
}

test "each wish that's left gets the best of all the safe group moves, if it has one" (seed: u64) {
  var rng = random.stream(seed, each(0..20))
  sketch = draw(edit rng)
  _ = expect_as_modeled(sketch, make_wishes(plan_of(sketch), edit rng))
}

test "with wishes that say \"or\", the moves are still safe, and still the best" (seed: u64) {
  var rng = random.stream(seed, each(0..20))
  sketch = draw(edit rng)
  plan = plan_of(sketch)
  var lines =
    (make_choices(plan, edit rng) + make_wishes(plan, edit rng)).lines().map(line => "{line}")
  rng.shuffle(edit lines)
  _ = expect_as_modeled(sketch, lines.join("\n"))
}

// Two tables with a row of chairs each, under these names.
fn two_rows(first: [Text], second: [Text]) -> Text {
  var sketch = ""
  for index, names in [first, second] {
    rim = "+{"-".repeat(7 * names.size)}+"
    sketch.add("  {names.map(name => name.pad_end(7)).join("")}\n{rim}\n")
    sketch.add("{"| {index + 1}".pad_end(rim.size - 1)}|\n{rim}\n\n\n")
  }

  sketch
}

fn names_in(text: Str) -> List<Text> { text.words().map(name => "{name}") }

test "a family of up to six is moved, and no larger one" {
  size = each(2..=7)
  family = names_in("Ann Bob Cat Dan Eve Fay Gus")[..size]
  ties = List.filled_by(size - 1, index => "{family[index]} beside {family[index + 1]}\n").join("")
  sketch = two_rows(family, names_in("Hal Ivy Jon Kay Lou Max Nan"))
  moves = expect_as_modeled(sketch, "{ties}{family[each(0..size)]} at Table 2")
  expect moves.map(move => move.swaps.size) == if size <= 6 { [size] } else { [] }
}

test "two empty chairs in a run aren't swapped, even if an earlier suggestion fills one" {
  sketch = two_rows(names_in("Ann Bob empty Cat Zed"), names_in("Eve Fay empty Gus"))
  wishes = "Ann beside Bob\nBob with Cat\nAnn at Table 2{each("", "\nZed at Table 2")}"
  expect expect_as_modeled(sketch, wishes).map(move => move.swaps) == [
    [
      "Ann (Table 1) and Eve (Table 2)",
      "Bob (Table 1) and Fay (Table 2)",
      "Cat (Table 1) and Gus (Table 2)",
    ],
  ]
}

test "a guest who's moved to an empty chair in a run isn't taken to move with the run" {
  sketch = `
             Ann
           .-----.
          /       \
     Cat |    1    | Bob
          \       /
           '-----'
            empty


      Eve    Fay    empty  Gus
    +----------------------------+       +---+
    | 2                          |       | 3 | Zed
    +----------------------------+       +---+
    `
  wishes = "Zed and Ann at Table 2\nAnn beside Bob\nBob with Cat\nZed not opposite Eve"
  expect expect_as_modeled(sketch, wishes).map(move => move.swaps.size) == [3]
}

// The two names of each swap, as in "Ann-Eve Bob-Fay", for each group move.
fn briefly(sketch: Str, wishes: [Str]) -> List<Text> {
  expect_as_modeled(sketch, wishes.join("\n")).map(move => {
    move.swaps.map(line => names_in_swap(line)).map(((one, other)) => "{one}-{other}").join(" ")
  })
}

test "a move at one table is better than a shorter one between two" {
  sketch = two_rows(names_in("Ann Bob Xi Yu Cat Dan"), names_in("Eve Fay"))
  expect briefly(sketch, ["Ann beside Bob", "Xi and Yu stay", "Ann and Bob not beside Xi"])
    == ["Ann-Cat Bob-Dan"]
}

test "a short run is better than a longer one that grants more" {
  sketch = two_rows(names_in("Ann Bob Cat Dan Eve"), names_in("Hal Ivy Jon Kay Lou"))
  expect briefly(sketch, ["Ann and Cat beside Bob", "Dan beside Eve", "Ann and Dan at Table 2"])
    == ["Ann-Hal Bob-Ivy Cat-Jon", "Dan-Kay Eve-Lou"]
}

test "a second swap may take a foe out of the way" {
  sketch = two_rows(names_in("Ann"), names_in("Fay Eve Gus Hal"))
  expect briefly(sketch, ["Eve, Gus and Hal at Table 2", "Ann not beside Eve", "Ann at Table 2"])
    == ["Ann-Fay Eve-Gus"]
}

test "a guest who mustn't be apart from another follows to any chair at their table, or behind" {
  wishes = ["Ann not apart from Bob", "Fay stays", "Ann at Table 2"]
  expect briefly(two_rows(names_in("Ann Bob"), names_in("Eve Fay Gus")), wishes)
    == ["Ann-Eve Bob-Gus"]
  backs = `
        +---+           +---+
    Ann | 1 | Cy    Eve | 2 | Fay
    Bob |   |           +---+
        +---+
    `
  expect briefly(backs, wishes) == ["Cy-Bob Ann-Eve"]
}

test "of the swaps that each take a choice away, all are suggested but the last" {
  size = each(2..=6)
  choices = names_in("Ann Bob Cat Dan Eve Fay")[..size]
  sketch = two_rows(names_in("Gus") + choices, names_in("Hal Ivy Jon Kay Lou Max"))
  wishes = "Gus stays\nGus with {choices.join(" or ")}\n{choices.join(", ")} at Table 2"
  expect expect_as_modeled(sketch, wishes) == []
  expect printed_in(checked(plan_of(sketch), [wishes])).flat_map(move => move.grants)
    == choices[..size - 1].map(name => "{name} at Table 2")
}

test "a second swap may bring another choice in place of one who leaves" {
  sketch = two_rows(names_in("Mum Pip Ann Dad"), names_in("Eve"))
  expect briefly(sketch, ["Pip stays", "Pip beside Mum or Dad", "Mum at Table 2"])
    == ["Mum-Eve Ann-Dad"]
}

test "a couple is moved to another table together" with scenarios {
  sketch = `
          Ann    Bob    Cat    Dan
        +--------------------------+
        |            1             |
        +--------------------------+


          Eve    Fay    Gus    Hal
        +--------------------------+
        |            2             |
        +--------------------------+
    `
  wishes = `
    Ann beside Bob
    Cat beside Dan
    Eve beside Fay
    Gus beside Hal
    Ann at Table 2
    `
  stdout = `
    Wishes (4 of 5 met)
      met      Ann beside Bob
      met      Cat beside Dan
      met      Eve beside Fay
      met      Gus beside Hal
      NOT MET  Ann at Table 2  at Table 1, facing south

    Swaps that would help (take any or all)
      Make all of these together:
        Swap Ann (Table 1) and Eve (Table 2)
        Swap Bob (Table 1) and Fay (Table 2)
        grants: Ann at Table 2

    `
  with_tool(() => {
    expect check_wishes(sketch, wishes) == CommandResult { exit_code: 1, stdout }
  })
}

test "a couple is moved around a circle together" with scenarios {
  sketch = `
               Emma    Jack
            +----------------+
            |   Top table    |
            +----------------+


                   Nan
                  _____
                 /     \
          Tom   |       |   Pop
                |   1   |
          Sue   |       |   Liv
                 \_____/
                   Max
    `
  wishes = `
    Emma and Jack stay
    Nan beside Pop
    Liv beside Max
    Sue beside Tom
    Tom stays
    Nan sees the top table
    `
  stdout = `
    Wishes (6 of 7 met)
      met      Emma stay
      met      Jack stay
      met      Nan beside Pop
      met      Liv beside Max
      met      Sue beside Tom
      met      Tom stays
      NOT MET  Nan sees the top table  at Table 1, facing south

    Swaps that would help (take any or all)
      Make all of these together:
        Swap Nan (Table 1) and Max (Table 1)
        Swap Pop (Table 1) and Liv (Table 1)
        grants: Nan sees the top table

    `
  with_tool(() => {
    expect check_wishes(sketch, wishes) == CommandResult { exit_code: 1, stdout }
  })
}

test "a couple is moved to empty chairs, the way around that grants the most" with scenarios {
  sketch = `
           Ann       Bob       Cat       Dan
        +---------------------------------------+
        |                   1                   |
        +---------------------------------------+


           Eve       Fay      empty     empty
        +---------------------------------------+
        |                   2                   |
        +---------------------------------------+
    `
  wishes = `
    Ann beside Bob
    Cat and Dan stay
    Ann at Table 2
    Bob beside Fay
    `
  stdout = `
    Wishes (3 of 5 met)
      met      Ann beside Bob
      met      Cat stay
      met      Dan stay
      NOT MET  Ann at Table 2  at Table 1, facing south
      NOT MET  Bob beside Fay  at Table 1 and Table 2

    Swaps that would help (take any or all)
      Make all of these together:
        Move Ann (Table 1) to the empty chair on line 7, column 37 (Table 2)
        Move Bob (Table 1) to the empty chair on line 7, column 27 (Table 2)
        grants: Ann at Table 2
        grants: Bob beside Fay

    `
  with_tool(() => {
    expect check_wishes(sketch, wishes) == CommandResult { exit_code: 1, stdout }
  })
}

test "a family is moved as a run of chairs, even reversed" with scenarios {
  sketch = `
          Mum    Kit    Dad    Ann
        +--------------------------+
        |            1             |
        +--------------------------+


          Eve    Fay    Gus    Nan
        +--------------------------+
        |            2             |
        +--------------------------+
    `
  wishes = `
    Mum and Dad beside Kit
    Ann and Nan stay
    Mum beside Nan
    `
  stdout = `
    Wishes (4 of 5 met)
      met      Mum beside Kit
      met      Dad beside Kit
      met      Ann stay
      met      Nan stay
      NOT MET  Mum beside Nan  at Table 1 and Table 2

    Swaps that would help (take any or all)
      Make all of these together:
        Swap Mum (Table 1) and Gus (Table 2)
        Swap Kit (Table 1) and Fay (Table 2)
        Swap Dad (Table 1) and Eve (Table 2)
        grants: Mum beside Nan

    `
  with_tool(() => {
    expect check_wishes(sketch, wishes) == CommandResult { exit_code: 1, stdout }
  })
}

test "a group move takes no held place, nor the guest of an unclear wish" with scenarios {
  sketch = `
          Ann    Bob    Cat    Dan
        +--------------------------+
        |            1             |
        +--------------------------+


          Eve    Fay    Gus    Hal    Sam    Sam
        +----------------------------------------+
        |                   2                    |
        +----------------------------------------+
    `
  wishes = `
    Ann beside Bob
    Fay stays
    Hal beside Sam
    Ann at Table 2
    `
  stdout = `
    Wishes (2 of 4 met)
      met      Ann beside Bob
      met      Fay stays
      UNCLEAR  Hal beside Sam  a name is ambiguous
      NOT MET  Ann at Table 2  at Table 1, facing south

    No swap or group move helps without putting another wish at risk.

    Ambiguous names
      Sam  line 7, column 35  is in the sketch more than once
      Sam  line 7, column 42  is in the sketch more than once

    `
  with_tool(() => {
    expect check_wishes(sketch, wishes) == CommandResult { exit_code: 1, stdout }
  })
}

test "a group move comes after the single swaps, and keeps off their chairs" with scenarios {
  sketch = `
          Ann    Bob    Cat    Dan
        +--------------------------+
        |            1             |
        +--------------------------+


          Eve    Fay    Gus    Hal    Ivy
        +---------------------------------+
        |                2                |
        +---------------------------------+
    `
  wishes = `
    Ann beside Bob
    Eve beside Fay
    Gus beside Hal
    Cat stays
    Ann at Table 2
    Dan at Table 2
    Eve not with Ivy
    `
  stdout = `
    Wishes (4 of 7 met)
      met      Ann beside Bob
      met      Eve beside Fay
      met      Gus beside Hal
      met      Cat stays
      NOT MET  Ann at Table 2    at Table 1, facing south
      NOT MET  Dan at Table 2    at Table 1, facing south
      NOT MET  Eve not with Ivy  both at Table 2

    Swaps that would help (take any or all)
      Swap Dan (Table 1) and Ivy (Table 2)
        grants: Dan at Table 2
        grants: Eve not with Ivy
      Make all of these together:
        Swap Ann (Table 1) and Gus (Table 2)
        Swap Bob (Table 1) and Hal (Table 2)
        grants: Ann at Table 2

    `
  with_tool(() => {
    expect check_wishes(sketch, wishes) == CommandResult { exit_code: 1, stdout }
  })
}

test "a group move lists every wish that it grants, in the order of the wishes" with scenarios {
  sketch = `
          Ann    Bob    Cat
        +-------------------+
        |         1         |
        +-------------------+
          Dan    Eve    Fay


          Gus    Hal    Ivy
        +-------------------+
        |         2         |
        +-------------------+
          Jon    Kay    Lou
    `
  wishes = `
    Ann opposite Dan
    Bob opposite Eve
    Cat opposite Fay
    Gus opposite Jon
    Hal opposite Kay
    Ivy opposite Lou
    Kay stays
    Ann at Table 2
    Lou at Table 1
    Dan beside Kay
    `
  stdout = `
    Wishes (7 of 10 met)
      met      Ann opposite Dan
      met      Bob opposite Eve
      met      Cat opposite Fay
      met      Gus opposite Jon
      met      Hal opposite Kay
      met      Ivy opposite Lou
      met      Kay stays
      NOT MET  Ann at Table 2    at Table 1, facing south
      NOT MET  Lou at Table 1    at Table 2, facing north
      NOT MET  Dan beside Kay    at Table 1 and Table 2

    Swaps that would help (take any or all)
      Make all of these together:
        Swap Ann (Table 1) and Ivy (Table 2)
        Swap Dan (Table 1) and Lou (Table 2)
        grants: Ann at Table 2
        grants: Lou at Table 1
        grants: Dan beside Kay

    `
  with_tool(() => {
    expect check_wishes(sketch, wishes) == CommandResult { exit_code: 1, stdout }
  })
}
