// Runs the real main on a simulated machine. The tests here are of the command line itself, and of
// how it takes its input. Each other subject's tests are in its own file, and use these helpers.
import server/scenarios { CommandResult, run_command, start_command, write_file }

pub const four_guests = `
     Al   Bo
   +---------+
   |  Roses  |
   +---------+
     Cy   Di
  `

pub const no_swap = "No swap or group move helps without putting another wish at risk.\n"

pub fn with_tool(scene: fn()) {
  scenarios.run(main, autostart: false, files: [("small", four_guests)], scene)
}

pub fn check_wishes(sketch: Str, wishes: Str) -> CommandResult {
  write_file("wishes", wishes)
  run_command("check - wishes", input: sketch)
}

// Expects `check` to call each of the wishes met.
pub fn expect_all_met(sketch: Str, wishes: [Str]) {
  rows = wishes.map(wish => "  met  {wish}\n").join("")
  expect check_wishes(sketch, wishes.join("\n"))
    == CommandResult { stdout: "Wishes ({wishes.size} of {wishes.size} met)\n{rows}" }
}

test "seats lists each table's guests" with scenarios {
  stdout = `
    Roses (long, 4 guests)
      Al  faces south  beside Bo; opposite Cy
      Bo  faces south  beside Al; opposite Di
      Di  faces north  beside Cy; opposite Bo
      Cy  faces north  beside Di; opposite Al

    `
  with_tool(() => {
    expect run_command("seats small") == CommandResult { stdout }
    from_windows = "\u{feff}" + four_guests.replace("\n", "\r\n")
    expect run_command("seats -", input: from_windows) == CommandResult { stdout }
  })
}

test "seats names a neighbor once for each way that they're related" with scenarios {
  input = `
       Annabel
     _____
    /     \
    \_____/
       Barnaby
    `
  with_tool(() => {
    expect run_command("seats -", input: input).stdout
      .contains("beside Barnaby; opposite Barnaby\n")
  })
}

test "cards go clockwise, and an empty chair gets none" with scenarios {
  stdout = `
    Roses (long, 3 guests)
      1.  Al       faces south
       -  (empty)  faces south
      2.  Di       faces north
      3.  Cy       faces north

    `
  with_tool(() => {
    expect run_command("cards -", input: four_guests.replace("Bo", "empty"))
      == CommandResult { stdout }
  })
}

test "check succeeds when every wish is met" with scenarios {
  with_tool(() => {
    expect check_wishes(four_guests, "Al beside Bo")
      == CommandResult { stdout: "Wishes (1 of 1 met)\n  met  Al beside Bo\n" }
    expect check_wishes(four_guests, "Al beside Di").exit_code == 1
  })
}

const underscored = `
          Ann
         _____
    Hal /     \ Bob
   Gus |   1   | Cy
    Fay \_____/ Di
          Ed
  `

test "eight guests at a circle typed with underscores are opposite in pairs" with scenarios {
  with_tool(() => expect_all_met(underscored, [
    "Ann opposite Ed",
    "Bob opposite Fay",
    "Cy opposite Gus",
    "Di opposite Hal",
    "Gus not opposite Bob",
    "Hal not opposite Cy",
  ]))
}

test "six guests at a taller circle are opposite in pairs" with scenarios {
  sketch = `
            Ann
           ______
          /      \
     Fay |   1    | Bob
      Ed |        | Cy
          \______/
            Di
    `
  with_tool(() => expect_all_met(sketch, [
    "Ann opposite Di",
    "Bob opposite Ed",
    "Cy opposite Fay",
    "Bob not opposite Fay",
    "Cy not opposite Ed",
  ]))
}

test "eight guests with long names at a taller circle are opposite in pairs" with scenarios {
  sketch = `
              Nana Rose
                _____
     Al Green  /     \  Bea Green
              |       |
     Ed Moss  |   1   |  Flo Moss
              |       |
     Ian Poe   \_____/  Jo Poe
               Max Day
    `
  with_tool(() => expect_all_met(sketch, [
    "Nana Rose opposite Max Day",
    "Bea Green opposite Ian Poe",
    "Ed Moss opposite Flo Moss",
    "Al Green opposite Jo Poe",
    "Ed Moss not opposite Bea Green",
  ]))
}

test "ten guests at a taller circle are opposite in pairs" with scenarios {
  sketch = `
            Ann
           ______
      Jo  /      \  Bob
     Ivy |   1    |  Cy
     Hal |        |  Di
      Gus \______/  Ed
            Fay
    `
  with_tool(() => expect_all_met(sketch, [
    "Ann opposite Fay",
    "Bob opposite Gus",
    "Cy opposite Hal",
    "Di opposite Ivy",
    "Ed opposite Jo",
    "Cy not opposite Ivy",
    "Bob not opposite Hal",
  ]))
}

test "six guests with nobody over or under the circle are opposite in pairs" with scenarios {
  sketch = `
           _____
      Hal /     \ Bob
     Gus |   1   | Cy
      Fay \_____/ Di
    `
  with_tool(() => expect_all_met(sketch, [
    "Bob opposite Fay",
    "Cy opposite Gus",
    "Di opposite Hal",
    "Gus not opposite Bob",
  ]))
}

test "a swap at a circle typed with underscores keeps the guests who are opposite" with scenarios {
  stdout = `
    Wishes (2 of 3 met)
      met      Gus opposite Cy
      met      Hal stays
      NOT MET  Hal opposite Bob  both at Table 1

    Swaps that would help (take any or all)
      Swap Bob (Table 1) and Di (Table 1)
        grants: Hal opposite Bob

    `
  with_tool(() => {
    outcome = check_wishes(underscored, "Gus opposite Cy\nHal stays\nHal opposite Bob")
    expect outcome == CommandResult { exit_code: 1, stdout }
  })
}

test "a guest is moved to the empty chair that's halfway around" with scenarios {
  stdout = `
    Wishes (1 of 2 met)
      met      Bob stays
      NOT MET  Gus opposite Bob  both at Table 1

    Swaps that would help (take any or all)
      Move Gus (Table 1) to the empty chair on line 5, column 1 (Table 1)
        grants: Gus opposite Bob
        redraw: these names won't fit as drawn, so make room and check again

    `
  with_tool(() => {
    outcome = check_wishes(underscored.replace("  Fay", "empty"), "Bob stays\nGus opposite Bob")
    expect outcome == CommandResult { exit_code: 1, stdout }
  })
}

test "an ambiguous name is reported with its position and the reason" with scenarios {
  input = `
    Al         Great
               Aunt
       +---+  +------+    +---+
    Bo | L |  | X  Y | Cy | R | Di & Ed
       +---+  +------+    +---+
        Bo

    +--  --+
    |      | Fi                        Our wedding
    +------+
    `
  expected = `
    Ambiguous names
      Al           line 1, column 1   is at a corner of L, and could face two ways
      Great        line 1, column 12  has another name between it and the table
      Bo           line 4, column 1   is in the sketch more than once
      X            line 4, column 13  is inside a table, which should hold just a one-line label
      Y            line 4, column 16  is inside a table, which should hold just a one-line label
      Cy           line 4, column 20  could be at Table at line 3, column 11 or R
      Di & Ed      line 4, column 29  may be several guests: put just two spaces between names
      Bo           line 6, column 5   is in the sketch more than once
      Fi           line 9, column 10  is by an outline that doesn't close: see line 8, column 3
      Our wedding  line 9, column 36  isn't near a table: if it's no guest, put it in [brackets]

    `
  with_tool(() => {
    outcome = run_command("seats -", input: input)
    expect outcome.exit_code == 1
    expect outcome.stdout.last_bytes(expected.size) == expected
  })
}

test "a name across both ends of a U is reported with that reason" with scenarios {
  input = `
    +---------+
    |    U    |
    | +-----+ |
    | |     | |
    +-+     +-+
     Annabella
    `
  with_tool(() => {
    expect run_command("cards -", input: input).stdout.ends_with("could be at either end of U\n")
  })
}

test "input that isn't a sketch is refused" with scenarios {
  with_tool(() => {
    expect run_command("seats x")
      == CommandResult { exit_code: 2, stderr: "whosits: \"x\": no such file or folder\n" }
    write_file("binary", [u8(0xff)])
    expect run_command("seats binary") == CommandResult {
      exit_code: 2,
      stderr: "whosits: binary has to be saved as plain text, in UTF-8\n",
    }

    expect run_command("seats -", input: "") == CommandResult {
      exit_code: 1,
      stdout: "No tables were found. Draw each as a closed outline.\n",
    }
  })
}

test "a reader that goes away ends the tool with 141" with scenarios {
  with_tool(() => {
    process = start_command("seats small")
    process.close_output()
    expect process.wait_for_exit(1m) == 141
  })
}

test "a wall is still a wall when a table stands against it" with scenarios {
  sketch = `
    +-----+-------+----------+------------------+
    |     | Head  |          |                  |
    |     +-------+          |                  |
    |                        |                  |
    |    +---+               |         +---+    |
    |    | L | Al            |      Bo | R | Cy |
    |    +---+               |         +---+    |
    |                        |                  |
    +------    --------------+------    --------+
    `
  with_tool(() => expect_all_met(sketch, ["Al apart from Bo", "Cy not sees L"]))
}

test "a star after a name isn't a wall, even in a closed room" with scenarios {
  sketch = `
    +-------------------------+
    |                         |
    |  +---+          +---+   |
    |  | L | Jo*  Ray | R |   |
    |  +---+          +---+   |
    |                         |
    +-------------------------+
    `
  with_tool(() => expect_all_met(sketch, ["Jo back to back with Ray"]))
}

test "the guest of a table that's labeled in brackets isn't put at the next one" with scenarios {
  sketch = `
    +--------+          +---+
    | [Kids] | Bo       | R |
    |        |       Cy |   |
    +--------+          +---+
    `
  stdout = `
    Wishes (0 of 1 met)
      UNCLEAR  Bo with Cy  a name is ambiguous

    Ambiguous names
      Bo  line 2, column 12  is nearest to the landmark Kids: if that's a table, remove its brackets

    `
  with_tool(() => {
    expect check_wishes(sketch, "Bo with Cy") == CommandResult { exit_code: 1, stdout }
  })
}

test "the guest of a table with a drawn centerpiece isn't put at the next one" with scenarios {
  sketch = `
    +-----------------+
    |                 |         +---+
    |       +-+       | Bo      | R |
    |       | |       |      Cy |   |
    |       +-+       |         +---+
    |                 |
    +-----------------+
    `
  stdout = `
    Wishes (0 of 1 met)
      UNCLEAR  Bo with Cy  a name is ambiguous

    Ambiguous names
      Bo  line 3, column 21  is outside a shape that has another inside it, and so is read as a room

    `
  with_tool(() => {
    expect check_wishes(sketch, "Bo with Cy") == CommandResult { exit_code: 1, stdout }
  })
}

test "nobody is seated through a wall" with scenarios {
  sketch = `
    +----------------+---------------+
    |                |               |
    |    +---+       | +---+         |
    | Al | L |     Bo| | R | Cy      |
    | Ed |   |       | |   | Di      |
    |    +---+       | +---+         |
    |                |               |
    +----------------+---------------+
    `
  with_tool(() => expect_all_met(sketch, ["Bo with Al", "Bo apart from Cy"]))
}

test "a wish after a comment is kept, even if a word processor broke the line" with scenarios {
  with_tool(() => {
    outcome = check_wishes(four_guests, "# The couple\u{2028}Al beside Bo\nAl beside Di")
    expect outcome.stdout.contains("met      Al beside Bo") and outcome.stdout.ends_with(no_swap)
  })
}

test "however their lines end, a sketch and its wishes give the same answer" with scenarios {
  end = each("\r\n", "\r", "\r\r\n", "\u{b}", "\u{c}", "\u{85}", "\u{2028}", "\u{2029}")
  wishes = "# A note\nAl stays\n\n# Another\nAl beside {each("Di", "Zed")}\n"
  sketch = four_guests.replace("Bo", "empty")
  with_tool(() => {
    expect check_wishes(sketch.replace("\n", end), wishes.replace("\n", end))
      == check_wishes(sketch, wishes)
  })
}

test "labeled tables that are butted against a top table are each their own" with scenarios {
  sketch = `
               Mia     Ana     Ben
          +-----------------------------+
          |          Top table          |
          +-----+-----------------+-----+
          |     |                 |     |
          |  1  |                 |  2  |
      Ann |     | Bob          Cy |     | Di
       Ed |     | Flo         Gus |     | Hal
          +-----+                 +-----+
    `
  with_tool(() => expect_all_met(sketch, [
    "Bob not with Cy",
    "Bob back to back with Cy",
    "Ann apart from Di",
    "Mia at Top table",
    "Bob at Table 1",
    "Mia not beside Ann",
    "Ann opposite Bob",
  ]))
}

test "a dance floor doesn't join the tables on its two sides" with scenarios {
  sketch = `
          +-----+---------------+-----+
      Ann |     |               |     | Cy
          |  1  | [Dance floor] |  2  |
      Bob |     |               |     | Di
          +-----+---------------+-----+
    `
  with_tool(() => expect_all_met(sketch, [
    "Ann apart from Cy",
    "Ann not opposite Cy",
    "Ann beside Bob",
    "Di at Table 2",
    "Ann sees the dance floor",
  ]))
}

test "tables that are pushed together under one label are one" with scenarios {
  sketch = `
       Ann   Bob    Cy    Di
     +-----------+-----------+
     |  Family   |           |
     +-----------+-----------+
       Ed    Flo    Gus   Hal
    `
  with_tool(() => expect_all_met(sketch, ["Bob beside Cy", "Ann with Hal", "Di at Family"]))
}

test "an entrance that's typed into the wall unseats nobody" with scenarios {
  input = `
    +------------------------------+
    |       Ann   Bob   Cy         |
    |     +----------------+       |
    |     |       1        |       |
    |     +----------------+       |
    |       Di    Ed    Flo        |
    +---------[Entrance]-----------+
    `
  stdout = `
    Table 1 (long, 6 guests)
      Ann  faces south  beside Bob; opposite Di
      Bob  faces south  beside Ann and Cy; opposite Ed
      Cy   faces south  beside Bob; opposite Flo
      Flo  faces north  beside Ed; opposite Cy
      Ed   faces north  beside Flo and Di; opposite Bob
      Di   faces north  beside Ed; opposite Ann

    `
  with_tool(() => {
    expect run_command("seats -", input: input) == CommandResult { stdout }
  })
}

test "the guest over a circle's middle gets the first card, even if the name leans left"
    with scenarios {
  input = `
             Ann
           .-------.
      Fay /         \ Bob
         |     1     |
      Ed  \         / Cy
           '-------'
              Di
    `
  stdout = `
    Table 1 (round, 6 guests)
      1.  Ann  faces south
      2.  Bob  faces west
      3.  Cy   faces west
      4.  Di   faces north
      5.  Ed   faces east
      6.  Fay  faces east

    `
  with_tool(() => {
    expect run_command("cards -", input: input) == CommandResult { stdout }
  })
}

test "names that are lined up on the left are back to back, however long" with scenarios {
  sketch = `
    +------------------------------+
    |              1               |
    +------------------------------+
      Jo                   Al
      Great Aunt Margaret  Bob
    +------------------------------+
    |              2               |
    +------------------------------+
    `
  wishes = `
    Jo apart from Great Aunt Margaret
    Jo apart from Bob
    Jo, Al and Great Aunt Margaret stay
    `
  stdout = `
    Wishes (4 of 5 met)
      NOT MET  Jo apart from Great Aunt Margaret  at Table 1 and Table 2, back to back
      met      Jo apart from Bob
      met      Jo stay
      met      Al stay
      met      Great Aunt Margaret stay

    No swap or group move helps without putting another wish at risk.

    `
  with_tool(() => {
    expect check_wishes(sketch, wishes) == CommandResult { exit_code: 1, stdout }
  })
}

test "so are names that are lined up on the right, even with a short one nearby" with scenarios {
  sketch = `
    +---------------------------------------------------+
    |                         1                         |
    +---------------------------------------------------+
      Alexandra Richardson                      Di  Ann

                       Flo  Reverend Thomas Greene   Ed
    +---------------------------------------------------+
    |                         2                         |
    +---------------------------------------------------+
    `
  wishes = `
    Flo back to back with Alexandra Richardson
    Di back to back with Reverend Thomas Greene
    Ann back to back with Ed
    Di apart from Ed
    Flo apart from Di
    `
  stdout = `
    Wishes (5 of 5 met)
      met  Flo back to back with Alexandra Richardson
      met  Di back to back with Reverend Thomas Greene
      met  Ann back to back with Ed
      met  Di apart from Ed
      met  Flo apart from Di

    `
  with_tool(() => {
    expect check_wishes(sketch, wishes) == CommandResult { stdout }
  })
}
