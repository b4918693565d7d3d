// Runs the real main on a simulated machine. The tests here are of the command line itself, and of
// how it takes its input. Each other subject's tests are in its own file, and use these helpers.
import server/scenarios { CommandResult, run_command, start_command, write_file }

pub const four_guests = `
     Al   Bo
   +---------+
   |  Roses  |
   +---------+
     Cy   Di
  `

pub const no_swap = "No swap or group move helps without putting another wish at risk.\n"

pub fn with_tool(scene: fn()) {
  scenarios.run(main, autostart: false, files: [("small", four_guests)], scene)
}

pub fn check_wishes(sketch: Str, wishes: Str) -> CommandResult {
  write_file("wishes", wishes)
  run_command("check - wishes", input: sketch)
}

// Expects `check` to call each of the wishes met.
pub fn expect_all_met(sketch: Str, wishes: [Str]) {
  rows = wishes.map(wish => "  met  {wish}\n").join("")
  expect check_wishes(sketch, wishes.join("\n"))
    == CommandResult { stdout: "Wishes ({wishes.size} of {wishes.size} met)\n{rows}" }
}

test "seats lists each table's guests" with scenarios {
  stdout = `
    Roses (long, 4 guests)
      Al  faces south  beside Bo; opposite Cy
      Bo  faces south  beside Al; opposite Di
      Di  faces north  beside Cy; opposite Bo
      Cy  faces north  beside Di; opposite Al

    `
  with_tool(() => {
    expect run_command("seats small") == CommandResult { stdout }
    from_windows = "\u{feff}" + four_guests.replace("\n", "\r\n")
    expect run_command("seats -", input: from_windows) == CommandResult { stdout }
  })
}

test "check succeeds when every wish is met" with scenarios {
  with_tool(() => {
    expect check_wishes(four_guests, "Al beside Bo")
      == CommandResult { stdout: "Wishes (1 of 1 met)\n  met  Al beside Bo\n" }
    expect check_wishes(four_guests, "Al beside Di").exit_code == 1
  })
}

test "input that isn't a sketch is refused" with scenarios {
  with_tool(() => {
    expect run_command("seats x")
      == CommandResult { exit_code: 2, stderr: "whosits: \"x\": no such file or folder\n" }
    write_file("binary", [u8(0xff)])
    expect run_command("seats binary") == CommandResult {
      exit_code: 2,
      stderr: "whosits: binary has to be saved as plain text, in UTF-8\n",
    }

    expect run_command("seats -", input: "") == CommandResult {
      exit_code: 1,
      stdout: "No tables were found. Draw each as a closed outline.\n",
    }
  })
}

test "a reader that goes away ends the tool with 141" with scenarios {
  with_tool(() => {
    process = start_command("seats small")
    process.close_output()
    expect process.wait_for_exit(1m) == 141
  })
}

test "a wish after a comment is kept, even if a word processor broke the line" with scenarios {
  with_tool(() => {
    outcome = check_wishes(four_guests, "# The couple\u{2028}Al beside Bo\nAl beside Di")
    expect outcome.stdout.contains("met      Al beside Bo") and outcome.stdout.ends_with(no_swap)
  })
}

test "however their lines end, a sketch and its wishes give the same answer" with scenarios {
  end = each("\r\n", "\r", "\r\r\n", "\u{b}", "\u{c}", "\u{85}", "\u{2028}", "\u{2029}")
  wishes = "# A note\nAl stays\n\n# Another\nAl beside {each("Di", "Zed")}\n"
  sketch = four_guests.replace("Bo", "empty")
  with_tool(() => {
    expect check_wishes(sketch.replace("\n", end), wishes.replace("\n", end))
      == check_wishes(sketch, wishes)
  })
}

test "a sketch from Windows is read with its tabs" with scenarios {
  sketch = "\u{feff}\tAl\tBo\r\n      +-------------+\r\n      |      7      |\r\n"
    + "      +-------------+\r\n\tCy\tDi\r\n"
  stdout = `
    Table 7 (long, 4 guests)
      Al  faces south  beside Bo; opposite Cy
      Bo  faces south  beside Al; opposite Di
      Di  faces north  beside Cy; opposite Bo
      Cy  faces north  beside Di; opposite Al

    `
  with_tool(() => {
    expect run_command("seats -", input: sketch) == CommandResult { stdout }
  })
}
