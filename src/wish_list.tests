import server/scenarios { CommandResult }
import ./main { check_wishes, four_guests, with_tool }
import ./sketches { plan_of }
import ./wishes { Layout }

const sketch = `
       +---+             +-------+
    Al | 1 | Bo       Cy | Roses | Lisa See      [Band]   [Bar]
    Di |   | Ed      Sam |       | Sam                    [Bar]
       +---+             +-------+
  `

pub fn judged(text: Str, drawn: Str = sketch) -> Text {
  seating = plan_of(drawn)
  entries = read_wishes(seating, text) catch bad { return bad.messages.join("; ") }
  verdicts = entries.map(entry => match entry.meaning {
    :clear(wish) => "{Layout(seating, [wish]).meets(wish)}"
    :unclear(seats) => "unclear({seats.map(seat => seating.label(seat)).join(" ")})"
  })

  verdicts.join(" ")
}

test judged {
  "Al beside Di\nAl next to Bo"                       => "true false"
  "Al opposite Bo\nAl across from Ed"                 => "true false"
  "Al with Ed\nAl not with Ed"                        => "true false"
  "Bo back to back with Cy\nBo with Cy\nBo beside Cy" => "true false false"
  "Al, Bo, and Lisa See apart from Cy"                => "true false false"
  "Al & Cy at table 1\nCy not at the Roses"           => "true false false"
  "Cy and Lisa See see the band"                      => "true false"
  "# A note\n\n  LISA   see  Stays"                   => "true"
  "Cy beside Sam\nSam apart from Al\nSam at Roses"    => "unclear(Cy) unclear(Al) unclear()"
}

test "each line that can't be read is reported" {
  expect judged("Al with Zed\nAl stays\nAl with al")
    == `line 1: the sketch has no guest called "Zed"; line 3: al is on both sides of this wish`
  expect judged("Al at Band") == `line 1: nobody can sit at "Band", which is a landmark`
  expect judged("Al sees Bar") == `line 1: several tables or landmarks are called "Bar"`
  expect judged("Al sees Cake") == `line 1: the sketch has no table or landmark called "Cake"`
  expect judged(each("Al likes Bo", "Al beside", "beside Bo", "Al stays home"))
    == "line 1: expected a name and then one of: "
      + "beside, opposite, back to back with, with, apart from, at, sees, stays"
}

test "check refuses a list with a misspelled name" with scenarios {
  stderr = "whosits: wishes, line 2: the sketch has no guest called \"Bob\"\n"
  with_tool(() => {
    expect check_wishes(four_guests, "Al stays\nAl beside Bob")
      == CommandResult { exit_code: 2, stderr }
  })
}

test "check lists every line that it can't read, and gives no verdict" with scenarios {
  input = `
       +---+
    Al | 1 | Bo      [Band]
       +---+
    `
  wishes = `
    Al likes Bo
    Al opposite Bo
    Bo at Band
    `
  stderr = `
    whosits: wishes, line 1: expected a name and then one of: beside, opposite, back to back with, with, apart from, at, sees, stays
    whosits: wishes, line 3: nobody can sit at "Band", which is a landmark

    `
  with_tool(() => {
    expect check_wishes(input, wishes) == CommandResult { exit_code: 2, stderr }
  })
}
