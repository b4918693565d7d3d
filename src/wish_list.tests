import ./sketches { plan_of }
import ./wishes { Layout }

const sketch = `
       +---+             +-------+
    Al | 1 | Bo       Cy | Roses | Lisa See      [Band]   [Bar]
    Di |   | Ed      Sam |       | Sam                    [Bar]
       +---+             +-------+
  `

fn judged(text: Str, drawn: Str = sketch) -> Text {
  seating = plan_of(drawn)
  entries = read_wishes(seating, text) catch bad { return bad.messages.join("; ") }
  verdicts = entries.map(entry => match entry.meaning {
    :clear(wish) => "{Layout(seating, [wish]).meets(wish)}"
    :unclear(seats) => "unclear({seats.map(seat => seating.label(seat)).join(" ")})"
  })

  verdicts.join(" ")
}

test judged {
  "Al beside Di\nAl next to Bo"                       => "true false"
  "Al opposite Bo\nAl across from Ed"                 => "true false"
  "Al with Ed\nAl not with Ed"                        => "true false"
  "Bo back to back with Cy\nBo with Cy\nBo beside Cy" => "true false false"
  "Al, Bo, and Lisa See apart from Cy"                => "true false false"
  "Al & Cy at table 1\nCy not at the Roses"           => "true false false"
  "Cy and Lisa See see the band"                      => "true false"
  "# A note\n\n  LISA   see  Stays"                   => "true"
  "Cy beside Sam\nSam apart from Al\nSam at Roses"    => "unclear(Cy) unclear(Al) unclear()"
}

test "each line that can't be read is reported" {
  expect judged("Al with Zed\nAl stays\nAl with al")
    == `line 1: the sketch has no guest called "Zed"; line 3: al is on both sides of this wish`
  expect judged("Al at Band") == `line 1: nobody can sit at "Band", which is a landmark`
  expect judged("Al sees Bar") == `line 1: several tables or landmarks are called "Bar"`
  expect judged("Al sees Cake") == `line 1: the sketch has no table or landmark called "Cake"`
  expect judged(each("Al likes Bo", "Al beside", "beside Bo", "Al stays home"))
    == "line 1: expected a name and then one of: "
      + "beside, opposite, back to back with, with, apart from, at, sees, stays"
}

test "a wish with choices is met if any one of them is" {
  expect judged("Al beside Bo or Di\nAl next to Bo, Cy or Ed") == "true false"
  expect judged("Al and Lisa See with Bo or Cy\nCy with Al or Lisa See") == "true true true"
  expect judged("Bo with Cy or Lisa See\nBo beside Cy or Lisa See") == "false false"
}

test "an ambiguous guest makes a wish with choices unclear, and it holds all the others" {
  expect judged("Al with Bo, Sam or Di") == "unclear(Al Bo Di)"
  expect judged("Sam and Al with Bo or Di") == "unclear(Bo Di) true"
}

test "choices that can't be read are reported" {
  line = each("Al with Zed or Bo", "Lisa See with Al, Bo or Zed", "Al and Zed with Bo or Cy")
  expect judged(line) == `line 1: the sketch has no guest called "Zed"`
  expect judged("Zed opposite Bo or Cy") == `line 1: the sketch has no guest called "Zed"`
  expect judged(each("Al with Bo or bo", "Bo with Al or bo", "Al and Bo with Cy or bo"))
    == "line 1: bo is named twice in this wish"
  expect judged("Al with Sam or Sam") == "line 1: Sam is named twice in this wish"
  expect judged("Al with Bo, Cy, Di, Ed, Sam, Lisa See or Zed")
    == "line 1: a wish can have at most 6 choices"
  expect judged("Al with Bo or Cy, Di") == `line 1: expected "or" before the last choice`
  expect judged("Al with Bo, Cy") == `line 1: the sketch has no guest called "Bo, Cy"`
  expect judged("Al or Bo with Cy") == `line 1: the sketch has no guest called "Al or Bo"`
}

test "choices are refused after \"not\", and in any other kind of wish" {
  link = each(
    "not with",
    "not beside",
    "not next to",
    "opposite",
    "across from",
    "back to back with",
    "apart from",
    "not apart from",
    "at",
    "sees",
  )
  expect judged("{each("Al", "Al and Lisa See")} {link} Bo or Cy")
    == `line 1: "Bo or Cy" reads as choices, which can only follow with, beside or next to, `
      + `without "not"`
}

test "a line that can be read without choices is read that way" {
  with_ors = `
          +---+                  +------------+
       Al | 1 | Bo            Di | Red or Tan | Bo or Cy
          |   | Cy               |            | Al, Bo or Cy
          +---+                  +------------+
                                    Cy stays
    `
  expect judged("Al with Bo or Cy\nAl with Cy or Bo", with_ors) == "false true"
  expect judged("Al not with Bo or Cy\nAl apart from Bo or Cy", with_ors) == "true true"
  expect judged("Bo or Cy with Di\nDi at Red or Tan", with_ors) == "true true"
  expect judged("Di with Al, Bo or Cy", with_ors) == "unclear(Di)"
  expect judged("Di with Al or Bo or Cy", with_ors) == "true"

  // A later verb's reading comes before an earlier one's choices.
  with_verb = with_ors.replace("Al, Bo or Cy", "Al with Di or Cy")
  expect judged("Al with Di or Cy stays", with_ors) == "false"
  expect judged("Al with Di or Cy stays", with_verb) == "true"
}
