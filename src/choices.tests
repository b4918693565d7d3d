// Tests of wishes with "or": how their choices are split, read, judged and granted.
import random
import server/scenarios { CommandResult }
import ./main { check_wishes, with_tool }
import ./wish_list { judged }

const guests: List<Text> = [
  "ann", "bob", "cat", "dan", "eve", "fay", "gus", "zoë", "or", "or levi", "levi", "ben", "ben or",
  "sam or samuel", "lee, jr.", "eve or fay",
]

fn split(text: Str) -> Text {
  names = split_choices(text, name => guests.has(name.lower_ascii())) catch bad { return "{bad}" }
  names.join("|")
}

test split {
  "Ann or Bob"                            => "Ann|Bob"
  "Ann OR Zoë"                            => "Ann|Zoë"
  "Ann, Bob or Cat"                       => "Ann|Bob|Cat"
  "Ann, Bob, or Cat"                      => "Ann|Bob|Cat"
  "Ann ,Bob,or Cat"                       => "Ann|Bob|Cat"
  "Ann or Bob, Cat or Dan"                => "Ann|Bob|Cat|Dan"
  "Ann, Bob, Cat, Dan, Eve or Gus"        => "Ann|Bob|Cat|Dan|Eve|Gus"
  "Or or Ann"                             => "Or|Ann"
  "Ann or Or or Bob"                      => "Ann|Or|Bob"
  "Ann, Or Levi or Bob"                   => "Ann|Or Levi|Bob"
  "Ann, or Or Levi"                       => "Ann|Or Levi"
  "Ben Or or Ann"                         => "Ben Or|Ann"
  "Ben or Ann"                            => "Ben|Ann"
  "Sam or Samuel or Lee, Jr."             => "Sam or Samuel|Lee, Jr."
  "Eve or Fay or Gus"                     => "Eve or Fay|Gus"
  "Ann, Bob, Cat, Dan, Gus or Eve or Fay" => "Ann|Bob|Cat|Dan|Gus|Eve or Fay"
}

fn refused(text: Str) -> BadChoices? {
  _ = split_choices(text, name => guests.has(name.lower_ascii())) catch bad { return bad }
  none
}

test "an unknown choice is named alone" {
  text =
    each("Zed or Ann", "Ann, Zed or Bob", "Ann, Bob, or Zed", "Sam or Samuel or Zed", "Zed or Yan")
  expect refused(text) == :unknown("Zed")
}

test "there are at most six choices, with \"or\" before the last" {
  expect refused("Ann, Bob, Cat, Dan, Fay, Eve or Gus") == :too_many
  expect refused("Ann or Bob, Cat") == :no_final_or
  expect refused("Ann or Bob,") == :unknown("Bob,")
  expect not has_or(each("Ann, Bob", "Ben Or", "Or Levi", "Nora Orr", "or"))
}

test "any list of guests is split into just those guests" (seed: u64) {
  var rng = random.new(seed)
  pool: List<Text> = ["Ann", "Bob", "Zoë", "Cat", "Or Levi", "Sam or Samuel", "Lee, Jr.", "Ben Or"]
  names = rng.sample(pool, rng.between(2, 6))
  var text = copy names[0]
  for index in 1..names.size {
    text.add([" or ", ", or ", ", ", ","][rng.below(if index == names.size - 1 { 2 } else { 4 })])
    text.add(names[index])
  }

  expect has_or(text) and split(text) == names.join("|")
}

test "a wish with choices is met if any one of them is" {
  expect judged("Al beside Bo or Di\nAl next to Bo, Cy or Ed") == "true false"
  expect judged("Al and Lisa See with Bo or Cy\nCy with Al or Lisa See") == "true true true"
  expect judged("Bo with Cy or Lisa See\nBo beside Cy or Lisa See") == "false false"
}

test "an ambiguous guest makes a wish with choices unclear, and it holds all the others" {
  expect judged("Al with Bo, Sam or Di") == "unclear(Al Bo Di)"
  expect judged("Sam and Al with Bo or Di") == "unclear(Bo Di) true"
}

test "choices that can't be read are reported" {
  line = each("Al with Zed or Bo", "Lisa See with Al, Bo or Zed", "Al and Zed with Bo or Cy")
  expect judged(line) == `line 1: the sketch has no guest called "Zed"`
  expect judged("Zed opposite Bo or Cy") == `line 1: the sketch has no guest called "Zed"`
  expect judged(each("Al with Bo or bo", "Bo with Al or bo", "Al and Bo with Cy or bo"))
    == "line 1: bo is named twice in this wish"
  expect judged("Al with Sam or Sam") == "line 1: Sam is named twice in this wish"
  expect judged("Al with Bo, Cy, Di, Ed, Sam, Lisa See or Zed")
    == "line 1: a wish can have at most 6 choices"
  expect judged("Al with Bo or Cy, Di") == `line 1: expected "or" before the last choice`
  expect judged("Al with Bo, Cy") == `line 1: the sketch has no guest called "Bo, Cy"`
  expect judged("Al or Bo with Cy") == `line 1: the sketch has no guest called "Al or Bo"`
}

test "choices are refused after \"not\", and in any other kind of wish" {
  link = each(
    "not with",
    "not beside",
    "not next to",
    "opposite",
    "across from",
    "back to back with",
    "apart from",
    "not apart from",
    "at",
    "sees",
  )
  expect judged("{each("Al", "Al and Lisa See")} {link} Bo or Cy")
    == `line 1: "Bo or Cy" reads as choices, which can only follow with, beside or next to, `
      + `without "not"`
}

test "a line that can be read without choices is read that way" {
  with_ors = `
          +---+                  +------------+
       Al | 1 | Bo            Di | Red or Tan | Bo or Cy
          |   | Cy               |            | Al, Bo or Cy
          +---+                  +------------+
                                    Cy stays
    `
  expect judged("Al with Bo or Cy\nAl with Cy or Bo", with_ors) == "false true"
  expect judged("Al not with Bo or Cy\nAl apart from Bo or Cy", with_ors) == "true true"
  expect judged("Bo or Cy with Di\nDi at Red or Tan", with_ors) == "true true"
  expect judged("Di with Al, Bo or Cy", with_ors) == "unclear(Di)"
  expect judged("Di with Al or Bo or Cy", with_ors) == "true"

  // A later verb's reading comes before an earlier one's choices.
  with_verb = with_ors.replace("Al, Bo or Cy", "Al with Di or Cy")
  expect judged("Al with Di or Cy stays", with_ors) == "false"
  expect judged("Al with Di or Cy stays", with_verb) == "true"
}

// The sketch is indented, since a row gives the column of an empty chair.
const two_fives = `
        Mum    Pip    Dad    Ann    Bob
      +----------------------------------+
      |                1                 |
      +----------------------------------+


        Cat    Dan    Eve    Fay    Gus
      +----------------------------------+
      |                2                 |
      +----------------------------------+
  `

test "a wish with \"or\" is met by any of its choices, and counted once" with scenarios {
  wishes = `
    Pip beside Mum or Dad
    Ann next to Mum or Dad
    Cat with Dan, Ann or Bob
    Mum and Dad beside Gus or Pip
    Eve with Ann, Bob, or Gus
    Fay beside Cat or Dan or Eve
    `
  stdout = `
    Wishes (7 of 7 met)
      met  Pip beside Mum or Dad
      met  Ann next to Mum or Dad
      met  Cat with Dan, Ann or Bob
      met  Mum beside Gus or Pip
      met  Dad beside Gus or Pip
      met  Eve with Ann, Bob, or Gus
      met  Fay beside Cat or Dan or Eve

    `
  with_tool(() => {
    expect check_wishes(two_fives, wishes) == CommandResult { stdout }
  })
}

test "a wish with \"or\" is granted by moving its first guest" with scenarios {
  wishes = "Mum stays\nPip stays\nDad stays\nCat beside Mum or Dad\n"
  stdout = `
    Wishes (3 of 4 met)
      met      Mum stays
      met      Pip stays
      met      Dad stays
      NOT MET  Cat beside Mum or Dad  at Table 2, facing south

    Swaps that would help (take any or all)
      Swap Cat (Table 2) and Ann (Table 1)
        grants: Cat beside Mum or Dad

    `
  with_tool(() => {
    expect check_wishes(two_fives, wishes) == CommandResult { exit_code: 1, stdout }
  })
}

test "a wish with \"or\" is granted by moving any of its choices" with scenarios {
  sketch = two_fives.replace("Eve  ", "empty")
  wishes = "Gus stays\nMum stays\nDad stays\nGus with Mum, Dad or Ann\n"
  stdout = `
    Wishes (3 of 4 met)
      met      Gus stays
      met      Mum stays
      met      Dad stays
      NOT MET  Gus with Mum, Dad or Ann  at Table 2, facing south

    Swaps that would help (take any or all)
      Move Ann (Table 1) to the empty chair on line 7, column 21 (Table 2)
        grants: Gus with Mum, Dad or Ann

    `
  with_tool(() => {
    expect check_wishes(sketch, wishes) == CommandResult { exit_code: 1, stdout }
  })
}

test "a choice may be moved away while another still meets the wish" with scenarios {
  sketch = two_fives.replace("Eve  ", "empty")
  wishes = "Pip beside Mum or Dad\nMum at Table 2\n"
  stdout = `
    Wishes (1 of 2 met)
      met      Pip beside Mum or Dad
      NOT MET  Mum at Table 2         at Table 1, facing south

    Swaps that would help (take any or all)
      Move Mum (Table 1) to the empty chair on line 7, column 21 (Table 2)
        grants: Mum at Table 2

    `
  with_tool(() => {
    expect check_wishes(sketch, wishes) == CommandResult { exit_code: 1, stdout }
  })
}

test "a wish with \"or\" gets a group move" with scenarios {
  sketch = `
          Ann    Bob    Cat    Dan
        +---------------------------+
        |             1             |
        +---------------------------+


          Eve    Fay    Gus    Hal
        +---------------------------+
        |             2             |
        +---------------------------+
    `
  wishes = `
    Ann beside Bob
    Cat beside Dan
    Eve beside Fay
    Gus beside Hal
    Cat stays
    Gus stays
    Dan with Fay or Hal
    `
  stdout = `
    Wishes (6 of 7 met)
      met      Ann beside Bob
      met      Cat beside Dan
      met      Eve beside Fay
      met      Gus beside Hal
      met      Cat stays
      met      Gus stays
      NOT MET  Dan with Fay or Hal  at Table 1, facing south

    Swaps that would help (take any or all)
      Make all of these together:
        Swap Ann (Table 1) and Eve (Table 2)
        Swap Bob (Table 1) and Fay (Table 2)
        grants: Dan with Fay or Hal

    `
  with_tool(() => {
    expect check_wishes(sketch, wishes) == CommandResult { exit_code: 1, stdout }
  })
}

test "one ambiguous choice makes a wish unclear, and none of its guests is moved" with scenarios {
  sketch = two_fives.replace("Dad", "Sam").replace("Gus", "Sam")
  wishes = "Pip beside Mum or Sam\nMum at Table 2\n"
  stdout = `
    Wishes (0 of 2 met)
      UNCLEAR  Pip beside Mum or Sam  a name is ambiguous
      NOT MET  Mum at Table 2         at Table 1, facing south

    No swap or group move helps without putting another wish at risk.

    Ambiguous names
      Sam  line 1, column 21  is in the sketch more than once
      Sam  line 7, column 35  is in the sketch more than once

    `
  with_tool(() => {
    expect check_wishes(sketch, wishes) == CommandResult { exit_code: 1, stdout }
  })
}

test "an unknown choice stops the check, and so do choices in another kind of wish" with scenarios {
  with_tool(() => {
    expect check_wishes(two_fives, "Pip beside Mum or Zed\n") == CommandResult {
      exit_code: 2,
      stderr: "whosits: wishes, line 1: the sketch has no guest called \"Zed\"\n",
    }

    expect check_wishes(two_fives, "Pip beside Mum or Dad\nGus apart from Ann or Bob\n")
      == CommandResult {
        exit_code: 2,
        stderr: "whosits: wishes, line 2: \"Ann or Bob\" reads as choices, "
          + "which can only follow with, beside or next to, without \"not\"\n",
      }
  })
}
