import random

const guests: List<Text> = [
  "ann", "bob", "cat", "dan", "eve", "fay", "gus", "zoë", "or", "or levi", "levi", "ben", "ben or",
  "sam or samuel", "lee, jr.", "eve or fay",
]

fn split(text: Str) -> Text {
  names = split_choices(text, name => guests.has(name.lower_ascii())) catch bad { return "{bad}" }
  names.join("|")
}

test split {
  "Ann or Bob"                            => "Ann|Bob"
  "Ann OR Zoë"                            => "Ann|Zoë"
  "Ann, Bob or Cat"                       => "Ann|Bob|Cat"
  "Ann, Bob, or Cat"                      => "Ann|Bob|Cat"
  "Ann ,Bob,or Cat"                       => "Ann|Bob|Cat"
  "Ann or Bob, Cat or Dan"                => "Ann|Bob|Cat|Dan"
  "Ann, Bob, Cat, Dan, Eve or Gus"        => "Ann|Bob|Cat|Dan|Eve|Gus"
  "Or or Ann"                             => "Or|Ann"
  "Ann or Or or Bob"                      => "Ann|Or|Bob"
  "Ann, Or Levi or Bob"                   => "Ann|Or Levi|Bob"
  "Ann, or Or Levi"                       => "Ann|Or Levi"
  "Ben Or or Ann"                         => "Ben Or|Ann"
  "Ben or Ann"                            => "Ben|Ann"
  "Sam or Samuel or Lee, Jr."             => "Sam or Samuel|Lee, Jr."
  "Eve or Fay or Gus"                     => "Eve or Fay|Gus"
  "Ann, Bob, Cat, Dan, Gus or Eve or Fay" => "Ann|Bob|Cat|Dan|Gus|Eve or Fay"
}

fn refused(text: Str) -> BadChoices? {
  _ = split_choices(text, name => guests.has(name.lower_ascii())) catch bad { return bad }
  none
}

test "an unknown choice is named alone" {
  text =
    each("Zed or Ann", "Ann, Zed or Bob", "Ann, Bob, or Zed", "Sam or Samuel or Zed", "Zed or Yan")
  expect refused(text) == :unknown("Zed")
}

test "there are at most six choices, with \"or\" before the last" {
  expect refused("Ann, Bob, Cat, Dan, Fay, Eve or Gus") == :too_many
  expect refused("Ann or Bob, Cat") == :no_final_or
  expect refused("Ann or Bob,") == :unknown("Bob,")
  expect not has_or(each("Ann, Bob", "Ben Or", "Or Levi", "Nora Orr", "or"))
}

test "any list of guests is split into just those guests" (seed: u64) {
  var rng = random.new(seed)
  pool: List<Text> = ["Ann", "Bob", "Zoë", "Cat", "Or Levi", "Sam or Samuel", "Lee, Jr.", "Ben Or"]
  names = rng.sample(pool, rng.between(2, 6))
  var text = copy names[0]
  for index in 1..names.size {
    text.add([" or ", ", or ", ", ", ","][rng.below(if index == names.size - 1 { 2 } else { 4 })])
    text.add(names[index])
  }

  expect has_or(text) and split(text) == names.join("|")
}
