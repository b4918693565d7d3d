// Splits a wish's choices, such as "Ann, Bob or Cat", into names. A name may itself have "or" or a
// comma in it, as "Ben Or" does, so this goes by who the guests are.

pub const max_choices = 6

pub type BadChoices = unknown(Text) | too_many | no_final_or

pub fn has_or(text: Str) -> Bool { cuts(text).any(cut => cut.is_or) }

// If there are several ways, the earlier names are as long as they can be.
pub fn split_choices(text: Str, is_guest: fn(Str) -> Bool) -> List<Text> {
  Progress { names, unread } = read_on(Progress { names: [], unread: text }, is_guest)
  if unread.is_empty() { return names }
  if names.size == max_choices { fail BadChoices.too_many }
  if is_guest(unread) { fail BadChoices.no_final_or }
  fail BadChoices.unknown(cuts(unread).first()?.before else unread)
}

data Progress { names: List<Text>, unread: Text }

// Tries each name that could come next, and returns the attempt that gets furthest.
fn read_on(so_far: Progress, is_guest: fn(Str) -> Bool) -> Progress {
  if so_far.names.size == max_choices { return so_far }
  attempts = cuts(so_far.unread).filter(cut => is_guest(cut.before)).map(cut => {
    var names = so_far.names
    names.push(cut.before)
    if cut.is_or and names.size < max_choices and is_guest(cut.after) {
      names.push(cut.after)
      return Progress { names, unread: "" }
    }

    read_on(Progress { names, unread: cut.after }, is_guest)
  })

  attempts.min_by(attempt => (attempt.unread.size, attempt.names.map(name => -name.size)))
    else so_far
}

// What's on each side of a comma or an "or". Neither side is empty.
data Cut { before: Str, is_or: Bool, after: Str }

// Every place where a name could end, from left to right. The words have single spaces between.
fn cuts(text: Str) -> List<Cut> {
  lowered = text.lower_ascii()
  var found = List<Cut>()
  for start in 1..text.size {
    for separator in [", or ", ",or ", " or ", ","] {
      end = start + separator.size
      if end < text.size and lowered.bytes[start..end] == separator.bytes {
        found.push(Cut {
          before: text[..start].trim(),
          is_or: separator != ",",
          after: text[end..].trim(),
        })
      }
    }
  }

  found
}
