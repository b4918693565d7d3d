// Reads the hosts' wishes, such as "Ana and Ben not with Uncle Ray", against a plan.
import printf
import unicode
import ./choices { has_or, max_choices, split_choices }
import ./neighbors { Relation }
import ./phrases { name_key }
import ./plan { Plan, Seat }
import ./room { Room }
import ./views { Sight }
import ./wishes { Want, Wish }

// A wish that names an ambiguous guest is unclear. It holds the seated guests that it also names.
pub type Meaning = clear(Wish) | unclear(List<Seat>)

// One guest's wish. A line about several guests makes an entry for each.
pub data Entry { text: Text, meaning: Meaning }

pub fn Entry.wish(self) -> Wish? {
  if @meaning is :clear(wish) { wish } else { none }
}

// Every line that couldn't be read. None is skipped, since a swap could then break its wish.
pub data BadLines { messages: List<Text> }

type Mistake { message: Text }

type Verb = related(Relation) | apart | at | sees | stays

// The message for a line that has no verb lists each one's first spelling, in this order.
const verb_spellings: List<(Verb, List<Text>)> = [
  (:related(:beside), ["beside", "next to"]),
  (:related(:opposite), ["opposite", "across from"]),
  (:related(:back_to_back), ["back to back with"]),
  (:related(:companions), ["with"]),
  (:apart, ["apart from"]),
  (:at, ["at"]),
  (:sees, ["sees", "see"]),
  (:stays, ["stays", "stay"]),
]

// Guests are looked up by the key of their name.
type Guests = Map<Text, Whereabouts>
type Whereabouts = seated(Seat) | ambiguous

pub fn read_wishes(plan: Plan, text: Str) -> List<Entry> {
  // Unless the whole list is refused, it has every wish on every line, and only notes are skipped.
  claim if succeeds {
    every line in text.lines() {
      is_note(words_of(line))
        or (read_line(plan.room, list_guests(plan), words_of(line)) returns found
          and has_all(result, found))
    }
  }

  guests = list_guests(plan)
  var entries = List<Entry>(), messages = List<Text>()
  for index, line in text.lines() {
    invariant if messages.is_empty() {
      every earlier in text.lines()[..index] {
        is_note(words_of(earlier))
          or (read_line(plan.room, guests, words_of(earlier)) returns found
            and has_all(entries, found))
      }
    }

    words = words_of(line)
    if is_note(words) { continue }
    found = read_line(plan.room, guests, words) catch mistake {
      messages.push("line {index + 1}: {mistake.message}")
      continue
    }

    entries.append(found)
  }

  if not messages.is_empty() { fail BadLines { messages } }
  entries
}

spec fn has_all(entries: [Entry], found: [Entry]) -> Bool {
  found.size > 0 and every entry in found { entries.has(entry) }
}

fn words_of(line: Str) -> List<Text> {
  unicode.words(line).map(word => printf.replace_control_chars(word))
}

fn is_note(words: [Text]) -> Bool { words.is_empty() or words[0].starts_with("#") }

fn list_guests(plan: Plan) -> Guests {
  var guests: Guests = Map()
  for ambiguity in plan.ambiguities { guests[plan.keys[ambiguity.name]] = :ambiguous }
  for seat in plan.seats() {
    if plan.occupant(seat) is :guest {
      guests[plan.keys[plan.chairs[seat.chair].name]] = :seated(seat)
    }
  }

  guests
}

// A line that's been cut around its verb. `link` is the verb as it was typed, with any "not".
data Sentence {
  subjects: Text,
  link: Text,
  verb: Verb,
  is_negated: Bool,
  object: Text,
  has_choices: Bool = false,  // Whether to read the object as a list, and not as one name.
}

// A verb can also be part of a name, as in "Lisa See", so this takes the first reading that works.
fn read_line(room: Room, guests: Guests, words: [Text]) -> List<Entry> {
  claim if succeeds { result.size > 0 }

  var mistakes = List<(Sentence, Mistake)>()
  for sentence in readings(words) {
    return understand(room, guests, sentence) catch mistake {
      mistakes.push((sentence, mistake))
      continue
    }
  }

  verbs = verb_spellings.map(((_, spellings)) => spellings[0]).join(", ")
  (_, likeliest) = mistakes.min_by(((sentence, _)) => -likelihood(guests, sentence))
    else fail Mistake { message: "expected a name and then one of: {verbs}" }
  fail likeliest
}

// Ranks the readings of a bad line, so that its message names the choice that's at fault. A reading
// with choices is likelier than any other, and more so the more of its start is guests' names.
fn likelihood(guests: Guests, sentence: Sentence) -> Int {
  if not sentence.has_choices { return 0 }
  1 + subjects_of(sentence).filter(name => guests.has(name_key(name))).sum(name => name.size)
}

fn readings(words: [Text]) -> List<Sentence> {
  var sentences = List<Sentence>()
  lowered = words.map(word => word.lower_ascii())
  for start in 1..words.size {
    is_negated = start > 1 and lowered[start - 1] == "not"
    link_start = if is_negated { start - 1 } else { start }
    for (verb, spellings) in verb_spellings {
      for spelling in spellings {
        end = start + spelling.words().count()
        if end > words.size or lowered[start..end].join(" ") != spelling { continue }
        if (verb is :stays) != (end == words.size) { continue }
        sentences.push(Sentence {
          subjects: words[..link_start].join(" "),
          link: words[link_start..end].join(" "),
          verb,
          is_negated,
          object: words[end..].join(" "),
        })
      }
    }
  }

  // A name may have "or" in it, so the readings with choices come after all the others.
  listing = sentences.filter(sentence => has_or(sentence.object))
  sentences + listing.map(sentence => Sentence { ..sentence, has_choices: true })
}

fn understand(room: Room, guests: Guests, sentence: Sentence) -> List<Entry> {
  // Each guest that the line begins with gets a wish.
  claim if succeeds {
    result.size == subjects_of(sentence).size and result.size > 0
  }

  var entries = List<Entry>()
  for subject in subjects_of(sentence) {
    // This is looked up first, so that an unknown guest is reported before any later mistake.
    guest = find_guest(guests, subject.trim())
    meaning = if sentence.has_choices {
      meaning_with_choices(guests, sentence, subject.trim(), guest)
    } else {
      plain_meaning(room, guests, sentence, subject.trim(), guest)
    }

    entries.push(Entry {
      text: "{subject.trim()} {sentence.link} {sentence.object}".trim(),
      meaning,
    })
  }

  entries
}

fn plain_meaning(
  room: Room,
  guests: Guests,
  sentence: Sentence,
  subject: Str,
  guest: Seat?,
) -> Meaning {
  want = read_want(room, guests, sentence, guest)
  if name_key(subject) == name_key(sentence.object) and sentence.verb is not (:at | :sees) {
    fail Mistake { message: "{sentence.object} is on both sides of this wish" }
  }

  match (guest, want) {
    (some(seat), some(known)) =>
      :clear(Wish { guest: seat, want: known, is_negated: sentence.is_negated })
    (some(seat), none) => :unclear([seat])
    (none, some(:related(_, seat) | :apart_from(seat))) => :unclear([seat])
    (none, _) => :unclear([])
  }
}

fn meaning_with_choices(guests: Guests, sentence: Sentence, subject: Str, guest: Seat?) -> Meaning {
  relation = match sentence.verb {
    :related(asked) if asked is :beside | :companions and not sentence.is_negated => asked
    else => fail Mistake {
      message: "\"{sentence.object}\" reads as choices, "
        + "which can only follow with, beside or next to, without \"not\"",
    }
  }

  var names: List<Text> = [subject]
  for choice in read_choices(guests, sentence.object) {
    if names.any(name => name_key(name) == name_key(choice)) {
      fail Mistake { message: "{choice} is named twice in this wish" }
    }

    names.push(choice)
  }

  var seats = names[1..].filter_map(name => find_guest(guests, name))
  if guest is some(seat) { seats.insert(0, seat) }
  if seats.size < names.size { return :unclear(seats) }
  :clear(Wish { guest: seats[0], want: :related_to_any(relation, seats[1..]) })
}

fn read_choices(guests: Guests, text: Str) -> List<Text> {
  split_choices(text, name => guests.has(name_key(name))) catch bad {
    fail match bad {
      :unknown(name) => no_such_guest(name)
      :too_many => Mistake { message: "a wish can have at most {max_choices} choices" }
      :no_final_or => Mistake { message: "expected \"or\" before the last choice" }
    }
  }
}

fn subjects_of(sentence: Sentence) -> List<Text> {
  listed = sentence.subjects.replace(", and ", ",").replace(" and ", ",").replace("&", ",")
  listed.split(',').map(subject => "{subject}")
}

// Returns none if what's wanted depends on the seat of an ambiguous guest.
fn read_want(room: Room, guests: Guests, sentence: Sentence, guest: Seat?) -> Want? {
  object = sentence.object
  match sentence.verb {
    :related(relation) => :related(relation, try find_guest(guests, object))
    :apart => :apart_from(try find_guest(guests, object))
    :sees => :view_of(find_sight(room, object))
    :stays => :in_seat(try guest)
    :at => match find_sight(room, object) {
      :whole_table(index) => :at_table(index)
      :landmark(_) => fail Mistake {
        message: "nobody can sit at \"{object}\", which is a landmark",
      }
    }
  }
}

// Returns none for an ambiguous name.
fn find_guest(guests: Guests, name: Str) -> Seat? {
  match guests.get(name_key(name)) {
    some(:seated(seat)) => seat
    some(:ambiguous) => none
    none => fail no_such_guest(name)
  }
}

fn no_such_guest(name: Str) -> Mistake {
  Mistake { message: "the sketch has no guest called \"{name}\"" }
}

fn find_sight(room: Room, name: Str) -> Sight {
  key = name_key(name)
  exact = sights_called(room, key)
  found = if exact.is_empty() { sights_called(room, key.trim_prefix("the ")) } else { exact }
  match found {
    [sight] => sight
    [] => fail Mistake { message: "the sketch has no table or landmark called \"{name}\"" }
    else => fail Mistake { message: "several tables or landmarks are called \"{name}\"" }
  }
}

fn sights_called(room: Room, key: Str) -> List<Sight> {
  var sights = List<Sight>()
  for index, named in room.tables {
    if name_key(named.name) == key { sights.push(:whole_table(index)) }
  }

  for index, named in room.landmarks {
    if name_key(named.name) == key { sights.push(:landmark(index)) }
  }

  sights
}
