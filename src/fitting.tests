// This test scatters names among marks, and tries every choice of exchanges on the whole page.
import random { Rng }
import ./grid { Grid }
import ./room { read_room }

const names: List<Text> = [
  "Al",
  "Bob",
  "Cyril",
  "Di Jr.",
  "Ed + 1",
  "Fi (v)",
  "李明",
  "G-H",
  "(H) I",
  `"J" K`,
  "'Lu",
  "M ( n )",
  "O (*)",
  "山\u{3000}田",
]

const marks: List<Text> = ["*", ".", "-", "'", "/", "|", ":", "(", ")", "+", "[X]", `"`]

fn scatter(edit rng: Rng) -> Text {
  var page = ""
  for _ in 0..4 {
    for _ in 0..6 {
      pieces = if rng.below(3) == 0 { marks } else { names }
      page.add(" ".repeat(rng.between(1, 5)) + pieces[rng.below(pieces.size)])
    }

    page.add("\n")
  }

  page
}

// The new name keeps one end or the other of the old one.
fn put(edit rng: Rng, before: Bounds, source: Bounds) -> Overtyping {
  left = if rng.below(2) == 0 { before.left } else { before.right - source.width() }
  Overtyping { before, after: Bounds { ..before, left, right: left + source.width() }, source }
}

// Types the page again, or returns none if a name has no room.
fn retyped_page(room: Room, made: [Overtyping]) -> Text? {
  var page = List.filled(room.grid.height(), List<Text>.filled(90, " "))
  for at in room.grid.points() {
    if made.any(typed => typed.before.has(at)) { continue }
    is_first_column = at.x == 0 or room.grid.after(at.shifted(-1, 0)) == at
    page[at.y][at.x] = if is_first_column { room.grid.text(at.y, at.x, at.x) } else { "" }
  }

  for Overtyping { after, source, .. } in made {
    for at in after.top_row() {
      if at.x < 0 or page[at.y][at.x] != " " or room.obstacles.has(at) { return none }
      page[at.y][at.x] = ""
    }

    page[after.top][after.left] = room.grid.text(source.top, source.left, source.right)
  }

  page.map(line => line.join("")).join("\n")
}

fn is_read_as_typed(room: Room, made: [Overtyping]) -> Bool {
  page = retyped_page(room, made) else return false
  moves = Map.of(made, typed => (typed.source, typed.after))
  expected = room.phrases.map(phrase => (phrase.text, moves.get(phrase.bounds) else phrase.bounds))
  guests = room.names.map(name => moves.get(name.bounds) else name.bounds)
  Set.of(find_phrases(Grid(page)).map(phrase => (phrase.text, phrase.bounds))) == Set.of(expected)
    and made.all(typed => {
      typed.after == typed.before
        or guests.count(name => name.top == typed.after.top and name.columns_to(typed.after) <= 2)
          == 1
    })
}

test "an exchange fits just if the page is read as it was typed, with each choice of the others" (
  seed: u64,
) {
  variant = each(0..15)
  swaps_in_each = if variant < 10 { 1 } else { 2 + variant % 2 }
  var rng = random.stream(seed, variant)
  room = read_room(scatter(edit rng))
  var unmoved = room.names.map(name => name.bounds), fitted = List<Exchange>()
  var choices: List<List<Overtyping>> = [[]]
  rng.shuffle(edit unmoved)
  for group in unmoved.chunks(2 * swaps_in_each) {
    var next = Exchange { names: [] }
    for pair in group.chunks(2) {
      [one, other] = pair else continue
      next.names.append([put(edit rng, one, other), put(edit rng, other, one)])
    }

    with_next = choices.map(made => made + next.names)
    is_fitted = fits(room, fitted, next)
    expect is_fitted == with_next.all(made => is_read_as_typed(room, made))
    if is_fitted {
      fitted.push(next)
      choices.append(with_next)
    }
  }
}

test "a name doesn't fit next to a bracket that pairs with a distant one" {
  room = read_room("(    Annabel     Bartholomew    Cy    )  Di\n\n\nEve")
  (di, eve) = (room.names[3].bounds, room.names[4].bounds)
  after = Bounds { ..di, left: di.left - 1 }
  expect not fits(room, [], Exchange { names: [Overtyping { before: di, after, source: eve }] })
}
