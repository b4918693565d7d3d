// Runs `check`, and reads back what it prints, for other tests to use.
import ./plan { Plan }
import ./report { check }
import ./wish_list { read_wishes }

pub fn checked(seating: Plan, wishes: [Text]) -> Text {
  check(seating, read_wishes(seating, wishes.join("\n"))).text
}

// The wishes that are called met.
pub fn met_in(advice: Str) -> List<Text> {
  advice.lines().filter_map(line => line.trim().strip_prefix("met ").map(rest => "{rest.trim()}"))
}

// Each of `swaps` is a line that begins with "Swap" or "Move", less that word.
pub data Printed { swaps: List<Text> = [], grants: List<Text> = [], says_to_redraw: Bool = false }

pub fn printed_in(advice: Str) -> List<Printed> {
  (_, some(section)) = advice.cut_text("Swaps that would help (take any or all)\n") else return []
  var found = List<Printed>()
  for line in section.cut_text("\n\n").0.lines() {
    if not line.starts_with("    ") { found.push(Printed {}) }
    edit last = found[found.size - 1]
    (word, some(rest)) = line.trim().cut(' ') else panic("a line has several words")
    match word {
      "Swap" | "Move" => last.swaps.push(rest)
      "grants:" => last.grants.push(rest)
      "redraw:" => last.says_to_redraw = true
      else => expect line == "  Make all of these together:"
    }
  }

  found
}

// What one of `Printed.swaps` names: a guest, and then another or an empty chair's line and column.
// Neither guest may have an aside, since each name is cut at its table's bracket.
pub fn names_in_swap(line: Str) -> (Text, Text) {
  [first, middle, _] = line.split_text(" (").list() else panic("a swap names two tables")
  (_, some(second)) = middle.cut_text(") ") else panic("a table's bracket is closed")
  (first, second.trim_prefix("and ").trim_prefix("to the empty chair on "))
}
