// Reads the suggestions back from what `check` prints, for other tests to take.

// Each of `swaps` is a line that begins with "Swap" or "Move", less that word.
pub data Printed { swaps: List<Text> = [], grants: List<Text> = [], says_to_redraw: Bool = false }

pub fn printed_in(advice: Str) -> List<Printed> {
  (_, some(section)) = advice.cut_text("Swaps that would help (take any or all)\n") else return []
  var found = List<Printed>()
  for line in section.cut_text("\n\n").0.lines() {
    if not line.starts_with("    ") { found.push(Printed {}) }
    edit last = found[found.size - 1]
    (word, some(rest)) = line.trim().cut(' ') else panic("a line has several words")
    match word {
      "Swap" | "Move" => last.swaps.push(rest)
      "grants:" => last.grants.push(rest)
      "redraw:" => last.says_to_redraw = true
      else => expect line == "  Make all of these together:"
    }
  }

  found
}
