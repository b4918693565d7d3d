// Puts what was worked out into words.
import unicode
import ./geometry { compass_point }
import ./neighbors { Neighbors, Relation }
import ./place_cards { CardList, card_lists }
import ./plan { Plan, Reason, Seat }
import ./suggestions { Advice, may_move, movable_seats, suggest }
import ./swaps { Swap, any_choice_is_safe, is_promise_kept }
import ./wish_list { Entry }
import ./wishes { Layout, Wish }

// What a command prints, and whether it found nothing to mend.
pub data Report { text: Text, is_settled: Bool }

pub fn seats(plan: Plan) -> Report {
  neighbors = Neighbors(plan)
  var sections = List<Text>()
  for table_index in 0..plan.room.tables.size {
    rows = plan.seats_around(table_index).map(seat => seat_row(plan, neighbors, seat))
    sections.push(section(table_heading(plan, table_index), rows))
  }

  finish(plan, sections)
}

fn seat_row(plan: Plan, neighbors: Neighbors, seat: Seat) -> List<Text> {
  var company = List<Text>()
  linked = neighbors.linked_to(seat)
  for relation in [Relation.beside, :opposite, :back_to_back] {
    names =
      linked.filter(other => neighbors.are(relation, seat, other)).map(other => plan.label(other))
    if not names.is_empty() { company.push("{relation.text} {names.join(" and ")}") }
  }

  [plan.label(seat), facing(plan, seat), company.join("; ")]
}

fn facing(plan: Plan, seat: Seat) -> Text { "faces {compass_point(plan.spot(seat).facing)}" }

pub fn cards(plan: Plan) -> Report {
  finish(
    plan,
    card_lists(plan)
      .map(list => section(table_heading(plan, list.table_index), card_rows(plan, list))),
  )
}

fn card_rows(plan: Plan, list: CardList) -> List<List<Text>> {
  // Each stop gets its own row, with the name of whoever sits there.
  claim result.size == list.stops.size
  claim every index, stop in list.stops { result[index].get(1) == plan.label(stop.seat) }

  number_width = "{plan.chairs.size}.".size
  list.stops.map(stop => {
    number = if stop.card is some(card) { "{card}." } else { "-" }
    row: List<Text> = [
      number.pad_start(number_width),
      plan.label(stop.seat),
      facing(plan, stop.seat),
    ]
    row
  })
}

pub fn check(plan: Plan, entries: [Entry]) -> Report {
  claim before swaps_section(_, _, covered, _) { covered == entries }

  wishes = entries.filter_map(entry => entry.wish())
  layout = Layout(plan, wishes)
  met = wishes.count(wish => layout.meets(wish))
  rows = entries.map(entry => wish_row(plan, layout, entry))
  var sections: List<Text> = [section("Wishes ({met} of {entries.size} met)", rows)]
  if met < wishes.size {
    advice = suggest(plan, layout, wishes, movable_seats(plan, entries))

    // This is the step from safe moves to what the hosts are promised.
    prove every wish in wishes {
      every taken: Set<Int> { is_promise_kept(layout, advice.moves, taken, wish) }
    } by {
      // This lemma spells out what `are_safe` means for any choice of the moves.
      any_choice_is_safe(layout, wishes, advice.moves, taken, wish)
    }

    sections.push(swaps_section(plan, layout, entries, advice))
  }

  whole = finish(plan, sections)
  Report { ..whole, is_settled: whole.is_settled and met == entries.size }
}

fn wish_row(plan: Plan, layout: Layout, entry: Entry) -> List<Text> {
  match entry.meaning {
    :clear(wish) if layout.meets(wish) => ["met", entry.text]
    :clear(wish) => ["NOT MET", entry.text, situation(plan, layout, wish)]
    :unclear(_) => ["UNCLEAR", entry.text, "a name is ambiguous"]
  }
}

// How the guests of a wish sit at present.
fn situation(plan: Plan, layout: Layout, wish: Wish) -> Text {
  table_name = plan.room.tables[wish.guest.table_index].name
  other = wish.other_guest()
    else return "at {table_name}, facing {compass_point(plan.spot(wish.guest).facing)}"
  tables = if other.table_index == wish.guest.table_index {
    "both at {table_name}"
  } else {
    "at {table_name} and {plan.room.tables[other.table_index].name}"
  }

  is_back_to_back = layout.meets(Wish { guest: wish.guest, want: :related(:back_to_back, other) })
  if is_back_to_back { "{tables}, back to back" } else { tables }
}

fn swaps_section(plan: Plan, layout: Layout, entries: [Entry], advice: Advice) -> Text {
  // No swaps are printed unless every choice of them is safe for every wish that was read.
  proved require every entry in entries {
    if entry.meaning is :clear(wish) {
      layout.can_judge(plan, wish)
        and every taken: Set<Int> { is_promise_kept(layout, advice.moves, taken, wish) }
    }
  }

  // An unclear wish can't be judged, so its guests aren't moved, and nor is an ambiguous name.
  proved require every move in advice.moves {
    every swap in move.swaps {
      may_move(plan, entries, swap.one) and may_move(plan, entries, swap.other)
    }
  }

  if advice.moves.is_empty() {
    return "No swap or group move helps without putting another wish at risk.\n"
  }

  var text = "Swaps that would help (take any or all)\n"
  for move in advice.moves {
    if move.is_group() { text.add("  Make all of these together:\n") }
    indent = if move.is_group() { "    " } else { "  " }
    for swap in move.swaps { text.add("{indent}{describe_swap(plan, swap)}\n") }
    for entry in entries {
      if entry.wish() is some(wish) and move.grants(layout, wish) {
        text.add("    grants: {entry.text}\n")
      }
    }

    if advice.to_redraw.has(move) {
      text.add("    redraw: these names won't fit as drawn, so make room and check again\n")
    }
  }

  text
}

fn describe_swap(plan: Plan, swap: Swap) -> Text {
  mover = "{plan.label(swap.one)} ({plan.room.tables[swap.one.table_index].name})"
  destination = plan.room.tables[swap.other.table_index].name
  if plan.occupant(swap.other) is :nobody {
    typed_at = plan.spot(swap.other).name_bounds.top_left()
    "Move {mover} to the empty chair on {typed_at.describe()} ({destination})"
  } else {
    "Swap {mover} and {plan.label(swap.other)} ({destination})"
  }
}

fn table_heading(plan: Plan, table_index: Size) -> Text {
  described = plan.room.tables[table_index]
  guests = plan.seats_around(table_index).count(seat => plan.occupant(seat) is :guest)
  "{described.name} ({described.shape.text}, {guests.with_noun("guest", "guests")})"
}

// Every report ends with the ambiguous names, so that no command drops a guest in silence.
fn finish(plan: Plan, take sections: List<Text>) -> Report {
  var rows = List<List<Text>>()
  for ambiguity in plan.ambiguities {
    name = plan.room.names[ambiguity.name]
    rows.push([name.text, name.start().describe(), explain(plan, ambiguity.reason)])
  }

  if not rows.is_empty() { sections.push(section("Ambiguous names", rows)) }
  if plan.room.tables.is_empty() {
    sections.push("No tables were found. Draw each as a closed outline.\n")
  }

  Report {
    text: sections.join("\n"),
    is_settled: rows.is_empty() and not plan.room.tables.is_empty(),
  }
}

fn explain(plan: Plan, reason: Reason) -> Text {
  tables = plan.room.tables
  match reason {
    :repeated => "is in the sketch more than once"
    :several_guests => "may be several guests: put just two spaces between names"
    :position(:no_table) => "isn't near a table: if it's no guest, put it in [brackets]"
    :position(:on_table) => "is inside a table, which should hold just a one-line label"
    :position(:open_outline(gap)) => "is by an outline that doesn't close: see {gap.describe()}"
    :position(:by_landmark(index)) =>
      "is nearest to the landmark {plan.room.landmarks[index].name}: "
        + "if that's a table, remove its brackets"
    :position(:outside_room) =>
      "is outside a shape that has another inside it, and so is read as a room"
    :position(:between_tables(one, other)) =>
      "could be at {tables[one].name} or {tables[other].name}"
    :position(:between_ends(index)) => "could be at either end of {tables[index].name}"
    :position(:at_corner(index)) =>
      "is at a corner of {tables[index].name}, and could face two ways"
    :position(:behind_name) => "has another name between it and the table"
  }
}

fn section(heading: Str, rows: [List<Text>]) -> Text {
  var text = "{heading}\n"
  for line in unicode.format_table(rows, []).lines() { text.add("  {line.trim_end()}\n") }
  text
}
