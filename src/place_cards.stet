// Decides who gets a place card, and numbers the cards along the walk.
import ./plan { Plan, Seat }
import ./route { walking_order }

// A chair that the walk passes. It has no card if it's empty, or held for an ambiguous name.
pub data Stop { seat: Seat, card: Size? }

pub data CardList { table_index: Size, stops: List<Stop> }

// The cards are numbered through the whole room, so that they can be stacked in one pile.
pub fn card_lists(plan: Plan) -> List<CardList> {
  // Each name in the sketch is on exactly one card, unless it's reported as ambiguous or stands for
  // an empty chair, and then it's on none.
  claim every name in 0..plan.room.names.size {
    whole_walk(result).count(stop => is_card_for(plan, stop, name))
      == Int(plan.is_seated_guest(name))
  }

  // The cards are numbered from 1, with no gap or repeat.
  claim are_numbered(whole_walk(result), 0)

  // They follow the walk, from table to table and around each.
  claim result.map(list => list.table_index) == walking_order(plan.room)
  claim every list in result {
    list.stops.map(stop => stop.seat) == plan.seats_around(list.table_index)
  }

  order = walking_order(plan.room)
  var lists = List<CardList>(), card_count = 0
  for done, table_index in order {
    invariant lists.map(list => list.table_index) == order[..done]

    invariant card_count == count_cards(whole_walk(lists))
    invariant every index, chair in plan.chairs {
      whole_walk(lists).count(stop => stop.seat.chair == index)
        == order[..done].count(visited => visited == chair.spot.table_index)
    }

    stops = number_cards(plan, plan.seats_around(table_index), card_count)
    spec walked = whole_walk(lists)
    proof numbering_goes_on(walked, stops)
    prove every index in 0..plan.chairs.size {
      stops.count(stop => stop.seat.chair == index)
        == Int(plan.chairs[index].spot.table_index == table_index)
    } by {
      passes_own_chairs(plan, table_index, stops, index)
    }

    card_count += stops.count(stop => stop.card is not none)
    lists.push(CardList { table_index, stops })
  }

  prove every index in 0..plan.chairs.size {
    whole_walk(lists).count(stop => stop.seat.chair == index) == 1
  }

  prove every name in 0..plan.room.names.size {
    whole_walk(lists).count(stop => is_card_for(plan, stop, name))
      == Int(plan.is_seated_guest(name))
  } by {
    one_card_each(plan, whole_walk(lists), name)
  }

  lists
}

fn number_cards(plan: Plan, seats: [Seat], earlier_cards: Size) -> List<Stop> {
  claim result.map(stop => stop.seat) == seats
  claim every stop in result { is_right(plan, stop) }
  claim are_numbered(result, earlier_cards)

  var stops = List<Stop>(), card_count = earlier_cards
  for seat in seats {
    invariant card_count == earlier_cards + count_cards(stops)

    needs_card = plan.occupant(seat) is :guest
    if needs_card { card_count += 1 }
    stops.push(Stop { seat, card: if needs_card { card_count } else { none } })
  }

  stops
}

spec fn whole_walk(lists: [CardList]) -> [Stop] { lists.flat_map(list => list.stops) }

spec fn is_card_for(plan: Plan, stop: Stop, name: Int) -> Bool {
  stop.card is not none and plan.chairs.get(stop.seat.chair)?.name == name
}

spec fn count_cards(stops: [Stop]) -> Int { stops.count(stop => stop.card is not none) }

spec fn are_numbered(stops: [Stop], earlier_cards: Int) -> Bool {
  every index, stop in stops {
    if stop.card is some(number) { number == earlier_cards + count_cards(stops[..index]) + 1 }
  }
}

spec fn is_right(plan: Plan, stop: Stop) -> Bool {
  stop.seat.chair < plan.chairs.size
    and (stop.card is not none) == (plan.occupant(stop.seat) is :guest)
}

proof fn one_card_each(plan: Plan, walk: [Stop], name: Int) {
  require 0 <= name < plan.room.names.size
  require every stop in walk { is_right(plan, stop) }
  require every index in 0..plan.chairs.size { walk.count(stop => stop.seat.chair == index) == 1 }

  claim walk.count(stop => is_card_for(plan, stop, name)) == Int(plan.is_seated_guest(name))

  if plan.chairs.find_where(chair => chair.name == name and not chair.is_held) is some(own)
      and plan.is_seated_guest(name) {
    count_same(walk, stop => is_card_for(plan, stop, name), stop => stop.seat.chair == own)
  }
}

proof fn numbering_goes_on(walked: [Stop], stops: [Stop]) {
  require are_numbered(walked, 0), are_numbered(stops, count_cards(walked))

  claim are_numbered(walked + stops, 0)
}

proof fn passes_own_chairs(plan: Plan, table_index: Size, stops: [Stop], index: Int) {
  require 0 <= index < plan.chairs.size
  require stops.map(stop => stop.seat) == plan.seats_around(table_index)

  claim stops.count(stop => stop.seat.chair == index)
    == Int(plan.chairs[index].spot.table_index == table_index)

  prove stops.count(stop => stop.seat.chair == index)
    == stops.map(stop => stop.seat).count(seat => seat.chair == index)
}
