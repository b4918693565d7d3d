// The seating plan that a sketch shows: a chair or a doubt for each of its names.
import unicode
import ./glyphs { enclosure_of }
import ./phrases { name_key }
import ./placement { Doubt, Placement, Spot, has_stance, place }
import ./room { Room }

// `name` is an index into the room's names. A chair is held when its name is ambiguous: nobody is
// seated there, but the guests on its two sides aren't taken to be beside each other.
pub data Chair { name: Size, spot: Spot, is_held: Bool }

pub type Reason = position(Doubt) | repeated | several_guests

pub data Ambiguity { name: Size, reason: Reason }

// A chair's identity: indexes into the room's tables and the plan's chairs.
pub data Seat { table_index: Size, chair: Size }

pub type Plan {
  pub readonly room: Room,
  pub readonly keys: List<Text>,  // The key of each of the room's names.
  pub readonly chairs: List<Chair>,
  pub readonly ambiguities: List<Ambiguity>,
}
  // Every name gets exactly one seat or is reported as ambiguous, and never both.
  claim every name in 0..@room.names.size {
    seat_count(@chairs, name) + report_count(@ambiguities, name) == 1
  }
  // A name that's typed twice isn't seated, or one guest could have two seats.
  claim every chair in @chairs { chair.is_held or is_unique(@keys, chair.name) }
  // Every chair is at one of the room's tables, so a walk past all of those misses nobody.
  claim every chair in @chairs {
    chair.spot.table_index < @room.tables.size and chair.name < @room.names.size
  }
  claim @keys.size == @room.names.size
  // Each key is its own name's, or the wrong guest could be taken for an empty chair or a repeat.
  claim every index, name in @room.names { @keys[index] == name_key(name.text) }

// Whether one of the room's names is neither reported as ambiguous nor the word for an empty chair.
pub spec fn Plan.is_seated_guest(self, name: Int) -> Bool {
  report_count(@ambiguities, name) == 0 and @keys.get(name) is some(key) and key != empty_chair
}

spec fn is_unique(keys: [Text], name: Int) -> Bool {
  0 <= name < keys.size and (keys[name] == empty_chair or keys.count(key => key == keys[name]) <= 1)
}

spec fn seat_count(chairs: [Chair], name: Int) -> Int {
  chairs.count(chair => chair.name == name and not chair.is_held)
}

spec fn report_count(ambiguities: [Ambiguity], name: Int) -> Int {
  ambiguities.count(ambiguity => ambiguity.name == name)
}

// This word is placed like a name, and stands for a chair that nobody has.
const empty_chair = "empty"

pub fn Plan.new(take room: Room) -> Plan {
  keys = room.names.map(name => name_key(name.text))
  repeated = repeated_keys(keys)
  lettering = Set.of(room.names.flat_map(name => name.points()))
  var chairs = List<Chair>(), ambiguities = List<Ambiguity>()
  for name, phrase in room.names {
    invariant every other in 0..room.names.size {
      seat_count(chairs, other) + report_count(ambiguities, other)
        == if other < name { 1 } else { 0 }
    }

    placement = place(room, phrase.bounds, at => lettering.has(at))
    match decide(placement, keys[name], repeated.has(keys[name])) {
      :seat(spot) => chairs.push(Chair { name, spot, is_held: false })
      :report(reason, spots) => {
        ambiguities.push(Ambiguity { name, reason })
        chairs.append(spots.map(spot => Chair { name, spot, is_held: true }))
      }
    }
  }

  Plan { room, keys, chairs, ambiguities }
}

type Decision = seat(Spot) | report(Reason, List<Spot>)

fn decide(placement: Placement, key: Str, is_repeated: Bool) -> Decision {
  match placement {
    :ambiguous(doubt, spots) => :report(:position(doubt), spots)
    :seated(spot) if is_repeated and key != empty_chair => :report(:repeated, [spot])
    :seated(spot) if reads_as_several(key) => :report(:several_guests, [spot])
    :seated(spot) => :seat(spot)
  }
}

fn reads_as_several(key: Str) -> Bool {
  ["&", ",", "/", " and "].any(joiner => key.contains(joiner)) or adds_name(key)
}

// "Fi + Gus" does, but "Tom +1" and "Tom (+guest)" only have a note.
fn adds_name(key: Str) -> Bool {
  (before, some(after)) = key.cut('+') else return false
  before.char_list().last() is some(last)
    and (last == ' ' or unicode.is_letter(last))
    and after.char_list().first_where(glyph => glyph != ' ' and enclosure_of(glyph) is none)
      is some(next)
    and unicode.is_letter(next)
}

fn repeated_keys(keys: [Text]) -> Set<Text> {
  claim every key in keys { result.has(key) == (keys.count(other => other == key) > 1) }

  var seen = Set<Text>(), repeated = Set<Text>()
  for index, key in keys {
    invariant every text: Text {
      seen.has(text) == (keys[..index].count(other => other == text) > 0)
    }

    invariant every text: Text {
      repeated.has(text) == (keys[..index].count(other => other == text) > 1)
    }

    if not seen.add(key) { repeated.add(key) }
  }

  repeated
}

pub fn Plan.seats(self) -> List<Seat> {
  List.filled_by(@chairs.size, chair => Seat {
    table_index: @chairs[chair].spot.table_index,
    chair,
  })
}

// A table's seats in walking order: clockwise from the top, and through the inside of a U.
pub fn Plan.seats_around(self, table_index: Size) -> List<Seat> {
  // The walk passes each of the table's chairs once, and no others.
  claim every seat in result {
    seat.table_index == table_index and @chairs[seat.chair].spot.table_index == table_index
  }

  claim every index, chair in @chairs {
    if chair.spot.table_index == table_index { result.count(seat => seat.chair == index) == 1 }
  }

  // It keeps their clockwise order, though it may start partway around.
  spec ring = @seats_clockwise(table_index)
  claim any start in 0..=ring.size { result == ring[start..] + ring[..start] }

  // A chair that's alone over a circle's middle comes first. Otherwise it starts at the very top.
  claim if ring.count(seat => @is_over_middle(seat)) == 1 {
    @is_over_middle(result[0])
  } else {
    result == ring
  }

  seats = @seats_clockwise(table_index)
  is_one_on_top = seats.count(seat => @is_over_middle(seat)) == 1
  first = if is_one_on_top {
    seats.find_where(seat => @is_over_middle(seat)) else panic("one was counted")
  } else {
    0
  }

  starting_at(seats, first)
}

fn starting_at(ring: [Seat], first: Size) -> List<Seat> {
  require first <= ring.size

  claim result == ring[first..] + ring[..first]
  claim every seat in result { ring.has(seat) }
  claim every index: Int {
    result.count(seat => seat.chair == index) == ring.count(seat => seat.chair == index)
  }

  ring[first..] + ring[..first]
}

fn Plan.seats_clockwise(self, table_index: Size) -> List<Seat> {
  claim every seat in result {
    seat.table_index == table_index and @chairs[seat.chair].spot.table_index == table_index
  }

  claim every index, chair in @chairs {
    if chair.spot.table_index == table_index { result.count(seat => seat.chair == index) == 1 }
  }

  // It never turns back.
  claim every index in 1..result.size {
    @spot(result[index - 1]).clockwise <= @spot(result[index]).clockwise
  }

  @seats().filter(seat => seat.table_index == table_index).sorted_by(seat => @spot(seat).clockwise)
}

fn Plan.is_over_middle(self, seat: Seat) -> Bool {
  near = @room.tables[seat.table_index]
  near.shape is :round and has_stance(near, @spot(seat), :over)
}

pub fn Plan.spot(self, seat: Seat) -> Spot { @chairs[seat.chair].spot }

pub type Occupant = guest | nobody | unknown

pub fn Plan.occupant(self, seat: Seat) -> Occupant {
  chair = @chairs[seat.chair]
  if chair.is_held { :unknown } else if @keys[chair.name] == empty_chair { :nobody } else { :guest }
}

pub fn Plan.label(self, seat: Seat) -> Text {
  claim if @occupant(seat) is :guest { result == @room.names[@chairs[seat.chair].name].text }

  name = @room.names[@chairs[seat.chair].name].text
  match @occupant(seat) {
    :guest => name
    :nobody => "(empty)"
    :unknown => "({name}?)"
  }
}
