// Helpers for any test that has a sketch.
import ./plan { Plan }
import ./room { read_room }

pub fn plan_of(sketch: Str) -> Plan { Plan(read_room(sketch)) }

// A seed says little to a reader, so a test that's about to fail shows its sketch.
pub fn show(sketch: Str) {
  for line in sketch.lines() { Console.print(line) }
}
