// Everything that moves, and how one part drives the next.
import ../rules/column { slat_count }
import ./bands { Band }
import ./finger { Finger, tap }
import ./geometry { Point }
import ./slats { Press, Slats, step_seconds }

pub type Room {
  pub readonly slats: Slats,
  pub readonly twists: List<F64>,

  // The fingers that are among the slats, by the number of the pointer that moves each.
  pub readonly fingers: Map<Int, Finger> = Map(),

  taps: List<Press> = [],    // These are waiting for the next step.
  spare_seconds: F64 = 0.0,  // This is time that has passed, but not enough of it for a step.
}

pub fn Room.new() -> Room {
  Room { slats: Slats(130_000, 10_000), twists: List.filled(slat_count, 0.25) }
}

pub fn Room.openings(self) -> List<Band> { bands.openings(@slats.blinds, @twists) }

pub fn Room.put_finger(edit self, id: Int, at: Point) {
  @fingers[id] = Finger(at, @slats)
  if tap(at, @slats) is some(press) { @taps.push(press) }
}

pub fn Room.move_finger(edit self, id: Int, to: Point) {
  if edit @fingers.get(id) is some(finger) { finger.aim(to) }
}

pub fn Room.lift_finger(edit self, id: Int) {
  if edit @fingers.get(id) is some(finger) { finger.lift() }
}

// Steps are all one length, so the room behaves the same on every screen.
pub fn Room.advance(edit self, seconds: F64) {
  @spare_seconds += seconds
  while @spare_seconds >= step_seconds {
    @spare_seconds -= step_seconds
    @step()
  }
}

fn Room.step(edit self) { @slats.step(130_000, 10_000, @step_fingers()) }

fn Room.step_fingers(edit self) -> List<Press> {
  var held = List<Press>(), plucked = replace(edit @taps, [])
  for _, edit finger in @fingers {
    touch = finger.step(@slats)
    held.extend(touch.held)
    plucked.extend(touch.plucked)
  }

  @fingers.retain((_, finger) => not finger.is_gone())
  held + plucked
}
