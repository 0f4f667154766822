// Everything that moves, and how one part drives the next.
import ../rules/column { slat_count }
import ./bands { Band }
import ./slats { Slats, step_seconds }

pub type Room {
  pub readonly slats: Slats,
  pub readonly twists: List<F64>,
  spare_seconds: F64 = 0.0,  // This is time that has passed, but not enough of it for a step.
}

pub fn Room.new() -> Room {
  Room { slats: Slats(130_000, 10_000), twists: List.filled(slat_count, 0.25) }
}

pub fn Room.openings(self) -> List<Band> { bands.openings(@slats.blinds, @twists) }

// Steps are all one length, so the room behaves the same on every screen.
pub fn Room.advance(edit self, seconds: F64) {
  @spare_seconds += seconds
  while @spare_seconds >= step_seconds {
    @spare_seconds -= step_seconds
    @step()
  }
}

fn Room.step(edit self) { @slats.step(130_000, 10_000, []) }
