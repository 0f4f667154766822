// What happened during a frame, and may have left no trace by its end.
import ../rules/blinds { Blinds }
import ../rules/patches { Patch, Percent }
import ../rules/wedge { Wedges }
import ./day { Sun }
import ./fingers { Fingers }

pub data Recap {
  // The most slats that one finger had run past.
  longest_strum: Int = 0,

  departure: Departure? = none,
}

// The room as it was at the step at which the cat set off.
pub data Departure {
  goal: Patch,
  sunshine: Percent,  // This is the sun on `goal`.
  sun: Sun,
  blinds: Blinds,
  twists: List<F64>,
  wedges: Wedges,
  fingers: Fingers,
}
