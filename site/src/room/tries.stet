// The things to try, which teach the page. Each is ticked off once it has been seen to happen.
import ./bands { openness }
import ./noise { Noise }
import ./room { Room }

pub table Try | words: Str {
  strum       | "Run a finger down the slats"
  peek        | "Press and hold to bend a peephole"
  haul        | "Pull a cord to haul them up crooked"
  twist       | "Tap or drag the wand to shut them"
  melt        | "Give the cat the whole sun"
  lure        | "Lure it to a peephole in the dark"
  stroke      | "Stroke the cat"
}

// A stroke has to pluck this many slats to count as a strum.
const least_strum = 5

pub type Tries { done: Set<Try> = Set(), plucks: Int = 0 }

pub fn Tries.new() -> Tries { Tries {} }

pub fn Tries.is_done(self, thing: Try) -> Bool { @done.has(thing) }
pub fn Tries.next(self) -> Try? { Try.all.first_where(thing => not @is_done(thing)) }

// Call this once a frame, with that frame's noises.
pub fn Tries.notice(edit self, room: Room, noises: [Noise]) {
  @plucks += noises.count(noise => noise is :pluck(_))
  for thing in Try.all {
    if not @is_done(thing) and @is_happening(thing, room) { @done.add(thing) }
  }

  if room.fingers.is_empty() and @plucks > 0 { @plucks = 0 }
}

fn Tries.is_happening(self, thing: Try, room: Room) -> Bool {
  match thing {
    :strum => @plucks >= least_strum
    :peek => room.is_peeking()
    :haul => (room.cord(:left).pull - room.cord(:right).pull).abs() >= 0.3
    :twist => room.wand.twist >= 0.9
    :melt => room.mood() == :basking
    :lure => room.is_peeking() and room.mood() == :walking and openness(room.openings()) < 0.1
    :stroke => room.mood() == :purring
  }
}
