// The things to try, which teach the page. Each is ticked off once it has been seen to happen.
import ./lure { is_lure }
import ./room { Room }

pub table Try | words: Str {
  strum       | "Run a finger down the slats"
  peek        | "Press and hold to bend a peephole"
  prop        | "Prop a peephole open with a pencil"
  haul        | "Pull a cord to haul them up crooked"
  twist       | "Tap or drag the wand to shut them"
  melt        | "Give the cat the whole sun"
  lure        | "Lure it to a peephole in the dark"
  stroke      | "Stroke the cat"
}

// A stroke has to pluck this many slats to count as a strum.
const least_strum = 5

pub type Tries { done: Set<Try> = Set() }

pub fn Tries.new() -> Tries { Tries {} }

pub fn Tries.is_done(self, thing: Try) -> Bool { @done.has(thing) }
pub fn Tries.next(self) -> Try? { Try.all.first_where(thing => not @is_done(thing)) }

// Call this after each Room.advance, since the next one starts a new recap.
pub fn Tries.notice(edit self, room: Room) {
  // A lure goes by the room as the cat set off, and by nothing else.
  spec is_lured = room.recap.departure is some(departure) and is_lure(departure)
  claim @is_done(:lure) == ((old self).is_done(:lure) or is_lured)

  for thing in Try.all {
    if not @is_done(thing) and is_happening(thing, room) { @done.add(thing) }
  }
}

fn is_happening(thing: Try, room: Room) -> Bool {
  match thing {
    :strum => room.recap.longest_strum >= least_strum
    :peek => room.fingers.is_peeking() and room.slats.are_bent()
    :prop => room.pencils().wedged_count() > 0
    :haul => (room.cord(:left).pull - room.cord(:right).pull).abs() >= 0.3
    :twist => room.wand.twist >= 0.9
    :melt => room.mood() == :basking
    :lure => room.recap.departure is some(departure) and is_lure(departure)
    :stroke => room.mood() == :purring
  }
}
