// All the fingers that are among the slats: the pointers', and those of Strum and Peek.
import ./finger { Finger, landing_pluck }
import ./geometry { Point, head_y, point }
import ./peek { Peek }
import ./slats { Press, Slats }

// The buttons' fingers have numbers that no pointer has.
const strum_finger = -10
const peek_finger = -11

pub type Fingers {
  // By the number of the pointer that moves each.
  pub readonly by_id: Map<Int, Finger> = Map(),

  pub readonly peek: Peek = Peek(),
  landing_plucks: List<Press> = [],  // These are waiting for the next step.
}

pub fn Fingers.new() -> Fingers { Fingers {} }

// Whether any finger is holding a peephole open.
pub fn Fingers.is_peeking(self) -> Bool { @by_id.any((_, finger) => finger.is_peeking()) }

// Whether one is holding open the gap that's above this many slats.
pub fn Fingers.is_peeking_in(self, gap: Int) -> Bool {
  @by_id.any((_, finger) => finger.is_peeking() and finger.gap == gap)
}

pub fn Fingers.put(edit self, id: Int, at: Point, slats: Slats, zoom: F64 = 1.0) {
  @by_id[id] = Finger(at, slats, zoom: zoom)
  if landing_pluck(at, slats) is some(press) { @landing_plucks.push(press) }
}

pub fn Fingers.aim(edit self, id: Int, to: Point) {
  if edit @by_id.get(id) is some(finger) { finger.aim(to) }
}

pub fn Fingers.lift(edit self, id: Int) {
  if edit @by_id.get(id) is some(finger) { finger.lift() }
}

// Runs a finger down all of the slats, at a stroll.
pub fn Fingers.strum(edit self, slats: Slats) {
  @by_id[strum_finger] = Finger(point(40.0, head_y), slats, speed: 640.0)
  @aim(strum_finger, point(40.0, -20.0))
  @lift(strum_finger)
}

pub fn Fingers.is_peek_on(self) -> Bool { @by_id.has(peek_finger) }

pub fn Fingers.toggle_peek(edit self, slats: Slats) {
  @peek = Peek()
  if @by_id.swap_remove(peek_finger) is none { @put(peek_finger, @peek.point_among(slats), slats) }
}

pub fn Fingers.nudge_peek(edit self, direction: Point) { @peek.nudge(direction) }

// Turns Peek off. Returns where its peephole is or would open, and how many slats are below that.
pub fn Fingers.withdraw_peek(edit self, slats: Slats) -> (Point, Int) {
  at = @peek.point_among(slats)
  finger = @by_id.swap_remove(peek_finger) else Finger(at, slats)
  @peek = Peek()
  (at, finger.gap_at(at, slats))
}

// What all the fingers do in one step, and the most slats that any of them has run past so far.
pub data Touches { held: List<Press> = [], plucked: List<Press>, longest_strum: Int = 0 }

pub fn Fingers.step(edit self, slats: Slats) -> Touches {
  @aim(peek_finger, @peek.point_among(slats))
  var touches = Touches { plucked: replace(edit @landing_plucks, []) }
  for id, edit finger in @by_id {
    touch = finger.step(slats)
    touches.held.extend(touch.held)
    touches.plucked.extend(touch.plucked)
    if id != peek_finger {
      touches.longest_strum = max(touches.longest_strum, finger.strummed)
    }
  }

  @by_id.retain((_, finger) => not finger.is_gone())
  touches
}
