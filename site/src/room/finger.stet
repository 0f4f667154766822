// A finger among the slats. It strums them while it moves, and parts them when it keeps still.
import ../rules/column { slat_count }
import ./geometry { Point, half_width, head_y }
import ./slats { Direction, Press, Slats, step_seconds }

// A slat slips off a moving finger once it has bent this far.
const slip_depth = 14.0

// A finger that stays within this many pixels for this long starts a peephole.
const pause_seconds = 0.3
const tremor_pixels = 6.0

// A peephole pushes the slats this far from the finger, up and down.
const full_spread = 34.0

// Slats can't be bent this close to their ladders.
const stiff_end = 45.0

pub type Finger {
  pub readonly at: Point,
  target: Point,
  speed: F64,
  tremor: F64,

  // The finger is above this many slats.
  pub readonly gap: Int,

  // How many slats it has run past. Those that are hauled past it while it keeps still don't count.
  pub readonly strummed: Int = 0,

  spread: F64 = 0.0,
  paused_at: Point,
  paused_seconds: F64 = 0.0,
  is_lifted: Bool = false,
}

// What a finger does to the slats in one step. It lets go of the `plucked` ones at once.
pub data Touch { held: List<Press> = [], plucked: List<Press> = [] }

// The finger follows its target at up to `speed`, so even a flick reaches the slats one by one.
// `zoom` is how many pixels a millimeter takes up.
pub fn Finger.new(at: Point, slats: Slats, speed: F64 = 4000.0, zoom: F64 = 1.0) -> Finger {
  gap = straight_ys(slats, at.x).count(y => y < at.y)
  Finger { at, target: at, speed, tremor: tremor_pixels / zoom, gap, paused_at: at }
}

pub fn Finger.aim(edit self, target: Point) { @target = target }
pub fn Finger.lift(edit self) { @is_lifted = true }

// A lifted finger still finishes its stroke.
pub fn Finger.is_gone(self) -> Bool { @is_lifted and @at == @target }

pub fn Finger.is_peeking(self) -> Bool { @spread > full_spread / 2.0 }

pub fn is_on_slats(at: Point, slats: Slats) -> Bool {
  at.x.abs() <= half_width and slats.straight_y(0, at.x) - 24.0 <= at.y <= head_y
}

// The small pluck that a finger gives the nearest slat as it lands.
pub fn landing_pluck(at: Point, slats: Slats) -> Press? {
  if not is_on_slats(at, slats) { return none }
  distances = straight_ys(slats, at.x).map(y => (y - at.y).abs())
  press_on(try distances.find(try distances.min()), at.x, :down, 8.0)
}

fn straight_ys(slats: Slats, x: F64) -> List<F64> {
  List.filled_by(slat_count, slat => slats.straight_y(slat, x))
}

pub fn Finger.step(edit self, slats: Slats) -> Touch {
  is_moving = @at != @target
  @at = @at.toward(@target, @speed * step_seconds)
  plucked = @slip_past(slats)
  if not plucked.is_empty() or not is_on_slats(@at, slats) { @close_peephole() }
  @count_pause()
  if @at.x.abs() > half_width { return Touch {} }
  if is_moving { @strummed += plucked.size }
  Touch { held: @held(slats), plucked }
}

// How many slats the finger would be above, once it had caught up with a new target.
pub fn Finger.gap_at(self, target: Point, slats: Slats) -> Int {
  var finger = Finger { ..self, target }
  loop {
    if finger.step(slats).plucked.is_empty() and finger.at == target { return finger.gap }
  }
}

// Lets go of each slat that the finger has bent too far.
fn Finger.slip_past(edit self, slats: Slats) -> List<Press> {
  var plucked = List<Press>()
  limit = slip_depth + @spread / 2.0
  while @gap > 0 and slats.straight_y(@gap - 1, @at.x) - @at.y > limit {
    @gap -= 1
    plucked.push(press_on(@gap, @at.x, :down, slip_depth))
  }

  while @gap < slat_count and @at.y - slats.straight_y(@gap, @at.x) > limit {
    plucked.push(press_on(@gap, @at.x, :up, slip_depth))
    @gap += 1
  }

  plucked
}

fn Finger.close_peephole(edit self) {
  @spread = 0.0
  @paused_seconds = 0.0
}

// Once a peephole has begun, it stays open as the finger slides along it.
fn Finger.count_pause(edit self) {
  if @paused_seconds >= pause_seconds {
    @spread += (full_spread - @spread) * 14.0 * step_seconds
  } else if (@at - @paused_at).length() > @tremor {
    @paused_at = @at
    @paused_seconds = 0.0
  } else {
    @paused_seconds += step_seconds
  }
}

fn Finger.held(self, slats: Slats) -> List<Press> {
  var presses = List<Press>()
  if @gap > 0 {
    depth = slats.straight_y(@gap - 1, @at.x) - (@at.y - @spread)
    presses.push(press_on(@gap - 1, @at.x, :down, depth))
  }

  if @gap < slat_count {
    depth = @at.y + @spread - slats.straight_y(@gap, @at.x)
    presses.push(press_on(@gap, @at.x, :up, depth))
  }

  presses.filter(press => press.depth > 0.0)
}

fn press_on(slat: Int, x: F64, direction: Direction, depth: F64) -> Press {
  Press { slat, x: x.clamp(stiff_end - half_width, half_width - stiff_end), direction, depth }
}
