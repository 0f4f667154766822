// The wand that twists the slats. A twist runs from 0 for open to 1 for shut.
import ../rules/column { slat_count }
import ./bands { head_rail_bottom }
import ./geometry { Point, mix, point }
import ./slats { step_seconds }

pub const wand_top = point(-214.0, head_rail_bottom + 6.0)
pub const wand_length = 215.0

// Dragging the wand this far takes the slats from open to shut.
const full_drag = 130.0

pub type Wand {
  pub readonly twist: F64,

  // Each slat follows the one above it, so a twist ripples down the ladders.
  pub readonly twists: List<F64>,
}

pub fn Wand.new(twist: F64) -> Wand { Wand { twist, twists: List.filled(slat_count, twist) } }

pub fn is_on_wand(at: Point) -> Bool {
  drop = wand_top.y - at.y
  is_at_handle = drop > wand_length - 70.0
  0.0 <= drop <= wand_length + 16.0
    and (at.x - wand_top.x).abs() <= if is_at_handle { 30.0 } else { 14.0 }
}

pub fn Wand.top_twist(self) -> F64 { @twists[slat_count - 1] }

pub fn Wand.twist_to(edit self, twist: F64) { @twist = twist.clamp(0.0, 1.0) }

// Rolling it to the right or stroking it downward shuts the slats.
pub fn Wand.roll(edit self, motion: Point) { @twist_to(@twist + (motion.x - motion.y) / full_drag) }

pub fn Wand.flip(edit self) {
  @twist = if @twist < 0.5 { 1.0 } else { 0.0 }
}

pub fn Wand.step(edit self) {
  @twists = List.filled_by(slat_count, slat => {
    (leader, rate) = if slat == slat_count - 1 { (@twist, 16.0) } else { (@twists[slat + 1], 80.0) }
    mix(@twists[slat], leader, rate * step_seconds)
  })
}

test "a twist reaches the top slat first, and the bottom one within a second" {
  var wand = Wand(0.0)
  wand.roll(point(500.0, 0.0))
  for _ in 0..25 { wand.step() }
  expect wand.twists[slat_count - 1] > 0.7 and wand.twists[0] < 0.1
  for _ in 0..225 { wand.step() }
  expect wand.twists.all(twist => 0.99 < twist <= 1.0)
}
