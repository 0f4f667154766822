// A lifting cord, and the end of the bottom rail that hangs from it.
import ../rules/column { Lift }
import ./geometry { Point, full_lift, half_width, head_y, microns, point }
import ./slats { step_seconds }

// The cord has a little give, so the rail overshoots and bobs.
const stiffness = 520.0
const damping = 22.0
const gravity = 5000.0
const top_speed = 1500.0
const bounce = 0.35

// This much cord hangs down when its end of the rail is lowered.
const shortest = 62.0

pub table Side | sign: F64 {
  left         | -1.0
  right        | 1.0
}

pub type Cord {
  pub readonly side: Side,

  // How far the cord is pulled, from 0 to 1. It locks wherever it's left.
  pub readonly pull: F64,

  lift: F64,
  lift_speed: F64 = 0.0,

  // How far the tassel has swung sideways, and where a hand is holding it.
  pub readonly swing: F64 = 0.0,
  pub readonly swing_speed: F64 = 0.0,
  held_swing: F64? = none,
}

pub fn Cord.new(side: Side, pull: F64) -> Cord { Cord { side, pull, lift: pull * full_lift } }

pub fn Cord.rail(self) -> Lift { Lift(microns(@lift)) }

pub fn Cord.anchor(self) -> Point { point(@side.sign * (half_width + 15.0), head_y + 8.0) }
pub fn Cord.tassel(self) -> Point { @anchor() + point(@swing, -shortest - @lift) }

// The reach is generous on the outside, where there are no slats to hit by mistake.
pub fn Cord.is_under(self, at: Point) -> Bool {
  outward = (at.x - @anchor().x) * @side.sign
  is_on_string = -22.0 <= outward <= 60.0 and @tassel().y - 70.0 <= at.y <= @anchor().y
  is_on_string or (at - @tassel() + point(0.0, 16.0)).length() <= 34.0
}

pub fn Cord.pull_to(edit self, pull: F64) { @pull = pull.clamp(0.0, 1.0) }

pub fn Cord.hold(edit self, tassel: Point) {
  reach = tassel - @anchor()
  @pull_to((-reach.y - shortest) / full_lift)
  widest = 0.5 * (shortest + @pull * full_lift)
  @held_swing = reach.x.clamp(-widest, widest)
}

pub fn Cord.let_go(edit self) { @held_swing = none }

pub fn Cord.step(edit self) {
  @step_lift()
  @step_swing()
}

fn Cord.step_lift(edit self) {
  spring = stiffness * (@pull * full_lift - @lift) - damping * @lift_speed

  // A cord can't push, so the rail never comes down faster than it would fall.
  falling_speed = min(@lift_speed, 0.0) - gravity * step_seconds
  @lift_speed = max(@lift_speed + spring * step_seconds, falling_speed).clamp(-top_speed, top_speed)
  @lift += @lift_speed * step_seconds
  if not (0.0 <= @lift <= full_lift) {
    @lift = @lift.clamp(0.0, full_lift)
    @lift_speed *= -bounce
  }
}

fn Cord.step_swing(edit self) {
  push = if @held_swing is some(held) {
    1600.0 * (held - @swing) - 70.0 * @swing_speed
  } else {
    // Running through its pulley gives the cord a sideways nudge.
    nudge = 0.8 * @side.sign * @lift_speed
    nudge - 9800.0 / (shortest + @lift) * @swing - 1.6 * @swing_speed
  }

  @swing_speed += push * step_seconds
  @swing += @swing_speed * step_seconds
}
