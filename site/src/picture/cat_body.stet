// The cat's body, legs and tail.
import browser
import math { pi }
import ../room/geometry { Point, point }
import ../room/pose { Figure, Pose }
import ./color { Color, hex }
import ./painter { Painter, oval, sausage }

pub const fur = hex(0x9b9da8)
pub const white_fur = hex(0xe9e4dc)

// Paints the body, and returns its silhouette. `clock` is in seconds.
pub fn paint_body(painter: Painter, figure: Figure, clock: F64) -> Path2D {
  silhouette = Path2D()
  for (shape, color) in body_parts(figure, clock) {
    painter.fill(shape, color)
    silhouette.add_path(shape)
  }

  silhouette
}

// The silhouette that paint_body would return.
pub fn body_shape(figure: Figure, clock: F64) -> Path2D {
  silhouette = Path2D()
  for (shape, _) in body_parts(figure, clock) { silhouette.add_path(shape) }
  silhouette
}

fn breathing(pose: Pose, clock: F64) -> Pose {
  breath = (clock * 2.0).sin()
  Pose { ..pose, arch: pose.arch + 2.0 * breath, hip_size: pose.hip_size + 0.4 * breath }
}

// From the farthest part to the nearest.
fn body_parts(figure: Figure, clock: F64) -> List<(Path2D, Color)> {
  (pose, facing) = (breathing(figure.pose, clock), figure.facing)
  (hip, chest) = (turned(pose.hip, facing), turned(pose.chest, facing))
  middle = (hip + chest) / 2.0 + point(0.0, pose.arch)
  trunk = sausage(hip, middle, chest, pose.hip_size, pose.chest_size)
  bib = oval(chest + point(11.0 * facing, 0.0), pose.chest_size * 0.54, pose.chest_size * 0.74)
  belly = oval(middle + point(4.0 * facing, 6.0), 38.0 * pose.belly_up, 16.0 * pose.belly_up)

  // The tail starts behind the body, and can wrap round in front of it.
  tail_parts = tail(pose, facing, clock)
  tail_parts[..1]
    + legs(pose, facing, clock * 9.5 + pi, is_near: false)
    + [(trunk, fur)]
    + legs(pose, facing, clock * 9.5, is_near: true)
    + [(bib, white_fur), (belly, white_fur)]
    + tail_parts[1..]
}

// The two legs on one side. They swing in opposite directions.
fn legs(pose: Pose, facing: F64, phase: F64, is_near: Bool) -> List<(Path2D, Color)> {
  (shift, shade) = if is_near { (point(-3.0, 0.0), 1.0) } else { (point(10.0, 2.0), 0.8) }
  joints = [(pose.hip, pose.back_paw, 16.0, phase), (pose.chest, pose.front_paw, 10.5, phase + pi)]
  var parts = List<(Path2D, Color)>()
  for (joint, place, size, beat) in joints {
    step = point(16.0 * beat.sin(), 8.0 * max(beat.cos(), 0.0)) * pose.stride
    (top, paw) = (joint + shift - point(0.0, 5.0), place + shift + step)
    knee = (top + paw) / 2.0 - point(5.0, 0.0)
    leg = sausage(turned(top, facing), turned(knee, facing), turned(paw, facing), size, 6.0)
    parts.push((leg, fur * shade))
    parts.push((oval(turned(paw + point(2.0, 0.0), facing), 9.0, 6.4), white_fur * shade))
  }

  parts
}

// The more awake the cat is, the more its tail swishes.
fn tail(pose: Pose, facing: F64, clock: F64) -> List<(Path2D, Color)> {
  swish = (clock * 1.1).sin() * 2.0 + (clock * 4.2).sin() * 9.0 * pose.eyes_open
  lift = (pose.tail_middle.y - pose.hip.y).clamp(-8.0, 8.0)
  root = turned(pose.hip + point(9.0 - pose.hip_size, lift), facing)
  middle = turned(pose.tail_middle, facing)
  tip = turned(pose.tail_tip + point(swish, swish.abs() * 0.4), facing)

  // Each half bends along the same line through the middle, so they join smoothly.
  along = (tip - root) * 0.3
  [
    (sausage(root, middle - along, middle, 8.0, 7.0), fur * 0.86),
    (sausage(middle, middle + along, tip, 7.0, 6.4), fur * 0.86),
    (oval(tip, 6.8, 6.8), white_fur),
  ]
}

pub fn turned(at: Point, facing: F64) -> Point { point(at.x * facing, at.y) }
