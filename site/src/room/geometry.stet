// The room is measured in millimeters. On the window's wall, x runs right from the window's middle,
// and y runs up from the bottom rail's lowest position. Depth runs from that wall into the room.
import ../rules/blinds { last_station, slat_length }
import ../rules/column { head_height, max_lift }

pub const half_width = F64(slat_length) / 2000.0
pub const head_y = F64(head_height) / 1000.0
pub const full_lift = F64(max_lift) / 1000.0
pub const floor_y = -105.0

pub data Point { x: F64 = 0.0, y: F64 = 0.0 }
pub Point is vector

pub fn point(x: F64, y: F64) -> Point { Point { x, y } }
pub fn Point.length(self) -> F64 { (@x * @x + @y * @y).sqrt() }

// Goes toward `target`, but no further than `step`.
pub fn Point.toward(self, target: Point, step: F64) -> Point {
  distance = (target - self).length()
  if distance <= step { target } else { self + (target - self) * (step / distance) }
}

pub fn millimeters(length: Int) -> F64 { F64(length) / 1000.0 }
pub fn microns(length: F64) -> Int { (length * 1000.0).round().to_int_clamped() }

pub fn station_x(station: Int) -> F64 {
  mix(-half_width, half_width, F64(station) / F64(last_station))
}

// How far along a slat x is, from 0 at its left end to 1 at its right.
pub fn share_along(x: F64) -> F64 { (x + half_width) / (2.0 * half_width) }

pub fn mix(from: F64, to: F64, share: F64) -> F64 { from + (to - from) * share }

// Rises smoothly from 0 at `from` to 1 at `to`.
pub fn ramp(value: F64, from: F64, to: F64) -> F64 {
  share = ((value - from) / (to - from)).clamp(0.0, 1.0)
  share * share * (3.0 - 2.0 * share)
}

// A number from 0 to 1 that looks random, and is always the same for one seed.
pub fn scatter(seed: Int) -> F64 { ((F64(seed) * 12.9898).sin() * 43758.5453).floor_mod(1.0) }
