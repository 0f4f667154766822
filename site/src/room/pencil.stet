// Where a pencil is in the room's millimeters, and which gap it's dropped into.
import math { pi }
import ../rules/column { pitch, slat_count }
import ../rules/pencils { Pencil, Place, fall_steps }
import ../rules/wedge { Wedge, outer_mark, pencil_length }
import ./bands { head_rail_bottom }
import ./geometry { Point, half_width, microns, millimeters, mix, point }
import ./slats { Slats }

pub const half_length = millimeters(pencil_length) / 2.0

// `turn` is the angle of its point, which is 0 as it lies on the sill.
pub data Stance { middle: Point, turn: F64 }

const upright = pi / 2.0

pub fn sill_spot(pencil: Pencil) -> Point { point(170.0 * F64(pencil - 1), -9.0) }

// `last_spot` is where the pencil is held or wedged, or else where its fall began.
pub fn stance_of(pencil: Pencil, place: Place, last_spot: Point) -> Stance {
  match place {
    :on_sill => Stance { middle: sill_spot(pencil), turn: 0.0 }
    :in_hand | :wedged(_) => Stance { middle: last_spot, turn: upright }
    :falling(steps_left) => {
      (share, home) = (1.0 - F64(steps_left) / F64(fall_steps), sill_spot(pencil))
      y = mix(last_spot.y, home.y, share * share) + 120.0 * share * (1.0 - share)
      Stance {
        middle: point(mix(last_spot.x, home.x, share), y),
        turn: mix(upright, -2.0 * pi, share),
      }
    }
  }
}

// A wedged pencil rides midway between its two slats.
pub fn spot_between(wedge: Wedge, slats: Slats) -> Point {
  x = millimeters(wedge.x)
  point(x, (slats.y_at(wedge.gap - 1, x) + slats.y_at(wedge.gap, x)) / 2.0)
}

// Where a pencil that's let go here would stand, going by the slats as they're seen, bends and all.
pub fn wedge_under(at: Point, slats: Slats) -> Wedge? {
  ys = List.filled_by(slat_count, slat => slats.y_at(slat, at.x))
  bottom = ys[0] - millimeters(pitch) / 2.0
  if at.x.abs() > half_width or not (bottom <= at.y <= head_rail_bottom) { return none }
  nearest_wedge(ys.count(y => y < at.y), at.x)
}

// The nearest place for a pencil to a point that's above this many slats.
pub fn nearest_wedge(slats_below: Int, x: F64) -> Wedge {
  Wedge { gap: slats_below.clamp(1, slat_count - 1), x: microns(x).clamp(-outer_mark, outer_mark) }
}
