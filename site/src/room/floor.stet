// The floor, and where the cat's patches are on it.
import ../rules/patches { Patch, patch_count, place_of, row_of, row_size }
import ./geometry { point }

// A patch is about the size of a curled-up cat.
pub const half_patch_depth = 45.0

// A spot on the floor, which is `depth` from the window's wall.
pub data Spot { x: F64, depth: F64 }
pub Spot is vector

pub fn Spot.distance_to(self, other: Spot) -> F64 {
  point(other.x - @x, other.depth - @depth).length()
}

// Goes toward `goal`, but no further than `step`.
pub fn Spot.toward(self, goal: Spot, step: F64) -> Spot {
  next = point(@x, @depth).toward(point(goal.x, goal.depth), step)
  Spot { x: next.x, depth: next.y }
}

// The rows get wider away from the window, as the light does over a day.
pub fn spot_of(patch: Patch) -> Spot {
  depth = 140.0 + 2.0 * half_patch_depth * F64(row_of(patch))
  middle = F64(row_size - 1) / 2.0
  Spot { x: (F64(place_of(patch)) / middle - 1.0) * (200.0 + 0.4 * depth), depth }
}

pub fn nearest_patch(spot: Spot) -> Patch {
  var nearest = Patch(0)
  for patch in 0..patch_count {
    if spot.distance_to(spot_of(patch)) < spot.distance_to(spot_of(nearest)) { nearest = patch }
  }

  nearest
}
