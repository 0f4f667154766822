// Where the cat's patches are, and how much sun each one gets.
import ../rules/patches { Patch, Percent, Sunshine, patch_count, place_of, row_of, row_size }
import ./bands { Band, edge_at }
import ./day { Spot, Sun }
import ./geometry { Point, half_width, share_along }

// A patch is about the size of a curled-up cat.
const half_depth = 45.0
const sample_offsets: List<F64> = [-44.0, -22.0, 0.0, 22.0, 44.0]

// The rows get wider away from the window, as the light does over a day.
pub fn spot_of(patch: Patch) -> Spot {
  depth = 140.0 + 2.0 * half_depth * F64(row_of(patch))
  middle = F64(row_size - 1) / 2.0
  Spot { x: (F64(place_of(patch)) / middle - 1.0) * (200.0 + 0.4 * depth), depth }
}

pub fn nearest_patch(spot: Spot) -> Patch {
  var nearest = Patch(0)
  for patch in 0..patch_count {
    if spot.distance_to(spot_of(patch)) < spot.distance_to(spot_of(nearest)) { nearest = patch }
  }

  nearest
}

pub fn measure(sun: Sun, openings: [Band]) -> Sunshine {
  List.filled_by(patch_count, patch => {
    spot = spot_of(patch)
    share = lit_share(spot, sun, openings) * sun.warmth() * sun.clearness(spot.x)
    Percent((share * 100.0).round().to_int_clamped(0, 100))
  })
}

// Follows the patch's rays back to the window, and sees how many of them get through.
fn lit_share(spot: Spot, sun: Sun, openings: [Band]) -> F64 {
  x = sun.source(spot).x
  low = sun.source(Spot { ..spot, depth: spot.depth - half_depth }).y
  high = sun.source(Spot { ..spot, depth: spot.depth + half_depth }).y
  clear = sample_offsets.sum(offset => clear_height(openings, x + offset, low, high))
  clear / (F64(sample_offsets.size) * (high - low))
}

// How much of an upright line on the window is uncovered.
fn clear_height(openings: [Band], x: F64, low: F64, high: F64) -> F64 {
  if x.abs() > half_width { return 0.0 }
  share = share_along(x)
  openings.sum(band => {
    max(min(edge_at(band.high, share), high) - max(edge_at(band.low, share), low), 0.0)
  })
}

pub fn is_clear(openings: [Band], at: Point) -> Bool {
  clear_height(openings, at.x, at.y - 0.5, at.y + 0.5) > 0.5
}
