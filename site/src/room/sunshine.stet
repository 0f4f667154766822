// How much sun each of the cat's patches gets.
import ../rules/patches { Percent, Sunshine, patch_count }
import ./bands { Band, edge_at }
import ./day { Sun }
import ./floor { Spot, half_patch_depth, spot_of }
import ./geometry { Point, half_width, share_along }

// A patch's light is measured along lines that are this far to the right of its middle.
const sample_offsets: List<F64> = [-44.0, -22.0, 0.0, 22.0, 44.0]

pub fn measure(sun: Sun, openings: [Band]) -> Sunshine {
  List.filled_by(patch_count, patch => {
    spot = spot_of(patch)
    share = lit_share(spot, sun, openings) * sun.warmth() * sun.clearness(spot.x)
    Percent((share * 100.0).round().to_int_clamped(0, 100))
  })
}

// Follows the patch's rays back to the window, and sees how many of them get through.
fn lit_share(spot: Spot, sun: Sun, openings: [Band]) -> F64 {
  x = sun.source(spot).x
  low = sun.source(Spot { ..spot, depth: spot.depth - half_patch_depth }).y
  high = sun.source(Spot { ..spot, depth: spot.depth + half_patch_depth }).y
  clear = sample_offsets.sum(offset => clear_height(openings, x + offset, low, high))
  clear / (F64(sample_offsets.size) * (high - low))
}

// How much of an upright line on the window is uncovered.
fn clear_height(openings: [Band], x: F64, low: F64, high: F64) -> F64 {
  if x.abs() > half_width { return 0.0 }
  share = share_along(x)
  openings.sum(band => {
    max(min(edge_at(band.high, share), high) - max(edge_at(band.low, share), low), 0.0)
  })
}

pub fn is_clear(openings: [Band], at: Point) -> Bool {
  clear_height(openings, at.x, at.y - 0.5, at.y + 0.5) > 0.5
}
