import ../rules/column { Lift, Slat, max_lift }
import ./wand { Wand }

fn all_at(twist: F64) -> List<F64> { List.filled(slat_count, twist) }

test "open slats leave 13.8 of every 19 millimeters clear" {
  bands = openings(Blinds.straight(0, 0), all_at(0.0))
  expect bands.size == 23
  expect bands[5].low[12].is_near(97.6, 0.001) and bands[5].high[12].is_near(111.4, 0.001)
  expect openness(bands).is_near(0.69, 0.01)
}

test "shut slats let nothing through" {
  expect openings(Blinds.straight(0, 0), all_at(1.0)).is_empty()
}

test "shut slats let light in only under the rail, however it hangs" (left: Lift, right: Lift) {
  blinds = Blinds.straight(left, right)
  expect openings(blinds, all_at(1.0)).all(band => band.low[0] == glass_bottom)
}

test "raised blinds cover only the top of the glass" {
  bands = openings(Blinds.straight(max_lift, max_lift), all_at(0.0))
  expect bands.size == 1 and bands[0].high[3].is_near(357.6, 0.001)
}

test "an edge runs straight between stations" {
  rail = rail_band(Blinds.straight(240_000, 0), 0.0)
  expect [0.0, 0.1, 1.0].map(share => edge_at(rail.high, share).round_to(3)) == [242.6, 218.6, 2.6]
}

// Something that pushes one slat up or down, by this many millimeters at its middle.
data Shove { slat: Slat, distance: Int where -60 <= it <= 60 }

fn shoved(left: Lift, right: Lift, shoves: [Shove]) -> Blinds {
  var wishes = Blinds.straight(left, right).columns.map(column => copy column.heights)
  for shove in shoves {
    for station, edit heights in wishes {
      heights[shove.slat] += shove.distance * 1000 * min(station, last_station - station) / 12
    }
  }

  Blinds.arranged(left, right, wishes)
}

// The twists partway through opening or shutting the slats.
fn rippling(is_opening: Bool, steps: Int) -> List<F64> {
  var wand = Wand(if is_opening { 1.0 } else { 0.0 })
  wand.flip()
  for _ in 0..steps { wand.step() }
  wand.twists
}

fn Band.covers(self, station: Int, y: F64) -> Bool { @low[station] < y < @high[station] }

// This asks of single points whether anything is drawn there, and takes no notice of the order.
fn expect_light_only_where_uncovered(blinds: Blinds, twists: [F64]) {
  faces = List.filled_by(slat_count, slat => slat_band(blinds, slat, twists[slat]))
  (rail, gaps) = (rail_band(blinds, twists[0]), openings(blinds, twists))
  for station in [0, 7, 12, last_station] {
    for millimeter in -20..450 {
      y = F64(millimeter) + 0.31416
      is_covered = rail.covers(station, y) or faces.any(face => face.covers(station, y))
      is_clear = -8.0 < y < 426.0 and not is_covered
      expect gaps.count(band => band.covers(station, y)) == Int(is_clear)
    }
  }
}

test "light gets through all of the glass that's uncovered, and nowhere else" (
  left: Lift,
  right: Lift,
  shoves: List<Shove>,
  is_opening: Bool,
  steps: u8,
) {
  expect_light_only_where_uncovered(shoved(left, right, shoves), rippling(is_opening, steps))
}
