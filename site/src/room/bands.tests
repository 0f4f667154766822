import ../rules/column { Lift, max_lift }

fn all_at(twist: F64) -> List<F64> { List.filled(slat_count, twist) }

test "open slats leave 13.8 of every 19 millimeters clear" {
  bands = openings(Blinds.straight(0, 0), all_at(0.0))
  expect bands.size == 23
  expect bands[5].low[12].is_near(97.6, 0.001) and bands[5].high[12].is_near(111.4, 0.001)
  expect openness(bands).is_near(0.69, 0.01)
}

test "shut slats let nothing through" {
  expect openings(Blinds.straight(0, 0), all_at(1.0)).is_empty()
}

test "shut slats let light in only under the rail, however it hangs" (left: Lift, right: Lift) {
  blinds = Blinds.straight(left, right)
  expect openings(blinds, all_at(1.0)).all(band => band.low[0] == glass_bottom)
}

test "raised blinds cover only the top of the glass" {
  bands = openings(Blinds.straight(max_lift, max_lift), all_at(0.0))
  expect bands.size == 1 and bands[0].high[3].is_near(357.6, 0.001)
}

test "an edge runs straight between stations" {
  rail = rail_band(Blinds.straight(240_000, 0), 0.0)
  expect [0.0, 0.1, 1.0].map(share => edge_at(rail.high, share).round_to(3)) == [242.6, 218.6, 2.6]
}
