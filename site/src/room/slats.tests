fn run(edit slats: Slats, seconds: F64, presses: [Press]) {
  (left, right) = (slats.blinds.left().rail, slats.blinds.right().rail)
  for _ in 0..(seconds / step_seconds).to_int_clamped() { slats.step(left, right, presses) }
}

fn worst_bend(slats: Slats) -> F64 {
  var worst = 0.0
  for slat in 0..slat_count {
    for station in 0..station_count { worst = max(worst, slats.bend(slat, station).abs()) }
  }

  worst
}

test "crooked blinds that are left alone keep still" {
  var slats = Slats(200_000, 30_000)
  run(edit slats, 0.5, [])
  expect worst_bend(slats) < 0.1
}

test "a deep press takes the slats under it along, and leaves the one above" {
  var slats = Slats(0, 0)
  run(edit slats, 0.5, [Press { slat: 10, x: 0.0, direction: :down, depth: 30.0 }])
  expect slats.y(10, 12).is_near(179.0, 0.1) and slats.y(9, 12).is_near(176.0, 0.1)
  expect slats.y(11, 12) == 228.0 and slats.y(10, 0) == 209.0
}

test "a plucked slat swings back past its place, and then settles" {
  var slats = Slats(0, 0)
  run(edit slats, 0.1, [Press { slat: 10, x: 0.0, direction: :up, depth: 12.0 }])
  var lowest = 0.0
  for _ in 0..50 {
    slats.step(0, 0, [])
    lowest = min(lowest, slats.bend(10, 12))
  }

  expect lowest < -4.0
  run(edit slats, 3.0, [])
  expect worst_bend(slats) < 0.2
}

test "the slats settle even after the rail is slammed up and down" {
  var slats = Slats(0, 0)
  for turn in 0..20 { slats.step(turn % 2 * 368_000, (turn + 1) % 2 * 368_000, []) }
  run(edit slats, 4.0, [])
  expect worst_bend(slats) < 0.5
}
