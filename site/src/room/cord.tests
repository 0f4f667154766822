fn run(edit cord: Cord, seconds: F64) {
  for _ in 0..(seconds / step_seconds).to_int_clamped() { cord.step() }
}

test "the rail rises as far as the tassel is pulled down, and stays there" {
  var cord = Cord(:left, 0.0)
  cord.hold(cord.tassel() + point(20.0, -100.0))
  run(edit cord, 0.5)
  cord.let_go()
  run(edit cord, 8.0)
  expect cord.rail() == 100_000 and cord.swing.abs() < 0.1
}

test "a cord that's hauled too far stops at each end" {
  var cord = Cord(:right, 0.5)
  cord.hold(point(9000.0, -9000.0))
  run(edit cord, 2.0)
  expect cord.rail() == 368_000 and cord.pull == 1.0
  cord.hold(point(-9000.0, 9000.0))
  run(edit cord, 2.0)
  expect cord.rail() == 0 and cord.pull == 0.0
}

test "a rail that's let down takes time to fall" {
  var cord = Cord(:left, 1.0)
  cord.pull_to(0.0)
  run(edit cord, 0.2)
  expect 260_000 < cord.rail() < 275_000
}
