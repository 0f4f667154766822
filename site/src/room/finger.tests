import ./geometry { point }

// Returns the slats that the finger plucks in this time.
fn run(edit finger: Finger, slats: Slats, seconds: F64) -> List<Int> {
  var plucked = List<Int>()
  for _ in 0..(seconds / step_seconds).to_int_clamped() {
    for press in finger.step(slats).plucked { plucked.push(press.slat) }
  }

  plucked
}

test "a stroke plucks each slat that it passes once, in order, in either direction" {
  slats = Slats(0, 0)
  var finger = Finger(point(0.0, 200.0), slats)
  finger.aim(point(0.0, 110.0))
  expect run(edit finger, slats, 0.1) == [9, 8, 7, 6]
  finger.aim(point(0.0, 170.0))
  expect run(edit finger, slats, 0.1) == [6, 7]
}

test "a stroke beside the window or under the rail plucks nothing" {
  slats = Slats(200_000, 200_000)
  var finger = Finger(point(300.0, 400.0), slats)
  for target in [point(300.0, 150.0), point(0.0, 150.0), point(0.0, 0.0)] {
    finger.aim(target)
    expect run(edit finger, slats, 1.0).is_empty() and not finger.is_peeking()
  }
}

test "a finger that keeps still opens a peephole, which slides sideways but not down" {
  slats = Slats(0, 0)
  var finger = Finger(point(0.0, 200.0), slats)
  _ = run(edit finger, slats, 0.25)
  expect not finger.is_peeking()
  _ = run(edit finger, slats, 0.25)
  expect finger.is_peeking()

  finger.aim(point(150.0, 205.0))
  expect run(edit finger, slats, 0.1).is_empty() and finger.is_peeking()
  finger.aim(point(150.0, 100.0))
  expect not run(edit finger, slats, 0.1).is_empty() and not finger.is_peeking()
}

test "a flick is finished even if the finger has already been lifted" {
  slats = Slats(0, 0)
  var finger = Finger(point(0.0, 430.0), slats)
  finger.aim(point(0.0, 0.0))
  finger.lift()
  expect not finger.is_gone()
  expect run(edit finger, slats, 0.2).size == slat_count and finger.is_gone()
}
