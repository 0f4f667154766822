fn wedge_at(gap: Gap, millimeters: Int) -> Wedge { Wedge { gap, x: millimeters * 1000 } }

fn staying(wedges: Wedges, left: Lift, right: Lift) -> List<Bool> {
  survivors(wedges, left, right).map(entry => entry is not none)
}

// The 11th slat is 33 above the rail, and the 12th is on its rung at 228.
test "the stack reaches a pencil as its slats come within half their usual distance" {
  expect not wedge_at(11, 0).is_reached(185_500, 185_500)
  expect wedge_at(11, 0).is_reached(185_501, 185_501)
}

// The gap runs from 19 on the left to 3 on the right, so it's 9.5 at 50.6 to the right.
test "a crooked haul reaches one pencil and spares another" {
  wedges: Wedges = [wedge_at(11, -135), wedge_at(11, 50), wedge_at(16, 51)]
  expect staying(wedges, 0, max_lift) == [true, true, false]
  expect staying(wedges, max_lift, 0) == [false, true, true]
}

// The rail can rise by 368, and each pencil takes 65 of that.
test "of pencils that are one above another, the lowest is the first to lose its room" {
  wedges: Wedges = [wedge_at(16, 0), wedge_at(21, 0), wedge_at(11, 0)]
  expect staying(wedges, 173_000, 173_000) == [true, true, true]
  for rail in [173_001, 238_000] { expect staying(wedges, rail, rail) == [true, true, false] }
  for rail in [238_001, 303_000] { expect staying(wedges, rail, rail) == [false, true, false] }
  expect staying(wedges, 303_001, 303_001) == [false, false, false]
}

test "pencils that are a quarter of a slat apart don't compete for room" {
  x = each(-180..=-90)
  wedges: Wedges = [wedge_at(20, x), wedge_at(21, x + 135), wedge_at(20, x + 270)]
  expect staying(wedges, 303_000, 303_000) == [true, true, true]
}

test "the lowest pencil is spared if it's others that compete" {
  wedges: Wedges = [wedge_at(21, 150), wedge_at(16, 140), wedge_at(15, -150)]
  expect staying(wedges, 240_000, 240_000) == [true, false, true]
}

test "of two in one gap that compete with a third, only one has to go" {
  wedges: Wedges = [wedge_at(21, 0), wedge_at(16, -45), wedge_at(16, 90)]
  expect staying(wedges, 245_000, 245_000) == [true, false, true]
}

test "a pencil crowds another within a quarter of a slat and five gaps" {
  middle = wedge_at(11, 0)
  expect middle.crowds(wedge_at(15, 134)) and middle.crowds(wedge_at(7, -134))
  expect [wedge_at(16, 0), wedge_at(6, 0), wedge_at(11, 135), wedge_at(11, -135)].all(
    other => not middle.crowds(other)
  )
}
