import ./geometry { point }

test "each cord lifts its own end of the rail, even with both held at once" {
  var room = Room(), hands = Hands()
  (left, right) = (room.cord(:left).tassel(), room.cord(:right).tassel())
  hands.press(edit room, 1, left)
  hands.press(edit room, 2, right + point(10.0, 30.0))
  hands.drag(edit room, 1, left + point(0.0, 29.0))
  hands.drag(edit room, 2, right + point(10.0, -170.0))
  room.advance(2.0)
  expect room.slats.blinds.left().rail == 26_200 and room.slats.blinds.right().rail == 200_000
}

test "a second hand on a cord doesn't fight the first" {
  var room = Room(), hands = Hands()
  tassel = room.cord(:right).tassel()
  hands.press(edit room, 1, tassel)
  hands.press(edit room, 2, tassel)
  hands.drag(edit room, 2, tassel - point(0.0, 200.0))
  expect room.cord(:right).pull == 0.0
}

test "a pointer that has let go moves nothing" {
  var room = Room(), hands = Hands()
  tassel = room.cord(:right).tassel()
  hands.press(edit room, 1, tassel)
  hands.press(edit room, 2, point(0.0, 300.0))
  hands.release_all(edit room)
  hands.drag(edit room, 1, tassel - point(0.0, 200.0))
  room.advance(0.1)
  expect room.cord(:right).pull == 0.0 and room.fingers.is_empty()
}

test "a tap on the wand flips the slats, but a drag or an interrupted tap doesn't" {
  var room = Room(), hands = Hands()
  handle = point(-214.0, 240.0)
  hands.press(edit room, 1, handle)
  hands.release(edit room, 1)
  expect room.wand.twist == 0.25

  hands.press(edit room, 1, handle)
  hands.drag(edit room, 1, handle + point(0.0, -65.0))
  hands.lift(edit room, 1)
  expect room.wand.twist == 0.75

  for expected in [0.0, 1.0] {
    hands.press(edit room, 1, handle)
    hands.lift(edit room, 1)
    expect room.wand.twist == expected
  }
}
