import ./finger { is_on_slats }
import ./room { Room }
import ./room_helpers { haul }

test "Peek's peephole is still there after the rail is hauled past it" {
  var room = Room()
  room.toggle_peek()
  room.advance(1.0)
  haul(edit room, 70, 70)
  room.advance(2.0)
  expect room.openings().any(band => band.low[12] > 257.0 and band.high[12] - band.low[12] > 40.0)
}

table Arrow | x: F64 | y: F64 {
  left      | -1.0   | 0.0
  right     | 1.0    | 0.0
  up        | 0.0    | 1.0
  down      | 0.0    | -1.0
}

data Presses { arrow: Arrow, count: Int where 1 <= it <= 12 }
type Tenths = Int where 0 <= it <= 10

fn peephole(room: Room) -> Point { room.fingers.peek.point_among(room.slats) }

test "no nudges send Peek's peephole off the slats, however they're hauled" (
  left: Tenths,
  right: Tenths,
  keys: List<Presses>,
) {
  set_time_limit(120s)
  var room = Room()
  haul(edit room, 10 * left, 10 * right)
  room.advance(1.0)
  room.toggle_peek()
  for Presses { arrow, count } in keys {
    for _ in 0..count {
      room.nudge_peek(point(arrow.x, arrow.y))
      expect is_on_slats(peephole(room), room.slats)
    }
  }
}

test "from any edge, five nudges across or four up or down put the peephole back in the middle" {
  arrow = each(Arrow.left, :right, :up, :down)
  var room = Room()
  room.toggle_peek()
  middle = peephole(room)
  for _ in 0..10 { room.nudge_peek(point(arrow.x, arrow.y)) }
  presses = if arrow is :left | :right { 5 } else { 4 }
  for _ in 0..presses { room.nudge_peek(point(-arrow.x, -arrow.y)) }
  expect peephole(room) == middle
}
