// Slats are counted from the bottom, so gap 11 is between the 11th slat and the 12th.
import ../rules/pencils { Pencils, just_fallen }
import ./noise { Noise }
import ./room { Room }
import ./sunshine
import ./room_helpers { dark_room, expect_between_its_slats, haul, wedge_in, wedged }

fn drop_at(edit room: Room, pencil: Pencil, x: F64, y: F64) {
  expect room.pick_up_pencil(pencil, point(x, y))
  room.drop_pencil(pencil, wedge_under(point(x, y), room.slats))
}

fn peek(edit room: Room, right: Int, up: Int = 0) {
  room.toggle_peek()
  for _ in 0..right.abs() { room.nudge_peek(point(F64(right).sign(), 0.0)) }
  for _ in 0..up.abs() { room.nudge_peek(point(0.0, F64(up).sign())) }
}

fn haul_slowly(edit room: Room, from: Int, to: Int) {
  for percent in from..=to {
    haul(edit room, percent, percent)
    room.advance(0.04)
  }

  room.advance(1.0)
}

fn most_sun(room: Room) -> Int { sunshine.measure(room.sun(), room.openings()).max() else 0 }

test "a pencil stays put and lets in as much sun as Peek, until it's knocked out" {
  var room = dark_room(), peeking = dark_room()
  drop_at(edit room, 0, 0.0, 218.5)
  peeking.toggle_peek()
  room.advance(10.0)
  peeking.advance(10.0)
  expect wedged(room) == [(11, 0), none, none] and room.take_noises().is_empty()
  expect most_sun(room) > 30 and (most_sun(room) - most_sun(peeking)).abs() <= 10
  expect room.suspicion == 0.0 and peeking.suspicion > 0.9

  room.unwedge()
  room.advance(0.5)
  expect room.slats.are_bent()
  room.advance(1.5)
  expect room.pencils() == Pencils() and most_sun(room) == 0
}

test "a pencil rides with its slats through strums, twists and a peephole just above it" {
  var room = dark_room()
  peek(edit room, -3)
  room.wedge_peephole()
  expect not room.fingers.is_peek_on()
  var lowest = 218.5
  for step in 0..1500 {
    if step % 150 == 0 and step < 750 { room.strum() }
    if step == 800 or step == 950 { room.wand.flip() }
    if step == 1100 { room.put_finger(1, point(-135.0, 256.5)) }
    room.advance(0.004)
    expect wedged(room) == [(11, -135), none, none]
    expect_between_its_slats(room)
    lowest = min(lowest, room.stance(0).middle.y)
  }

  expect lowest < 195.0
}

test "Wedge goes where Peek is or would open, and does nothing with no pencil on the sill" {
  var room = dark_room()
  room.wedge_peephole()
  for right in [-3, 3] {
    peek(edit room, right)
    room.wedge_peephole()
  }

  expect wedged(room) == [(11, 0), (11, -135), (11, 135)]
  peek(edit room, 1)
  before = copy room
  room.wedge_peephole()
  expect room.pencils() == before.pencils()
    and room.slats == before.slats
    and room.fingers.is_peek_on()
}

test "Wedge takes Peek's own gap, whether or not Peek has caught up with the arrow keys" {
  (up, seconds) = (each(-4..=4), each(0.0, 1.0))
  var room = dark_room()
  peek(edit room, 5, up: up)
  var peeking = copy room
  peeking.advance(1.0)
  room.advance(seconds)
  room.wedge_peephole()
  (gap, x) = wedged(room)[0] else panic("it wasn't wedged")
  expect x == 180 and peeking.slats.y(gap, 22) - peeking.slats.y(gap - 1, 22) > 40.0
}

test "hauling the right cord pops only the right pencil, which doesn't go back in" {
  var room = dark_room()
  for pencil, x in [0.0, -135.0, 135.0] { drop_at(edit room, pencil, x, 218.5) }
  for pull in [1.0, 0.0] {
    room.pull_cord(:right, pull)
    room.advance(2.0)
    expect wedged(room) == [(11, 0), (11, -135), none]
  }

  room.unwedge()
  room.advance(1.0)
  expect room.pencils() == Pencils()
}

test "the stack pops a pencil without being held back, and one that's dropped on it falls" {
  var room = dark_room(), bare = dark_room()
  room.wedge_peephole()
  for (from, to, expected) in [(0, 40, 1), (40, 60, 0)] {
    haul_slowly(edit room, from, to)
    haul_slowly(edit bare, from, to)
    expect room.pencils().wedged_count() == expected
    expect room.slats.blinds.left() == bare.slats.blinds.left()
    expect room.slats.blinds.right() == bare.slats.blinds.right()
  }

  drop_at(edit room, 1, 0.0, 240.0)
  expect room.pencils().places[1] == just_fallen
}

test "a pencil at the top falls for lack of room, before the stack reaches it" {
  var room = dark_room()
  drop_at(edit room, 0, 0.0, 408.5)
  haul_slowly(edit room, 0, 70)
  expect wedged(room) == [(21, 0), none, none]
  expect_between_its_slats(room)
  haul_slowly(edit room, 70, 90)
  expect room.pencils() == Pencils() and room.slats.y(20, 0) == 399.0
}

test "a newcomer knocks out a pencil that's four gaps below it, but not five" {
  (y, expected) =
    each((313.5, [none, some((11, -90)), (16, -90)]), (294.5, [none, none, (15, -90)]))
  var room = dark_room()
  room.wedge_peephole()
  peek(edit room, -2)
  room.wedge_peephole()
  room.advance(1.0)
  expect wedged(room) == [none, (11, -90), none]
  drop_at(edit room, 2, -90.0, y)
  expect wedged(room) == expected
}

test "a pencil goes to the nearest gap and mark if it's dropped on the slats, and otherwise falls" {
  var room = dark_room()
  places = [(216.0, 210.0), (-269.0, 227.0), (179.0, 12.0), (7.0, 425.0)]
  expect places.map(((x, y)) => wedge_under(point(x, y), room.slats)) == [
    Wedge { gap: 11, x: 180_000 },
    Wedge { gap: 11, x: -180_000 },
    Wedge { gap: 1, x: 179_000 },
    Wedge { gap: 21, x: 7_000 },
  ]

  for at in [point(275.0, 200.0), point(0.0, 430.0), point(0.0, 5.0), sill_spot(1)] {
    expect wedge_under(at, room.slats) is none
  }

  // An open peephole is all one gap, though four straight slats would cross it.
  room.toggle_peek()
  room.advance(1.0)
  expect [196.0, 260.0].all(y => wedge_under(point(0.0, y), room.slats) == Wedge { gap: 11, x: 0 })
}

test "a pencil tumbles to its own place within a second, where it clatters and wakes the cat" {
  pencil = each(0..3)
  var room = dark_room()
  drop_at(edit room, pencil, 100.0, 408.5)
  room.set_hour(0.0)
  room.advance(3.0)
  var last = room.stance(pencil)
  room.unwedge()
  for _ in 0..174 {
    room.advance(0.004)
    expect (room.stance(pencil).middle - last.middle).length() < 6.0 and room.stance(pencil) != last
    last = room.stance(pencil)
  }

  expect room.mood() == :sleeping and room.take_noises().is_empty()
  room.advance(0.01)
  expect room.mood() == :watchful and room.take_noises() == [Noise.clatter]
  expect room.stance(pencil).middle == sill_spot(pencil)
    and (last.middle - sill_spot(pencil)).length() < 6.0
}

// A tremor would make the light flicker, and the cat would never trust it.
test "slats that are propped open come to rest, however the pencils are crowded or the rail hauled" {
  (places, left, right) = each(
    ([(11, 0.0), (11, -135.0), (11, 135.0)], 0.0, 0.4),
    ([(11, 10.0), (12, -125.0), (10, 145.0)], 0.3, 0.0),
    ([(21, 0.0), (16, 30.0), (11, 0.0)], 0.45, 0.45),
    ([(21, -180.0), (1, 180.0), (20, 7.0)], 0.8, 0.0),
  )

  var room = dark_room()
  for pencil, (gap, x) in places { wedge_in(edit room, pencil, nearest_wedge(gap, x)) }

  room.pull_cord(:left, left)
  room.pull_cord(:right, right)
  room.advance(4.0)
  expect room.pencils().wedged_count() >= 2
  before = copy room
  for _ in 0..25 {
    room.advance(0.004)
    expect_between_its_slats(room)
    expect every slat in 0..slat_count {
      every station in 0..25 {
        room.slats.y(slat, station).is_near(before.slats.y(slat, station), 0.2)
      }
    }
  }
}
