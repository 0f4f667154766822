import ./geometry { point }

test "in a dark room, the cat goes to the light from a peephole" {
  var room = Room()
  room.set_hour(13.0)
  room.wand.twist_to(1.0)
  room.hold_cord(:left, point(0.0, 900.0))
  room.advance(4.0)
  expect room.mood() == :sulking

  // This light lands 320 from the wall, and 131 to the left.
  room.put_finger(1, point(-131.0, 237.0))
  room.advance(2.5)
  expect room.cat.choice.patch == first_patch and room.mood() == :tempted
  room.advance(1.0)
  expect room.mood() == :stretching
  room.advance(0.9)
  expect room.cat.choice.patch == 25
}

test "strumming wakes the cat, but a flicker in a dark room doesn't move it" {
  var room = Room()
  room.wand.twist_to(1.0)
  room.hold_cord(:left, point(0.0, 900.0))
  room.advance(3.0)
  for _ in 0..6 {
    room.put_finger(1, point(0.0, 420.0))
    room.move_finger(1, point(0.0, 10.0))
    room.lift_finger(1)
    room.advance(1.0)
  }

  expect room.cat.choice.patch == first_patch and room.mood() == :watchful
}

test "the cat leaves its stripes for the full sun under a raised corner" {
  var room = Room()
  room.advance(4.0)
  expect room.cat.choice.patch == first_patch and room.mood() == :dozing
  room.hold_cord(:left, point(-285.0, 260.0))
  room.advance(8.0)
  expect room.cat.spot().x < 0.0 and room.cat.spot().depth == 140.0 and room.cat.sunshine > 85
}

test "left alone, the cat keeps moving as the clouds go over, and is mostly in the sun" {
  set_time_limit(120s)
  var room = Room(), moves = 0, sunny_seconds = 0
  for _ in 0..75 {
    before = room.cat.choice.patch
    room.advance(1.0)
    if room.cat.choice.patch != before { moves += 1 }
    if room.cat.sunshine >= 40 { sunny_seconds += 1 }
  }

  expect 3 <= moves <= 10 and sunny_seconds >= 60
}

test "left alone for a day, the cat ends at most one walk somewhere darker than it left" {
  set_time_limit(120s)
  var room = Room(), left = first_patch, walks = 0, darker = 0
  room.set_hour(7.0)
  while room.hour < 19.0 {
    room.advance(glance_seconds)
    patch = room.cat.choice.patch
    if patch == left or room.mood() == :walking { continue }
    light = sunshine.measure(room.sun(), room.openings())
    walks += 1
    if light[patch] < light[left] { darker += 1 }
    left = patch
  }

  expect walks >= 12 and darker <= 1
}

test "a strum is heard from the top slat to the bottom one, and then the room is quiet" {
  var room = Room()
  room.strum()
  room.advance(1.0)
  expect room.take_noises() == List.filled_by(22, index => Noise.pluck(21 - index))
  room.advance(1.0)
  expect room.take_noises().is_empty()
}

test "the room takes the same steps, however time is cut into frames" {
  var room = Room()
  frames = each(1, 10, 60, 144, 1000)
  for _ in 0..frames { room.advance(1.002 / F64(frames)) }
  expect room.steps_taken == 250 and room.seconds() == 1.0
}

test "as a twist ripples down, light gets in at the top before the bottom" {
  var room = Room()
  room.pull_cord(:left, 0.0)
  room.wand.twist_to(1.0)
  room.advance(2.0)
  room.wand.twist_to(0.0)
  room.advance(0.2)
  expect sunshine.is_clear(room.openings(), point(0.0, 408.5))
  expect not sunshine.is_clear(room.openings(), point(0.0, 28.5))
  room.advance(0.4)
  expect sunshine.is_clear(room.openings(), point(0.0, 28.5))
}

test "a peephole at the very top lets no light through the head rail" {
  var room = Room()
  room.put_finger(1, point(0.0, 408.0))
  room.advance(1.0)
  expect room.slats.y(21, 12) == 434.0
  expect sunshine.is_clear(room.openings(), point(0.0, 425.0))
  expect not sunshine.is_clear(room.openings(), point(0.0, 427.0))
}

// The Time slider goes to a quarter of an hour, and is left there for some tenths of a second.
data Slide { quarter: Int where 0 <= it <= 95, tenths: Int where 0 <= it <= 25 }

fn expect_clock_to_follow(slides: [Slide]) {
  var room = Room()
  for slide in slides {
    var hour = F64(slide.quarter) / 4.0
    room.set_hour(hour)
    still_steps = if 7.0 <= hour < 19.0 { 0 } else { 500 }
    for step in 0..25 * slide.tenths {
      room.step()
      if step >= still_steps { hour = day.later(hour, 0.004) }
      expect room.hour == hour
    }
  }
}

test "the clock waits two seconds if its latest move was to the night, and otherwise runs" (
  slides: [Slide; 3],
) {
  set_time_limit(120s)
  expect_clock_to_follow(slides)
}

test "for the clock's wait, the night is from 7:00 pm to 6:45 am" {
  expect_clock_to_follow([Slide { quarter: each(27, 28, 75, 76), tenths: 25 }])
}

test "while the clock waits, the slats, the cords and the cat carry on" {
  var paused = Room()
  paused.pull_cord(:left, 0.4)
  paused.advance(3.0)
  expect paused.mood() == :stretching
  paused.strum()
  paused.pull_cord(:right, 0.5)
  var running = copy paused
  paused.set_hour(21.0)
  running.hour = 21.0
  paused.advance(1.5)
  running.advance(1.5)

  expect paused.hour == 21.0 and running.hour > 21.7 and paused.mood() == :watchful
  expect paused.slats == running.slats and paused.cords == running.cords
  expect paused.figure == running.figure
}
