import ../rules/blinds { station_count }
import ../rules/column { slat_count }
import ./floor { spot_of }
import ./geometry { point }
import ./pencil { nearest_wedge, wedge_under }
import ./room_helpers { WindowPoint, dark_room, haul, patch_at, wedge_in }

// Lets time pass a frame at a time, as the page does.
fn play(edit room: Room, edit tries: Tries, frames: Int) {
  for _ in 0..frames {
    room.advance(0.1)
    tries.notice(room)
  }
}

type Quarters = Int where 0 <= it <= 4

// All that can be done to the slats without moving a finger along them.
type Fiddle = tap(WindowPoint) | hold(WindowPoint) | haul(left: Quarters, right: Quarters) | peek

test "a strum is ticked off by running a finger down the slats, and by nothing else" (
  fiddles: List<Fiddle>,
) {
  set_time_limit(120s)
  var room = Room(), tries = Tries()
  for what in fiddles {
    match what {
      :tap(place) => {
        room.put_finger(1, place.point())
        room.lift_finger(1)
      }
      :hold(place) => room.put_finger(2, place.point())
      :haul(left, right) => haul(edit room, 25 * left, 25 * right)
      :peek => room.toggle_peek()
    }

    play(edit room, edit tries, 2)
  }

  expect not tries.is_done(:strum)

  // This flick is over within a frame.
  room.put_finger(1, point(0.0, 430.0))
  room.move_finger(1, point(0.0, 200.0))
  room.lift_finger(1)
  play(edit room, edit tries, 1)
  expect tries.is_done(:strum)
}

// The farthest that any part of any slat has gone.
fn movement(before: Room, after: Room) -> F64 {
  var most = 0.0
  for slat in 0..slat_count {
    for station in 0..station_count {
      most = max(most, (after.slats.y(slat, station) - before.slats.y(slat, station)).abs())
    }
  }

  most
}

test "a peephole is ticked off where holding still parts the slats, and nowhere else" (
  left: Quarters,
  right: Quarters,
  place: WindowPoint,
) {
  set_time_limit(120s)
  var room = Room(), tries = Tries()
  haul(edit room, 25 * left, 25 * right)
  play(edit room, edit tries, 20)
  before = copy room
  room.put_finger(1, place.point())
  play(edit room, edit tries, 7)
  if tries.is_done(:peek) {
    expect movement(before, room) > 2.0
  } else {
    expect movement(before, room) < 10.0
  }
}

type Chink = Int where 0 <= it <= 15
type SunnyHour = Int where 9 <= it <= 17

// The slats are shut, so the only other light is what gets in under the left end of the rail.
test "a lure is ticked off when the cat sets off for the peephole's light, and not for any other" (
  percent_up: Chink,
  hour: SunnyHour,
  place: WindowPoint,
) {
  set_time_limit(120s)
  var room = Room(), tries = Tries()
  room.set_hour(F64(hour))
  room.pull_cord(:left, F64(percent_up) / 100.0)
  room.wand.twist_to(1.0)
  room.put_finger(1, place.point())
  play(edit room, edit tries, 42)
  if room.mood() != :walking { return }

  // A patch reaches 45 each way, and the peephole's light as far again.
  light = room.sun().landing(place.point())
  goal = spot_of(room.cat.choice.patch)
  if (light.depth - goal.depth).abs() > 100.0 { expect not tries.is_done(:lure) }
  if percent_up == 0 or goal.depth > 200.0 { expect tries.is_done(:lure) }
}

test "one pencil or three lure the cat, and aren't a press and hold" {
  wedges = [nearest_wedge(11, -135.0), nearest_wedge(17, 0.0), nearest_wedge(4, 100.0)]
  var room = dark_room(), tries = Tries()
  for pencil in 0..each(1, 3) { wedge_in(edit room, pencil, wedges[pencil]) }

  play(edit room, edit tries, 30)
  expect Try.all.filter(thing => tries.is_done(thing)) == [:prop, :twist]
  play(edit room, edit tries, 10)
  expect Try.all.filter(thing => tries.is_done(thing)) == [:prop, :twist, :lure]
}

test "a pat chooses between the patches that a pencil lights, and it's still a lure" {
  (is_patted, place) = each((true, 5), (false, 4))
  var room = dark_room(), tries = Tries()
  if is_patted { room.pat_floor(patch_at(2, 5)) }
  wedge_in(edit room, 0, nearest_wedge(5, -135.0))
  play(edit room, edit tries, 36)
  expect room.cat.choice.patch == patch_at(2, place) and room.cat.is_answering_pat() == is_patted
  expect tries.is_done(:lure)
  if is_patted { expect (room.cat.sunshine - 26).abs() <= 2 }
}

test "a pencil that's only carried, or falls at once, isn't ticked off" {
  var room = dark_room(), tries = Tries()
  expect room.pick_up_pencil(0, point(0.0, 218.5))
  haul(edit room, 100, 100)
  play(edit room, edit tries, 10)
  room.wedge_peephole()
  play(edit room, edit tries, 10)
  expect not tries.is_done(:prop)
}

test "a cat that's off to the light under the rail hasn't been lured by a pencil" {
  var room = dark_room(), tries = Tries()
  haul(edit room, 25, 0)
  wedge_in(edit room, 0, nearest_wedge(21, 180.0))
  play(edit room, edit tries, 40)
  expect room.mood() == :walking and room.cat.spot().x < 66.0 and not tries.is_done(:lure)
}

// At eight o'clock the pencil's light lands beyond the last row.
test "a cat that's off to the light past a moving finger hasn't been lured by a pencil elsewhere" {
  var room = dark_room(), tries = Tries()
  wedge_in(edit room, 0, nearest_wedge(21, 180.0))
  room.set_hour(8.0)
  room.put_finger(1, point(-100.0, 100.0))
  for frame in 0..38 {
    room.move_finger(1, point(-100.0 + 20.0 * F64(frame % 2), 82.0))
    play(edit room, edit tries, 1)
  }

  expect room.mood() == :walking and not tries.is_done(:peek) and not tries.is_done(:lure)
}

type Percent = Int where 0 <= it <= 60
type Afterthought = let_down | haul | flip | peek | wedge | unwedge | strum
type Afterthoughts = List<Afterthought> where it.size <= 4

fn act_on(edit room: Room, what: Afterthought) {
  match what {
    :let_down => haul(edit room, 0, 0)
    :haul => haul(edit room, 50, 50)
    :flip => room.wand.flip()
    :peek => room.toggle_peek()
    :wedge => room.wedge_peephole()
    :unwedge => room.unwedge()
    :strum => room.strum()
  }
}

test "a lure goes by where the cat sets off for, and nothing that's done on the way counts" (
  percent_up: Percent,
  place: WindowPoint,
  afterthoughts: Afterthoughts,
) {
  set_time_limit(120s)
  var room = dark_room(), tries = Tries()
  wedge_in(edit room, 0, wedge_under(place.point(), room.slats))
  haul(edit room, percent_up, percent_up)
  while room.mood() != :walking {
    if room.seconds() > 6.0 { return }
    expect not tries.is_done(:lure)
    play(edit room, edit tries, 1)
  }

  // From 15% up, more than a tenth of the glass is uncovered.
  (goal, is_lured) = (spot_of(room.cat.choice.patch), tries.is_done(:lure))
  light = room.sun().landing(room.stance(0).middle)
  if is_lured {
    expect percent_up < 15 and (light.depth - goal.depth).abs() <= 100.0
  }

  if percent_up == 0 { expect is_lured }

  // These are over before the cat could set off again.
  for what in afterthoughts {
    act_on(edit room, what)
    play(edit room, edit tries, 4)
    expect tries.is_done(:lure) == is_lured
  }
}
