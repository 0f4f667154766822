import ../rules/blinds { last_station, station_count }
import ../rules/column { slat_count }
import ../rules/patches { Patch }
import ../rules/pencils { just_fallen }
import ./bands { slat_band }
import ./floor { spot_of }
import ./geometry { point }
import ./paw_print { PawPrint }
import ./pencil { sill_spot }
import ./room_helpers { GridPoint, dark_room, expect_between_its_slats, wedged }
import ./target { Scenery, target_at }

// Presses whatever is at a point, as the page does.
fn Hands.press_at(
  edit self,
  edit room: Room,
  id: Int,
  at: Point,
  zoom: F64 = 1.0,
  scenery: Scenery = :wall,
) {
  @press(edit room, id, at, target_at(room, at, zoom, scenery: scenery), zoom)
}

test "each cord lifts its own end of the rail, even with both held at once" {
  var room = Room(), hands = Hands()
  (left, right) = (room.cord(:left).tassel(), room.cord(:right).tassel())
  hands.press_at(edit room, 1, left)
  hands.press_at(edit room, 2, right + point(10.0, 30.0))
  hands.drag(edit room, 1, left + point(0.0, 29.0))
  hands.drag(edit room, 2, right + point(10.0, -170.0))
  room.advance(2.0)
  expect room.slats.blinds.left().rail == 26_200 and room.slats.blinds.right().rail == 200_000
}

test "a second hand on a cord doesn't fight the first" {
  var room = Room(), hands = Hands()
  tassel = room.cord(:right).tassel()
  hands.press_at(edit room, 1, tassel)
  hands.press_at(edit room, 2, tassel)
  hands.drag(edit room, 2, tassel - point(0.0, 200.0))
  expect room.cord(:right).pull == 0.0
}

test "a pointer that has let go moves nothing" {
  var room = Room(), hands = Hands()
  tassel = room.cord(:right).tassel()
  hands.press_at(edit room, 1, tassel)
  hands.press_at(edit room, 2, point(0.0, 300.0))
  hands.release_all(edit room)
  hands.drag(edit room, 1, tassel - point(0.0, 200.0))
  room.advance(0.1)
  expect room.cord(:right).pull == 0.0 and room.fingers.by_id.is_empty()
}

test "a tap on the wand flips the slats, but a drag or an interrupted tap doesn't" {
  var room = Room(), hands = Hands()
  handle = point(-214.0, 240.0)
  hands.press_at(edit room, 1, handle)
  hands.release(edit room, 1)
  expect room.wand.twist == 0.25

  hands.press_at(edit room, 1, handle)
  hands.drag(edit room, 1, handle + point(0.0, -65.0))
  hands.lift(edit room, 1)
  expect room.wand.twist == 0.75

  for expected in [0.0, 1.0] {
    hands.press_at(edit room, 1, handle)
    hands.lift(edit room, 1)
    expect room.wand.twist == expected
  }
}

const on_floor = point(-150.0, -150.0)

fn floor_at(patch: Patch) -> Scenery { :floor(spot_of(patch)) }

fn printed(room: Room) -> Patch? { room.cat.paw_print?.patch }

test "a tap on the floor pats it, but not one that's interrupted or is on the cat" {
  var room = Room(), hands = Hands()
  hands.press_at(edit room, 1, on_floor, scenery: floor_at(2))
  hands.release_all(edit room)
  hands.lift(edit room, 1)
  hands.press_at(edit room, 1, on_floor, scenery: :cat)
  hands.lift(edit room, 1)
  expect printed(room) is none and room.take_noises() == [:purr]

  hands.press_at(edit room, 1, on_floor, scenery: floor_at(2))
  expect printed(room) is none and not hands.is_pulling()
  hands.lift(edit room, 1)
  room.advance(0.1)
  expect printed(room) == 2 and room.fingers.by_id.is_empty() and room.take_noises().is_empty()
}

test "a pat allows a finger fewer than 8 pixels, even if it comes back to where it began" {
  zoom = each(0.3, 1.0, 2.0)
  (pixels, expected) = each((3.9, some(Patch(2))), (4.1, none))
  var room = Room(), hands = Hands()
  hands.press_at(edit room, 1, on_floor, zoom: zoom, scenery: floor_at(2))
  for to in [on_floor + point(pixels / zoom, 0.0), on_floor] { hands.drag(edit room, 1, to) }
  hands.lift(edit room, 1)
  expect printed(room) == expected
}

test "a finger that's dragged up from the floor strums the slats" {
  var room = Room(), hands = Hands()
  hands.press_at(edit room, 1, on_floor, scenery: floor_at(2))
  hands.drag(edit room, 1, point(-150.0, 440.0))
  hands.lift(edit room, 1)
  room.advance(0.2)
  expect room.recap.longest_strum == slat_count and printed(room) is none
}

test "a finger that's dragged off the cat strums the slats, and one that's dragged onto it strokes it" {
  var room = Room(), hands = Hands()
  hands.press_at(edit room, 1, on_floor, scenery: :cat)
  hands.drag(edit room, 1, point(-150.0, 440.0))
  hands.lift(edit room, 1)
  room.advance(3.0)
  expect room.recap.longest_strum == slat_count
    and printed(room) is none
    and room.mood() != :purring

  hands.press_at(edit room, 1, on_floor, scenery: floor_at(2))
  hands.drag(edit room, 1, on_floor + point(9.0, 0.0), over: :cat)
  hands.lift(edit room, 1)
  expect room.mood() == :purring and printed(room) is none
}

test "one hand strokes the cat while others pat the floor and carry a pencil or a cord over it" {
  var room = Room(), hands = Hands()
  hands.press_at(edit room, 1, sill_spot(0))
  hands.press_at(edit room, 2, room.cord(:right).tassel())
  hands.press_at(edit room, 3, on_floor, scenery: floor_at(2))
  for id in [1, 2] { hands.drag(edit room, id, point(85.0, -195.0), over: :cat) }

  expect room.mood() != :purring
  hands.press_at(edit room, 4, point(85.0, -195.0), scenery: :cat)
  for id in [3, 4] { hands.lift(edit room, id) }
  expect room.mood() == :purring and printed(room) == 2 and room.pencils().places[0] == :in_hand
}

test "of several fingers on the floor, the last to finish its tap has the print" {
  var room = Room(), hands = Hands()
  for id in [1, 2, 3] {
    hands.press_at(edit room, id, on_floor, scenery: floor_at(Patch(id)))
  }

  hands.drag(edit room, 3, point(100.0, -150.0))
  for (id, patch) in [(2, 2), (1, 1), (3, 1)] {
    hands.lift(edit room, id)
    expect printed(room) == patch
  }
}

test "a tap along the top of the floor moves no slat, cord or pencil, however they're hauled" {
  (left, right) = each((0.0, 0.0), (1.0, 0.0), (0.0, 1.0), (1.0, 1.0))
  var room = Room(), hands = Hands()
  room.pull_cord(:left, left)
  room.pull_cord(:right, right)
  room.advance(1.0)
  room.wedge_peephole()
  var untouched = copy room

  // A finger reaches furthest in the smallest window, which has about this zoom.
  for x in -700..=700 by 35 {
    hands.press_at(edit room, 1, point(F64(x), -106.0), zoom: 0.29, scenery: floor_at(2))
    hands.drag(edit room, 1, point(F64(x), -80.0))
    room.advance(0.02)
    untouched.advance(0.02)
    hands.lift(edit room, 1)
    expect room.cat.paw_print == PawPrint { patch: 2, glances_left: 500 }
  }

  expect room.slats == untouched.slats and room.cords == untouched.cords
  expect room.pencils() == untouched.pencils() and room.take_noises() == untouched.take_noises()
}

fn carry(edit room: Room, edit hands: Hands, from: Point, to: Point) {
  hands.press_at(edit room, 1, from)
  for tenth in 1..=10 {
    hands.drag(edit room, 1, from + (to - from) * (F64(tenth) / 10.0))
    room.advance(0.05)
  }

  hands.lift(edit room, 1)
}

test "a pencil is carried without plucking anything, moved by a drag and knocked out by a tap" {
  var room = dark_room(), hands = Hands()
  carry(edit room, edit hands, sill_spot(2), point(0.0, 218.5))
  room.advance(1.0)
  expect wedged(room) == [none, none, (11, 0)]
  carry(edit room, edit hands, point(0.0, 240.0), point(-100.0, 313.5))
  room.advance(1.0)
  expect wedged(room) == [none, none, (16, -100)] and room.take_noises().is_empty()
  carry(edit room, edit hands, point(-100.0, 313.5), point(-100.0, 318.5))
  expect room.pencils().places[2] == just_fallen and room.take_noises().is_empty()
}

test "a second hand can't take a pencil from the first, but can carry another" {
  var room = dark_room(), hands = Hands()
  for id in [1, 2] { hands.press_at(edit room, id, sill_spot(0)) }
  hands.press_at(edit room, 3, sill_spot(1))
  hands.drag(edit room, 1, point(-100.0, 218.5))
  hands.drag(edit room, 2, point(-300.0, -50.0))
  hands.drag(edit room, 3, point(100.0, 218.5))
  hands.lift(edit room, 2)
  expect room.pencils().places == [:in_hand, :in_hand, :on_sill]
  expect room.stance(0).middle == point(-100.0, 218.5)
  hands.lift(edit room, 1)
  hands.release(edit room, 3)
  expect wedged(room)[0] == (11, -100) and room.pencils().places[1] == just_fallen
}

test "on any screen, a press just beyond a wedged pencil's end, or on the wand, leaves it be" {
  zoom = each(0.3, 1.0, 2.0)
  var room = dark_room(), hands = Hands()
  carry(edit room, edit hands, sill_spot(0), point(-260.0, 218.5))
  room.advance(2.0)
  expect [180.5, 256.5].all(y => target_at(room, point(-180.0, y), zoom) == :slats)
  expect [-190.0, -180.0, -170.0].all(x => target_at(room, point(x, 240.0), zoom) == :pencil(0))
  expect [-222.0, -206.0].all(x => target_at(room, point(x, 240.0), zoom) == :wand)
}

type Fiddle =
  | press(is_left_hand: Bool, at: GridPoint)
  | grab(is_left_hand: Bool, side: Side)
  | drag(is_left_hand: Bool, to: GridPoint)
  | lift(is_left_hand: Bool)
  | twist
  | pause

fn fiddle(edit room: Room, edit hands: Hands, what: Fiddle) {
  match what {
    :press(hand, at) => hands.press_at(edit room, Int(hand), at.point())
    :grab(hand, side) => hands.press_at(edit room, Int(hand), room.cord(side).tassel())
    :drag(hand, to) => hands.drag(edit room, Int(hand), to.point())
    :lift(hand) => hands.lift(edit room, Int(hand))
    :twist => room.wand.flip()
    :pause => room.advance(0.4)
  }

  room.advance(0.06)
}

// This goes by the strips that are drawn, and not by the heights that the proofs are about.
fn expect_drawn_in_order(room: Room) {
  faces =
    List.filled_by(slat_count, slat => slat_band(room.slats.blinds, slat, room.wand.twists[slat]))
  for slat in 1..slat_count {
    (under, over) = (faces[slat - 1], faces[slat])
    expect every at in 0..station_count {
      under.low[at] < over.low[at] and under.high[at] < over.high[at]
    }
  }
}

test "whatever two hands do, the slats are drawn in order and then spring straight" (
  fiddles: List<Fiddle>,
) {
  set_time_limit(120s)
  var room = Room(), hands = Hands()
  for what in fiddles {
    fiddle(edit room, edit hands, what)
    expect_drawn_in_order(room)
  }

  hands.release_all(edit room)
  room.unwedge()
  room.advance(3.5)
  expect room.fingers.by_id.is_empty()
  expect every slat in 0..slat_count { room.slats.bend(slat, last_station / 2).abs() < 1.0 }
}

// The cat is taken to be in front of each kind of thing in turn, even those that it can't get near.
type Behind = cord(Side) | wand | pencil(Pencil) | place(GridPoint)

fn Behind.point(self, room: Room) -> Point {
  match self {
    :cord(side) => room.cord(side).tassel()
    :wand => point(-214.0, 240.0)
    :pencil(pencil) => room.stance(pencil).middle
    :place(place) => place.point()
  }
}

// Two of these slips come to fewer than 8 pixels.
data Slip { x: Int where -2 <= it <= 2, y: Int where -3 <= it <= 3, is_on_cat: Bool }

// Presses, and slips twice. Time passes between, for long enough to start a peephole.
fn tap_slowly(edit room: Room, at: Point, is_on_cat: Bool, slips: [Slip; 2], zoom: F64) {
  var hands = Hands(), to = at
  hands.press_at(edit room, 1, at, zoom: zoom, scenery: if is_on_cat { :cat } else { floor_at(2) })
  for slip in slips {
    room.advance(0.2)
    to += point(F64(slip.x), F64(slip.y)) / zoom
    hands.drag(edit room, 1, to, over: if slip.is_on_cat { :cat } else { :wall })
  }

  hands.lift(edit room, 1)
  room.advance(0.2)
}

fn expect_alike(edit room: Room, edit other: Room) {
  expect room.cat.paw_print == other.cat.paw_print and room.mood() == other.mood()
  expect room.take_noises() == other.take_noises() and room.pencils() == other.pencils()
  expect room.cords == other.cords and room.wand == other.wand and room.slats == other.slats
}

test "a tap on the cat does just what the Stroke button does, whatever is behind it" (
  behind: Behind,
  slips: [Slip; 2],
  is_on_phone: Bool,
) {
  set_time_limit(120s)
  var room = Room()
  room.wedge_peephole()
  room.pat_floor(7)
  var stroked = copy room
  stroked.stroke_cat()
  for _ in 0..3 { stroked.advance(0.2) }
  tap_slowly(edit room, behind.point(room), true, slips, if is_on_phone { 0.3 } else { 1.0 })
  expect_alike(edit room, edit stroked)
}

test "a tap that misses the cat does what it would with no cat there, even if it slips onto it" (
  behind: Behind,
  slips: [Slip; 2],
  is_on_phone: Bool,
) {
  set_time_limit(120s)
  var room = Room(), catless = Room()
  (at, zoom) = (behind.point(room), if is_on_phone { 0.3 } else { 1.0 })
  misses = [Slip { ..slips[0], is_on_cat: false }, Slip { ..slips[1], is_on_cat: false }]
  tap_slowly(edit room, at, false, slips, zoom)
  tap_slowly(edit catless, at, false, misses, zoom)
  expect_alike(edit room, edit catless)
}

type Play =
  | fiddle(Fiddle)
  | seize(is_left_hand: Bool, pencil: Pencil)
  | carry(pencil: Pencil, to: GridPoint)
  | strum
  | peek
  | wedge
  | unwedge

type Plays = List<Play> where it.size <= 16

test "whatever two hands and the buttons do, each pencil is in one hand or between its own slats" (
  plays: Plays,
) {
  set_time_limit(120s)
  var room = Room(), hands = Hands()
  for play in plays {
    match play {
      :fiddle(what) => fiddle(edit room, edit hands, what)
      :seize(hand, pencil) => hands.press_at(edit room, Int(hand), room.stance(pencil).middle)
      :carry(pencil, to) => {
        hands.press_at(edit room, 2, room.stance(pencil).middle)
        hands.drag(edit room, 2, to.point())
        hands.lift(edit room, 2)
      }
      :strum => room.strum()
      :peek => room.toggle_peek()
      :wedge => room.wedge_peephole()
      :unwedge => room.unwedge()
    }

    for _ in 0..15 {
      room.advance(0.004)
      expect_between_its_slats(room)
    }

    expect_drawn_in_order(room)
    for pencil, place in room.pencils().places {
      carriers = hands.grips.count((_, grip) => grip.hold is :pencil(held) and held == pencil)
      expect carriers == Int(place == :in_hand)
    }
  }

  hands.release_all(edit room)
  room.advance(0.8)
  expect not room.pencils().places.has(:in_hand)
}
