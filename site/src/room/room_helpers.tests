// Helpers for the tests that play with a Room, and need no page.
import ../rules/patches { Patch }
import ../rules/pencils { Pencil }
import ../rules/wedge { Wedge }
import ./geometry { Point, point }
import ./room { Room }

// Both cords are down and the slats are shut, at one o'clock.
pub fn dark_room() -> Room {
  var room = Room()
  room.set_hour(0.0)
  room.pull_cord(:left, 0.0)
  room.wand.twist_to(1.0)
  room.advance(2.0)
  room.set_hour(13.0)
  _ = room.take_noises()
  room
}

// Rows and places are counted from 1, from the window and from the left.
pub fn patch_at(row: Int, place: Int) -> Patch { Patch((row - 1) * 11 + place - 1) }

// A point for a test to generate, in steps of two centimeters. It may be a little off the window.
pub data GridPoint { column: Int where -17 <= it <= 17, row: Int where -5 <= it <= 25 }

pub type WindowPoint = GridPoint where -12 <= it.column <= 12 and 1 <= it.row <= 21

pub fn GridPoint.point(self) -> Point { point(F64(@column), F64(@row)) * 20.0 }

pub fn haul(edit room: Room, left_percent: Int, right_percent: Int) {
  room.pull_cord(:left, F64(left_percent) / 100.0)
  room.pull_cord(:right, F64(right_percent) / 100.0)
}

// Takes a pencil from the sill or its gap, and lets go of it over `target`.
pub fn wedge_in(edit room: Room, pencil: Pencil, target: Wedge?) {
  expect room.pick_up_pencil(pencil, Point {})
  room.drop_pencil(pencil, target)
}

// Each pencil's gap and its x in millimeters, or none if it isn't wedged.
pub fn wedged(room: Room) -> List<(Int, Int)?> {
  room.pencils().wedges().map(entry => entry.map(wedge => (Int(wedge.gap), wedge.x / 1000)))
}

// The pencil's ends have to be at the middles of its own two slats, to within a millimeter.
pub fn expect_between_its_slats(room: Room) {
  for pencil, entry in room.pencils().wedges() {
    wedge = entry else continue
    middle = room.stance(pencil).middle
    expect room.slats.y_at(wedge.gap - 1, middle.x).is_near(middle.y - 34.0, 1.0)
    expect room.slats.y_at(wedge.gap, middle.x).is_near(middle.y + 34.0, 1.0)
  }
}
