// Turns what pointers do into what happens in the room. Each pointer has hold of one thing.
import ./cord { Side }
import ./finger { is_on_slats }
import ./geometry { Point }
import ./room { Room }
import ./wand { is_on_wand }

// A pointer that has gone fewer pixels than this has only tapped.
const tap_pixels = 8.0

// A press on nothing in particular is still a finger, since it may be dragged onto the slats.
pub type Target = cord(Side) | wand | slats | nothing

pub fn target_at(room: Room, at: Point) -> Target {
  if room.cords.first_where(cord => cord.is_under(at)) is some(cord) { return :cord(cord.side) }
  if is_on_wand(at) { return :wand }
  if is_on_slats(at, room.slats) { :slats } else { :nothing }
}

type Grip =
  | finger
  | cord(side: Side, offset: Point)  // The tassel stays `offset` from the pointer.
  | wand(last: Point, slack: F64)    // It's still a tap until the pointer has gone `slack` further.

pub type Hands { grips: Map<Int, Grip> = Map() }

pub fn Hands.new() -> Hands { Hands {} }

// `zoom` is how many pixels a millimeter takes up, since a finger is no steadier on a small screen.
pub fn Hands.press(edit self, edit room: Room, id: Int, at: Point, zoom: F64 = 1.0) {
  @release(edit room, id)
  match target_at(room, at) {
    :cord(side) => {
      if @grips.any((_, grip) => grip is :cord(held, _) and held == side) { return }
      @grips[id] = :cord(side, room.cord(side).tassel() - at)
    }
    :wand => @grips[id] = :wand(at, tap_pixels / zoom)
    :slats | :nothing => {
      room.put_finger(id, at, zoom: zoom)
      @grips[id] = :finger
    }
  }
}

pub fn Hands.drag(edit self, edit room: Room, id: Int, to: Point) {
  grip = @grips.get(id) else return
  match grip {
    :finger => room.move_finger(id, to)
    :cord(side, offset) => room.hold_cord(side, to + offset)
    :wand(last, slack) => {
      room.wand.roll(to - last)
      @grips[id] = :wand(to, slack - (to - last).length())
    }
  }
}

// The pointer was lifted on purpose, which may complete a tap.
pub fn Hands.lift(edit self, edit room: Room, id: Int) {
  if @grips.get(id) is some(:wand(_, slack)) and slack > 0.0 { room.wand.flip() }
  @release(edit room, id)
}

pub fn Hands.release(edit self, edit room: Room, id: Int) {
  grip = @grips.swap_remove(id) else return
  match grip {
    :finger => room.lift_finger(id)
    :cord(side, _) => room.let_go_of_cord(side)
    :wand(_, _) => {}
  }
}

pub fn Hands.release_all(edit self, edit room: Room) {
  for id in @grips.keys() { @release(edit room, id) }
}

// While this is true, a long press is part of the game and shouldn't open the browser's menu.
pub fn Hands.is_holding(self) -> Bool { not @grips.is_empty() }

pub fn Hands.is_pulling(self) -> Bool { @grips.any((_, grip) => grip is not :finger) }
