// Turns what pointers do into what happens in the room. Each pointer has hold of one thing.
import ../rules/pencils { Pencil }
import ./cord { Side }
import ./floor { Spot, nearest_patch }
import ./geometry { Point }
import ./pencil { wedge_under }
import ./room { Room, is_only_stroked }
import ./target { Target }

// A pointer that has gone fewer pixels than this has only tapped.
const tap_pixels = 8.0

type Hold =
  | finger(landed_on: Spot?)         // The view may slide before a tap ends, so its spot is kept.
  | cat                              // This becomes a finger once it's dragged off.
  | cord(side: Side, offset: Point)  // The tassel stays `offset` from the pointer.
  | wand
  | pencil(Pencil)

// A pointer that's down. It was last seen at `at`, and is a tap until it has gone `slack` further.
data Grip { hold: Hold, at: Point, slack: F64, zoom: F64 }

fn Grip.new(hold: Hold, at: Point, zoom: F64) -> Grip {
  Grip { hold, at, slack: tap_pixels / zoom, zoom }
}

fn Grip.moved_to(self, to: Point) -> Grip {
  Grip { ..self, at: to, slack: @slack - (to - @at).length() }
}

fn Grip.is_tap(self) -> Bool { @slack > 0.0 }

// A tap and a drag end with a lift on purpose, and the browser can interrupt either.
type Ending = tap | drag | interruption

pub type Hands { grips: Map<Int, Grip> = Map() }

pub fn Hands.new() -> Hands { Hands {} }

// `zoom` is how many pixels a millimeter takes up, since a finger is no steadier on a small screen.
pub fn Hands.press(edit self, edit room: Room, id: Int, at: Point, target: Target, zoom: F64) {
  // A press on the cat takes hold of nothing that's behind it.
  claim if target is :cat { @is_stroking(id) }
  claim if target is :cat and not (old @grips).has(id) { is_only_stroked(old room, room) }

  @release(edit room, id)
  hold: Hold = match target {
    :cat => {
      room.stroke_cat()
      :cat
    }
    :cord(side) => {
      if @grips.any((_, grip) => grip.hold is :cord(held, _) and held == side) { return }
      :cord(side, room.cord(side).tassel() - at)
    }
    :wand => :wand
    :pencil(pencil) => {
      if not room.pick_up_pencil(pencil, at) { return }
      :pencil(pencil)
    }

    // A press beside the slats is still a finger, since it may be dragged onto them.
    :slats | :floor(_) | :wall => {
      room.put_finger(id, at, zoom: zoom)
      :finger(if target is :floor(spot) { spot } else { none })
    }
  }

  @grips[id] = Grip(hold, at, zoom)
}

pub fn Hands.drag(edit self, edit room: Room, id: Int, to: Point, over: Target = :wall) {
  // A press on the cat takes hold of nothing for as long as it stays there.
  claim if over is :cat and (old self).is_stroking(id) {
    is_only_stroked(old room, room) and @is_stroking(id)
  }

  before = @grips.get(id) else return
  var grip = before.moved_to(to)
  match grip.hold {
    :finger(_) => {
      room.move_finger(id, to)
      if over is :cat and not grip.is_tap() { room.stroke_cat() }
    }
    :cat => if over is :cat {
      room.stroke_cat()
    } else if not grip.is_tap() {
      room.put_finger(id, before.at, zoom: grip.zoom)
      room.move_finger(id, to)
      grip.hold = :finger(none)
    }
    :cord(side, offset) => room.hold_cord(side, to + offset)
    :wand => room.wand.roll(to - before.at)
    :pencil(pencil) => room.carry_pencil(pencil, to)
  }

  @grips[id] = grip
}

// The pointer was lifted on purpose.
pub fn Hands.lift(edit self, edit room: Room, id: Int) {
  claim if (old self).is_stroking(id) { identical(room, old room) }

  grip = @grips.swap_remove(id) else return
  let_go(edit room, id, grip, if grip.is_tap() { :tap } else { :drag })
}

// The pointer was interrupted.
pub fn Hands.release(edit self, edit room: Room, id: Int) {
  grip = @grips.swap_remove(id) else return
  let_go(edit room, id, grip, :interruption)
}

pub fn Hands.release_all(edit self, edit room: Room) {
  for id in @grips.keys() { @release(edit room, id) }
}

fn let_go(edit room: Room, id: Int, grip: Grip, ending: Ending) {
  match grip.hold {
    :finger(landed_on) => {
      if ending == :tap and landed_on is some(spot) { room.pat_floor(nearest_patch(spot)) }
      room.lift_finger(id)
    }
    :cat => {}
    :cord(side, _) => room.let_go_of_cord(side)
    :wand => if ending == :tap { room.wand.flip() }
    :pencil(pencil) => {
      wedge = if ending == :drag { wedge_under(grip.at, room.slats) } else { none }
      room.drop_pencil(pencil, wedge)
    }
  }
}

// While this is true, a long press is part of the game and shouldn't open the browser's menu.
pub fn Hands.is_holding(self) -> Bool { not @grips.is_empty() }

pub fn Hands.is_pulling(self) -> Bool {
  @grips.any((_, grip) => grip.hold is :cord(_, _) | :wand | :pencil(_))
}

// Where a pointer was last seen, if it's one that can stroke the cat.
pub fn Hands.finger_at(self, id: Int) -> Point? {
  grip = try @grips.get(id)
  if grip.hold is :finger(_) | :cat { grip.at } else { none }
}

// The pointer went down on the cat, and hasn't been dragged off it.
spec fn Hands.is_stroking(self, id: Int) -> Bool {
  @grips.get(id) is some(grip) and grip.hold is :cat
}
