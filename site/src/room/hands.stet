// Turns what pointers do into what happens in the room. Each pointer has hold of one thing.
import ./finger { is_on_slats }
import ./geometry { Point }
import ./room { Room }

// A press on nothing in particular is still a finger, since it may be dragged onto the slats.
pub type Target = slats | nothing

pub fn target_at(room: Room, at: Point) -> Target {
  if is_on_slats(at, room.slats) { :slats } else { :nothing }
}

data Grip { target: Target }

pub type Hands { grips: Map<Int, Grip> = Map() }

pub fn Hands.new() -> Hands { Hands {} }

pub fn Hands.press(edit self, edit room: Room, id: Int, at: Point) {
  @release(edit room, id)
  target = target_at(room, at)
  match target {
    :slats | :nothing => room.put_finger(id, at)
  }

  @grips[id] = Grip { target }
}

pub fn Hands.drag(edit self, edit room: Room, id: Int, to: Point) {
  grip = @grips.get(id) else return
  match grip.target {
    :slats | :nothing => room.move_finger(id, to)
  }
}

pub fn Hands.release(edit self, edit room: Room, id: Int) {
  grip = @grips.swap_remove(id) else return
  match grip.target {
    :slats | :nothing => room.lift_finger(id)
  }
}

pub fn Hands.release_all(edit self, edit room: Room) {
  for id in @grips.keys() { @release(edit room, id) }
}
