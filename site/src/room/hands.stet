// Turns what pointers do into what happens in the room. Each pointer has hold of one thing.
import ../rules/patches { Patch }
import ../rules/pencils { Pencil }
import ./cord { Side }
import ./finger { is_on_slats }
import ./geometry { Point }
import ./pencil { half_length, wedge_under }
import ./room { Room, is_only_stroked }
import ./wand { is_on_wand, wand_top }

// A pointer that has gone fewer pixels than this has only tapped.
const tap_pixels = 8.0

// A pencil can be grabbed from this many pixels away, or this many millimeters if that's further.
const reach_pixels = 16.0
const least_reach = 12.0

// A press on nothing in particular is still a finger, since it may be dragged onto the slats.
pub type Target = cord(Side) | wand | pencil(Pencil) | slats | nothing

pub fn target_at(room: Room, at: Point, zoom: F64) -> Target {
  if room.cords.first_where(cord => cord.is_under(at)) is some(cord) { return :cord(cord.side) }
  if pencil_under(room, at, zoom) is some(pencil) {
    is_nearer = (at.x - room.stance(pencil).middle.x).abs() < (at.x - wand_top.x).abs()
    if is_nearer or not is_on_wand(at) { return :pencil(pencil) }
  }

  if is_on_wand(at) { return :wand }
  if is_on_slats(at, room.slats) { :slats } else { :nothing }
}

// There's no reach beyond the ends of a wedged pencil, since other gaps are there to be pressed.
fn pencil_under(room: Room, at: Point, zoom: F64) -> Pencil? {
  reach = max(reach_pixels / zoom, least_reach)
  var near = List<Pencil>()
  for pencil, place in room.pencils.places {
    (across, up) = match place {
      :on_sill => (half_length + reach, reach)
      :wedged(_) => (reach, half_length)
      :in_hand | :falling(_) => continue
    }

    offset = at - room.stance(pencil).middle
    if offset.x.abs() <= across and offset.y.abs() <= up { near.push(pencil) }
  }

  near.min_by(pencil => (at - room.stance(pencil).middle).length())
}

// It's still a tap until the pointer has gone `slack` further than `last`.
type Grip =
  | finger(patch: Patch?, last: Point, slack: F64)  // A tap would pat `patch`.
  | cat(last: Point, slack: F64, zoom: F64)         // This becomes a finger once it's dragged off.
  | cord(side: Side, offset: Point)                 // The tassel stays `offset` from the pointer.
  | wand(last: Point, slack: F64)
  | pencil(pencil: Pencil, last: Point, slack: F64)

pub type Hands { grips: Map<Int, Grip> = Map() }

pub fn Hands.new() -> Hands { Hands {} }

// `zoom` is how many pixels a millimeter takes up, since a finger is no steadier on a small screen.
// If the press is on the floor, `nearest` is the patch that a tap would pat.
pub fn Hands.press(
  edit self,
  edit room: Room,
  id: Int,
  at: Point,
  zoom: F64 = 1.0,
  nearest: Patch? = none,
  is_on_cat: Bool = false,
) {
  // A press on the cat takes hold of nothing that's behind it.
  claim if is_on_cat { @grips.get(id) is some(:cat(_, _, _)) }
  claim if is_on_cat and not (old @grips).has(id) { is_only_stroked(old room, room) }

  @release(edit room, id)
  if is_on_cat {
    room.stroke_cat()
    @grips[id] = :cat(at, tap_pixels / zoom, zoom)
    return
  }

  match target_at(room, at, zoom) {
    :cord(side) => {
      if @grips.any((_, grip) => grip is :cord(held, _) and held == side) { return }
      @grips[id] = :cord(side, room.cord(side).tassel() - at)
    }
    :wand => @grips[id] = :wand(at, tap_pixels / zoom)
    :pencil(pencil) => if room.pick_up_pencil(pencil, at) {
      @grips[id] = :pencil(pencil, at, tap_pixels / zoom)
    }
    :slats | :nothing => {
      room.put_finger(id, at, zoom: zoom)
      @grips[id] = :finger(nearest, at, tap_pixels / zoom)
    }
  }
}

pub fn Hands.drag(edit self, edit room: Room, id: Int, to: Point, is_on_cat: Bool = false) {
  // A press on the cat takes hold of nothing for as long as it stays there.
  claim if is_on_cat and (old @grips).get(id) is some(:cat(_, _, _)) {
    is_only_stroked(old room, room) and @grips.get(id) is some(:cat(_, _, _))
  }

  grip = @grips.get(id) else return
  match grip {
    :finger(patch, last, slack) => {
      slack_left = slack - (to - last).length()
      room.move_finger(id, to)
      if is_on_cat and slack_left <= 0.0 { room.stroke_cat() }
      @grips[id] = :finger(patch, to, slack_left)
    }
    :cat(last, slack, zoom) => {
      slack_left = slack - (to - last).length()
      if is_on_cat { room.stroke_cat() }
      if is_on_cat or slack_left > 0.0 {
        @grips[id] = :cat(to, slack_left, zoom)
      } else {
        room.put_finger(id, last, zoom: zoom)
        room.move_finger(id, to)
        @grips[id] = :finger(none, to, slack_left)
      }
    }
    :cord(side, offset) => room.hold_cord(side, to + offset)
    :wand(last, slack) => {
      room.wand.roll(to - last)
      @grips[id] = :wand(to, slack - (to - last).length())
    }
    :pencil(pencil, last, slack) => {
      room.carry_pencil(pencil, to)
      @grips[id] = :pencil(pencil, to, slack - (to - last).length())
    }
  }
}

// The pointer was lifted on purpose, which may complete a tap or wedge a pencil.
pub fn Hands.lift(edit self, edit room: Room, id: Int) {
  claim if (old @grips).get(id) is some(:cat(_, _, _)) { identical(room, old room) }

  if @grips.get(id) is some(:wand(_, slack)) and slack > 0.0 { room.wand.flip() }
  if @grips.get(id) is some(:finger(some(patch), _, slack)) and slack > 0.0 {
    room.pat_floor(patch)
  }

  if @grips.get(id) is some(:pencil(pencil, at, slack)) and slack <= 0.0 {
    room.drop_pencil(pencil, wedge_under(at, room.slats))
    _ = @grips.swap_remove(id)
  }

  @release(edit room, id)
}

pub fn Hands.release(edit self, edit room: Room, id: Int) {
  grip = @grips.swap_remove(id) else return
  match grip {
    :finger(_, _, _) => room.lift_finger(id)
    :cord(side, _) => room.let_go_of_cord(side)
    :cat(_, _, _) | :wand(_, _) => {}
    :pencil(pencil, _, _) => room.drop_pencil(pencil, none)
  }
}

pub fn Hands.release_all(edit self, edit room: Room) {
  for id in @grips.keys() { @release(edit room, id) }
}

// While this is true, a long press is part of the game and shouldn't open the browser's menu.
pub fn Hands.is_holding(self) -> Bool { not @grips.is_empty() }

pub fn Hands.is_pulling(self) -> Bool {
  @grips.any((_, grip) => grip is :cord(_, _) | :wand(_, _) | :pencil(_, _, _))
}

// Where a pointer was last seen, if it's one that can stroke the cat.
pub fn Hands.finger_at(self, id: Int) -> Point? {
  match try @grips.get(id) {
    :finger(_, last, _) | :cat(last, _, _) => last
    :cord(_, _) | :wand(_, _) | :pencil(_, _, _) => none
  }
}
