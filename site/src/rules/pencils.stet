// Where each of the three pencils is. Only this file can move one from place to place.
must not panic

import ./column { Lift }
import ./wedge { Wedge, Wedges, can_stay, keeping, pencil_count, survivors }

// A fall takes this many of the room's steps, which is seven tenths of a second.
pub const fall_steps = 175

pub type Pencil = Int where 0 <= it < pencil_count

type StepsLeft = Int where 1 <= it <= fall_steps
pub type Place = on_sill | in_hand | wedged(Wedge) | falling(steps_left: StepsLeft)

pub const just_fallen = Place.falling(fall_steps)

pub type Pencils { pub readonly places: [Place; pencil_count] = [:on_sill, :on_sill, :on_sill] }
  claim every a in 0..pencil_count {
    every b in 0..a {
      if @places[a] is :wedged(one) and @places[b] is :wedged(other) { not one.crowds(other) }
    }
  }

pub fn Pencils.new() -> Pencils {
  claim result.places.all(place => place == :on_sill)

  Pencils {}
}

fn Place.wedge(self) -> Wedge? {
  if self is :wedged(wedge) { wedge } else { none }
}

pub fn Pencils.wedges(self) -> Wedges {
  [@places[0].wedge(), @places[1].wedge(), @places[2].wedge()]
}

pub fn Pencils.wedged_count(self) -> Int { @places.count(place => place is :wedged(_)) }

// Returns false if it's already in a hand, or in the air.
pub fn Pencils.pick_up(edit self, pencil: Pencil) -> Bool {
  claim result == (old @places[pencil] is :on_sill | :wedged(_))
  claim every other in 0..pencil_count {
    @places[other] == if other == pencil and result { :in_hand } else { old @places[other] }
  }

  if @places[pencil] is :in_hand | :falling(_) { return false }
  @places[pencil] = :in_hand
  true
}

// Lets go of a pencil that's in a hand, over a gap or over nothing.
pub fn Pencils.drop(edit self, pencil: Pencil, target: Wedge?, left: Lift, right: Lift) {
  require @places[pencil] == :in_hand
  claim if can_stay(old @wedges(), left, right) { can_stay(@wedges(), left, right) }

  // It's wedged just if it can stay once those that it crowds have gone.
  spec kept = target.map(wedge => survivors(old @contenders(pencil, wedge), left, right))
  claim if kept is some(wedges) and wedges[pencil] is not none {
    @wedges() == wedges and wedges[pencil] == target
  } else {
    @places[pencil] == just_fallen
  }

  // All that it can do to another is knock it out, and not even that if it falls at once.
  claim every other in 0..pencil_count {
    (was, now) = (old @places[other], @places[other])
    is_knocked_out = was is :wedged(_) and now == just_fallen and @places[pencil] is :wedged(_)
    other == pencil or now == was or is_knocked_out
  }

  if target is some(wedge) {
    staying = survivors(@contenders(pencil, wedge), left, right)
    if staying[pencil] is not none {
      @keep_only(staying)
      @places[pencil] = :wedged(wedge)
      return
    }
  }

  @places[pencil] = just_fallen
}

// A newcomer, and the wedged pencils that it doesn't crowd out.
fn Pencils.contenders(self, pencil: Pencil, wedge: Wedge) -> Wedges {
  var wedges = keeping(@wedges(), other => not wedge.crowds(other))
  wedges[pencil] = wedge
  wedges
}

pub fn Pencils.knock_out_all(edit self) {
  claim every pencil in 0..pencil_count {
    @places[pencil]
      == if old @places[pencil] is :wedged(_) { just_fallen } else { old @places[pencil] }
  }

  @keep_only([none, none, none])
}

// Moves on by one step, with the rail's ends at these heights. Returns how many pencils land.
pub fn Pencils.step(edit self, left: Lift, right: Lift) -> Int {
  claim has_stepped(old self, self, left, right)
  claim can_stay(@wedges(), left, right)
  claim result == old @places.count(place => place == :falling(1))

  landed = @places.count(place => place == :falling(1))
  for edit place in @places {
    if place is :falling(steps_left) {
      place = if steps_left == 1 { :on_sill } else { :falling(steps_left - 1) }
    }
  }

  @keep_only(survivors(@wedges(), left, right))
  landed
}

// Time brings a falling pencil nearer the sill, pops any that can't stay, and does nothing else.
pub spec fn has_stepped(before: Pencils, after: Pencils, left: Lift, right: Lift) -> Bool {
  every pencil in 0..pencil_count {
    (was, now) = (before.places[pencil], after.places[pencil])
    match was {
      :on_sill | :in_hand => now == was
      :wedged(_) => now
        == if survivors(before.wedges(), left, right)[pencil] is none { just_fallen } else { was }
      :falling(1) => now == :on_sill
      :falling(steps_left) => now is :falling(fewer) and fewer == steps_left - 1
    }
  }
}

fn Pencils.keep_only(edit self, kept: Wedges) {
  for pencil in 0..pencil_count {
    @places[pencil] = after_popping(@places[pencil], kept[pencil])
  }
}

fn after_popping(place: Place, kept: Wedge?) -> Place {
  if place is :wedged(_) and kept is none { just_fallen } else { place }
}
