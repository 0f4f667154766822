// The three pencils as they're seen. Pencils has their rules, and this adds where each one is.
import ../rules/column { Lift }
import ../rules/pencils { Pencil, Pencils }
import ../rules/wedge { Wedge, Wedges, pencil_count }
import ./geometry { Point }
import ./pencil { Stance, spot_between, stance_of }
import ./slats { Slats }

pub type PencilSet {
  pub readonly pencils: Pencils = Pencils(),

  // Where each pencil was last held, or came out of its gap. That's where a fall begins.
  last_spots: [Point; pencil_count] = [Point {}; pencil_count],
}

pub fn PencilSet.new() -> PencilSet { PencilSet {} }

// A wedged pencil is wherever its slats are, so nothing has to keep it there.
pub fn PencilSet.stance(self, pencil: Pencil, slats: Slats) -> Stance {
  place = @pencils.places[pencil]
  spot = if place is :wedged(wedge) { spot_between(wedge, slats) } else { @last_spots[pencil] }
  stance_of(pencil, place, spot)
}

// Returns false if the pencil isn't there to be taken.
pub fn PencilSet.pick_up(edit self, pencil: Pencil, at: Point) -> Bool {
  if not @pencils.pick_up(pencil) { return false }
  @carry(pencil, at)
  true
}

pub fn PencilSet.carry(edit self, pencil: Pencil, to: Point) { @last_spots[pencil] = to }

pub fn PencilSet.drop(edit self, pencil: Pencil, target: Wedge?, slats: Slats) {
  before = @pencils.wedges()
  @pencils.drop(pencil, target, slats.blinds.left().rail, slats.blinds.right().rail)
  @start_falls(before, slats)
}

pub fn PencilSet.knock_out_all(edit self, slats: Slats) {
  before = @pencils.wedges()
  @pencils.knock_out_all()
  @start_falls(before, slats)
}

// The rail's ends are about to go to these heights. Returns how many pencils land.
pub fn PencilSet.step(edit self, left: Lift, right: Lift, slats: Slats) -> Int {
  before = @pencils.wedges()
  landed = @pencils.step(left, right)
  @start_falls(before, slats)
  landed
}

// A pencil that has just come out of its gap falls from where it stood.
fn PencilSet.start_falls(edit self, were_wedged: Wedges, slats: Slats) {
  for pencil, entry in were_wedged {
    if entry is some(wedge) and @pencils.places[pencil] is :falling(_) {
      @last_spots[pencil] = spot_between(wedge, slats)
    }
  }
}
