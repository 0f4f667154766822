// Everything that moves, and how one part drives the next.
//
// The claims here spell out their figures on purpose: 5 steps to a glance, 500 glances to a paw
// print and 0.004 seconds to a step. That way, a slip in one of the constants fails a proof.
import ../rules/blinds { are_clear_of }
import ../rules/patches { Patch }
import ../rules/pencils { Pencil, Pencils, has_stepped }
import ../rules/wedge { Wedge, can_stay }
import ./bands { Band }
import ./cat { Cat, Mood, glance_seconds, has_glanced, is_unmoved }
import ./cord { Cord, Side }
import ./day { Sun }
import ./fingers { Fingers }
import ./geometry { Point, mix }
import ./noise { Noise, rail_noises, wand_noises }
import ./paw_print { PawPrint }
import ./pencil { Stance, nearest_wedge }
import ./pencil_set { PencilSet }
import ./pose { Figure }
import ./recap { Departure, Recap }
import ./slats { Press, Slats, step_seconds }
import ./sunshine
import ./wand { Wand }

// The cat starts out asleep in the stripes.
const first_patch = 28

const steps_per_glance = (glance_seconds / step_seconds).round().to_int_clamped()

// The night runs faster than a key is pressed, so the clock waits two seconds when it's set to it.
const night_pause_steps = (2.0 / step_seconds).round().to_int_clamped()

pub type Room {
  pub readonly slats: Slats,
  pub wand: Wand,
  pub readonly hour: F64 = 10.0,
  pub readonly cat: Cat = Cat(first_patch),
  pub readonly figure: Figure = Figure {},
  pub readonly cords: [Cord; 2],
  pub readonly fingers: Fingers = Fingers(),
  pencil_set: PencilSet = PencilSet(),

  // What happened during the latest call of `advance`.
  pub readonly recap: Recap = Recap {},

  // How far the neighbor is peeking back, from 0 to 1.
  pub readonly suspicion: F64 = 0.0,

  noises: List<Noise> = [],
  steps_taken: Int = 0,
  clock_pause: Int = 0,      // The hour stands still for this many more steps.
  spare_seconds: F64 = 0.0,  // This is time that has passed, but not enough of it for a step.
}
  // The cat has been here from the start, and has glanced at every fifth step and at no other time.
  claim @steps_taken >= 0 and @cat.glances.size == @steps_taken / 5

  // Only time moves the cat, and nothing that the player does makes time pass.
  claim every method except [advance, step] {
    is_unmoved(old @cat, @cat)
      and @steps_taken == old @steps_taken
      and identical(@spare_seconds, old @spare_seconds)
  }

  // Only a pat and time change the paw print.
  claim every method except [advance, step, pat_floor] { @cat.paw_print == old @cat.paw_print }

  // Only time can make a departure, and so a lure.
  claim every method except [advance, step] { identical(@recap.departure, old @recap.departure) }

  // No slat passes through a wedged pencil, and none is left where it should have popped out.
  claim are_clear_of(@slats.blinds, @pencil_set.pencils.wedges())
  claim can_stay(
    @pencil_set.pencils.wedges(),
    @slats.blinds.left().rail,
    @slats.blinds.right().rail,
  )

  // Only time, a hand and the two buttons move a pencil. A strum, a twist or a peephole never does.
  claim every method except [
    advance,
    step,
    step_blinds,
    pick_up_pencil,
    drop_pencil,
    wedge_peephole,
    unwedge,
  ] { @pencil_set.pencils == old @pencil_set.pencils }

// Someone has already left the blinds crooked.
pub fn Room.new() -> Room {
  (left, right) = (Cord(:left, 0.15), Cord(:right, 0.0))
  Room { slats: Slats(left.rail(), right.rail()), wand: Wand(0.25), cords: [left, right] }
}

pub fn Room.cord(self, side: Side) -> read Cord { @cords[Int(side)] }
pub fn Room.pull_cord(edit self, side: Side, pull: F64) { @cords[Int(side)].pull_to(pull) }
pub fn Room.hold_cord(edit self, side: Side, tassel: Point) { @cords[Int(side)].hold(tassel) }
pub fn Room.let_go_of_cord(edit self, side: Side) { @cords[Int(side)].let_go() }

pub fn Room.set_hour(edit self, hour: F64) {
  @hour = hour
  @clock_pause = if day.is_daytime(hour) { 0 } else { night_pause_steps }
}

pub fn Room.seconds(self) -> F64 { F64(@steps_taken) * step_seconds }
pub fn Room.sun(self) -> Sun { Sun.at(@hour) }
pub fn Room.mood(self) -> Mood { @cat.mood(day.is_daytime(@hour)) }
pub fn Room.openings(self) -> List<Band> { bands.openings(@slats.blinds, @wand.twists) }

pub fn Room.put_finger(edit self, id: Int, at: Point, zoom: F64 = 1.0) {
  @fingers.put(id, at, @slats, zoom: zoom)
}

pub fn Room.move_finger(edit self, id: Int, to: Point) { @fingers.aim(id, to) }
pub fn Room.lift_finger(edit self, id: Int) { @fingers.lift(id) }
pub fn Room.strum(edit self) { @fingers.strum(@slats) }
pub fn Room.toggle_peek(edit self) { @fingers.toggle_peek(@slats) }
pub fn Room.nudge_peek(edit self, direction: Point) { @fingers.nudge_peek(direction) }

// No slat, cord or pencil has been touched, no finger put down, and no paw print made or replaced.
pub spec fn is_only_stroked(before: Room, after: Room) -> Bool {
  identical(after, Room { ..before, cat: after.cat, noises: after.noises })
    and after.cat.paw_print == before.cat.paw_print
}

pub fn Room.stroke_cat(edit self) {
  if @cat.stroke() { @noises.push(:purr) }
}

pub fn Room.pat_floor(edit self, patch: Patch) {
  claim @cat.paw_print == PawPrint { patch, glances_left: 500 }

  // It moves no slat, cord or pencil, and makes no noise.
  claim identical(self, Room { ..old self, cat: @cat })

  @cat.notice_pat(patch)
}

pub fn Room.pencils(self) -> read Pencils { @pencil_set.pencils }
pub fn Room.stance(self, pencil: Pencil) -> Stance { @pencil_set.stance(pencil, @slats) }

// Returns false if the pencil isn't there to be taken.
pub fn Room.pick_up_pencil(edit self, pencil: Pencil, at: Point) -> Bool {
  @pencil_set.pick_up(pencil, at)
}

pub fn Room.carry_pencil(edit self, pencil: Pencil, to: Point) { @pencil_set.carry(pencil, to) }

pub fn Room.drop_pencil(edit self, pencil: Pencil, target: Wedge?) {
  @pencil_set.drop(pencil, target, @slats)
  @slats.make_way(@pencil_set.pencils.wedges())
}

// Swaps Peek's finger for a pencil, if there's one on the sill.
pub fn Room.wedge_peephole(edit self) {
  pencil = @pencils().places.find(:on_sill) else return
  (at, slats_below) = @fingers.withdraw_peek(@slats)
  _ = @pick_up_pencil(pencil, at)
  @drop_pencil(pencil, nearest_wedge(slats_below, at.x))
}

pub fn Room.unwedge(edit self) { @pencil_set.knock_out_all(@slats) }

// The noises since this was last called.
pub fn Room.take_noises(edit self) -> List<Noise> { replace(edit @noises, []) }

// Steps are all one length, so the room behaves the same on every screen.
pub fn Room.advance(edit self, seconds: F64) {
  // The steps keep up with the clock, and never run ahead of it.
  spec due = split_into_steps(old @spare_seconds + seconds)
  claim @steps_taken == old @steps_taken + due.0 and identical(@spare_seconds, due.1)

  (steps, spare) = split_into_steps(@spare_seconds + seconds)
  @spare_seconds = spare
  @recap = Recap {}
  for _ in 0..steps { @step() }
}

// How many whole steps fit in a time, and the time that's left over.
fn split_into_steps(seconds: F64) -> (Int, F64) {
  claim if -1e-9 <= seconds <= 60.0 {
    (steps, spare) = result
    -1e-9 <= spare <= 0.004 + 1e-9 and (F64(steps) * 0.004 + spare - seconds).abs() <= 1e-9
  }

  steps = max((seconds / step_seconds).floor().to_int_clamped(), 0)
  (steps, seconds - F64(steps) * step_seconds)
}

fn Room.step(edit self) {
  claim @steps_taken == old @steps_taken + 1 and identical(@spare_seconds, old @spare_seconds)

  // What the cat sees is the sun as it is now, through the blinds as they are now.
  claim if @steps_taken % 5 == 0 {
    has_glanced(old @cat, @cat, sunshine.measure(@sun(), @openings()))
  } else {
    is_unmoved(old @cat, @cat) and @cat.paw_print == old @cat.paw_print
  }

  // The rail is where the cords have it, and that alone decides which pencils pop out.
  claim @slats.blinds.left().rail == @cord(:left).rail()
  claim @slats.blinds.right().rail == @cord(:right).rail()
  claim has_stepped(old @pencils(), @pencils(), @cord(:left).rail(), @cord(:right).rail())

  // The room is noted as it is at the step at which the cat sets off, and at no other.
  claim if @cat.is_walking() and not (old @cat).is_walking() {
    @recap.departure is some(noted) and identical(noted, @departure())
  } else {
    identical(@recap.departure, old @recap.departure)
  }

  was_walking = @cat.is_walking()
  if @clock_pause > 0 { @clock_pause -= 1 } else { @hour = day.later(@hour, step_seconds) }
  @step_tackle()
  presses = @step_fingers()
  @step_blinds(presses)
  @suspicion = mix(@suspicion, if @fingers.is_peeking() { 1.0 } else { 0.0 }, 1.5 * step_seconds)
  if (@steps_taken + 1) % steps_per_glance == 0 {
    @cat.glance(sunshine.measure(@sun(), @openings()))
  }

  @steps_taken += 1
  @figure.follow(@cat, @mood(), step_seconds)
  if @cat.is_walking() and not was_walking { @recap.departure = @departure() }
}

fn Room.departure(self) -> Departure {
  Departure {
    goal: @cat.choice.patch,
    sunshine: @cat.sunshine,
    sun: @sun(),
    blinds: @slats.blinds,
    twists: @wand.twists,
    wedges: @pencils().wedges(),
    fingers: @fingers,
  }
}

fn Room.step_tackle(edit self) {
  for edit cord in @cords {
    before = cord.rail()
    cord.step()
    @noises.extend(rail_noises(before, cord.rail()))
  }

  before = @wand.top_twist()
  @wand.step()
  @noises.extend(wand_noises(before, @wand.top_twist()))
}

// The rail goes where the cords put it, and any pencil that's in its way pops out.
fn Room.step_blinds(edit self, presses: [Press]) {
  (left, right) = (@cord(:left).rail(), @cord(:right).rail())
  landed = @pencil_set.step(left, right, @slats)
  @slats.step(left, right, presses, wedges: @pencil_set.pencils.wedges())
  if landed > 0 { @cat.disturb() }
  for _ in 0..landed { @noises.push(:clatter) }
}

fn Room.step_fingers(edit self) -> List<Press> {
  touches = @fingers.step(@slats)
  @recap.longest_strum = max(@recap.longest_strum, touches.longest_strum)
  if not touches.plucked.is_empty() { @cat.disturb() }
  for press in touches.plucked { @noises.push(:pluck(press.slat)) }
  touches.held + touches.plucked
}
