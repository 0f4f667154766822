// The cat. Its Choice says where to be, and the rest is how it gets there and what it does then.
import ../rules/choice { Choice, has_led, patience }
import ../rules/patches { Patch, Percent, Sunshine, patch_count }
import ./day { Spot }
import ./geometry { point }
import ./sunshine { spot_of }

pub const glance_seconds = 0.02

const walking_speed = 135.0
const stretch_seconds = 0.9

// The cat stays awake this long after it has arrived or been disturbed.
const wakeful_seconds = 2.0

pub const purr_seconds = 2.4

pub type Mood =
  | stretching
  | walking
  | purring
  | tempted
  | watchful
  | sulking
  | dozing
  | basking
  | sleeping

// A journey always ends at the chosen patch, so it has no goal of its own.
type Journey { at: Spot, seconds: F64 = 0.0 }

pub type Cat {
  pub readonly choice: Choice,
  journey: Journey? = none,

  // The sun on its patch, at the latest glance.
  pub readonly sunshine: Percent = 0,

  // Its fur warms and cools gradually, so a flicker doesn't change its mood.
  warmth: F64 = 50.0,

  pub readonly faces_left: Bool = false,
  calm_seconds: F64 = wakeful_seconds,
  purr_left: F64 = 0.0,

  // Every glance of its life, even those on the way to a patch. Only the proofs keep this.
  pub readonly glances: ProofOnly<List<Sunshine>> = proof_only([]),
}
  // Nothing but a glance at the floor can change the cat's patch, or move it.
  claim every pub method except [glance] { is_unmoved(old self, self) }

// The cat is where it was, and its wait has neither gone on nor started again.
pub spec fn is_unmoved(before: Cat, after: Cat) -> Bool {
  identical(after.choice, before.choice)
    and identical(after.journey, before.journey)
    and after.glances == before.glances
}

// The cat has taken just one glance, which showed it `sunshine`, and has kept to its rules.
pub spec fn has_glanced(before: Cat, after: Cat, sunshine: Sunshine) -> Bool {
  after.glances == before.glances + [sunshine]
    and if before.journey is none {
      has_considered(before, after, sunshine)
    } else {
      // It doesn't change its mind on the way.
      identical(after.choice, before.choice)
    }
}

// What one glance does to a cat that's lying down.
spec fn has_considered(before: Cat, after: Cat, sunshine: Sunshine) -> Bool {
  (here, chosen) = (before.choice.patch, after.choice.patch)
  seen = before.choice.glances + [sunshine]

  // It stays and remembers the glance, or gets up for a patch that has stayed sunnier.
  is_fair = if chosen == here {
    after.journey is none and after.choice.glances == seen
  } else {
    has_led(seen, chosen, here, patience)
      and after.journey is not none
      and after.choice.glances.is_empty()
  }

  // A patch that has won is passed up only for one that's as sunny.
  is_keen = every other in 0..patch_count {
    if has_led(seen, other, here, patience) {
      chosen != here and sunshine[chosen] >= sunshine[other]
    }
  }

  is_fair and is_keen and identical(after.spot(), before.spot())
}

pub fn Cat.new(patch: Patch) -> Cat { Cat { choice: Choice(patch) } }

pub fn Cat.spot(self) -> Spot { @journey?.at else spot_of(@choice.patch) }

// The cat doesn't compare patches on the way to one, so its wait begins when it lies down.
pub fn Cat.glance(edit self, sunshine: Sunshine) {
  claim has_glanced(old self, self, sunshine)

  // It never sets off for sun that has gone.
  claim if @mood(true) == :walking and old @mood(true) != :walking {
    has_led(@glances, @choice.patch, old @choice.patch, patience)
  }

  @glances = proof_only(@glances + [sunshine])
  if @journey is none { @consider(sunshine) } else { @travel() }
  @sunshine = sunshine[@choice.patch]
  @warmth += (F64(@sunshine) - @warmth) * glance_seconds
  @calm_seconds += glance_seconds
  @purr_left = max(@purr_left - glance_seconds, 0.0)
}

fn Cat.consider(edit self, sunshine: Sunshine) {
  here = @choice.patch
  @choice.glance(sunshine)
  if @choice.patch == here { return }
  @journey = Journey { at: spot_of(here) }
  @faces_left = spot_of(@choice.patch).x < spot_of(here).x
}

fn Cat.travel(edit self) {
  Journey { at, seconds } = @journey else return
  goal = spot_of(@choice.patch)
  stride = if seconds < stretch_seconds { 0.0 } else { walking_speed * glance_seconds }
  next = point(at.x, at.depth).toward(point(goal.x, goal.depth), stride)
  reached = Spot { x: next.x, depth: next.y }
  @journey = if reached == goal {
    none
  } else {
    Journey { at: reached, seconds: seconds + glance_seconds }
  }

  @disturb()
}

pub fn Cat.disturb(edit self) { @calm_seconds = 0.0 }

// Returns whether this starts a purr. No amount of stroking will keep the cat from the sun.
pub fn Cat.stroke(edit self) -> Bool {
  if @journey is not none or @purr_left > 0.0 { return false }
  @purr_left = purr_seconds
  true
}

pub fn Cat.mood(self, is_daytime: Bool) -> Mood {
  if @journey is some(journey) {
    return if journey.seconds < stretch_seconds { :stretching } else { :walking }
  }

  if @purr_left > 0.0 { return :purring }
  if @choice.temptation() > 0.3 { return :tempted }
  if @calm_seconds < wakeful_seconds { return :watchful }
  if not is_daytime { return :sleeping }
  if @warmth < 12.0 { :sulking } else if @warmth < 85.0 { :dozing } else { :basking }
}
