// The cat. Its Choice says where to be, and the rest is how it gets there and what it does then.
import ../rules/choice { Choice, has_led, patience }
import ../rules/patches { Patch, Percent, Sunshine, patch_count }
import ./day { Spot }
import ./geometry { point }
import ./sunshine { spot_of }

pub const glance_seconds = 0.02

const walking_speed = 135.0
const stretch_seconds = 0.9

// The cat stays awake this long after it has arrived or been disturbed.
const wakeful_seconds = 2.0

pub const purr_seconds = 2.4

pub type Mood =
  | stretching
  | walking
  | purring
  | tempted
  | watchful
  | sulking
  | dozing
  | basking
  | sleeping

// A journey always ends at the chosen patch, so it has no goal of its own.
type Journey { at: Spot, seconds: F64 = 0.0 }

pub type Cat {
  pub readonly choice: Choice,
  journey: Journey? = none,

  // The sun on its patch, at the latest glance.
  pub readonly sunshine: Percent = 0,

  // Its fur warms and cools gradually, so a flicker doesn't change its mood.
  warmth: F64 = 50.0,

  pub readonly faces_left: Bool = false,
  calm_seconds: F64 = wakeful_seconds,
  purr_left: F64 = 0.0,
}
  // Nothing but a glance at the floor can change the cat's patch, or move it.
  claim every pub method except [glance] {
    identical(@choice, old @choice) and identical(@journey, old @journey)
  }

pub fn Cat.new(patch: Patch) -> Cat { Cat { choice: Choice(patch) } }

pub fn Cat.spot(self) -> Spot { @journey?.at else spot_of(@choice.patch) }

// The cat doesn't compare patches on the way to one, so its wait begins when it lies down.
pub fn Cat.glance(edit self, sunshine: Sunshine) {
  spec here = old @choice.patch
  spec seen = old @choice.glances + [sunshine]
  claim if @choice.patch != here { has_led(seen, @choice.patch, here, patience) }

  // It gets up just when it has chosen a new patch, and doesn't change its mind on the way.
  claim if old @journey is none { (@journey is none) == (@choice.patch == here) }
  claim if old @journey is not none { identical(@choice, old @choice) }

  // While it's lying down, every glance counts once, and a patch that has won is never passed up.
  claim if old @journey is none {
    (if @journey is none { @choice.glances == seen } else { @choice.glances.is_empty() })
      and every other in 0..patch_count {
        if has_led(seen, other, here, patience) {
          @journey is not none and sunshine[@choice.patch] >= sunshine[other]
        }
      }
  }

  if @journey is none { @consider(sunshine) } else { @travel() }
  @sunshine = sunshine[@choice.patch]
  @warmth += (F64(@sunshine) - @warmth) * glance_seconds
  @calm_seconds += glance_seconds
  @purr_left = max(@purr_left - glance_seconds, 0.0)
}

fn Cat.consider(edit self, sunshine: Sunshine) {
  here = @choice.patch
  @choice.glance(sunshine)
  if @choice.patch == here { return }
  @journey = Journey { at: spot_of(here) }
  @faces_left = spot_of(@choice.patch).x < spot_of(here).x
}

fn Cat.travel(edit self) {
  Journey { at, seconds } = @journey else return
  goal = spot_of(@choice.patch)
  stride = if seconds < stretch_seconds { 0.0 } else { walking_speed * glance_seconds }
  next = point(at.x, at.depth).toward(point(goal.x, goal.depth), stride)
  reached = Spot { x: next.x, depth: next.y }
  @journey = if reached == goal {
    none
  } else {
    Journey { at: reached, seconds: seconds + glance_seconds }
  }

  @disturb()
}

pub fn Cat.disturb(edit self) { @calm_seconds = 0.0 }

// Returns whether this starts a purr. No amount of stroking will keep the cat from the sun.
pub fn Cat.stroke(edit self) -> Bool {
  if @journey is not none or @purr_left > 0.0 { return false }
  @purr_left = purr_seconds
  true
}

pub fn Cat.mood(self, is_daytime: Bool) -> Mood {
  if @journey is some(journey) {
    return if journey.seconds < stretch_seconds { :stretching } else { :walking }
  }

  if @purr_left > 0.0 { return :purring }
  if @choice.temptation() > 0.3 { return :tempted }
  if @calm_seconds < wakeful_seconds { return :watchful }
  if not is_daytime { return :sleeping }
  if @warmth < 12.0 { :sulking } else if @warmth < 85.0 { :dozing } else { :basking }
}
