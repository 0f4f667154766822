// The cat. Its Choice says where to be, and the rest is how it gets there and what it does then.
import ../rules/choice { Choice, has_led, is_best, patience }
import ../rules/patches { Patch, Percent, Sunshine }
import ./floor { Spot, spot_of }
import ./paw_print { PawPrint }

part cat_spec

pub const glance_seconds = 0.02

// The cat walks 135 millimeters a second, and so this far at each glance.
const stride = 135.0 * glance_seconds

// A stretch takes nine tenths of a second.
const stretch_glances = 45

// The cat stays awake this long after it has arrived or been disturbed.
const wakeful_seconds = 2.0

pub const purr_seconds = 2.4

// A walk always ends at the chosen patch, so it has no goal of its own.
type Activity = lying | stretching(glances_left: Int) | walking(at: Spot, is_answering_pat: Bool)

pub type Cat {
  pub readonly choice: Choice,
  activity: Activity = :lying,
  pub readonly paw_print: PawPrint? = none,

  // The sun on its patch, at the latest glance.
  pub readonly sunshine: Percent = 0,

  // Its fur warms and cools gradually, so a flicker doesn't change its mood.
  warmth: F64 = 50.0,

  pub readonly faces_left: Bool = false,
  calm_seconds: F64 = wakeful_seconds,
  purr_left: F64 = 0.0,

  // Every glance of its life, even those on the way to a patch. Only the proofs keep this.
  pub readonly glances: ProofOnly<List<Sunshine>> = proof_only([]),
}
  // Nothing but a glance at the floor can change the cat's patch, or move it.
  claim every pub method except [glance] { is_unmoved(old self, self) }

  // Only a pat makes a paw print, and only a glance takes one away.
  claim every pub method except [glance, notice_pat] { @paw_print == old @paw_print }

  // Its choice goes by its latest glances, with none left out.
  claim @choice.glances.size <= @glances.size
  claim every at in @glances.size - @choice.glances.size..@glances.size {
    @glances[at] == @choice.glances[at - (@glances.size - @choice.glances.size)]
  }
  claim if @activity is :walking(_, _) { @choice.glances.is_empty() }

pub fn Cat.new(patch: Patch) -> Cat { Cat { choice: Choice(patch) } }

// The cat doesn't compare patches on the way to one, so its wait begins when it lies down.
pub fn Cat.glance(edit self, sunshine: Sunshine) {
  claim has_glanced(old self, self, sunshine)

  // It never sets off for sun that has gone.
  claim if @is_walking() and not old @is_walking() {
    has_led(@glances, @choice.patch, old @choice.patch, patience)
  }

  // It answers only a pat that was made, and never the same one twice.
  claim if @is_answering_pat() and not old @is_answering_pat() {
    (old @paw_print)?.patch == @choice.patch and @paw_print is none
  }

  @glances = proof_only(@glances + [sunshine])
  match @activity {
    :lying => {
      @choice.glance(sunshine)
      if @choice.best is some(best) { @get_up(best) }
    }
    :stretching(glances_left) => {
      @choice.glance(sunshine)
      if glances_left > 1 { @activity = :stretching(glances_left - 1) } else { @end_stretch() }
    }
    :walking(_, _) => @walk_on()
  }

  if @paw_print is some(print) { @paw_print = print.aged() }
  @sunshine = sunshine[@choice.patch]
  @settle()
}

// ---- Choosing a patch

fn Cat.get_up(edit self, toward: Patch) {
  @face(toward)
  @activity = :stretching(stretch_glances)
}

// The cat chooses and takes its first step at one glance, so the light can't go in between.
fn Cat.end_stretch(edit self) {
  here = @choice.patch
  if @choice.best is some(best) {
    patted = @take_patted_patch()
    goal = patted else best
    @face(goal)
    @choice = Choice(goal)
    @activity = :walking(spot_of(here).toward(spot_of(goal), stride), patted is not none)
  } else {
    @choice = Choice(here)
    @activity = :lying
    @disturb()
  }
}

// ---- Walking

pub fn Cat.is_walking(self) -> Bool { @activity is :walking(_, _) }

pub fn Cat.spot(self) -> Spot {
  if @activity is :walking(at, _) { at } else { spot_of(@choice.patch) }
}

fn Cat.face(edit self, patch: Patch) { @faces_left = spot_of(patch).x < @spot().x }

fn Cat.walk_on(edit self) {
  :walking(at, is_answering_pat) = @activity else return
  goal = spot_of(@choice.patch)
  reached = at.toward(goal, stride)
  @activity = if reached == goal { :lying } else { :walking(reached, is_answering_pat) }
  @disturb()
}

// ---- Pats

// Whether it's walking to the patch that had the paw print.
pub fn Cat.is_answering_pat(self) -> Bool { @activity is :walking(_, true) }

pub fn Cat.notice_pat(edit self, patch: Patch) {
  // The 500 is spelled out, so that a slip in print_glances fails this claim.
  claim @paw_print == PawPrint { patch, glances_left: 500 }

  @paw_print = PawPrint(patch)
  @disturb()
}

// Setting off uses up the paw print, even one that the cat ignores because it's not in better sun.
fn Cat.take_patted_patch(edit self) -> Patch? {
  print = try @paw_print.take()
  if @choice.would_accept(print.patch) { print.patch } else { none }
}

// ---- Moods

pub type Mood =
  | stretching
  | walking
  | purring
  | tempted
  | watchful
  | sulking
  | dozing
  | basking
  | sleeping

pub fn Cat.mood(self, is_daytime: Bool) -> Mood {
  if @activity is :stretching(_) { return :stretching }
  if @is_walking() { return :walking }
  if @purr_left > 0.0 { return :purring }
  if @choice.temptation() > 0.3 { return :tempted }
  if @calm_seconds < wakeful_seconds { return :watchful }
  if not is_daytime { return :sleeping }
  if @warmth < 12.0 { :sulking } else if @warmth < 85.0 { :dozing } else { :basking }
}

pub fn Cat.disturb(edit self) { @calm_seconds = 0.0 }

// Returns whether this starts a purr. No amount of stroking will keep the cat from the sun.
pub fn Cat.stroke(edit self) -> Bool {
  if @activity is not :lying or @purr_left > 0.0 { return false }
  @purr_left = purr_seconds
  true
}

// A glance's worth of time passes for its warmth, its calm and its purr.
fn Cat.settle(edit self) {
  @warmth += (F64(@sunshine) - @warmth) * glance_seconds
  @calm_seconds += glance_seconds
  @purr_left = max(@purr_left - glance_seconds, 0.0)
}
