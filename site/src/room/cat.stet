// The cat. Its Choice says where to be, and the rest is how it gets there and what it does then.
import ../rules/choice { Choice, has_led, is_best, patience }
import ../rules/patches { Patch, Percent, Sunshine }
import ./floor { Spot, spot_of }

pub const glance_seconds = 0.02

// The cat walks 135 millimeters a second, and so this far at each glance.
const stride = 135.0 * glance_seconds

// A stretch takes nine tenths of a second.
const stretch_glances = 45

// A paw print stays for ten seconds.
const print_glances = 500

// The cat stays awake this long after it has arrived or been disturbed.
const wakeful_seconds = 2.0

pub const purr_seconds = 2.4

pub type Mood =
  | stretching
  | walking
  | purring
  | tempted
  | watchful
  | sulking
  | dozing
  | basking
  | sleeping

// A walk always ends at the chosen patch, so it has no goal of its own.
type Activity = lying | stretching(glances_left: Int) | walking(at: Spot, is_called: Bool)

// The mark that a pat leaves on the floor.
pub data PawPrint { patch: Patch, glances_left: Int }

pub type Cat {
  pub readonly choice: Choice,
  activity: Activity = :lying,
  pub readonly paw_print: PawPrint? = none,

  // The sun on its patch, at the latest glance.
  pub readonly sunshine: Percent = 0,

  // Its fur warms and cools gradually, so a flicker doesn't change its mood.
  warmth: F64 = 50.0,

  pub readonly faces_left: Bool = false,
  calm_seconds: F64 = wakeful_seconds,
  purr_left: F64 = 0.0,

  // Every glance of its life, even those on the way to a patch. Only the proofs keep this.
  pub readonly glances: ProofOnly<List<Sunshine>> = proof_only([]),
}
  // Nothing but a glance at the floor can change the cat's patch, or move it.
  claim every pub method except [glance] { is_unmoved(old self, self) }

  // Only a pat makes a paw print, and only a glance takes one away.
  claim every pub method except [glance, call_to] { @paw_print == old @paw_print }

  // Its choice goes by its latest glances, with none left out.
  claim @choice.glances.size <= @glances.size
  claim every at in @glances.size - @choice.glances.size..@glances.size {
    @glances[at] == @choice.glances[at - (@glances.size - @choice.glances.size)]
  }
  claim if @activity is :walking(_, _) { @choice.glances.is_empty() }

// The cat is where it was, and its wait has neither gone on nor started again.
pub spec fn is_unmoved(before: Cat, after: Cat) -> Bool {
  identical(after.choice, before.choice)
    and identical(after.activity, before.activity)
    and after.glances == before.glances
}

// The cat has taken just one glance, which showed it `sunshine`, and has kept to its rules.
pub spec fn has_glanced(before: Cat, after: Cat, sunshine: Sunshine) -> Bool {
  after.glances == before.glances + [sunshine]
    and has_aged_print(before, after)
    and match before.activity {
      :lying => has_waited(before, after, sunshine)
      :stretching(glances_left) => has_stretched(before, after, sunshine, glances_left)

      // It doesn't change its mind on the way.
      :walking(_, was_called) => identical(after.choice, before.choice) and match after.activity {
        :walking(_, is_called) => is_called == was_called
        :lying => true
        :stretching(_) => false
      }
    }
}

// The paw print goes as the cat sets off or as its time runs out, and otherwise stays where it is.
spec fn has_aged_print(before: Cat, after: Cat) -> Bool {
  was = before.paw_print else return after.paw_print is none
  has_set_off = before.activity is not :walking(_, _) and after.activity is :walking(_, _)
  if has_set_off or was.glances_left <= 1 { return after.paw_print is none }
  after.paw_print is some(now)
    and now.patch == was.patch
    and now.glances_left == was.glances_left - 1
}

// A cat that's lying down gets up just when some patch has stayed sunnier than its own.
spec fn has_waited(before: Cat, after: Cat, sunshine: Sunshine) -> Bool {
  has_stayed(before, after, sunshine)
    and after.activity == if after.choice.best is none { :lying } else { :stretching(45) }
}

// As a stretch ends, the cat sets off for the paw print if that patch has stayed sunnier than its
// own, and otherwise for the best patch. If there's none, it lies down again.
spec fn has_stretched(before: Cat, after: Cat, sunshine: Sunshine, glances_left: Int) -> Bool {
  if glances_left > 1 {
    return has_stayed(before, after, sunshine)
      and after.activity is :stretching(left)
      and left == glances_left - 1
  }

  (here, seen) = (before.choice.patch, before.choice.glances + [sunshine])
  is_print_sunny = before.paw_print is some(print) and has_led(seen, print.patch, here, patience)
  after.choice.glances.is_empty() and match after.activity {
    :walking(_, true) => is_print_sunny and before.paw_print?.patch == after.choice.patch
    :walking(_, false) => not is_print_sunny and is_best(after.choice.patch, seen, here)
    :lying => is_best(none, seen, here) and after.choice.patch == here
    :stretching(_) => false
  }
}

// The cat is still on its own patch, and remembers the glance.
spec fn has_stayed(before: Cat, after: Cat, sunshine: Sunshine) -> Bool {
  after.choice.patch == before.choice.patch
    and after.choice.glances == before.choice.glances + [sunshine]
    and identical(after.spot(), before.spot())
}

pub fn Cat.new(patch: Patch) -> Cat { Cat { choice: Choice(patch) } }

pub fn Cat.spot(self) -> Spot {
  if @activity is :walking(at, _) { at } else { spot_of(@choice.patch) }
}

// The cat doesn't compare patches on the way to one, so its wait begins when it lies down.
pub fn Cat.glance(edit self, sunshine: Sunshine) {
  claim has_glanced(old self, self, sunshine)

  // It never sets off for sun that has gone.
  claim if @mood(true) == :walking and old @mood(true) != :walking {
    has_led(@glances, @choice.patch, old @choice.patch, patience)
  }

  // It never comes over uncalled, or twice for one pat.
  claim if @is_coming_over() and not old @is_coming_over() {
    (old @paw_print)?.patch == @choice.patch and @paw_print is none
  }

  @glances = proof_only(@glances + [sunshine])
  match @activity {
    :lying => {
      @choice.glance(sunshine)
      if @choice.best is some(best) { @get_up(best) }
    }
    :stretching(glances_left) => {
      @choice.glance(sunshine)
      if glances_left > 1 { @activity = :stretching(glances_left - 1) } else { @end_stretch() }
    }
    :walking(_, _) => @walk_on()
  }

  @paw_print = aged(@paw_print)
  @sunshine = sunshine[@choice.patch]
  @warmth += (F64(@sunshine) - @warmth) * glance_seconds
  @calm_seconds += glance_seconds
  @purr_left = max(@purr_left - glance_seconds, 0.0)
}

fn aged(paw_print: PawPrint?) -> PawPrint? {
  print = try paw_print
  if print.glances_left > 1 {
    PawPrint { ..print, glances_left: print.glances_left - 1 }
  } else {
    none
  }
}

fn Cat.get_up(edit self, toward: Patch) {
  @face(toward)
  @activity = :stretching(stretch_glances)
}

// The cat chooses and takes its first step at one glance, so the light can't go in between.
fn Cat.end_stretch(edit self) {
  here = @choice.patch
  if @choice.best is some(best) {
    called_to = @take_call()
    goal = called_to else best
    @face(goal)
    @choice = Choice(goal)
    @activity = :walking(spot_of(here).toward(spot_of(goal), stride), called_to is not none)
  } else {
    @choice = Choice(here)
    @activity = :lying
    @disturb()
  }
}

// Setting off uses up the paw print, even one that the cat ignores because it's not in better sun.
fn Cat.take_call(edit self) -> Patch? {
  print = try @paw_print.take()
  if @choice.would_accept(print.patch) { print.patch } else { none }
}

fn Cat.face(edit self, patch: Patch) { @faces_left = spot_of(patch).x < @spot().x }

fn Cat.walk_on(edit self) {
  :walking(at, is_called) = @activity else return
  goal = spot_of(@choice.patch)
  reached = at.toward(goal, stride)
  @activity = if reached == goal { :lying } else { :walking(reached, is_called) }
  @disturb()
}

pub fn Cat.disturb(edit self) { @calm_seconds = 0.0 }

// Returns whether this starts a purr. No amount of stroking will keep the cat from the sun.
pub fn Cat.stroke(edit self) -> Bool {
  if @activity is not :lying or @purr_left > 0.0 { return false }
  @purr_left = purr_seconds
  true
}

pub fn Cat.call_to(edit self, patch: Patch) {
  claim @paw_print == PawPrint { patch, glances_left: 500 }

  @paw_print = PawPrint { patch, glances_left: print_glances }
  @disturb()
}

pub fn Cat.is_walking(self) -> Bool { @activity is :walking(_, _) }
pub fn Cat.is_coming_over(self) -> Bool { @activity is :walking(_, true) }

pub fn Cat.mood(self, is_daytime: Bool) -> Mood {
  if @activity is :stretching(_) { return :stretching }
  if @activity is :walking(_, _) { return :walking }
  if @purr_left > 0.0 { return :purring }
  if @choice.temptation() > 0.3 { return :tempted }
  if @calm_seconds < wakeful_seconds { return :watchful }
  if not is_daytime { return :sleeping }
  if @warmth < 12.0 { :sulking } else if @warmth < 85.0 { :dozing } else { :basking }
}
