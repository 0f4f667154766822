// How the cat chooses its patch.
must not panic

import ./patches { Patch, Sunshine, patch_count, steps_between }

// The cat glances at the floor 50 times a second, and waits for two and a half seconds.
pub const patience = 125

// It takes this many percentage points more sun to be worth getting up for.
pub const margin = 8

// A streak stops growing once it's long enough.
type Streak = Int where 0 <= it <= patience

pub type Choice {
  pub readonly patch: Patch,

  // Where the cat would go, if it set off at the latest glance.
  pub readonly best: Patch? = none,

  // For each patch, how many of the latest glances in a row have found it sunnier.
  streaks: List<Streak>,

  // Every glance since the cat lay down on its patch. Only the proofs keep this.
  pub readonly glances: ProofOnly<List<Sunshine>>,
}
  claim is_best(@best, @glances, @patch)
  claim @streaks.size == patch_count
  claim every other in 0..patch_count {
    streak = @streaks[other]
    has_led(@glances, other, @patch, streak)
      and (streak == patience or not has_led(@glances, other, @patch, streak + 1))
  }

// Whether `other` was sunnier than `here` at every one of the last `count` glances.
pub spec fn has_led(glances: [Sunshine], other: Int, here: Int, count: Int) -> Bool {
  count <= glances.size and every at in glances.size - count..glances.size {
    glances[at][other] >= glances[at][here] + margin
  }
}

// Whether `best` is the sunniest of the patches that have stayed sunnier than `here`, and the
// nearest of any that tie. It's none just when there's no such patch.
pub spec fn is_best(best: Patch?, glances: [Sunshine], here: Patch) -> Bool {
  match best {
    none => every other in 0..patch_count { not has_led(glances, other, here, patience) }
    some(chosen) => has_led(glances, chosen, here, patience) and every other in 0..patch_count {
      if has_led(glances, other, here, patience) {
        latest = glances[glances.size - 1]
        is_as_near = steps_between(chosen, here) <= steps_between(other, here)
        latest[chosen] > latest[other] or (latest[chosen] == latest[other] and is_as_near)
      }
    }
  }
}

pub fn Choice.new(patch: Patch) -> Choice {
  claim result.patch == patch and result.glances.is_empty()

  Choice { patch, streaks: List.filled(patch_count, 0), glances: proof_only([]) }
}

// Takes one glance at the floor, which may change the best patch to go to.
pub fn Choice.glance(edit self, sunshine: Sunshine) {
  claim @patch == old @patch and @glances == old @glances + [sunshine]

  // It never picks a patch that's darker at this glance, or flits from one that it has just chosen.
  claim if @best is some(best) {
    sunshine[best] > sunshine[@patch] and @glances.size >= patience
  }

  @streaks = List.filled_by(patch_count, other => {
    is_sunnier = sunshine[other] >= sunshine[@patch] + margin
    Streak(if is_sunnier { min(@streaks[other] + 1, patience) } else { 0 })
  })

  @best = best_of(@streaks, sunshine, @patch)
  @glances = proof_only(@glances + [sunshine])
}

// The sunniest of the patches that have outlasted the cat's patience. A tie goes to the nearest.
fn best_of(streaks: [Streak], sunshine: Sunshine, here: Patch) -> Patch? {
  require streaks.size == patch_count

  var best: Patch? = none
  for other in 0..patch_count {
    if streaks[other] < patience { continue }
    if best is some(rival) and not is_better(other, rival, sunshine, here) { continue }
    best = other
  }

  best
}

fn is_better(a: Patch, b: Patch, sunshine: Sunshine, here: Patch) -> Bool {
  (sunshine[a], steps_between(b, here)) > (sunshine[b], steps_between(a, here))
}

// Whether this patch has stayed sunnier than the cat's own, though it may not be the best.
pub fn Choice.would_accept(self, patch: Patch) -> Bool {
  claim result == has_led(@glances, patch, @patch, patience)

  @streaks[patch] == patience
}

// How near the cat is to getting up, from 0 to 1.
pub fn Choice.temptation(self) -> F64 { F64(@streaks.max() else 0) / F64(patience) }
