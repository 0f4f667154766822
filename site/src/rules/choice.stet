// How the cat chooses its patch.
must not panic

import ./patches { Patch, Sunshine, patch_count, steps_between }

// The cat glances at the floor 50 times a second, and waits for two and a half seconds.
pub const patience = 125

// It takes this many percentage points more sun to be worth getting up for.
pub const margin = 8

type Streak = Int where 0 <= it < patience

pub type Choice {
  pub readonly patch: Patch,

  // For each patch, how many of the latest glances in a row have found it sunnier.
  streaks: List<Streak>,

  // Every glance since the cat chose its patch. Only the proofs keep this.
  pub readonly glances: ProofOnly<List<Sunshine>>,
}
  claim @streaks.size == patch_count
  claim every other in 0..patch_count {
    streak = @streaks[other]
    has_led(@glances, other, @patch, streak) and not has_led(@glances, other, @patch, streak + 1)
  }

// Whether `other` was sunnier than `here` at every one of the last `count` glances.
pub spec fn has_led(glances: [Sunshine], other: Int, here: Int, count: Int) -> Bool {
  count <= glances.size and every at in glances.size - count..glances.size {
    glances[at][other] >= glances[at][here] + margin
  }
}

pub fn Choice.new(patch: Patch) -> Choice {
  claim result.patch == patch and result.glances.is_empty()

  Choice { patch, streaks: List.filled(patch_count, 0), glances: proof_only([]) }
}

// Takes one glance at the floor, which may change the cat's mind.
pub fn Choice.glance(edit self, sunshine: Sunshine) {
  spec here = old @patch
  spec seen = old @glances + [sunshine]

  // The cat moves only to a patch that has stayed sunnier than its own.
  claim if @patch != here { has_led(seen, @patch, here, patience) }

  // If there are such patches, it does move, and to the sunniest of them.
  claim every other in 0..patch_count {
    if has_led(seen, other, here, patience) {
      @patch != here and sunshine[@patch] >= sunshine[other]
    }
  }

  // It never picks a patch that's darker at this glance, or flits from one that it has just chosen.
  claim sunshine[@patch] >= sunshine[here]
  claim if @patch != here { seen.size >= patience }

  claim if @patch == here { @glances == seen } else { @glances.is_empty() }

  streaks = List.filled_by(patch_count, other => {
    if sunshine[other] >= sunshine[@patch] + margin { @streaks[other] + 1 } else { 0 }
  })

  if best_of(streaks, sunshine, @patch) is some(better) {
    self = Choice(better)
  } else {
    @streaks = streaks.map(streak => Streak(streak))
    @glances = proof_only(@glances + [sunshine])
  }
}

// The sunniest of the patches that have outlasted the cat's patience. A tie goes to the nearest.
fn best_of(streaks: [Int], sunshine: Sunshine, here: Patch) -> Patch? {
  require streaks.size == patch_count

  var best: Patch? = none
  for other in 0..patch_count {
    if streaks[other] < patience { continue }
    if best is some(rival) and not is_better(other, rival, sunshine, here) { continue }
    best = other
  }

  best
}

fn is_better(a: Patch, b: Patch, sunshine: Sunshine, here: Patch) -> Bool {
  (sunshine[a], steps_between(b, here)) > (sunshine[b], steps_between(a, here))
}

// How near the cat is to getting up, from 0 to 1.
pub fn Choice.temptation(self) -> F64 { F64(@streaks.max() else 0) / F64(patience) }
