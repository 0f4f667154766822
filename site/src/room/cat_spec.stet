// What the claims about the cat mean. Only the proofs use this. It spells out a stretch's 45
// glances on purpose, so that a slip in stretch_glances fails a proof.
part of cat

// The cat is where it was, and its wait has neither gone on nor started again.
pub spec fn is_unmoved(before: Cat, after: Cat) -> Bool {
  identical(after.choice, before.choice)
    and identical(after.activity, before.activity)
    and after.glances == before.glances
}

// The cat has taken just one glance, which showed it `sunshine`, and has kept to its rules.
pub spec fn has_glanced(before: Cat, after: Cat, sunshine: Sunshine) -> Bool {
  after.glances == before.glances + [sunshine]
    and has_aged_print(before, after)
    and match before.activity {
      :lying => has_waited(before, after, sunshine)
      :stretching(glances_left) => has_stretched(before, after, sunshine, glances_left)

      // It doesn't change its mind on the way.
      :walking(_, was_answering_pat) => identical(after.choice, before.choice)
        and match after.activity {
          :walking(_, is_answering_pat) => is_answering_pat == was_answering_pat
          :lying => true
          :stretching(_) => false
        }
    }
}

// A cat that's lying down gets up just when some patch has stayed sunnier than its own.
spec fn has_waited(before: Cat, after: Cat, sunshine: Sunshine) -> Bool {
  has_stayed(before, after, sunshine)
    and after.activity == if after.choice.best is none { :lying } else { :stretching(45) }
}

// As a stretch ends, the cat sets off for the paw print if that patch has stayed sunnier than its
// own, and otherwise for the best patch. If there's none, it lies down again.
spec fn has_stretched(before: Cat, after: Cat, sunshine: Sunshine, glances_left: Int) -> Bool {
  if glances_left > 1 {
    return has_stayed(before, after, sunshine)
      and after.activity is :stretching(left)
      and left == glances_left - 1
  }

  (here, seen) = (before.choice.patch, before.choice.glances + [sunshine])
  is_print_sunny = before.paw_print is some(print) and has_led(seen, print.patch, here, patience)
  after.choice.glances.is_empty() and match after.activity {
    :walking(_, true) => is_print_sunny and before.paw_print?.patch == after.choice.patch
    :walking(_, false) => not is_print_sunny and is_best(after.choice.patch, seen, here)
    :lying => is_best(none, seen, here) and after.choice.patch == here
    :stretching(_) => false
  }
}

// The cat is still on its own patch, and remembers the glance.
spec fn has_stayed(before: Cat, after: Cat, sunshine: Sunshine) -> Bool {
  after.choice.patch == before.choice.patch
    and after.choice.glances == before.choice.glances + [sunshine]
    and identical(after.spot(), before.spot())
}

// The paw print goes as the cat sets off or as its time runs out, and otherwise stays where it is.
spec fn has_aged_print(before: Cat, after: Cat) -> Bool {
  was = before.paw_print else return after.paw_print is none
  has_set_off = before.activity is not :walking(_, _) and after.activity is :walking(_, _)
  if has_set_off or was.glances_left <= 1 { return after.paw_print is none }
  after.paw_print is some(now)
    and now.patch == was.patch
    and now.glances_left == was.glances_left - 1
}
