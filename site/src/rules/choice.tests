import ./patches { Percent }

// A floor that's dark but for these patches.
fn lit(patches: [(Patch, Percent)]) -> Sunshine {
  var sunshine = List.filled(patch_count, Percent(0))
  for (patch, percent) in patches { sunshine[patch] = percent }
  sunshine
}

fn watch(edit choice: Choice, sunshine: Sunshine, glances: Int) {
  for _ in 0..glances { choice.glance(sunshine) }
}

test "a patch wins at the 125th glance, and not before" {
  var choice = Choice(0)
  watch(edit choice, lit([(7, 60)]), 124)
  expect choice.best is none and choice.temptation() > 0.99
  choice.glance(lit([(7, 60)]))
  expect choice.best == 7 and choice.temptation() == 1.0
}

test "one flicker starts the wait again" {
  var choice = Choice(0)
  watch(edit choice, lit([(7, 60)]), 124)
  choice.glance(lit([]))
  watch(edit choice, lit([(7, 60)]), 124)
  expect choice.best is none
}

test "patches that take turns at being sunny never win" {
  var choice = Choice(0)
  for turn in 0..6 { watch(edit choice, lit([(7 + turn % 2, 100)]), 100) }
  expect choice.best is none
}

test "a steady patch beats a brighter one that has only just appeared" {
  var choice = Choice(0)
  watch(edit choice, lit([(7, 30)]), 100)
  watch(edit choice, lit([(7, 30), (8, 100)]), 25)
  expect choice.best == 7
}

test "a little more sun isn't worth getting up for" {
  var choice = Choice(0)
  watch(edit choice, lit([(0, 50), (7, 57)]), 300)
  expect choice.best is none
  watch(edit choice, lit([(0, 50), (7, 58)]), 125)
  expect choice.best == 7
}

test "of equally sunny patches, the cat takes the nearest" {
  var choice = Choice(27)
  watch(edit choice, lit([(0, 80), (29, 80), (54, 80), (28, 79)]), 125)
  expect choice.best == 29
}

test "a row counts for as much as a place along it, in judging which patch is nearest" {
  (near, far) = each((28, 5), (38, 25))
  var choice = Choice(27)
  watch(edit choice, lit([(near, 80), (far, 80)]), 125)
  expect choice.best == near
}
