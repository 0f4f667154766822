import ../rules/patches { patch_count }
import ./geometry { point }

// Shows the cat a floor that's dark but for one patch.
fn watch(edit cat: Cat, lit: Patch, percent: Percent, glances: Int) {
  sunshine = List.filled_by(patch_count, patch => if patch == lit { percent } else { Percent(0) })
  for _ in 0..glances { cat.glance(sunshine) }
}

test "the cat notices a better patch, stretches, walks there and falls asleep" {
  var cat = Cat(27)
  var moods = List<Mood>()
  for _ in 0..600 {
    before = cat.spot()
    watch(edit cat, 23, 100, 1)
    expect (cat.spot().x - before.x).abs() <= 2.71
    if cat.spot() != before { expect cat.faces_left and cat.choice.patch == 23 }
    if moods.last() != cat.mood(true) { moods.push(cat.mood(true)) }
  }

  expect moods == [:dozing, :tempted, :stretching, :walking, :watchful, :basking]
  expect cat.spot() == spot_of(23) and cat.sunshine == 100
}

test "a new patch has to wait until the cat has lain down" {
  var cat = Cat(22)
  watch(edit cat, 32, 100, 170)
  while cat.spot() != spot_of(32) { watch(edit cat, 0, 100, 1) }
  watch(edit cat, 0, 100, 124)
  expect cat.activity == :lying
  watch(edit cat, 0, 100, 1)
  expect cat.mood(true) == :stretching
  watch(edit cat, 0, 100, 45)
  expect cat.choice.patch == 0
}

test "the cat dozes in some sun, and in none it sulks by day and sleeps by night" {
  var cat = Cat(5)
  watch(edit cat, 5, 50, 200)
  expect cat.mood(true) == :dozing
  watch(edit cat, 5, 0, 200)
  expect cat.mood(true) == :sulking and cat.mood(false) == :sleeping
}

test "a cat that's being stroked still leaves for the sun" {
  var cat = Cat(5)
  expect cat.stroke() and not cat.stroke() and cat.mood(true) == :purring
  for _ in 0..125 {
    _ = cat.stroke()
    watch(edit cat, 9, 100, 1)
  }

  expect cat.mood(true) == :stretching
}

fn distance(from: Spot, to: Spot) -> F64 { point(to.x - from.x, to.depth - from.depth).length() }

// The sun goes back to the old patch as soon as the cat has set off, which doesn't turn it round.
test "from any patch to any other, the cat stretches and then walks straight there" (
  from: Patch,
  to: Patch,
) {
  var cat = Cat(from)
  (start, goal) = (spot_of(from), spot_of(to))
  length = distance(start, goal)

  // It waits for 125 glances and stretches for 45, and from then on goes 2.7 millimeters at each.
  for _ in 0..170 {
    expect cat.spot() == start
    watch(edit cat, to, 100, 1)
  }

  for steps in 1..=(length / 2.7).ceil().to_int_clamped() {
    walked = min(F64(steps) * 2.7, length)
    expect distance(start, cat.spot()).is_near(walked, 0.001)
    expect distance(cat.spot(), goal).is_near(length - walked, 0.001)
    watch(edit cat, from, 100, 1)
  }

  expect cat.activity == :lying and cat.choice.patch == to
}

test "the cat sets off for the sunniest patch that has lasted, whichever it got up for" {
  (dim, bright) = (25, 30)
  (bright_from, goal) = each((21, bright), (46, bright), (47, dim), (61, dim))
  var cat = Cat(27), sunshine = List.filled(patch_count, Percent(0))
  sunshine[dim] = 20
  for glance in 1..=250 {
    if glance == bright_from { sunshine[bright] = 50 }
    cat.glance(sunshine)
    expect (cat.mood(true) == :stretching) == (125 <= glance < 170)
    if glance >= 125 { expect cat.faces_left == (glance < 170 or goal == dim) }
  }

  expect cat.spot() == spot_of(goal)
}

test "one flicker during the stretch lays the cat down again, and its wait starts afresh" {
  flicker = each(126, 140, 170)
  var cat = Cat(27)
  for glance in 1..=400 {
    watch(edit cat, 25, if glance == flicker { 7 } else { 20 }, 1)
    expect (cat.mood(true) == :stretching) == (125 <= glance < 170 or 295 <= glance < 340)
    expect (cat.spot() == spot_of(27)) == (glance < 340)
    if glance == 170 { expect cat.mood(true) == :watchful }
  }

  expect cat.spot() == spot_of(25)
}

test "a pat wakes the cat, and its print stays for 500 glances from the latest one" {
  var cat = Cat(27)
  for (patch, glances) in [(3, 300), (40, 500)] {
    expect cat.mood(true) != :watchful
    cat.notice_pat(patch)
    expect cat.mood(true) == :watchful
    for _ in 0..glances {
      expect cat.paw_print?.patch == patch
      watch(edit cat, 27, 50, 1)
    }
  }

  expect cat.paw_print is none and cat.spot() == spot_of(27)
}

test "the cat comes to a print only if that patch has stayed sunnier than its own" {
  (sunniest, patted) = (25, 30)
  (percent, lit_from, goal) =
    each((8, 1, patted), (7, 1, sunniest), (0, 1, sunniest), (90, 46, patted), (90, 47, sunniest))

  var cat = Cat(27), sunshine = List.filled(patch_count, Percent(0))
  sunshine[sunniest] = 100
  cat.notice_pat(patted)
  for glance in 1..=200 {
    if glance == lit_from { sunshine[patted] = percent }
    cat.glance(sunshine)
    expect (cat.mood(true) == :stretching) == (125 <= glance < 170)
    expect (cat.paw_print is none) == (glance >= 170)
    expect cat.is_answering_pat() == (glance >= 170 and goal == patted)
  }

  expect cat.choice.patch == goal and cat.faces_left == (goal == sunniest)
}

test "a pat on the cat's own patch doesn't keep it from the sun" {
  var cat = Cat(27)
  cat.notice_pat(27)
  watch(edit cat, 25, 100, 170)
  expect cat.choice.patch == 25 and not cat.is_answering_pat() and cat.paw_print is none
}

test "a print counts up to its last glance, and no later" {
  (delay, goal) = each((330, 30), (331, 25))
  var cat = Cat(27), sunshine = List.filled(patch_count, Percent(0))
  cat.notice_pat(30)
  for _ in 0..delay { cat.glance(sunshine) }
  sunshine[25] = 100
  sunshine[30] = 50
  for _ in 0..170 { cat.glance(sunshine) }
  expect cat.choice.patch == goal
}

test "a print outlasts a stretch that comes to nothing" {
  var cat = Cat(27)
  cat.notice_pat(25)
  watch(edit cat, 25, 100, 125)
  watch(edit cat, 25, 0, 45)
  expect cat.activity == :lying and cat.paw_print?.patch == 25
  watch(edit cat, 25, 100, 170)
  expect cat.is_answering_pat()
}

test "a pat during a walk waits for the next one" {
  var cat = Cat(27), sunshine = List.filled(patch_count, Percent(0))
  is_first_patted = each(true, false)
  if is_first_patted { cat.notice_pat(25) }
  watch(edit cat, 25, 100, 170)
  cat.notice_pat(30)
  sunshine[24] = 100
  sunshine[30] = 50
  while cat.mood(true) == :walking {
    expect cat.is_answering_pat() == is_first_patted
    cat.glance(sunshine)
  }

  expect cat.spot() == spot_of(25) and cat.paw_print?.patch == 30
  for _ in 0..170 { cat.glance(sunshine) }
  expect cat.choice.patch == 30 and cat.is_answering_pat()
}

// The cat's rule, worked out slowly from all that it has seen since it lay down.
data Model {
  patch: Patch,
  seen: List<Sunshine> = [],
  got_up_at: Int? = none,
  is_answering_pat: Bool = false,

  // The latest pat since it set off, and how long ago that was.
  patted: Patch? = none,
  since_pat: Duration = 0s,
}

// These are in one row, and no two are equally far from a third, so the nearest is never in doubt.
const model_patches: List<Patch> = [24, 25, 28, 30]

fn Model.sunnier(self) -> List<Patch> {
  if @seen.size < 125 { return [] }
  latest = @seen[@seen.size - 125..]
  model_patches.filter(other => latest.all(sunshine => sunshine[other] - sunshine[@patch] >= 8))
}

fn Model.best(self) -> Patch? {
  @sunnier().min_by(other => (-@seen[@seen.size - 1][other], (other - @patch).abs()))
}

fn Model.print(self) -> Patch? {
  if @since_pat < 10s { @patted } else { none }
}

fn Model.end_stretch(edit self) {
  self = if @print() is some(patted) and @sunnier().has(patted) {
    Model { patch: patted, is_answering_pat: true }
  } else if @best() is some(best) {
    Model { patch: best }
  } else {
    Model { ..self, seen: [], got_up_at: none }
  }
}

fn Model.glance(edit self, sunshine: Sunshine) {
  @seen.push(sunshine)
  if @got_up_at is some(glance) {
    if @seen.size == glance + 45 { @end_stretch() }
  } else if @best() is not none {
    @got_up_at = @seen.size
  }

  @since_pat += 20ms
}

// These fall on each side of the margin, and add up to each side of the wait and of the stretch.
table Light | percent: Percent {
  dark      | 0
  faint     | 7
  dim       | 8
  fair      | 16
  bright    | 100
}

table Span | glances: Int {
  blink    | 1
  stretch  | 44
  pause    | 80
  wait     | 125
  both     | 169
}

type ModelIndex = Int where 0 <= it < 4

// One patch's light changes, one may be patted, and then the floor stays as it is for a time.
data Spell { patch: ModelIndex, light: Light, pat: ModelIndex?, span: Span }

test "however the light comes and goes, the cat gets up, stays or sets off as a slow model does" (
  spells: List<Spell>,
) {
  set_time_limit(120s)
  var cat = Cat(28), model = Model { patch: 28 }
  var sunshine = List.filled(patch_count, Percent(0))
  for spell in spells {
    sunshine[model_patches[spell.patch]] = spell.light.percent
    if spell.pat is some(index) {
      cat.notice_pat(model_patches[index])
      model = Model { ..model, patted: model_patches[index], since_pat: 0s }
    }

    for _ in 0..spell.span.glances {
      start = spot_of(model.patch)
      cat.glance(sunshine)
      model.glance(sunshine)
      has_set_off = spot_of(model.patch) != start
      expect (cat.mood(true) == :stretching) == (model.got_up_at is not none)
      expect (cat.mood(true) == :walking) == has_set_off and (cat.spot() != start) == has_set_off
      expect cat.sunshine == sunshine[model.patch] and cat.paw_print?.patch == model.print()

      // All the sun goes to a far corner until it has arrived.
      while cat.mood(true) == :walking {
        expect cat.is_answering_pat() == model.is_answering_pat
        watch(edit cat, 0, 100, 1)
      }

      expect cat.spot() == spot_of(model.patch) and not cat.is_answering_pat()
    }
  }
}
