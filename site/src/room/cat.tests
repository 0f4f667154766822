// Shows the cat a floor that's dark but for one patch.
fn watch(edit cat: Cat, lit: Patch, percent: Percent, glances: Int) {
  sunshine = List.filled_by(patch_count, patch => if patch == lit { percent } else { Percent(0) })
  for _ in 0..glances { cat.glance(sunshine) }
}

test "the cat notices a better patch, stretches, walks there and falls asleep" {
  var cat = Cat(27)
  var moods = List<Mood>()
  for _ in 0..600 {
    before = cat.spot()
    watch(edit cat, 23, 100, 1)
    expect (cat.spot().x - before.x).abs() <= 2.71
    if cat.spot() != before { expect cat.faces_left and cat.choice.patch == 23 }
    if moods.last() != cat.mood(true) { moods.push(cat.mood(true)) }
  }

  expect moods == [:dozing, :tempted, :stretching, :walking, :watchful, :basking]
  expect cat.spot() == spot_of(23) and cat.sunshine == 100
}

test "a new patch has to wait until the cat has lain down" {
  var cat = Cat(22)
  watch(edit cat, 32, 100, 125)
  while cat.spot() != spot_of(32) { watch(edit cat, 0, 100, 1) }
  watch(edit cat, 0, 100, 124)
  expect cat.choice.patch == 32
  watch(edit cat, 0, 100, 1)
  expect cat.choice.patch == 0
}

test "the cat dozes in some sun, and in none it sulks by day and sleeps by night" {
  var cat = Cat(5)
  watch(edit cat, 5, 50, 200)
  expect cat.mood(true) == :dozing
  watch(edit cat, 5, 0, 200)
  expect cat.mood(true) == :sulking and cat.mood(false) == :sleeping
}

test "a cat that's being stroked still leaves for the sun" {
  var cat = Cat(5)
  expect cat.stroke() and not cat.stroke() and cat.mood(true) == :purring
  for _ in 0..125 {
    _ = cat.stroke()
    watch(edit cat, 9, 100, 1)
  }

  expect cat.mood(true) == :stretching
}

fn distance(from: Spot, to: Spot) -> F64 { point(to.x - from.x, to.depth - from.depth).length() }

// The sun goes back to the old patch as soon as the cat is up, which doesn't turn it round.
test "from any patch to any other, the cat stretches and then walks straight there" (
  from: Patch,
  to: Patch,
) {
  var cat = Cat(from)
  watch(edit cat, to, 100, 125)
  (start, goal) = (spot_of(from), spot_of(to))
  length = distance(start, goal)

  // It stretches for 45 glances, and then goes 2.7 millimeters at each.
  for glance in 0..=45 + (length / 2.7).ceil().to_int_clamped() {
    walked = (F64(glance - 45) * 2.7).clamp(0.0, length)
    expect distance(start, cat.spot()).is_near(walked, 0.001)
    expect distance(cat.spot(), goal).is_near(length - walked, 0.001)
    watch(edit cat, from, 100, 1)
  }

  expect cat.journey is none and cat.choice.patch == to
}
