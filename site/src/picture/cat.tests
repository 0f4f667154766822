import test_tabs { BrowserTab, becomes_true, wait }
import ../helpers {
  canvas, color, in_perspective, is_cat, is_fur, is_sunlit, open_level_room, open_room, point_at,
  press_at,
}

with test_tabs

test "the cat is drawn in stripes, until it walks off to the sun under the raised blinds" {
  tab = open_room()
  expect is_cat(tab, 66.0, 320.0) and not is_cat(tab, -130.0, 140.0)
  flank = List.filled_by(8, step => color(tab, 55.0, -195.0 + 2.0 * F64(step)).r)
  expect (flank.max() else 0) - (flank.min() else 0) > 60

  press_at(tab, -285.0, 310.0)
  point_at(tab, -285.0, 240.0)
  tab.pointer_up()
  wait(2s)
  expect is_cat(tab, 66.0, 320.0)
  wait(5s)
  expect not is_cat(tab, 66.0, 320.0) and is_cat(tab, -130.0, 140.0)
}

test "a cat that has walked out of the stripes is lit all over" {
  tab = open_room()
  tab.type("Left cord", "35")
  wait(7s)

  // It's lying 154 to the left and 140 from the wall.
  expect every step in 0..8 { color(tab, -140.0, -138.0 + 3.0 * F64(step)).r > 180 }
}

// Upright strips of the picture, through the body and the head of the cat on its first patch.
const body_x = 62.0
const head_x = 138.0

// The heights in a strip at which there's sunlit fur. In the shade its red is far below 175.
fn lit_fur(tab: BrowserTab, x: F64) -> List<Int> {
  List.filled_by(100, step => step - 215).filter(y => {
    found = color(tab, x, F64(y))
    is_fur(found) and found.r > 175
  })
}

test "a peephole lights the cat's body and head, once it's aimed at them" {
  set_time_limit(120s)
  tab = open_level_room(100)

  // This is 200 to the left of the cat, so only the thin end of the peephole reaches it.
  press_at(tab, -134.0, 237.0)
  wait(1s)
  expect lit_fur(tab, body_x).size < 10 and lit_fur(tab, head_x).size < 10
  point_at(tab, 80.0, 237.0)
  wait(1s)
  expect lit_fur(tab, body_x).size > 25 and lit_fur(tab, head_x).size > 25
  tab.pointer_up()
  wait(2s)
  expect lit_fur(tab, body_x).is_empty() and lit_fur(tab, head_x).is_empty()
}

// The slats are shut, so no light would reach the cat unless they shivered.
test "a strum sends stripes shivering across the cat, until the slats settle" {
  set_time_limit(120s)
  tab = open_level_room(100)
  tab.click("Strum")
  var on_body = Set<List<Int>>(), on_head = Set<List<Int>>()
  for _ in 0..8 {
    wait(100ms)
    on_body.add(lit_fur(tab, body_x))
    on_head.add(lit_fur(tab, head_x))
  }

  expect on_body.size >= 4 and on_head.size >= 4
  wait(2s)
  expect lit_fur(tab, body_x).is_empty() and lit_fur(tab, head_x).is_empty()
}

// Expects the cat this far along the way from its first patch to one that's 146 to the left and 410
// from the wall. It goes by the middle and the bottom of all the fur that's in front of the floor.
fn expect_cat_along_the_way(tab: BrowserTab, share: F64) {
  var xs = List<Int>(), ys = List<Int>()
  for x in -340..220 by 20 {
    for y in -290..-150 by 10 {
      if is_fur(color(tab, F64(x), F64(y))) {
        xs.push(x)
        ys.push(y)
      }
    }
  }

  // The cat is at its narrowest as it turns round, when it covers about twenty of these points.
  expect xs.size > 10
  foot = in_perspective(66.0 - 212.0 * share, 320.0 + 90.0 * share)
  expect (F64(xs.sum()) / F64(xs.size)).is_near(foot.x, 35.0)
  expect F64(ys.min() else 0).is_near(foot.y, 15.0)
}

test "the cat is drawn getting up where it lay, and then at each stage of its walk" {
  set_time_limit(120s)
  tab = open_level_room(100)
  press_at(tab, -146.0, 332.0)
  expect becomes_true(4s, () => tab.is_visible("The cat is getting up."))
  expect_cat_along_the_way(tab, 0.0)

  // Its shadow hasn't gone on ahead.
  expect is_sunlit(tab, -146.0, 425.0)

  // It has 230 to go, at 135 a second.
  expect becomes_true(1s, () => tab.is_visible("The cat is off to a better patch."))
  for stage in 0..=4 {
    expect_cat_along_the_way(tab, F64(stage) * 0.4 * 135.0 / 230.0)
    wait(400ms)
  }

  wait(1s)
  expect_cat_along_the_way(tab, 1.0)
  expect not is_sunlit(tab, -146.0, 425.0)
}

fn is_phone_cord(tab: BrowserTab, x: F64, y: F64) -> Bool {
  found = color(tab, x, y)
  found.r * 10 > found.g * 15
}

test "on the morning's farthest patch, the cat is clear of the edge and behind the phone's cord" {
  set_time_limit(120s)
  tab = open_level_room(100)
  tab.type("Time", "32")
  press_at(tab, 225.0, 312.0)
  expect becomes_true(5s, () => tab.is_visible("The cat is off to a better patch."))
  for _ in 0..12 {
    wait(400ms)
    expect every step in 0..16 { not is_fur(color(tab, 735.0, -320.0 + 10.0 * F64(step))) }
  }

  // Along a line through the cat, there's fur on both sides of the cord.
  xs = List.filled_by(150, step => 400.0 + 2.0 * F64(step))
  fur = xs.filter(x => is_fur(color(tab, x, -300.0)))
  expect fur.size > 30
  expect xs.count(x => fur[0] < x < fur[fur.size - 1] and is_phone_cord(tab, x, -300.0)) >= 2
}

test "a narrow screen turns toward the cat" {
  tab = open_room()
  tab.resize(720, 1200)
  wait(2s)

  // Seen from straight ahead, the cat's back would begin to the right of the middle.
  middle_y = tab.bounding_box(canvas).height / 2.0
  expect is_fur(tab.color_at(canvas, 358.0, middle_y + 75.0 + 185.0))
}
