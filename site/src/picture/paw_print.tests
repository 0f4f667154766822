// Rows and places are counted from 1, as the ticket counts them.
import test_tabs { BrowserTab, becomes_true, wait }
import ../helpers {
  canvas, color, floor_pixel, haul, in_perspective, is_cat, is_pad, is_sunlit, news,
  open_level_room, open_room, point_at, press_at,
}
import ../room/geometry { Point }
import ../room/room { patch_at }
import ./camera { Camera }

with test_tabs

// Where the middle of a patch appears on the wall. Its place on the floor is worked out by hand.
fn middle_of(row: Int, place: Int) -> Point {
  depth = 50.0 + 90.0 * F64(row)
  in_perspective(F64(place - 6) * (40.0 + 0.08 * depth), depth)
}

fn tap(tab: BrowserTab, at: Point) {
  press_at(tab, at.x, at.y)
  tab.pointer_up()
}

// The row and place of each print that the next frame shows.
fn prints(tab: BrowserTab) -> List<(Int, Int)> {
  wait(100ms)
  List
    .filled_by(55, patch => (patch / 11 + 1, patch % 11 + 1))
    .filter(((row, place)) => is_pad(color(tab, middle_of(row, place).x, middle_of(row, place).y)))
}

// How much the brightness varies along a line through the print's heel.
fn contrast_at(tab: BrowserTab, at: Point) -> Int {
  greens = List.filled_by(20, step => color(tab, at.x + F64(step), at.y - 3.0).g)
  (greens.max() else 0) - (greens.min() else 0)
}

test "a pat leaves a print that shows in shade and in sun, until the cat comes over" {
  set_time_limit(120s)
  tab = open_level_room(100)
  at = middle_of(1, 3)
  expect prints(tab).is_empty() and news(tab) != "The cat is keeping an eye on you."
  tap(tab, at + point(-15.0, 8.0))
  expect prints(tab) == [(1, 3)] and contrast_at(tab, at) > 150
  expect news(tab) == "The cat is keeping an eye on you."

  haul(tab)
  wait(2400ms)
  expect news(tab) == "The cat has spotted more sun."
  expect is_sunlit(tab, -200.0, 140.0) and contrast_at(tab, at) > 150
  wait(800ms)
  expect prints(tab) == [(1, 3)] and news(tab) == "The cat is getting up."
  wait(100ms)
  expect prints(tab).is_empty()

  // It has 284 to go, at 135 a second.
  for _ in 0..20 {
    expect news(tab) == "The cat is coming over."
    wait(100ms)
  }

  wait(1s)
  expect news(tab) == "The cat is keeping an eye on you." and is_cat(tab, -153.6, 140.0)
}

test "a pat during the stretch replaces the print, and one during the walk waits" {
  set_time_limit(120s)
  tab = open_level_room(100)
  tap(tab, middle_of(1, 3))
  haul(tab)
  expect becomes_true(3s, () => news(tab) == "The cat is getting up.")
  tap(tab, middle_of(1, 10))
  expect prints(tab) == [(1, 10)]
  expect becomes_true(1s, () => news(tab) == "The cat is coming over.")
  tap(tab, middle_of(2, 2))
  wait(2500ms)
  expect prints(tab) == [(2, 2)] and is_cat(tab, 204.8, 140.0)
}

test "a print is there after nine seconds and gone after eleven, and the cat goes its own way" {
  set_time_limit(120s)
  tab = open_level_room(100)
  tap(tab, middle_of(1, 3))
  wait(9s)
  expect prints(tab) == [(1, 3)]
  wait(1800ms)
  expect prints(tab).is_empty()
  tab.type("Time", "52")
  haul(tab)
  expect becomes_true(4s, () => news(tab) == "The cat is off to a better patch.")
  wait(2s)
  expect is_cat(tab, 51.2, 140.0)
}

test "a tap on the cat or the wall, a drag and an interrupted press leave no print" {
  set_time_limit(120s)
  tab = open_level_room(100)
  at = middle_of(4, 3)
  for y in [100.0, -100.0] { tap(tab, point(-380.0, y)) }
  press_at(tab, at.x, at.y)
  point_at(tab, at.x + 10.0, at.y)
  tab.pointer_up()
  press_at(tab, at.x, at.y)
  tab.hide()
  tab.show()
  tab.pointer_up()
  expect prints(tab).is_empty() and news(tab) != "The cat is keeping an eye on you."

  // A print behind the cat would be too faint to find, but it would take the place of this one.
  tap(tab, at)
  tap(tab, point(85.0, -195.0))
  expect prints(tab) == [(4, 3)] and news(tab) == "The cat is purring."
}

test "a print on the cat's own patch shows through it" {
  set_time_limit(120s)
  tab = open_level_room(100)
  toe = middle_of(3, 7) + point(8.0, 14.0)
  fur = color(tab, toe.x, toe.y)
  tap(tab, middle_of(3, 7) - point(0.0, 17.0))
  wait(100ms)
  expect color(tab, toe.x, toe.y).r > fur.r + 50
}

// Touches a patch on the smallest phone, with a finger that slips by five pixels.
fn expect_touch_to_print(tab: BrowserTab, row: Int, place: Int, cat_x: F64) {
  camera = Camera { width: 320.0, height: 288.0, follows_x: cat_x }
  pixel = floor_pixel(camera, spot_of(patch_at(row, place)))
  expect not is_pad(tab.color_at(canvas, pixel.x, pixel.y))
  tab.finger_down(canvas, pixel.x, pixel.y)
  tab.finger_move(canvas, pixel.x - 3.0, pixel.y + 4.0)
  tab.finger_up()
  wait(100ms)
  expect is_pad(tab.color_at(canvas, pixel.x, pixel.y))
}

test "on the smallest phone a touch pats its own patch, also when the view has slid after the cat" {
  set_time_limit(120s)
  tab = open_room(has_touch_screen: true)
  tab.resize(320, 568)
  tab.type("Time", "0")
  tab.type("Twist", "100")
  haul(tab)
  wait(2s)
  for (row, place) in [(5, 3), (4, 7), (2, 11), (1, 2)] {
    expect_touch_to_print(tab, row, place, 65.6)
  }

  tab.type("Time", "52")
  expect becomes_true(4s, () => news(tab) == "The cat is coming over.")
  tab.type("Time", "0")
  wait(4s)
  for (row, place) in [(5, 2), (5, 6), (4, 2), (3, 9), (2, 6), (1, 11)] {
    expect_touch_to_print(tab, row, place, -204.8)
  }
}
