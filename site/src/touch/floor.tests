// Pats on the floor. Rows and places are counted from 1.
import test_tabs { BrowserTab, becomes_true, wait }
import ../helpers {
  canvas, floor_pixel, haul, is_cat, is_pad, middle_of, news, open_level_room, open_room, point_at,
  press_at, prints, tap,
}
import ../picture/camera { Camera }
import ../room/floor { spot_of }
import ../room/geometry { point }
import ../room/room_helpers { patch_at }

with test_tabs

test "a pat during the stretch replaces the print, and one during the walk waits" {
  set_time_limit(120s)
  tab = open_level_room(100)
  tap(tab, middle_of(1, 3))
  haul(tab)
  expect becomes_true(3s, () => news(tab) == "The cat is getting up.")
  tap(tab, middle_of(1, 10))
  expect prints(tab) == [(1, 10)]
  expect becomes_true(1s, () => news(tab) == "The cat is coming over.")
  tap(tab, middle_of(2, 2))
  wait(2500ms)
  expect prints(tab) == [(2, 2)] and is_cat(tab, 204.8, 140.0)
}

test "a print is there after nine seconds and gone after eleven, and the cat goes its own way" {
  set_time_limit(120s)
  tab = open_level_room(100)
  tap(tab, middle_of(1, 3))
  wait(9s)
  expect prints(tab) == [(1, 3)]
  wait(1800ms)
  expect prints(tab).is_empty()
  tab.type("Time", "52")
  haul(tab)
  expect becomes_true(4s, () => news(tab) == "The cat is off to a better patch.")
  wait(2s)
  expect is_cat(tab, 51.2, 140.0)
}

test "a tap on the cat or the wall, a drag and an interrupted press leave no print" {
  set_time_limit(120s)
  tab = open_level_room(100)
  at = middle_of(4, 3)
  for y in [100.0, -100.0] { tap(tab, point(-380.0, y)) }
  press_at(tab, at.x, at.y)
  point_at(tab, at.x + 10.0, at.y)
  tab.pointer_up()
  press_at(tab, at.x, at.y)
  tab.hide()
  tab.show()
  tab.pointer_up()
  expect prints(tab).is_empty() and news(tab) != "The cat is keeping an eye on you."

  // A print behind the cat would be too faint to find, but it would take the place of this one.
  tap(tab, at)
  tap(tab, point(85.0, -195.0))
  expect prints(tab) == [(4, 3)] and news(tab) == "The cat is purring."
}

// Touches a patch on the smallest phone, with a finger that slips by five pixels.
fn expect_touch_to_print(tab: BrowserTab, row: Int, place: Int, cat_x: F64) {
  camera = Camera { width: 320.0, height: 288.0, follows_x: cat_x }
  pixel = floor_pixel(camera, spot_of(patch_at(row, place)))
  expect not is_pad(tab.color_at(canvas, pixel.x, pixel.y))
  tab.finger_down(canvas, pixel.x, pixel.y)
  tab.finger_move(canvas, pixel.x - 3.0, pixel.y + 4.0)
  tab.finger_up()
  wait(100ms)
  expect is_pad(tab.color_at(canvas, pixel.x, pixel.y))
}

test "on the smallest phone a touch pats its own patch, also when the view has slid after the cat" {
  set_time_limit(120s)
  tab = open_room(has_touch_screen: true)
  tab.resize(320, 568)
  tab.type("Time", "0")
  tab.type("Twist", "100")
  haul(tab)
  wait(2s)
  for (row, place) in [(5, 3), (4, 7), (2, 11), (1, 2)] {
    expect_touch_to_print(tab, row, place, 65.6)
  }

  tab.type("Time", "52")
  expect becomes_true(4s, () => news(tab) == "The cat is coming over.")
  tab.type("Time", "0")
  wait(4s)
  for (row, place) in [(5, 2), (5, 6), (4, 2), (3, 9), (2, 6), (1, 11)] {
    expect_touch_to_print(tab, row, place, -204.8)
  }
}
