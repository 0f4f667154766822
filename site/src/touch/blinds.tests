// Presses on the slats, the cords and the wand.
import test_tabs { BrowserTab, wait }
import ../helpers {
  camera_of, canvas, is_shivering, is_slat, open_level_room, open_room, point_at, press_at,
  wall_pixel, wobble,
}
import ../room/geometry { point }

with test_tabs

test "a strum sets the slats that it passes shivering, until they settle" {
  tab = open_room()
  press_at(tab, 60.0, 340.0)
  point_at(tab, 60.0, 230.0)
  tab.pointer_up()
  wait(100ms)
  expect is_shivering(tab, 60.0, 285.0) and not is_shivering(tab, 60.0, 399.0)
  wait(3s)
  expect not is_shivering(tab, 60.0, 285.0) and is_slat(tab, 60.0, 285.0)
}

test "holding still bends a peephole, which springs shut on letting go" {
  tab = open_room()
  press_at(tab, 60.0, 294.0)
  wait(1s)
  expect [266.0, 285.0, 304.0, 323.0].all(y => not is_slat(tab, 60.0, y))
  expect is_slat(tab, -240.0, 285.0)
  tab.pointer_up()
  wait(2s)
  expect [266.0, 285.0, 304.0, 323.0].all(y => is_slat(tab, 60.0, y))
}

test "two fingers hold two peepholes, and an interruption lets go of both" {
  tab = open_room(has_touch_screen: true)
  tab.finger_down(canvas, 650.0, 226.0, finger: 1)
  tab.finger_down(canvas, 900.0, 150.0, finger: 2)
  wait(1s)
  expect not is_slat(tab, -100.0, 285.0) and not is_slat(tab, 150.0, 380.0)
  tab.cancel_touch()
  wait(2s)
  expect is_slat(tab, -100.0, 285.0) and is_slat(tab, 150.0, 380.0)
}

test "pulling the right cord hauls up the right end, which stays up" {
  tab = open_room()
  expect is_slat(tab, 235.0, 247.0)
  press_at(tab, 285.0, 365.0)
  point_at(tab, 300.0, 65.0)
  tab.pointer_up()
  point_at(tab, 300.0, 300.0)
  wait(2s)

  // The rail now runs from 55 on the left to 300 on the right.
  expect not is_slat(tab, 235.0, 247.0) and is_slat(tab, 235.0, 284.0)
  expect not is_slat(tab, 0.0, 162.0) and is_slat(tab, 0.0, 173.0)
  expect is_slat(tab, -235.0, 67.0)
}

test "a cord is let go when the window loses the focus, and the right button grabs nothing" {
  tab = open_room()
  press_at(tab, 285.0, 365.0)
  point_at(tab, 285.0, 273.0)
  tab.hide()
  tab.show()
  point_at(tab, 285.0, 50.0)
  tab.pointer_up()
  expect tab.value("Right cord") == "25"

  point_at(tab, -214.0, 245.0)
  tab.right_click(canvas)
  expect tab.value("Twist") == "25"
}

test "dragging the wand twists the slats shut, and a tap opens them again" {
  tab = open_room()
  press_at(tab, -214.0, 245.0)
  point_at(tab, -80.0, 245.0)
  tab.pointer_up()
  wait(1s)
  expect is_slat(tab, 200.0, 389.5) and is_slat(tab, 0.0, 199.5)
  press_at(tab, -214.0, 245.0)
  tab.pointer_up()
  wait(1s)
  expect not is_slat(tab, 200.0, 389.5) and not is_slat(tab, 0.0, 199.5)
}

test "on the wand, 3 pixels and back is a tap, and 5 and back is a drag" {
  (pixels, twist) = each((3.0, "100"), (5.0, "25"))
  tab = open_level_room(100)
  tab.type("Twist", "25")
  wobble(tab, point(-214.0, 245.0), pixels)
  expect tab.value("Twist") == twist
}

test "a touch on the wand that's interrupted isn't a tap" {
  tab = open_room(has_touch_screen: true)
  tab.finger_down(canvas, 536.0, 275.0)
  tab.cancel_touch()
  expect tab.value("Twist") == "25"
  tab.finger_down(canvas, 536.0, 275.0)
  tab.finger_up()
  expect tab.value("Twist") == "100"
}

test "on a phone, a tap on the wand counts though the finger slips a little" {
  tab = open_room(has_touch_screen: true)
  tab.resize(375, 667)
  tab.finger_down(canvas, 93.0, 120.0)
  tab.finger_move(canvas, 93.0, 124.0)
  tab.finger_up()
  expect tab.value("Twist") == "100"
}

// Whether the slats part for a finger that goes to and fro by this many pixels.
fn opens_peephole(tab: BrowserTab, pixels: F64) -> Bool {
  camera = camera_of(tab.bounding_box(canvas))
  (start, above) = (wall_pixel(camera, point(60.0, 294.0)), wall_pixel(camera, point(60.0, 308.0)))
  tab.finger_down(canvas, start.x, start.y)
  for turn in 1..=6 {
    tab.finger_move(canvas, start.x + F64(turn % 2) * pixels, start.y)
    wait(100ms)
  }

  // Unless they've parted, the shut slats hide the sky.
  found = tab.color_at(canvas, above.x, above.y)
  tab.finger_up()
  found.b > found.r
}

fn tap_wand(tab: BrowserTab, slip: F64) {
  start = wall_pixel(camera_of(tab.bounding_box(canvas)), point(-214.0, 245.0))
  tab.finger_down(canvas, start.x, start.y)
  tab.finger_move(canvas, start.x, start.y - slip)
  tab.finger_up()
}

test "on any screen, a finger that strays by 5 pixels has kept still, and by 10 has moved" {
  set_time_limit(120s)
  (width, height) = each((320, 568), (844, 390), (1200, 1600))
  tab = open_room(has_touch_screen: true)
  tab.resize(width, height)
  tap_wand(tab, 5.0)
  expect tab.value("Twist") == "100"
  tap_wand(tab, 10.0)
  expect not ["0", "100"].has(tab.value("Twist"))

  expect not opens_peephole(tab, 10.0) and opens_peephole(tab, 5.0)
}
