// These read back what no control reports: parts of the picture, and the pace of the frame loop.
import test_tabs { BrowserTab, css, wait }
import ./helpers { camera_of, canvas, haul, open_room, paint_of, point_at, press_at, wall_pixel, wedged_news }
import ./room/geometry { point }

with test_tabs

test "a touch on the wand that's interrupted isn't a tap" {
  tab = open_room(has_touch_screen: true)
  tab.finger_down(canvas, 536.0, 275.0)
  tab.cancel_touch()
  expect tab.value("Twist") == "25"
  tab.finger_down(canvas, 536.0, 275.0)
  tab.finger_up()
  expect tab.value("Twist") == "100"
}

// Uses every control and gesture in 1.2 seconds, and leaves the rail where it was.
fn fiddle(tab: BrowserTab) {
  for button in ["Strum", "Wedge", "Unwedge", "Peek", "Sound", "Let down"] { tab.click(button) }
  haul(tab)
  tab.type("Twist", "100")
  tab.type("Time", "52")

  // The wand is tapped, the floor is patted, and the cat is stroked.
  for (x, y) in [(-214.0, 245.0), (-170.0, -148.0), (85.0, -195.0)] {
    press_at(tab, x, y)
    tab.pointer_up()
  }

  expect tab.is_visible("The cat is purring.") and tab.value("Twist") == "0"
  tab.click("Stroke")
  tab.press_in("Peek", "left")

  // The right cord is held out to the side, and swings back during a strum.
  press_at(tab, 285.0, 300.0)
  point_at(tab, 340.0, 300.0)
  wait(600ms)
  tab.pointer_up()
  press_at(tab, 150.0, 400.0)
  point_at(tab, 150.0, 200.0)
  wait(600ms)
  tab.pointer_up()
}

test "the cat waits two and a half seconds, at any frame rate and whatever the player does" {
  set_time_limit(120s)
  (frame_rate, is_fiddling) = each((10, false), (10, true), (30, false))
  tab = open_room()

  // Under the moon, the blinds are shut and raised so that only the first row will get full sun.
  tab.type("Time", "0")
  tab.type("Twist", "100")
  haul(tab)
  wait(1s)
  tab.set_frame_rate(frame_rate)
  wait(200ms)

  tab.type("Time", "52")
  for _ in 0..2 {
    if is_fiddling { fiddle(tab) } else { wait(1200ms) }
  }

  expect not tab.is_visible("The cat is getting up.")
  wait(100ms)
  expect tab.is_visible("The cat is getting up.")
}

// This finds the controls for itself, so that the tested claim in stage.stet judges new ones too.
test "no button or slider swaps the room for another" {
  set_time_limit(120s)
  tab = open_room()
  controls = tab.count(css("button, input"))
  expect controls >= 11

  // Each is used twice, since one may put back what a later one has kept.
  for _ in 0..2 * (controls + 1) {
    for key in ["tab", "enter", "right"] { tab.press(key) }
    wait(100ms)
  }

  expect tab.value("Right cord") == "0" and tab.value("Twist") == "27"
}

test "on a phone, a tap on the wand counts though the finger slips a little" {
  tab = open_room(has_touch_screen: true)
  tab.resize(375, 667)
  tab.finger_down(canvas, 93.0, 120.0)
  tab.finger_move(canvas, 93.0, 124.0)
  tab.finger_up()
  expect tab.value("Twist") == "100"
}

// Whether the slats part for a finger that goes to and fro by this many pixels.
fn opens_peephole(tab: BrowserTab, pixels: F64) -> Bool {
  camera = camera_of(tab.bounding_box(canvas))
  (start, above) = (wall_pixel(camera, point(60.0, 294.0)), wall_pixel(camera, point(60.0, 308.0)))
  tab.finger_down(canvas, start.x, start.y)
  for turn in 1..=6 {
    tab.finger_move(canvas, start.x + F64(turn % 2) * pixels, start.y)
    wait(100ms)
  }

  // Unless they've parted, the shut slats hide the sky.
  found = tab.color_at(canvas, above.x, above.y)
  tab.finger_up()
  found.b > found.r
}

fn tap_wand(tab: BrowserTab, slip: F64) {
  start = wall_pixel(camera_of(tab.bounding_box(canvas)), point(-214.0, 245.0))
  tab.finger_down(canvas, start.x, start.y)
  tab.finger_move(canvas, start.x, start.y - slip)
  tab.finger_up()
}

test "on any screen, a finger that strays by 5 pixels has kept still, and by 10 has moved" {
  set_time_limit(120s)
  (width, height) = each((320, 568), (844, 390), (1200, 1600))
  tab = open_room(has_touch_screen: true)
  tab.resize(width, height)
  tap_wand(tab, 5.0)
  expect tab.value("Twist") == "100"
  tap_wand(tab, 10.0)
  expect not ["0", "100"].has(tab.value("Twist"))

  expect not opens_peephole(tab, 10.0) and opens_peephole(tab, 5.0)
}

test "on the smallest phone, each pencil is seen and picked up by a clumsy touch, and nothing else is" {
  set_time_limit(120s)
  tab = open_room(has_touch_screen: true)
  tab.resize(320, 568)
  haul(tab, percent: 0)
  wait(1s)
  expect not tab.bounding_box(canvas).overlaps(tab.bounding_box(css(".controls")))
  camera = camera_of(tab.bounding_box(canvas))
  touches = [
    ("red", -170.0, point(-14.0, -12.0)), ("yellow", 0.0, point(0.0, 14.0)),
    ("blue", 170.0, point(20.0, -12.0)),
  ]
  for (paint, x, miss) in touches {
    (start, end) = (wall_pixel(camera, point(x, -9.0)), wall_pixel(camera, point(x, 313.5)))
    expect [-4.0, 4.0].all(step => paint_of(tab.color_at(canvas, start.x + step, start.y)) == paint)
    tab.finger_down(canvas, start.x + miss.x, start.y + miss.y)
    tab.finger_move(canvas, end.x, end.y)
    wait(100ms)
    tab.finger_up()
    wait(100ms)
    expect paint_of(tab.color_at(canvas, end.x, end.y)) == paint
  }

  // A pluck would have woken the cat.
  expect wedged_news(tab) == "3 pencils wedged" and tab.is_visible("The cat is dozing.")
  expect ["Left cord", "Right cord", "Twist"].map(slider => tab.value(slider)) == ["0", "0", "25"]
}
