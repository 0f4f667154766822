// Only the frame loop gives the room time, and nothing that the player does swaps it for another.
import test_tabs { BrowserTab, css, wait }
import ./helpers { haul, open_room, point_at, press_at }

with test_tabs

// Uses every control and gesture in 1.2 seconds, and leaves the rail where it was.
fn fiddle(tab: BrowserTab) {
  for button in ["Strum", "Wedge", "Unwedge", "Peek", "Sound", "Let down"] { tab.click(button) }
  haul(tab)
  tab.type("Twist", "100")
  tab.type("Time", "52")

  // The wand is tapped, the floor is patted, and the cat is stroked.
  for (x, y) in [(-214.0, 245.0), (-170.0, -148.0), (85.0, -195.0)] {
    press_at(tab, x, y)
    tab.pointer_up()
  }

  expect tab.is_visible("The cat is purring.") and tab.value("Twist") == "0"
  tab.click("Stroke")
  tab.press_in("Peek", "left")

  // The right cord is held out to the side, and swings back during a strum.
  press_at(tab, 285.0, 300.0)
  point_at(tab, 340.0, 300.0)
  wait(600ms)
  tab.pointer_up()
  press_at(tab, 150.0, 400.0)
  point_at(tab, 150.0, 200.0)
  wait(600ms)
  tab.pointer_up()
}

test "the cat waits two and a half seconds, at any frame rate and whatever the player does" {
  set_time_limit(120s)
  (frame_rate, is_fiddling) = each((10, false), (10, true), (30, false))
  tab = open_room()

  // Under the moon, the blinds are shut and raised so that only the first row will get full sun.
  tab.type("Time", "0")
  tab.type("Twist", "100")
  haul(tab)
  wait(1s)
  tab.set_frame_rate(frame_rate)
  wait(200ms)

  tab.type("Time", "52")
  for _ in 0..2 {
    if is_fiddling { fiddle(tab) } else { wait(1200ms) }
  }

  expect not tab.is_visible("The cat is getting up.")
  wait(100ms)
  expect tab.is_visible("The cat is getting up.")
}

// This finds the controls for itself, so that the tested claim in stage.stet judges new ones too.
test "no button or slider swaps the room for another" {
  set_time_limit(120s)
  tab = open_room()
  controls = tab.count(css("button, input"))
  expect controls >= 11

  // Each is used twice, since one may put back what a later one has kept.
  for _ in 0..2 * (controls + 1) {
    for key in ["tab", "enter", "right"] { tab.press(key) }
    wait(100ms)
  }

  expect tab.value("Right cord") == "0" and tab.value("Twist") == "27"
}
