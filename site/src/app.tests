import test_tabs
import test_tabs { wait }
import ./helpers { canvas, is_shivering, is_slat, is_sunlit, open_level_room, open_room, pencil_at, point_at, press_at, sill, wedged_news }

with test_tabs

test "a strum sets the slats that it passes shivering, until they settle" {
  tab = open_room()
  press_at(tab, 60.0, 340.0)
  point_at(tab, 60.0, 230.0)
  tab.pointer_up()
  wait(100ms)
  expect is_shivering(tab, 60.0, 285.0) and not is_shivering(tab, 60.0, 399.0)
  wait(3s)
  expect not is_shivering(tab, 60.0, 285.0) and is_slat(tab, 60.0, 285.0)
}

test "holding still bends a peephole, which springs shut on letting go" {
  tab = open_room()
  press_at(tab, 60.0, 294.0)
  wait(1s)
  expect [266.0, 285.0, 304.0, 323.0].all(y => not is_slat(tab, 60.0, y))
  expect is_slat(tab, -240.0, 285.0)
  tab.pointer_up()
  wait(2s)
  expect [266.0, 285.0, 304.0, 323.0].all(y => is_slat(tab, 60.0, y))
}

test "two fingers hold two peepholes, and an interruption lets go of both" {
  tab = open_room(has_touch_screen: true)
  tab.finger_down(canvas, 650.0, 226.0, finger: 1)
  tab.finger_down(canvas, 900.0, 150.0, finger: 2)
  wait(1s)
  expect not is_slat(tab, -100.0, 285.0) and not is_slat(tab, 150.0, 380.0)
  tab.cancel_touch()
  wait(2s)
  expect is_slat(tab, -100.0, 285.0) and is_slat(tab, 150.0, 380.0)
}

test "pulling the right cord hauls up the right end, which stays up" {
  tab = open_room()
  expect is_slat(tab, 235.0, 247.0)
  press_at(tab, 285.0, 365.0)
  point_at(tab, 300.0, 65.0)
  tab.pointer_up()
  point_at(tab, 300.0, 300.0)
  wait(2s)

  // The rail now runs from 55 on the left to 300 on the right.
  expect not is_slat(tab, 235.0, 247.0) and is_slat(tab, 235.0, 284.0)
  expect not is_slat(tab, 0.0, 162.0) and is_slat(tab, 0.0, 173.0)
  expect is_slat(tab, -235.0, 67.0)
}

test "dragging the wand twists the slats shut, and a tap opens them again" {
  tab = open_room()
  press_at(tab, -214.0, 245.0)
  point_at(tab, -80.0, 245.0)
  tab.pointer_up()
  wait(1s)
  expect is_slat(tab, 200.0, 389.5) and is_slat(tab, 0.0, 199.5)
  press_at(tab, -214.0, 245.0)
  tab.pointer_up()
  wait(1s)
  expect not is_slat(tab, 200.0, 389.5) and not is_slat(tab, 0.0, 199.5)
}

test "the cat purrs when it's stroked, but not when the floor is" {
  tab = open_room()
  press_at(tab, -200.0, -180.0)
  point_at(tab, -150.0, -180.0)
  expect tab.is_visible("The cat is dozing.")
  point_at(tab, 80.0, -180.0)
  tab.pointer_up()
  expect tab.is_visible("The cat is purring.")
  wait(3s)
  point_at(tab, 90.0, -180.0)
  expect tab.is_visible("The cat is dozing.")
}

test "a cord is let go when the window loses the focus, and the right button grabs nothing" {
  tab = open_room()
  press_at(tab, 285.0, 365.0)
  point_at(tab, 285.0, 273.0)
  tab.hide()
  tab.show()
  point_at(tab, 285.0, 50.0)
  tab.pointer_up()
  expect tab.value("Right cord") == "25"

  point_at(tab, -214.0, 245.0)
  tab.right_click(canvas)
  expect tab.value("Twist") == "25"
}

test "a pencil is dragged in from the sill and tapped out again, which leaves the floor dark" {
  set_time_limit(120s)
  tab = open_level_room(100)
  press_at(tab, 0.0, -9.0)
  point_at(tab, 0.0, 120.0)
  wait(500ms)
  expect pencil_at(tab, 0.0, 120.0) == "yellow" and sill(tab) == ["red", "", "blue"]
  point_at(tab, 0.0, 218.5)
  tab.pointer_up()
  wait(1s)
  expect pencil_at(tab, 0.0, 218.5) == "yellow" and wedged_news(tab) == "1 pencil wedged"
  expect is_sunlit(tab, -40.0, 307.0)
  press_at(tab, 0.0, 218.5)
  tab.pointer_up()
  wait(2s)
  expect sill(tab) == ["red", "yellow", "blue"] and wedged_news(tab) == "0 pencils wedged"
  expect not is_sunlit(tab, -40.0, 307.0)
}

test "a pencil slides in from the slats' end, and falls from the cat or if the window is left" {
  set_time_limit(120s)
  tab = open_level_room(100)
  press_at(tab, 170.0, -9.0)
  point_at(tab, 216.0, 313.5)
  tab.pointer_up()
  wait(300ms)
  expect pencil_at(tab, 180.0, 313.5) == "blue" and pencil_at(tab, 216.0, 313.5) == ""

  press_at(tab, 180.0, 313.5)
  for x in [70.0, 85.0] { point_at(tab, x, -190.0) }
  wait(100ms)
  tab.pointer_up()
  wait(1s)
  expect sill(tab) == ["red", "yellow", "blue"]
  expect tab.is_visible("The cat is keeping an eye on you.")

  press_at(tab, -170.0, -9.0)
  point_at(tab, 0.0, 218.5)
  tab.hide()
  tab.show()
  tab.pointer_up()
  wait(1s)
  expect sill(tab) == ["red", "yellow", "blue"] and wedged_news(tab) == "0 pencils wedged"
}
