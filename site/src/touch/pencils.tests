// Pencils that are carried, wedged and knocked out by hand.
import test_tabs { css, wait }
import ../helpers {
  camera_of, canvas, haul, is_sunlit, open_level_room, open_room, paint_of, pencil_at, point_at,
  press_at, sill, wall_pixel, wedged_news, wobble,
}
import ../room/geometry { point }

with test_tabs

test "a pencil is dragged in from the sill and tapped out again, which leaves the floor dark" {
  set_time_limit(120s)
  tab = open_level_room(100)
  press_at(tab, 0.0, -9.0)
  point_at(tab, 0.0, 120.0)
  wait(500ms)
  expect pencil_at(tab, 0.0, 120.0) == "yellow" and sill(tab) == ["red", "", "blue"]
  point_at(tab, 0.0, 218.5)
  tab.pointer_up()
  wait(1s)
  expect pencil_at(tab, 0.0, 218.5) == "yellow" and wedged_news(tab) == "1 pencil wedged"
  expect is_sunlit(tab, -40.0, 307.0)
  press_at(tab, 0.0, 218.5)
  tab.pointer_up()
  wait(2s)
  expect sill(tab) == ["red", "yellow", "blue"] and wedged_news(tab) == "0 pencils wedged"
  expect not is_sunlit(tab, -40.0, 307.0)
}

test "a wedged pencil falls after 3 pixels and back, and stays in after 5 and back" {
  set_time_limit(120s)
  (pixels, count, left) = each((3.0, "0 pencils wedged", "red"), (5.0, "1 pencil wedged", ""))
  tab = open_level_room(100)
  tab.click("Wedge")
  wait(1s)
  wobble(tab, point(0.0, 219.0), pixels)
  wait(1s)
  expect wedged_news(tab) == count and sill(tab) == [left, "yellow", "blue"]
}

test "a pencil slides in from the slats' end, and falls from the cat or if the window is left" {
  set_time_limit(120s)
  tab = open_level_room(100)
  press_at(tab, 170.0, -9.0)
  point_at(tab, 216.0, 313.5)
  tab.pointer_up()
  wait(300ms)
  expect pencil_at(tab, 180.0, 313.5) == "blue" and pencil_at(tab, 216.0, 313.5) == ""

  press_at(tab, 180.0, 313.5)
  for x in [70.0, 85.0] { point_at(tab, x, -190.0) }
  wait(100ms)
  tab.pointer_up()
  wait(1s)
  expect sill(tab) == ["red", "yellow", "blue"]
  expect tab.is_visible("The cat is keeping an eye on you.")

  press_at(tab, -170.0, -9.0)
  point_at(tab, 0.0, 218.5)
  tab.hide()
  tab.show()
  tab.pointer_up()
  wait(1s)
  expect sill(tab) == ["red", "yellow", "blue"] and wedged_news(tab) == "0 pencils wedged"
}

test "on the smallest phone, each pencil is seen and picked up by a clumsy touch, and nothing else is" {
  set_time_limit(120s)
  tab = open_room(has_touch_screen: true)
  tab.resize(320, 568)
  haul(tab, percent: 0)
  wait(1s)
  expect not tab.bounding_box(canvas).overlaps(tab.bounding_box(css(".controls")))
  camera = camera_of(tab.bounding_box(canvas))
  touches = [
    ("red", -170.0, point(-14.0, -12.0)), ("yellow", 0.0, point(0.0, 14.0)),
    ("blue", 170.0, point(20.0, -12.0)),
  ]
  for (paint, x, miss) in touches {
    (start, end) = (wall_pixel(camera, point(x, -9.0)), wall_pixel(camera, point(x, 313.5)))
    expect [-4.0, 4.0].all(step => paint_of(tab.color_at(canvas, start.x + step, start.y)) == paint)
    tab.finger_down(canvas, start.x + miss.x, start.y + miss.y)
    tab.finger_move(canvas, end.x, end.y)
    wait(100ms)
    tab.finger_up()
    wait(100ms)
    expect paint_of(tab.color_at(canvas, end.x, end.y)) == paint
  }

  // A pluck would have woken the cat.
  expect wedged_news(tab) == "3 pencils wedged" and tab.is_visible("The cat is dozing.")
  expect ["Left cord", "Right cord", "Twist"].map(slider => tab.value(slider)) == ["0", "0", "25"]
}
