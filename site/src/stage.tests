// These read back parts of the picture that no control reports.
import test_tabs { wait }
import ./helpers { canvas, color, is_sunlit, open_room, point_at, press_at }

with test_tabs

test "crooked blinds throw their wedge of light on the side that's raised" {
  tab = open_room()
  tab.type("Time", "52")
  tab.type("Twist", "100")
  tab.type("Left cord", "100")
  wait(1s)
  expect is_sunlit(tab, -200.0, 195.0) and not is_sunlit(tab, 200.0, 195.0)
}

test "a cloud dims the floor under it, and not the rest" {
  tab = open_room()
  tab.type("Left cord", "100")
  tab.type("Right cord", "100")
  wait(1s)
  tab.type("Time", "55")
  wait(100ms)

  // The cloud is over the middle of the room. Both of these places are 400 from the wall.
  expect color(tab, -370.0, -259.0).g > color(tab, -30.0, -259.0).g + 30
}

test "a cat that has walked out of the stripes is lit all over" {
  tab = open_room()
  tab.type("Left cord", "35")
  wait(7s)

  // It's lying 154 to the left and 140 from the wall.
  expect every step in 0..8 { color(tab, -140.0, -138.0 + 3.0 * F64(step)).r > 180 }
}

test "a tassel is drawn where it was left" {
  tab = open_room()
  expect color(tab, 285.0, 360.0).b < 90 and color(tab, 285.0, 160.0).b > 90
  press_at(tab, 285.0, 360.0)
  point_at(tab, 285.0, 160.0)
  wait(1s)
  expect color(tab, 285.0, 360.0).b > 90 and color(tab, 285.0, 160.0).b < 90
}

test "the neighbor peeks back after a while" {
  tab = open_room()
  press_at(tab, 110.0, 112.0)
  wait(500ms)
  expect color(tab, 126.0, 113.0).b > 180
  wait(2s)
  expect color(tab, 126.0, 113.0).b < 120
}

test "a touch on the wand that's interrupted isn't a tap" {
  tab = open_room(has_touch_screen: true)
  tab.finger_down(canvas, 536.0, 275.0)
  tab.cancel_touch()
  expect tab.value("Twist") == "25"
  tab.finger_down(canvas, 536.0, 275.0)
  tab.finger_up()
  expect tab.value("Twist") == "100"
}

test "a narrow screen turns toward the cat" {
  tab = open_room()
  tab.resize(720, 1200)
  wait(2s)

  // Seen from straight ahead, the cat's back would begin to the right of the middle.
  middle_y = tab.bounding_box(canvas).height / 2.0
  found = tab.color_at(canvas, 358.0, middle_y + 75.0 + 185.0)
  expect found.b * 100 > found.r * 70
}
