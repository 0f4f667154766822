import test_tabs { wait }
import ../helpers { color, open_room, point_at, press_at }

with test_tabs

test "a tassel is drawn where it was left" {
  tab = open_room()
  expect color(tab, 285.0, 360.0).b < 90 and color(tab, 285.0, 160.0).b > 90
  press_at(tab, 285.0, 360.0)
  point_at(tab, 285.0, 160.0)
  wait(1s)
  expect color(tab, 285.0, 360.0).b > 90 and color(tab, 285.0, 160.0).b < 90
}
