import test_tabs { wait }
import ../helpers { color, open_room, press_at }

with test_tabs

test "the neighbor peeks back after a while" {
  tab = open_room()
  press_at(tab, 110.0, 112.0)
  wait(500ms)
  expect color(tab, 126.0, 113.0).b > 180
  wait(2s)
  expect color(tab, 126.0, 113.0).b < 120
}
