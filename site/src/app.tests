import test_tabs
import ./helpers { is_slat, open_room }

with test_tabs

test "the slats are drawn on their rungs, with sky between them" {
  tab = open_room()
  expect is_slat(tab, 200.0, 380.0) and is_slat(tab, 200.0, 399.0)
  expect not is_slat(tab, 200.0, 389.5)
}
