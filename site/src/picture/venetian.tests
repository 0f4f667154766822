import test_tabs { wait }
import ../helpers { color, is_slat, open_level_room, open_room }

with test_tabs

test "the slats are drawn on their rungs, with sky between them" {
  tab = open_room()
  expect is_slat(tab, 200.0, 380.0) and is_slat(tab, 200.0, 399.0)
  expect not is_slat(tab, 200.0, 389.5)
}

// An end is on its rung, unless the stack on the rail has reached it. A cord lifts 368 in all.
fn end_height(slat: Int, percent_up: Int) -> F64 {
  max(19.0 * F64(slat + 1), 3.68 * F64(percent_up) + 3.0 * F64(slat + 1))
}

test "all 22 slats are drawn from rung or stack to rung or stack, with nothing between them" {
  set_time_limit(120s)
  tab = open_level_room(0)
  for (left, right) in [(0, 0), (60, 10), (30, 95)] {
    tab.type("Left cord", "{left}")
    tab.type("Right cord", "{right}")
    wait(3s)
    for x in [-240.0, -150.0, 240.0] {
      share = (x + 270.0) / 540.0
      heights = List.filled_by(22, slat => {
        end_height(slat, left) * (1.0 - share) + end_height(slat, right) * share
      })

      expect heights.filter(y => y < 426.0 and not is_slat(tab, x, y)).is_empty()
      for slat in 1..22 {
        (under, over) = (heights[slat - 1], heights[slat])
        if over - under > 9.0 { expect not is_slat(tab, x, (under + over) / 2.0) }
      }
    }
  }
}

test "a twist is drawn rippling down from the top slat to the bottom one" {
  tab = open_level_room(100)
  tab.type("Twist", "0")
  wait(200ms)
  expect not is_slat(tab, 200.0, 408.5) and is_slat(tab, 200.0, 28.5)
  wait(400ms)
  expect not is_slat(tab, 200.0, 28.5)
  tab.type("Twist", "100")
  wait(300ms)
  expect is_slat(tab, 200.0, 408.5) and not is_slat(tab, 200.0, 28.5)
}

test "against shut slats, by day or night, both ladders show their strings and a rung for each slat" {
  set_time_limit(120s)
  tab = open_level_room(100)
  tab.type("Time", each("52", "0"))
  wait(100ms)
  for x in [-254.0, 254.0] {
    for slat in 0..22 {
      y = 19.0 * F64(slat + 1)
      dark = color(tab, x, y + 3.0).r * 6 / 10
      expect color(tab, x - 5.0, y + 3.0).r < dark and color(tab, x + 5.0, y + 3.0).r < dark
      expect color(tab, x, y - 3.0).r < dark
    }
  }
}
