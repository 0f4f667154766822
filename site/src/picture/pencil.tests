import test_tabs { BrowserTab, css, wait }
import ../helpers { is_slat, is_sunlit, open_level_room, open_room, pencil_at, sill, wedged_news }

with test_tabs

fn peek_and_wedge(tab: BrowserTab, key: Str, presses: Int) {
  tab.press_in("Peek", "enter")
  for _ in 0..presses { tab.press(key) }
  tab.press_in("Wedge", "enter")
}

test "Wedge puts in three pencils, a crooked haul pops one, and Unwedge knocks out the rest" {
  set_time_limit(120s)
  tab = open_level_room(100)
  expect sill(tab) == ["red", "yellow", "blue"] and wedged_news(tab) == "0 pencils wedged"
  tab.click("Wedge")
  expect wedged_news(tab) == "1 pencil wedged"
  peek_and_wedge(tab, "left", 3)
  peek_and_wedge(tab, "right", 3)
  expect tab.attribute("Peek", "aria-pressed") == "false"
  tab.click("Wedge")
  wait(500ms)
  expect [0.0, -135.0, 135.0].map(x => pencil_at(tab, x, 218.5)) == ["red", "yellow", "blue"]
  expect sill(tab) == ["", "", ""] and wedged_news(tab) == "3 pencils wedged"

  tab.type("Right cord", "100")
  wait(1500ms)
  expect sill(tab) == ["", "", "blue"] and wedged_news(tab) == "2 pencils wedged"
  tab.click("Let down")
  wait(1s)
  expect sill(tab) == ["", "", "blue"] and wedged_news(tab) == "2 pencils wedged"
  tab.click("Unwedge")
  wait(1s)
  expect sill(tab) == ["red", "yellow", "blue"] and wedged_news(tab) == "0 pencils wedged"
}

test "a pencil is drawn upright in its peephole, and throws no shadow on the floor" {
  set_time_limit(120s)
  tab = open_level_room(100)
  peek_and_wedge(tab, "left", 3)
  wait(1500ms)
  expect [200.0, 232.0].all(y => pencil_at(tab, -135.0, y) == "red")
  for x in [-150.0, -120.0] {
    expect [198.0, 218.5, 239.0].all(y => not is_slat(tab, x, y))
    expect is_slat(tab, x, 190.0) and is_slat(tab, x, 247.0)
  }

  expect is_sunlit(tab, -135.0, (218.5 + 105.0) * 0.95)
  tab.reload()
  wait(200ms)
  expect sill(tab) == ["red", "yellow", "blue"] and wedged_news(tab) == "0 pencils wedged"
}

test "the pencils' controls fit the smallest phone without scrolling" {
  tab = open_room(has_touch_screen: each(false, true))
  (width, height) = each((320, 568), (375, 667), (844, 390))
  tab.resize(width, height)
  row = tab.bounding_box(css(".pencils"))
  expect row.y + row.height <= F64(height) and row.x + row.width <= F64(width)
}
