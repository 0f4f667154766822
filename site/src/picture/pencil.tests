import test_tabs { wait }
import ../helpers {
  is_slat, is_sunlit, open_level_room, peek_and_wedge, pencil_at, sill, wedged_news,
}

with test_tabs

test "a pencil is drawn upright in its peephole, and throws no shadow on the floor" {
  set_time_limit(120s)
  tab = open_level_room(100)
  peek_and_wedge(tab, "left", 3)
  wait(1500ms)
  expect [200.0, 232.0].all(y => pencil_at(tab, -135.0, y) == "red")
  for x in [-150.0, -120.0] {
    expect [198.0, 218.5, 239.0].all(y => not is_slat(tab, x, y))
    expect is_slat(tab, x, 190.0) and is_slat(tab, x, 247.0)
  }

  expect is_sunlit(tab, -135.0, (218.5 + 105.0) * 0.95)
  tab.reload()
  wait(200ms)
  expect sill(tab) == ["red", "yellow", "blue"] and wedged_news(tab) == "0 pencils wedged"
}
