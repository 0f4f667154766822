import test_tabs { becomes_true, wait }
import ./helpers { news, open_room, tap, ticked }
import ./room/geometry { point }

with test_tabs

test "README.md's example runs as shown, for a quick reader or a slow one" {
  set_time_limit(120s)
  pause = each(500ms, 4s)
  tab = open_room()
  wait(pause)
  tab.click("Let down")
  wait(pause)
  tap(tab, point(-214.0, 245.0))
  expect becomes_true(6s, () => news(tab) == "The cat would like its sun back.")
  wait(pause)
  tab.click("Peek")
  for _ in 0..4 {
    wait(200ms)
    tab.press("left")
  }

  // The slow reader meets a cloud, which keeps the cat waiting.
  expect becomes_true(10s, () => news(tab) == "The cat is getting up.")
  expect becomes_true(1s, () => news(tab) == "The cat is off to a better patch.")
  expect ticked(tab).has("Lure")
}
