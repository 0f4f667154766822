// What the mouse's cursor says that a press would do.
import test_tabs { BrowserTab, wait }
import ../helpers { canvas, news, open_level_room, point_at, press_at, ticked }

with test_tabs

fn cursor(tab: BrowserTab) -> Text? { tab.attribute(canvas, "style") }

test "the cursor shows what's under it" {
  set_time_limit(120s)
  tab = open_level_room(100)
  sights = [
    (285.0, 365.0, "grab"),        // The right tassel.
    (-214.0, 245.0, "ew-resize"),  // The wand.
    (0.0, 220.0, "pointer"),       // The slats.
    (0.0, -9.0, "grab"),           // The yellow pencil.
    (70.0, -190.0, "pointer"),     // The cat.
    (-350.0, -280.0, "default"),   // The floor.
  ]

  for (x, y, expected) in sights {
    point_at(tab, x, y)
    expect cursor(tab) == "cursor: {expected};"
  }
}

test "a tassel that's dragged onto the cat is still being grabbed, and strokes nothing" {
  tab = open_level_room(100)
  press_at(tab, 285.0, 365.0)
  point_at(tab, 70.0, -190.0)
  wait(100ms)
  expect cursor(tab) == "cursor: grabbing;" and not ticked(tab).has("Stroke")
  expect news(tab) != "The cat is purring."

  // The same place strokes the cat once the tassel has been let go.
  tab.pointer_up()
  tab.pointer_down()
  expect cursor(tab) == "cursor: pointer;" and news(tab) == "The cat is purring."
}
