import test_tabs { BrowserTab, wait }
import ../helpers { color, haul, is_cat, is_sunlit, middle_of, news, open_level_room, prints, tap }
import ../room/geometry { Point }

with test_tabs

// How much the brightness varies along a line through the print's heel.
fn contrast_at(tab: BrowserTab, at: Point) -> Int {
  greens = List.filled_by(20, step => color(tab, at.x + F64(step), at.y - 3.0).g)
  (greens.max() else 0) - (greens.min() else 0)
}

test "a pat leaves a print that shows in shade and in sun, until the cat answers it" {
  set_time_limit(120s)
  tab = open_level_room(100)
  at = middle_of(1, 3)
  expect prints(tab).is_empty() and news(tab) != "The cat is keeping an eye on you."
  tap(tab, at + point(-15.0, 8.0))
  expect prints(tab) == [(1, 3)] and contrast_at(tab, at) > 150
  expect news(tab) == "The cat is keeping an eye on you."

  haul(tab)
  wait(2400ms)
  expect news(tab) == "The cat has spotted more sun."
  expect is_sunlit(tab, -200.0, 140.0) and contrast_at(tab, at) > 150
  wait(800ms)
  expect prints(tab) == [(1, 3)] and news(tab) == "The cat is getting up."
  wait(100ms)
  expect prints(tab).is_empty()

  // It has 284 to go, at 135 a second.
  for _ in 0..20 {
    expect news(tab) == "The cat is coming over."
    wait(100ms)
  }

  wait(1s)
  expect news(tab) == "The cat is keeping an eye on you." and is_cat(tab, -153.6, 140.0)
}

test "a print on the cat's own patch shows through it" {
  set_time_limit(120s)
  tab = open_level_room(100)
  toe = middle_of(3, 7) + point(8.0, 14.0)
  fur = color(tab, toe.x, toe.y)
  tap(tab, middle_of(3, 7) - point(0.0, 17.0))
  wait(100ms)
  expect color(tab, toe.x, toe.y).r > fur.r + 50
}
