// The sliders, the buttons and their keys, and the news of the cat.
import test_tabs { BrowserTab, css, wait }
import ./helpers {
  is_cat, is_shivering, is_slat, is_sunlit, open_level_room, open_room, peek_and_wedge, pencil_at,
  point_at, press_at, sill, wedged_news,
}

with test_tabs

fn readings(tab: BrowserTab) -> List<Text> { tab.texts(css(".slider small")) }
fn cat_news(tab: BrowserTab) -> List<Text> { tab.texts(css(".news p, .news small")) }

test "the sliders follow what's done to the blinds by hand" {
  tab = open_room()
  expect readings(tab) == ["15% up", "down", "25% shut", "10:00 am"]
  press_at(tab, 285.0, 365.0)
  point_at(tab, 285.0, 181.0)
  tab.pointer_up()
  press_at(tab, -214.0, 245.0)
  point_at(tab, -149.0, 245.0)
  tab.pointer_up()
  expect readings(tab)[..3] == ["15% up", "50% up", "75% shut"]
  expect tab.value("Right cord") == "50" and tab.value("Twist") == "75"
}

test "a slider hauls up its own end, and Let down drops both" {
  tab = open_room()
  tab.type("Left cord", "100")
  wait(1s)
  expect not is_slat(tab, -180.0, 247.0) and is_slat(tab, 180.0, 60.0)
  tab.type("Right cord", "100")
  wait(1s)
  expect not is_slat(tab, 180.0, 57.0)
  tab.click("Let down")
  wait(3s)
  expect is_slat(tab, -180.0, 247.0) and is_slat(tab, 180.0, 57.0)
  expect readings(tab)[..2] == ["down", "down"]
}

test "Strum runs down all the slats, and wakes the cat" {
  tab = open_room()
  expect cat_news(tab)[0] == "The cat is dozing."
  tab.double_click("Strum")
  wait(300ms)
  expect is_shivering(tab, 40.0, 380.0)
  wait(400ms)
  expect is_shivering(tab, 40.0, 114.0)
  expect cat_news(tab)[0] == "The cat is keeping an eye on you."
}

test "Peek holds a peephole open until it's pressed again" {
  tab = open_room()
  tab.click("Peek")
  wait(1s)
  expect tab.attribute("Peek", "aria-pressed") == "true" and not is_slat(tab, 0.0, 247.0)
  tab.click("Peek")
  wait(2s)
  expect tab.attribute("Peek", "aria-pressed") == "false" and is_slat(tab, 0.0, 247.0)
}

test "the cat's gauge shows the sun on its patch, which shutting the slats takes away" {
  tab = open_room()
  tab.type("Time", "52")
  tab.type("Left cord", "0")
  tab.type("Twist", "0")
  wait(1s)

  // Open slats let through 13.8 parts in 19.
  expect cat_news(tab) == ["The cat is dozing.", "73% sun on its patch"]
  tab.type("Twist", "100")
  wait(4s)
  expect cat_news(tab) == ["The cat would like its sun back.", "0% sun on its patch"]
  expect not is_sunlit(tab, -150.0, 398.0) and is_cat(tab, 56.0, 320.0)
}

test "the afternoon's light falls to the left, and at night the cat sleeps where it is" {
  tab = open_room()
  tab.type("Time", "64")
  wait(100ms)
  expect readings(tab)[3] == "4:00 pm"
  expect is_sunlit(tab, -300.0, 484.5) and not is_sunlit(tab, 300.0, 484.5)
  tab.type("Time", "0")
  wait(3s)
  expect cat_news(tab) == ["The cat is asleep for the night.", "0% sun on its patch"]
}

test "at night, slow presses of Left turn the clock back, and it goes on two seconds later" {
  set_time_limit(120s)
  tab = open_room()
  tab.type("Time", "84")
  tab.press_in("Time", "left")
  for _ in 0..3 {
    wait(1s)
    tab.press("left")
  }

  expect readings(tab)[3] == "8:00 pm"
  wait(1500ms)
  expect readings(tab)[3] == "8:00 pm"
  wait(2500ms)

  // The clock rounds down, and this is the very end of the hour.
  expect ["8:59 pm", "9:00 pm"].has(readings(tab)[3])
}

test "a move to the daytime ends the clock's pause" {
  tab = open_room()
  tab.type("Time", "84")
  tab.type("Time", "52")
  wait(1s)
  expect readings(tab)[3] == "1:02 pm"
}

test "the cat can be stroked from the keyboard" {
  tab = open_room()
  tab.press_in("Stroke", "enter")
  expect tab.is_visible("The cat is purring.")
}

test "the arrow keys move Peek's peephole, which starts in the middle each time" {
  set_time_limit(120s)
  tab = open_level_room(100)
  hint = "The arrow keys move the peephole."
  expect not tab.is_visible(hint)
  tab.press_in("Peek", "enter")
  expect tab.is_visible(hint)
  for key in ["left", "left", "left", "left", "right", "up", "up", "up", "down"] { tab.press(key) }
  wait(2s)
  expect not is_slat(tab, -135.0, 312.0) and is_slat(tab, 135.0, 323.0) and is_slat(tab, 0.0, 228.0)
  for _ in 0..2 { tab.press("enter") }
  wait(2s)
  expect is_slat(tab, -135.0, 312.0) and not is_slat(tab, 0.0, 228.0)
}

test "the arrow keys stop the peephole at each edge of the slats, so it comes straight back" {
  set_time_limit(120s)
  (out, x, y, back, presses) = each(
    ("up", 0.0, 396.0, "down", 4),
    ("down", 0.0, 60.0, "up", 4),
    ("left", -225.0, 228.0, "right", 5),
    ("right", 225.0, 228.0, "left", 5),
  )

  tab = open_level_room(100)
  tab.press_in("Peek", "enter")
  for _ in 0..10 { tab.press(out) }
  wait(1500ms)
  expect not is_slat(tab, x, y) and is_slat(tab, 0.0, 240.0)
  for _ in 0..presses { tab.press(back) }
  wait(1500ms)
  expect not is_slat(tab, 0.0, 210.0) and not is_slat(tab, 0.0, 246.0)
}

test "with Ctrl, Alt or Meta held, an arrow key leaves the peephole in the middle" {
  set_time_limit(120s)
  tab = open_level_room(100)
  tab.press_in("Peek", "enter")
  for key in ["ctrl+up", "alt+up", "meta+up"] {
    for _ in 0..3 { tab.press(key) }
  }

  wait(1500ms)
  expect not is_slat(tab, 0.0, 210.0) and not is_slat(tab, 0.0, 246.0)
  for _ in 0..3 { tab.press("up") }
  wait(1500ms)
  expect is_slat(tab, 0.0, 210.0) and is_slat(tab, 0.0, 246.0)
}

test "the hint about the arrow keys shows for a keyboard, and not for a mouse" {
  tab = open_level_room(100)
  is_by_keyboard = each(true, false)
  if is_by_keyboard { tab.press_in("Peek", "enter") } else { tab.click("Peek") }
  expect tab.attribute("Peek", "aria-pressed") == "true"
  expect tab.is_visible("The arrow keys move the peephole.") == is_by_keyboard
}

test "Wedge puts in three pencils, a crooked haul pops one, and Unwedge knocks out the rest" {
  set_time_limit(120s)
  tab = open_level_room(100)
  expect sill(tab) == ["red", "yellow", "blue"] and wedged_news(tab) == "0 pencils wedged"
  tab.click("Wedge")
  expect wedged_news(tab) == "1 pencil wedged"
  peek_and_wedge(tab, "left", 3)
  peek_and_wedge(tab, "right", 3)
  expect tab.attribute("Peek", "aria-pressed") == "false"
  tab.click("Wedge")
  wait(500ms)
  expect [0.0, -135.0, 135.0].map(x => pencil_at(tab, x, 218.5)) == ["red", "yellow", "blue"]
  expect sill(tab) == ["", "", ""] and wedged_news(tab) == "3 pencils wedged"

  tab.type("Right cord", "100")
  wait(1500ms)
  expect sill(tab) == ["", "", "blue"] and wedged_news(tab) == "2 pencils wedged"
  tab.click("Let down")
  wait(1s)
  expect sill(tab) == ["", "", "blue"] and wedged_news(tab) == "2 pencils wedged"
  tab.click("Unwedge")
  wait(1s)
  expect sill(tab) == ["red", "yellow", "blue"] and wedged_news(tab) == "0 pencils wedged"
}

test "neither Twist nor Time knocks out a wedged pencil" {
  set_time_limit(120s)
  tab = open_level_room(100)
  tab.click("Wedge")
  for (slider, value) in [("Twist", "0"), ("Twist", "100"), ("Twist", "0"), ("Time", "0")] {
    tab.type(slider, value)
    wait(1s)
    expect wedged_news(tab) == "1 pencil wedged"
  }
}
