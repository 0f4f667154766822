import test_tabs { BrowserTab, becomes_true, css, wait }
import ./helpers { haul, is_cat, news, open_level_room, open_room, point_at, press_at, ticked }

with test_tabs

test "waiting or tapping ticks nothing off, and a phone shows just the next thing" {
  tab = open_room()
  for _ in 0..6 {
    press_at(tab, 0.0, 300.0)
    tab.pointer_up()
    wait(200ms)
  }

  expect ticked(tab).is_empty() and tab.texts(css(".tries li")).size == 8
  tab.resize(390, 760)
  expect tab.texts(css(".tries li")) == ["Run a finger down the slats"]
  tab.click("Strum")
  wait(500ms)
  expect tab.texts(css(".tries li")) == ["Press and hold to bend a peephole"]
}

test "doing what the list says ticks off each thing in turn" {
  set_time_limit(120s)
  tab = open_room()
  press_at(tab, 0.0, 400.0)
  point_at(tab, 0.0, 200.0)
  wait(200ms)
  expect ticked(tab) == ["Run"]
  wait(600ms)
  tab.pointer_up()
  expect ticked(tab) == ["Run", "Press"]

  press_at(tab, 0.0, -9.0)
  point_at(tab, 0.0, 300.0)
  tab.pointer_up()
  wait(100ms)
  expect ticked(tab) == ["Run", "Press", "Prop"]
  tab.click("Unwedge")

  press_at(tab, 285.0, 365.0)
  point_at(tab, 285.0, 100.0)
  tab.pointer_up()
  wait(200ms)
  expect ticked(tab) == ["Run", "Press", "Prop", "Pull"]
  press_at(tab, -214.0, 245.0)
  tab.pointer_up()
  wait(8s)
  expect ticked(tab) == ["Run", "Press", "Prop", "Pull", "Tap", "Give"]

  tab.type("Time", "52")
  tab.click("Let down")
  press_at(tab, 0.0, 237.0)
  wait(8s)
  tab.pointer_up()
  expect ticked(tab) == ["Run", "Press", "Prop", "Pull", "Tap", "Give", "Lure"]
  expect not tab.is_visible("“Sorry, what was that last bit?”")

  // The peephole's light landed straight ahead, 320 from the wall.
  press_at(tab, 0.0, -190.0)
  wait(200ms)
  expect tab.is_visible("“Sorry, what was that last bit?”")
}

test "the cords are crooked from 30% apart, and the slats are shut from 90%" {
  (slider, least, thing) = each(("Left cord", 30, "Pull"), ("Twist", 90, "Tap"))
  tab = if slider == "Twist" { open_room() } else { open_level_room(100) }
  for percent in [least - 1, least] {
    tab.type(slider, "{percent}")
    wait(500ms)
    expect ticked(tab).has(thing) == (percent == least)
  }
}

test "tapping or hauling isn't a strum, even while Peek is on" {
  set_time_limit(120s)
  tab = open_room()
  tab.click("Peek")
  for _ in 0..6 {
    press_at(tab, 100.0, 380.0)
    tab.pointer_up()
    wait(200ms)
  }

  expect ticked(tab) == ["Press"]
  haul(tab, percent: 80)
  wait(1s)
  expect not ticked(tab).has("Run")
}

test "blinds that are right up have no room for a peephole" {
  tab = open_room()
  haul(tab, percent: 100)
  wait(1s)
  tab.click("Peek")
  wait(1s)
  expect not ticked(tab).has("Press")
}

test "a cat that's off to the light under the rail hasn't been lured to a peephole" {
  set_time_limit(120s)
  tab = open_room()
  tab.type("Twist", "100")
  press_at(tab, 240.0, 400.0)
  wait(4500ms)
  expect tab.is_visible("The cat is off to a better patch.")
  expect ticked(tab) == ["Press", "Tap"]
}

// This ends by asking for the whole list, so a thing that's added to it needs its keys too.
test "everything on the list can be done with the keyboard alone" {
  set_time_limit(120s)
  tab = open_room()
  (width, height) = each((1500, 890), (320, 568))
  tab.resize(width, height)
  for button in ["Wedge", "Strum", "Peek"] { tab.press_in(button, "enter") }
  wait(100ms)
  for slider in ["Left cord", "Right cord", "Twist"] {
    tab.press_in(slider, "end")
    wait(800ms)
  }

  expect becomes_true(8s, () => tab.is_visible("The cat has melted."))
  tab.press_in("Stroke", "enter")
  tab.press_in("Let down", "enter")
  for _ in 0..3 { tab.press_in("Peek", "left") }
  expect becomes_true(8s, () => tab.is_visible("“Sorry, what was that last bit?”"))
}

// Peek's light falls well to the left of the cat, which has just begun to stretch.
fn open_room_as_cat_gets_up() -> BrowserTab {
  tab = open_level_room(100)
  tab.press_in("Peek", "enter")
  for _ in 0..3 { tab.press("left") }
  expect becomes_true(4s, () => tab.is_visible("The cat is getting up."))
  tab
}

test "if the peephole shuts while the cat stretches, it lies down again and hasn't been lured" {
  set_time_limit(120s)
  tab = open_room_as_cat_gets_up()
  wait(each(0ms, 500ms))
  tab.click("Peek")
  for _ in 0..50 {
    wait(100ms)
    expect not tab.is_visible("The cat is off to a better patch.")
  }

  expect tab.is_visible("The cat would like its sun back.") and is_cat(tab, 66.0, 320.0)
  expect not ticked(tab).has("Lure")
}

fn gauge(tab: BrowserTab) -> Int {
  tab.texts(css(".news small"))[0].cut('%').0.to_int() else panic("the gauge has no number")
}

test "if the peephole outlasts the stretch, the cat is lured, and walks the whole way" {
  set_time_limit(120s)
  tab = open_room_as_cat_gets_up()
  for _ in 0..9 {
    expect tab.is_visible("The cat is getting up.") and gauge(tab) < 10
    wait(100ms)
  }

  expect tab.is_visible("The cat is off to a better patch.") and ticked(tab).has("Lure")
  is_left_open = each(true, false)
  if not is_left_open { tab.click("Peek") }
  wait(2s)
  expect is_cat(tab, -131.0, 320.0) and not is_cat(tab, -30.0, 320.0)
  expect if is_left_open { gauge(tab) > 30 } else { gauge(tab) == 0 }
}

test "a pencil that takes Peek's place lures the cat, and isn't a press and hold" {
  set_time_limit(120s)
  tab = open_level_room(100)
  tab.press_in("Peek", "enter")
  for _ in 0..3 { tab.press("left") }
  tab.press_in("Wedge", "enter")
  expect becomes_true(4s, () => tab.is_visible("The cat is off to a better patch."))
  wait(2s)
  expect is_cat(tab, -131.0, 320.0) and gauge(tab) > 30 and ticked(tab) == ["Prop", "Tap", "Lure"]
}

test "Peek or Wedge alone lures the cat" {
  set_time_limit(120s)
  tab = open_level_room(100)
  tab.click(each("Peek", "Wedge"))
  expect becomes_true(4s, () => news(tab) == "The cat is getting up.")
    and not ticked(tab).has("Lure")
  expect becomes_true(1s, () => news(tab) == "The cat is off to a better patch.")
  expect ticked(tab).has("Lure")
}

test "a walk to a peephole is a lure with the slats 80% shut, but at 70% the room isn't dark" {
  set_time_limit(120s)
  (twist, button, is_lured) = each((70, "Wedge", false), (70, "Peek", false), (80, "Wedge", true))
  tab = open_level_room(100)
  tab.type("Twist", "{twist}")
  wait(1s)
  tab.click(button)
  expect becomes_true(5s, () => news(tab) == "The cat is off to a better patch.")
  wait(1s)

  // The peephole's light lands straight ahead, 320 from the wall.
  expect is_cat(tab, 0.0, 320.0) and ticked(tab).has("Lure") == is_lured
}

test "letting the blinds down during a walk isn't a lure, but the next walk to the pencil's light is" {
  set_time_limit(120s)
  tab = open_level_room(100)
  tab.type("Time", "0")
  press_at(tab, 170.0, -9.0)
  point_at(tab, 180.0, 405.0)
  tab.pointer_up()
  tab.type("Time", "52")
  haul(tab)
  expect becomes_true(4s, () => news(tab) == "The cat is off to a better patch.")
  tab.click("Let down")
  expect becomes_true(2s, () => news(tab) != "The cat is off to a better patch.")
  expect becomes_true(4s, () => news(tab) == "The cat is getting up.")
  expect is_cat(tab, 51.2, 140.0) and not ticked(tab).has("Lure")

  expect becomes_true(1s, () => news(tab) == "The cat is off to a better patch.")
  expect ticked(tab).has("Lure")
  wait(4s)
  expect is_cat(tab, 160.0, 500.0)
}
