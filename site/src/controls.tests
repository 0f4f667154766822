import test_tabs { BoundingBox, BrowserTab, TestColor, css, wait }
import ./rules/patches { patch_count }
import ./room/day { Spot }
import ./room/geometry { Point }
import ./room/sunshine { spot_of }
import ./picture/camera { Camera }
import ./helpers {
  is_fur, camera_of, floor_pixel, wall_pixel, color, is_cat, is_shivering, is_slat, is_sunlit,
  open_level_room, open_room, point_at, press_at,
}

with test_tabs

fn readings(tab: BrowserTab) -> List<Text> { tab.texts(css(".slider small")) }
fn cat_news(tab: BrowserTab) -> List<Text> { tab.texts(css(".news p, .news small")) }

test "the sliders follow what's done to the blinds by hand" {
  tab = open_room()
  expect readings(tab) == ["15% up", "down", "25% shut", "10:00 am"]
  press_at(tab, 285.0, 365.0)
  point_at(tab, 285.0, 181.0)
  tab.pointer_up()
  press_at(tab, -214.0, 245.0)
  point_at(tab, -149.0, 245.0)
  tab.pointer_up()
  expect readings(tab)[..3] == ["15% up", "50% up", "75% shut"]
  expect tab.value("Right cord") == "50" and tab.value("Twist") == "75"
}

test "a slider hauls up its own end, and Let down drops both" {
  tab = open_room()
  tab.type("Left cord", "100")
  wait(1s)
  expect not is_slat(tab, -180.0, 247.0) and is_slat(tab, 180.0, 60.0)
  tab.type("Right cord", "100")
  wait(1s)
  expect not is_slat(tab, 180.0, 57.0)
  tab.click("Let down")
  wait(3s)
  expect is_slat(tab, -180.0, 247.0) and is_slat(tab, 180.0, 57.0)
  expect readings(tab)[..2] == ["down", "down"]
}

test "Strum runs down all the slats, and wakes the cat" {
  tab = open_room()
  expect cat_news(tab)[0] == "The cat is dozing."
  tab.double_click("Strum")
  wait(300ms)
  expect is_shivering(tab, 40.0, 380.0)
  wait(400ms)
  expect is_shivering(tab, 40.0, 114.0)
  expect cat_news(tab)[0] == "The cat is keeping an eye on you."
}

test "Peek holds a peephole open until it's pressed again" {
  tab = open_room()
  tab.click("Peek")
  wait(1s)
  expect tab.attribute("Peek", "aria-pressed") == "true" and not is_slat(tab, 0.0, 247.0)
  tab.click("Peek")
  wait(2s)
  expect tab.attribute("Peek", "aria-pressed") == "false" and is_slat(tab, 0.0, 247.0)
}

test "the cat's gauge shows the sun on its patch, which shutting the slats takes away" {
  tab = open_room()
  tab.type("Time", "52")
  tab.type("Left cord", "0")
  tab.type("Twist", "0")
  wait(1s)

  // Open slats let through 13.8 parts in 19.
  expect cat_news(tab) == ["The cat is dozing.", "73% sun on its patch"]
  tab.type("Twist", "100")
  wait(4s)
  expect cat_news(tab) == ["The cat would like its sun back.", "0% sun on its patch"]
  expect not is_sunlit(tab, -150.0, 398.0) and is_cat(tab, 56.0, 320.0)
}

test "the afternoon's light falls to the left, and at night the cat sleeps where it is" {
  tab = open_room()
  tab.type("Time", "64")
  wait(100ms)
  expect readings(tab)[3] == "4:00 pm"
  expect is_sunlit(tab, -300.0, 484.5) and not is_sunlit(tab, 300.0, 484.5)
  tab.type("Time", "0")
  wait(3s)
  expect cat_news(tab) == ["The cat is asleep for the night.", "0% sun on its patch"]
}

test "at night, slow presses of Left turn the clock back, and it goes on two seconds later" {
  set_time_limit(120s)
  tab = open_room()
  tab.type("Time", "84")
  tab.press_in("Time", "left")
  for _ in 0..3 {
    wait(1s)
    tab.press("left")
  }

  expect readings(tab)[3] == "8:00 pm"
  wait(1500ms)
  expect readings(tab)[3] == "8:00 pm"
  wait(2500ms)

  // The clock rounds down, and this is the very end of the hour.
  expect ["8:59 pm", "9:00 pm"].has(readings(tab)[3])
}

test "a move to the daytime ends the clock's pause" {
  tab = open_room()
  tab.type("Time", "84")
  tab.type("Time", "52")
  wait(1s)
  expect readings(tab)[3] == "1:02 pm"
}

test "on a phone, the room and all of its controls fit without scrolling" {
  tab = open_room()
  (width, height) = each((375, 667), (844, 390))
  tab.resize(width, height)
  wait(200ms)
  expect not tab.overflows_horizontally(css("html"))
  (stage, button) = (tab.bounding_box(css("canvas")), tab.bounding_box("Sound"))
  expect stage.height >= 340.0 and not stage.overlaps(tab.bounding_box(css(".controls")))
  expect button.y + button.height <= F64(height)
}

test "on half of a phone's screen, the room keeps the whole width" {
  tab = open_room()
  tab.resize(360, 350)
  wait(200ms)
  expect tab.bounding_box(css("canvas")).width >= 340.0
}

// The part of the window from one pixel of the canvas to another, which is below it and to its
// right.
fn box_between(stage: BoundingBox, from: Point, to: Point) -> BoundingBox {
  size = to - from
  BoundingBox { x: stage.x + from.x, y: stage.y + from.y, width: size.x, height: size.y }
}

test "in a window of any shape, the blinds are big enough to play with, and no control covers them" {
  set_time_limit(120s)
  tab = open_room()
  height = each(280, 350, 480, 600, 758, 882, 926)
  for width in [300, 320, 400, 480, 540, 560, 700, 900, 1099, 1100, 1280, 1344, 1600] {
    tab.resize(width, height)
    stage = tab.bounding_box(css("canvas"))
    camera = camera_of(stage)
    expect 540.0 * camera.zoom() >= 160.0 and not tab.overflows_horizontally(css("html"))

    // This takes in the window and both tassels.
    (from, to) = (wall_pixel(camera, point(-300.0, 450.0)), wall_pixel(camera, point(300.0, -30.0)))
    blinds = box_between(stage, from, to)
    expect not blinds.overlaps(tab.bounding_box(css(".controls")))
  }
}

test "at 1500 by 890 the controls are well clear of the telephone, with Peek's hint or without" {
  tab = open_room()
  is_hinting = each(false, true)
  if is_hinting { tab.press_in("Peek", "enter") }
  expect tab.is_visible("The arrow keys move the peephole.") == is_hinting

  // The telephone's top is the red prong that's 92 above the wall's origin.
  (prong, wall) = (color(tab, 498.0, 88.0), color(tab, 498.0, 96.0))
  expect prong.r > prong.g and wall.r < wall.g
  for part in if is_hinting { [".controls", "#peek-hint"] } else { [".controls", ".buttons"] } {
    box = tab.bounding_box(css(part))
    expect box.y + box.height < 520.0 - 96.0 - 20.0
  }
}

// The boxes of all that the controls show.
fn covers(tab: BrowserTab) -> List<BoundingBox> { tab.bounding_boxes(css(".controls, #peek-hint")) }

// The squares whose corners have a color that `is_wanted` picks. This looks at the canvas's right
// side, between two shares of the way down it.
fn pixels_of(
  tab: BrowserTab,
  from: F64,
  to: F64,
  is_wanted: fn(TestColor) -> Bool,
) -> List<BoundingBox> {
  stage = tab.bounding_box(css("canvas"))
  var found = List<BoundingBox>()
  for x in (stage.width * 0.7).to_int_clamped()..stage.width.to_int_clamped() by 10 {
    for y in (stage.height * from).to_int_clamped()..(stage.height * to).to_int_clamped() by 10 {
      if is_wanted(tab.color_at(css("canvas"), F64(x), F64(y))) {
        found.push(BoundingBox {
          x: stage.x + F64(x),
          y: stage.y + F64(y),
          width: 10.0,
          height: 10.0,
        })
      }
    }
  }

  found
}

test "on a laptop, the cat lies down clear of the controls on the morning's farthest patch" {
  set_time_limit(120s)
  tab = open_level_room(100)
  (width, height) = each((1100, 520), (1280, 585))
  tab.resize(width, height)
  tab.type("Time", "32")
  tab.press_in("Peek", "enter")
  for _ in 0..5 { tab.press("right") }
  wait(9s)

  // This looks only in front of the floor, since the wall could pass for fur.
  fur = pixels_of(tab, 0.72, 1.0, is_fur)
  expect fur.size > 20 and covers(tab).size == 2
  expect not covers(tab).any(cover => fur.any(pixel => pixel.overlaps(cover)))
}

test "on a laptop, the controls are clear of the telephone, and all in the window" {
  set_time_limit(120s)
  tab = open_room()
  tab.press_in("Peek", "enter")
  (width, height) = each((1100, 520), (1280, 585), (1280, 720), (1366, 650))
  tab.resize(width, height)
  wait(100ms)
  red = pixels_of(tab, 0.45, 0.55, found => found.r > 90 and found.r > 2 * found.g)
  expect red.size > 4 and not covers(tab).any(cover => red.any(pixel => pixel.overlaps(cover)))

  controls = tab.bounding_boxes(css("button, input"))
  expect controls.size == 11 and controls.all(box => box.y + box.height <= F64(height))
  tab.click("Wedge")
  expect tab.is_visible("1 pencil wedged")
}

// The part of the window that shows a thing on the floor, whose corners are this far from its foot.
fn box_at(stage: BoundingBox, camera: Camera, spot: Spot, from: Point, to: Point) -> BoundingBox {
  box_between(stage, floor_pixel(camera, spot, offset: from), floor_pixel(camera, spot, offset: to))
}

// What runs off the canvas and under the controls is hidden by them too.
test "in any window from 1100 wide, nothing covers the telephone or the cat, wherever it goes" {
  set_time_limit(120s)
  tab = open_room()
  is_hinting = each(false, true)
  if is_hinting { tab.press_in("Peek", "enter") }
  for width in [1100, 1279, 1280, 1366, 1536, 2560] {
    for height in [280, 520, 650, 758, 767, 768, 882, 1100, 1440] {
      tab.resize(width, height)
      (stage, parts) = (tab.bounding_box(css("canvas")), covers(tab))
      expect parts.size == if is_hinting { 2 } else { 1 }
      for patch in 0..patch_count {
        spot = spot_of(patch)
        camera = camera_of(stage, cat_x: spot.x)
        table = Spot { x: 490.0, depth: 70.0 }
        telephone = box_at(stage, camera, table, point(-42.0, 207.0), point(42.0, 150.0))

        // No pose reaches further than this, facing either way.
        cat = box_at(stage, camera, spot, point(-135.0, 140.0), point(135.0, -10.0))
        expect not parts.any(part => part.overlaps(telephone) or part.overlaps(cat))
        if width > height {
          expect telephone.x + telephone.width <= stage.x + stage.width
        }
      }
    }
  }
}

test "the sound can be turned off, and stays off after a reload" {
  tab = open_room()
  expect tab.attribute("Sound", "aria-checked") == "true"
  tab.click("Sound")
  tab.reload()
  expect tab.attribute("Sound", "aria-checked") == "false"
  tab.click("Sound")
  expect tab.attribute("Sound", "aria-checked") == "true"
}

// A page test can't hear, so the tested claim in sound.stet judges this. test/speakers.py listens.
test "turning the sound off cuts a purr short, in this tab or from another" {
  tab = open_room()
  switching = if each(true, false) { tab } else { open_room() }
  tab.click("Stroke")
  wait(200ms)
  switching.click("Sound")
  wait(200ms)
  expect tab.attribute("Sound", "aria-checked") == "false" and tab.is_visible("The cat is purring.")
}

test "the cat can be stroked from the keyboard" {
  tab = open_room()
  tab.press_in("Stroke", "enter")
  expect tab.is_visible("The cat is purring.")
}

test "the arrow keys move Peek's peephole, which starts in the middle each time" {
  set_time_limit(120s)
  tab = open_level_room(100)
  hint = "The arrow keys move the peephole."
  expect not tab.is_visible(hint)
  tab.press_in("Peek", "enter")
  expect tab.is_visible(hint)
  for key in ["left", "left", "left", "left", "right", "up", "up", "up", "down"] { tab.press(key) }
  wait(2s)
  expect not is_slat(tab, -135.0, 312.0) and is_slat(tab, 135.0, 323.0) and is_slat(tab, 0.0, 228.0)
  for _ in 0..2 { tab.press("enter") }
  wait(2s)
  expect is_slat(tab, -135.0, 312.0) and not is_slat(tab, 0.0, 228.0)
}

test "the arrow keys stop the peephole at each edge of the slats, so it comes straight back" {
  set_time_limit(120s)
  (out, x, y, back, presses) = each(
    ("up", 0.0, 396.0, "down", 4),
    ("down", 0.0, 60.0, "up", 4),
    ("left", -225.0, 228.0, "right", 5),
    ("right", 225.0, 228.0, "left", 5),
  )

  tab = open_level_room(100)
  tab.press_in("Peek", "enter")
  for _ in 0..10 { tab.press(out) }
  wait(1500ms)
  expect not is_slat(tab, x, y) and is_slat(tab, 0.0, 240.0)
  for _ in 0..presses { tab.press(back) }
  wait(1500ms)
  expect not is_slat(tab, 0.0, 210.0) and not is_slat(tab, 0.0, 246.0)
}
