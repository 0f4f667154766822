// Where the style sheet puts the room and its controls, in windows of each size.
import test_tabs { BoundingBox, BrowserTab, TestColor, css, wait }
import ./helpers {
  camera_of, canvas, color, floor_pixel, is_fur, open_level_room, open_room, wall_pixel,
}
import ./picture/camera { Camera }
import ./room/floor { Spot, spot_of }
import ./room/geometry { Point, point }
import ./rules/patches { patch_count }

with test_tabs

test "on a phone, the room and all of its controls fit without scrolling" {
  tab = open_room()
  (width, height) = each((375, 667), (844, 390))
  tab.resize(width, height)
  wait(200ms)
  expect not tab.overflows_horizontally(css("html"))
  (stage, button) = (tab.bounding_box(canvas), tab.bounding_box("Sound"))
  expect stage.height >= 340.0 and not stage.overlaps(tab.bounding_box(css(".controls")))
  expect button.y + button.height <= F64(height)
}

test "on half of a phone's screen, the room keeps the whole width" {
  tab = open_room()
  tab.resize(360, 350)
  wait(200ms)
  expect tab.bounding_box(canvas).width >= 340.0
}

test "the pencils' controls fit the smallest phone without scrolling" {
  tab = open_room(has_touch_screen: each(false, true))
  (width, height) = each((320, 568), (375, 667), (844, 390))
  tab.resize(width, height)
  row = tab.bounding_box(css(".pencils"))
  expect row.y + row.height <= F64(height) and row.x + row.width <= F64(width)
}

// The part of the window from one pixel of the canvas to another, which is below it and to its
// right.
fn box_between(stage: BoundingBox, from: Point, to: Point) -> BoundingBox {
  size = to - from
  BoundingBox { x: stage.x + from.x, y: stage.y + from.y, width: size.x, height: size.y }
}

test "in a window of any shape, the blinds are big enough to play with, and no control covers them" {
  set_time_limit(120s)
  tab = open_room()
  height = each(280, 350, 480, 600, 758, 882, 926)
  for width in [300, 320, 400, 480, 540, 560, 700, 900, 1099, 1100, 1280, 1344, 1600] {
    tab.resize(width, height)
    stage = tab.bounding_box(canvas)
    camera = camera_of(stage)
    expect 540.0 * camera.zoom() >= 160.0 and not tab.overflows_horizontally(css("html"))

    // This takes in the window and both tassels.
    (from, to) = (wall_pixel(camera, point(-300.0, 450.0)), wall_pixel(camera, point(300.0, -30.0)))
    blinds = box_between(stage, from, to)
    expect not blinds.overlaps(tab.bounding_box(css(".controls")))
  }
}

test "at 1500 by 890 the controls are well clear of the telephone, with Peek's hint or without" {
  tab = open_room()
  is_hinting = each(false, true)
  if is_hinting { tab.press_in("Peek", "enter") }
  expect tab.is_visible("The arrow keys move the peephole.") == is_hinting

  // The telephone's top is the red prong that's 92 above the wall's origin.
  (prong, wall) = (color(tab, 498.0, 88.0), color(tab, 498.0, 96.0))
  expect prong.r > prong.g and wall.r < wall.g
  for part in if is_hinting { [".controls", "#peek-hint"] } else { [".controls", ".buttons"] } {
    box = tab.bounding_box(css(part))
    expect box.y + box.height < 520.0 - 96.0 - 20.0
  }
}

// The boxes of all that the controls show.
fn covers(tab: BrowserTab) -> List<BoundingBox> { tab.bounding_boxes(css(".controls, #peek-hint")) }

// The squares whose corners have a color that `is_wanted` picks. This looks at the canvas's right
// side, between two shares of the way down it.
fn pixels_of(
  tab: BrowserTab,
  from: F64,
  to: F64,
  is_wanted: fn(TestColor) -> Bool,
) -> List<BoundingBox> {
  stage = tab.bounding_box(canvas)
  var found = List<BoundingBox>()
  for x in (stage.width * 0.7).to_int_clamped()..stage.width.to_int_clamped() by 10 {
    for y in (stage.height * from).to_int_clamped()..(stage.height * to).to_int_clamped() by 10 {
      if is_wanted(tab.color_at(canvas, F64(x), F64(y))) {
        found.push(BoundingBox {
          x: stage.x + F64(x),
          y: stage.y + F64(y),
          width: 10.0,
          height: 10.0,
        })
      }
    }
  }

  found
}

test "on a laptop, the cat lies down clear of the controls on the morning's farthest patch" {
  set_time_limit(120s)
  tab = open_level_room(100)
  (width, height) = each((1100, 520), (1280, 585))
  tab.resize(width, height)
  tab.type("Time", "32")
  tab.press_in("Peek", "enter")
  for _ in 0..5 { tab.press("right") }
  wait(9s)

  // This looks only in front of the floor, since the wall could pass for fur.
  fur = pixels_of(tab, 0.72, 1.0, is_fur)
  expect fur.size > 20 and covers(tab).size == 2
  expect not covers(tab).any(cover => fur.any(pixel => pixel.overlaps(cover)))
}

test "on a laptop, the controls are clear of the telephone, and all in the window" {
  set_time_limit(120s)
  tab = open_room()
  tab.press_in("Peek", "enter")
  (width, height) = each((1100, 520), (1280, 585), (1280, 720), (1366, 650))
  tab.resize(width, height)
  wait(100ms)
  red = pixels_of(tab, 0.45, 0.55, found => found.r > 90 and found.r > 2 * found.g)
  expect red.size > 4 and not covers(tab).any(cover => red.any(pixel => pixel.overlaps(cover)))

  controls = tab.bounding_boxes(css("button, input"))
  expect controls.size == 11 and controls.all(box => box.y + box.height <= F64(height))
  tab.click("Wedge")
  expect tab.is_visible("1 pencil wedged")
}

// The part of the window that shows a thing on the floor, whose corners are this far from its foot.
fn box_at(stage: BoundingBox, camera: Camera, spot: Spot, from: Point, to: Point) -> BoundingBox {
  box_between(stage, floor_pixel(camera, spot, offset: from), floor_pixel(camera, spot, offset: to))
}

// What runs off the canvas and under the controls is hidden by them too.
test "in any window from 1100 wide, nothing covers the telephone or the cat, wherever it goes" {
  set_time_limit(120s)
  tab = open_room()
  is_hinting = each(false, true)
  if is_hinting { tab.press_in("Peek", "enter") }
  for width in [1100, 1279, 1280, 1366, 1536, 2560] {
    for height in [280, 520, 650, 758, 767, 768, 882, 1100, 1440] {
      tab.resize(width, height)
      (stage, parts) = (tab.bounding_box(canvas), covers(tab))
      expect parts.size == if is_hinting { 2 } else { 1 }
      for patch in 0..patch_count {
        spot = spot_of(patch)
        camera = camera_of(stage, cat_x: spot.x)
        table = Spot { x: 490.0, depth: 70.0 }
        telephone = box_at(stage, camera, table, point(-42.0, 207.0), point(42.0, 150.0))

        // No pose reaches further than this, facing either way.
        cat = box_at(stage, camera, spot, point(-135.0, 140.0), point(135.0, -10.0))
        expect not parts.any(part => part.overlaps(telephone) or part.overlaps(cat))
        if width > height {
          expect telephone.x + telephone.width <= stage.x + stage.width
        }
      }
    }
  }
}

test "the controls hang on the wall from 1280 by 768, if the window is 1.45 times as wide as tall" {
  tab = open_room()
  sizes = [
    (1280, 768, true), (1280, 882, true), (1279, 768, false), (1280, 767, false),
    (1280, 883, false),
  ]
  for (width, height, is_on_wall) in sizes {
    tab.resize(width, height)
    (stage, controls) = (tab.bounding_box(canvas), tab.bounding_box(css(".controls")))
    if is_on_wall {
      expect stage == BoundingBox { x: 0.0, y: 0.0, width: F64(width), height: F64(height) }
      expect controls.overlaps(stage)
    } else {
      expect controls.x >= stage.x + stage.width
    }
  }
}

test "in a squarish window the room is 4 by 3, with equal bands above and below" {
  tab = open_room()
  tab.resize(1180, 820)
  expect tab.bounding_box(canvas) == BoundingBox { x: 0.0, y: 81.5, width: 876.0, height: 657.0 }
}
