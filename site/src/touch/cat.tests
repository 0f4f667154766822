// Presses on and around the cat. A pixel is counted from the window's top left, and rows and places
// from 1.
import math { tau }
import test_tabs { BoundingBox, BrowserTab, TestColor, becomes_true, wait }
import ../helpers {
  camera_of, canvas, floor_pixel, haul, is_cat, is_fur_at_dusk, is_pad, level_blinds, news,
  open_level_room, open_room, paint_of, point_at, press_at, prints, ticked, wedged_news,
}
import ../room/cat { Mood }
import ../room/floor { Spot, spot_of }
import ../room/geometry { Point, point }
import ../room/room_helpers { patch_at }

with test_tabs

table Screen | width: Int | height: Int {
  desktop    | 1500       | 890
  phone      | 320        | 568
}

// A tab, and where its canvas is. The phone is touched, and the desktop is clicked.
data Visit { tab: BrowserTab, screen: Screen, stage: BoundingBox }

fn Visit.corner(self) -> Point { point(@stage.x, @stage.y) }

// Both cords are down and the slats are shut, at one o'clock. The cat is on row 3, place 7.
fn visit_dark_room(screen: Screen) -> Visit {
  tab = open_room(has_touch_screen: screen == :phone)
  tab.resize(screen.width, screen.height)
  level_blinds(tab, 100)
  Visit { tab, screen, stage: tab.bounding_box(canvas) }
}

// Presses the first pixel, goes through the others, and lets go.
fn Visit.trace(self, pixels: [Point]) {
  for index, pixel in pixels {
    at = pixel - @corner()
    match (@screen, index) {
      (:phone, 0) => @tab.finger_down(canvas, at.x, at.y)
      (:phone, _) => @tab.finger_move(canvas, at.x, at.y)
      else => {
        @tab.point_at(canvas, at.x, at.y)
        if index == 0 { @tab.pointer_down() }
      }
    }
  }

  if @screen == :phone { @tab.finger_up() } else { @tab.pointer_up() }
}

fn Visit.tap(self, pixel: Point) { @trace([pixel]) }

fn Visit.color(self, pixel: Point) -> TestColor {
  @tab.color_at(canvas, pixel.x - @stage.x, pixel.y - @stage.y)
}

// Whether the next frame has a paw print here.
fn Visit.shows_print(self, pixel: Point) -> Bool {
  wait(100ms)
  is_pad(@color(pixel))
}

fn Visit.is_purring(self) -> Bool { news(@tab) == "The cat is purring." }

// A phone shows just the next thing to try, so this widens the window.
fn Visit.has_ticked_stroke(self) -> Bool {
  @tab.resize(1500, 890)
  ticked(@tab).has("Stroke")
}

// The pixel that's `offset` from a spot on the floor, once the view has caught up with the cat.
fn Visit.pixel_at(self, spot: Spot, cat: Spot, offset: Point = Point {}) -> Point {
  @corner() + floor_pixel(camera_of(@stage, cat_x: cat.x), spot, offset: offset)
}

fn spot_at(row: Int, place: Int) -> Spot { spot_of(patch_at(row, place)) }

test "the cat purrs when it's stroked, but not when the floor is" {
  tab = open_room()
  press_at(tab, -200.0, -180.0)
  point_at(tab, -150.0, -180.0)
  expect tab.is_visible("The cat is dozing.")
  point_at(tab, 80.0, -180.0)
  tab.pointer_up()
  expect tab.is_visible("The cat is purring.")
  wait(3s)
  point_at(tab, 90.0, -180.0)
  expect tab.is_visible("The cat is dozing.")
}

test "a press on the cat that's dragged up to the slats strums them, and can bend a peephole" {
  set_time_limit(120s)
  tab = open_level_room(100)
  press_at(tab, 70.0, -190.0)
  point_at(tab, 70.0, 220.0)
  wait(1s)
  expect news(tab) == "The cat is purring." and ticked(tab) == ["Run", "Press", "Tap", "Stroke"]
}

test "a press on the cat that's dragged to the floor leaves no print" {
  tab = open_level_room(100)
  press_at(tab, 70.0, -190.0)
  point_at(tab, -250.0, -280.0)
  tab.pointer_up()
  expect prints(tab).is_empty() and news(tab) == "The cat is purring."
}

test "a tap on the bare floor beside the cat leaves a print, and doesn't stroke it" {
  set_time_limit(120s)
  (screen, pixel) = each((Screen.desktop, point(920.0, 739.0)), (Screen.phone, point(207.0, 295.0)))
  visit = visit_dark_room(screen)
  wait(5s)
  visit.tap(pixel)
  expect visit.shows_print(visit.pixel_at(spot_at(3, 8), spot_at(3, 7)))
  expect not visit.is_purring() and not visit.has_ticked_stroke()
}

test "a tap on the floor beside the cat's head is a pat, which it answers" {
  set_time_limit(120s)
  visit = visit_dark_room(:desktop)
  wait(5s)
  visit.tap(point(921.0, 668.0))
  haul(visit.tab)
  expect visit.shows_print(point(921.0, 668.0))
  expect becomes_true(4s, () => news(visit.tab) == "The cat is coming over.")
  wait(3s)
  expect is_cat(visit.tab, 153.6, 140.0) and not is_cat(visit.tab, 0.0, 140.0)
}

test "a tap on the tip of the cat's tail strokes it, and leaves the print where it was" {
  set_time_limit(120s)
  visit = visit_dark_room(:desktop)
  wait(5s)
  visit.tap(point(579.0, 668.0))
  wait(1s)

  // The pat has woken the cat, which has lain down and is swishing its tail.
  tip = List
      .filled_by(20, step => point(680.0 + 2.0 * F64(step), 706.0))
      .max_by(pixel => visit.color(pixel).r)
    else panic("there are no pixels")
  expect visit.color(tip).r > 80
  visit.tap(tip)
  expect visit.is_purring() and visit.shows_print(point(579.0, 668.0))
  haul(visit.tab)
  expect becomes_true(4s, () => news(visit.tab) == "The cat is coming over.")
  wait(3s)
  expect is_cat(visit.tab, -153.6, 140.0)
}

// The cat sits up on row 1, place 7, with its head in front of the sill.
fn visit_cat_under_sill() -> Visit {
  visit = visit_dark_room(:phone)
  haul(visit.tab)
  wait(6s)
  visit.tab.click("Let down")
  wait(6s)
  visit
}

test "on a phone, a touch on the cat's face strokes it, and throws no pencil" {
  set_time_limit(120s)
  visit = visit_cat_under_sill()
  visit.tap(point(172.0, 238.0))
  wait(200ms)
  sill = [105.0, 160.0, 215.0].map(x => paint_of(visit.color(point(x, 227.0))))
  expect sill == ["red", "yellow", "blue"]
  expect visit.is_purring() and visit.has_ticked_stroke()
}

test "on a phone, a pencil can still be taken from beside the cat's ear" {
  set_time_limit(120s)
  visit = visit_cat_under_sill()
  visit.trace([point(145.0, 227.0), point(160.0, 135.0)])
  expect wedged_news(visit.tab) == "1 pencil wedged" and not visit.is_purring()
}

test "a flick strokes the cat though it only crosses the tail, but not if it passes by" {
  set_time_limit(120s)
  visit = visit_dark_room(:desktop)
  wait(5s)
  visit.trace([point(680.0, 660.0), point(680.0, 800.0), point(950.0, 790.0)])
  expect not visit.is_purring()
  visit.trace([point(745.0, 660.0), point(745.0, 800.0)])
  expect visit.is_purring()
}

// These are in the cat's own millimeters, from the middle of its patch.
table Posture | hour: Str | ear: Point          | front_paw: Point  | tail: Point {
  asleep      | "0"       | point(70.0, 42.0)   | point(76.0, 4.0)  | point(-36.0, -3.0)
  sitting     | "52"      | point(35.0, 122.0)  | point(18.0, 4.0)  | point(-80.0, 8.0)
  facing_left | "52"      | point(-35.0, 122.0) | point(-18.0, 4.0) | point(80.0, 8.0)
}

test "a tap on an ear, a front paw or the tail makes the cat purr, and leaves no print" {
  set_time_limit(120s)
  (visit, posture) = (visit_dark_room(each(Screen.desktop, :phone)), each(Posture.all))
  cat = if posture == :facing_left { spot_at(3, 4) } else { spot_at(3, 7) }
  if posture == :facing_left {
    visit.tab.press_in("Peek", "enter")
    for _ in 0..3 { visit.tab.press("left") }
    expect becomes_true(5s, () => news(visit.tab) == "The cat is off to a better patch.")
    visit.tab.press("enter")
    wait(2s)
  }

  // A print behind the cat would be too faint to find, but it would take the place of this one.
  print = visit.pixel_at(spot_at(5, 6), cat)
  for part in [posture.ear, posture.front_paw, posture.tail] {
    visit.tab.type("Time", posture.hour)
    visit.tap(print)
    wait(3500ms)
    expect not visit.is_purring()
    visit.tap(visit.pixel_at(cat, cat, offset: part))
    expect visit.is_purring() and visit.shows_print(print)
  }
}

// The sun has just gone. Then the cat is blue all over, but for its eyes, and the floor is brown.
fn Visit.dim(self) {
  @tab.type("Time", "76")
  wait(100ms)
}

fn is_floor_at_dusk(found: TestColor) -> Bool { found.b <= found.g + 2 and found.r < 70 }

fn ring(middle: Point, radius: F64, count: Int) -> List<Point> {
  List.filled_by(count, step => {
    angle = tau * F64(step) / F64(count)
    middle + point(angle.cos(), angle.sin()) * radius
  })
}

fn grid(from: Point, to: Point, spacing: F64) -> List<Point> {
  var pixels = List<Point>()
  for across in 0..((to.x - from.x) / spacing).to_int_clamped() {
    for down in 0..((to.y - from.y) / spacing).to_int_clamped() {
      pixels.push(from + point(F64(across), F64(down)) * spacing)
    }
  }

  pixels
}

// Gets the cat into a mood with all of it in front of the floor, and returns about where it is.
fn Visit.pose_cat(self, mood: Mood) -> Spot {
  if mood == :basking {
    haul(@tab, percent: 100)
    wait(4s)
    return spot_at(3, 7)
  }

  @tab.press_in("Peek", "enter")
  for _ in 0..4 { @tab.press("up") }
  expect becomes_true(5s, () => news(@tab) == "The cat is off to a better patch.")
  wait(2s)
  if mood == :sulking { @tab.press("enter") }
  if mood is :sulking | :dozing { wait(4s) }
  if mood is :stretching | :walking {
    for _ in 0..3 { @tab.press("left") }
    expect becomes_true(5s, () => news(@tab) == "The cat is getting up.")
    wait(if mood == :walking { 1s } else { 500ms })
  }

  spot_at(5, 6)
}

// A tap takes a test half a second, so it can only try a few of the pixels that it finds.
fn some_of(pixels: [Point], count: Int) -> List<Point> {
  expect pixels.size >= count
  List.filled_by(count, step => pixels[(2 * step + 1) * pixels.size / (2 * count)])
}

// The pixels that stick out furthest in eight directions, such as ears, paws and the tail.
fn tips_of(pixels: [Point]) -> List<Point> {
  ring(Point {}, 1.0, 8).filter_map(way => pixels.max_by(at => at.x * way.x + at.y * way.y))
}

// This goes by the picture's own pixels, so it holds for any way of finding the cat.
test "in any pose, a tap on fur pats nothing, and one over 4 pixels from it strokes nothing" {
  set_time_limit(120s)
  (mood, screen) = each(
    (Mood.watchful, Screen.desktop),
    (:dozing, :phone),
    (:sulking, :phone),
    (:basking, :desktop),
    (:stretching, :desktop),
    (:walking, :phone),
  )

  visit = visit_dark_room(screen)
  cat = visit.pose_cat(mood)
  visit.dim()
  from =
    visit.pixel_at(cat, cat, offset: point(-170.0, if mood == :basking { 84.0 } else { 136.0 }))
  to = visit.pixel_at(cat, cat, offset: point(170.0, -24.0))
  pixels = grid(from, to, if screen == :phone { 3.0 } else { 7.0 })

  // A whisker is too thin to pass for fur.
  fur = pixels.filter(pixel => ring(pixel, 1.0, 4).all(near => is_fur_at_dusk(visit.color(near))))
  floor = pixels
    .filter(pixel => fur.any(near => 4.0 < (near - pixel).length() < 10.0) and not fur.has(pixel))
    .filter(pixel => ring(pixel, 4.5, 16).all(near => is_floor_at_dusk(visit.color(near))))

  for pixel in some_of(floor, 12) { visit.tap(pixel) }
  expect not visit.is_purring()

  print = visit.pixel_at(spot_at(1, 11), cat)
  visit.tap(print)
  for pixel in tips_of(fur) { visit.tap(pixel) }
  expect visit.is_purring() == (mood is not :stretching | :walking)
  expect visit.shows_print(print)
}
