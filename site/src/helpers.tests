// Helpers for the page tests, which name places on the canvas in the room's own millimeters.
import test_tabs { BoundingBox, BrowserTab, TestColor, css, open_blank_tab, wait }
import ./picture/camera { Camera, magnification }
import ./room/floor { Spot }
import ./room/geometry { Point, point }

pub const canvas = css("canvas")

// ---- Opening the page

// At this size a millimeter of the wall is one pixel, and the wall's origin is at (750, 520).
pub fn open_room(has_touch_screen: Bool = false) -> BrowserTab {
  tab = open_blank_tab()
  if has_touch_screen { tab.add_touch_screen() }
  tab.resize(1500, 890)
  tab.set_frame_rate(10)
  tab.visit("/")
  wait(200ms)
  tab
}

// Lets both cords down at one o'clock, when light from a height of y lands straight ahead,
// (y + 105) * 0.95 from the wall. The blinds are set by moonlight, so the cat is still where it
// starts a visit: on row 3, place 7, which is 66 to the right and 320 from the wall.
pub fn level_blinds(tab: BrowserTab, twist: Int) {
  tab.type("Time", "0")
  tab.type("Left cord", "0")
  tab.type("Twist", "{twist}")
  wait(2s)
  tab.type("Time", "52")
}

// The canvas has twice the pixels, to show the far stripes.
pub fn open_level_room(twist: Int) -> BrowserTab {
  tab = open_room()
  tab.resize(1500, 890, pixel_ratio: 2.0)
  level_blinds(tab, twist)
  wait(100ms)
  tab
}

// ---- Playing

pub fn point_at(tab: BrowserTab, x: F64, y: F64) { tab.point_at(canvas, 750.0 + x, 520.0 - y) }

pub fn press_at(tab: BrowserTab, x: F64, y: F64) {
  point_at(tab, x, y)
  tab.pointer_down()
}

pub fn tap(tab: BrowserTab, at: Point) {
  press_at(tab, at.x, at.y)
  tab.pointer_up()
}

// Presses, goes this many pixels to the right and back, and lets go.
pub fn wobble(tab: BrowserTab, at: Point, pixels: F64) {
  press_at(tab, at.x, at.y)
  for x in [at.x + pixels, at.x] { point_at(tab, x, at.y) }
  tab.pointer_up()
}

pub fn haul(tab: BrowserTab, percent: Int = 40) {
  for cord in ["Left cord", "Right cord"] { tab.type(cord, "{percent}") }
}

pub fn peek_and_wedge(tab: BrowserTab, key: Str, presses: Int) {
  tab.press_in("Peek", "enter")
  for _ in 0..presses { tab.press(key) }
  tab.press_in("Wedge", "enter")
}

// ---- Where things are drawn

// Where a point that's `height` above the floor appears on the wall, while the view hasn't slid.
// The eye is 385 above the floor, and 1400 from the wall. This is worked out by hand, so that it
// can catch a slip in Camera.
pub fn in_perspective(x: F64, depth: F64, height: F64 = 0.0) -> Point {
  scale = 1400.0 / (1400.0 - depth)
  point(x * scale, 280.0 - (385.0 - height) * scale)
}

// Where the middle of a patch appears on the wall. Rows and places are counted from 1, from the
// window and from the left. This too is worked out by hand.
pub fn middle_of(row: Int, place: Int) -> Point {
  depth = 50.0 + 90.0 * F64(row)
  in_perspective(F64(place - 6) * (40.0 + 0.08 * depth), depth)
}

// The page's camera for a canvas of any size, once the view has caught up with a cat at `cat_x`.
pub fn camera_of(stage: BoundingBox, cat_x: F64 = 0.0) -> Camera {
  Camera { width: stage.width, height: stage.height, follows_x: cat_x }
}

// The pixel of the canvas that shows a point on the wall.
pub fn wall_pixel(camera: Camera, at: Point) -> Point {
  camera.origin() + point(at.x, -at.y) * camera.zoom()
}

// The pixel of the canvas that shows a spot on the floor, or is `offset` from a thing's foot there.
pub fn floor_pixel(camera: Camera, spot: Spot, offset: Point = Point {}) -> Point {
  wall_pixel(camera, camera.on_floor(spot.x, spot.depth) + offset * magnification(spot.depth))
}

// ---- Telling things by their color

// Tells fur from floor, in sun or shade. Fur has over 70% as much blue as red, even in full sun.
// The floor has that much only toward the picture's dim edges, where its blue is under 50.
pub fn is_fur(found: TestColor) -> Bool { found.b > 50 and found.b * 100 > found.r * 70 }

// At dusk, fur alone is this much bluer than it's green. That leaves out the cat's thoughts and the
// blur at its edge, which pass for fur by day, so it suits a test that needs the exact outline.
pub fn is_fur_at_dusk(found: TestColor) -> Bool { found.b >= found.g + 12 }

// Nothing else on the floor is the pale pink of a paw print.
pub fn is_pad(found: TestColor) -> Bool { found.r > 140 and found.r > found.b > found.g }

pub fn paint_of(found: TestColor) -> Text {
  if found.r > found.b + 100 {
    return if found.g > 150 { "yellow" } else { "red" }
  }

  if found.b > found.r + 120 and found.r < 90 { "blue" } else { "" }
}

// ---- Reading the picture

pub fn color(tab: BrowserTab, x: F64, y: F64) -> TestColor {
  tab.color_at(canvas, 750.0 + x, 520.0 - y)
}

// The slats are cream, and all that's behind them is blue, green or nearly white.
pub fn is_slat(tab: BrowserTab, x: F64, y: F64) -> Bool {
  found = color(tab, x, y)
  found.r > found.b + 15 and found.b < 200
}

// Whether anything moves in a short upright strip of the picture.
pub fn is_shivering(tab: BrowserTab, x: F64, y: F64) -> Bool {
  before = List.filled_by(5, step => color(tab, x, y + 4.0 * F64(step)))
  wait(100ms)
  any step in 0..5 {
    (color(tab, x, y + 4.0 * F64(step)).b - before[step].b).abs() > 25
  }
}

// Whether the sun falls on the floor here.
pub fn is_sunlit(tab: BrowserTab, x: F64, depth: F64) -> Bool {
  at = in_perspective(x, depth)
  color(tab, at.x, at.y).g > 120
}

// Whether the cat is lying here.
pub fn is_cat(tab: BrowserTab, x: F64, depth: F64) -> Bool {
  at = in_perspective(x, depth, height: 18.0)
  is_fur(color(tab, at.x, at.y))
}

// The paint of the pencil whose middle is here, or "" if there's none. Nothing else is as vivid.
pub fn pencil_at(tab: BrowserTab, x: F64, y: F64) -> Text { paint_of(color(tab, x, y)) }

pub fn sill(tab: BrowserTab) -> List<Text> {
  [-170.0, 0.0, 170.0].map(x => pencil_at(tab, x, -9.0))
}

// The row and place of each print that the next frame shows.
pub fn prints(tab: BrowserTab) -> List<(Int, Int)> {
  wait(100ms)
  List
    .filled_by(55, patch => (patch / 11 + 1, patch % 11 + 1))
    .filter(((row, place)) => is_pad(color(tab, middle_of(row, place).x, middle_of(row, place).y)))
}

// ---- Reading the words

pub fn news(tab: BrowserTab) -> Text { tab.texts(css(".news p")).join("") }

pub fn wedged_news(tab: BrowserTab) -> Text { tab.texts(css(".pencils [role=status]")).join("") }

// The first word of each thing to try that has been ticked off.
pub fn ticked(tab: BrowserTab) -> List<Text> {
  tab.texts(css(".tries .done")).map(line => Text(line.cut(' ').0))
}
