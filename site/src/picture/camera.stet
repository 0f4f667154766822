// How the room is seen. The picture is drawn in the plane of the window's wall, with y pointing up.
import ../room/geometry { Point, floor_y, point }

const eye_y = 280.0
const eye_distance = 1400.0

// This much of the picture always shows, whatever the shape of the canvas.
const least_width = 720.0
const top = 520.0
const bottom = -370.0

// The canvas is `width` by `height` CSS pixels.
pub data Camera { width: F64, height: F64 }

// How many pixels a millimeter of the wall takes up.
pub fn Camera.zoom(self) -> F64 { min(@width / least_width, @height / (top - bottom)) }

// The pixel that shows the wall's origin.
pub fn Camera.origin(self) -> Point {
  point(@width / 2.0, @height / 2.0 + (top + bottom) / 2.0 * @zoom())
}

pub fn Camera.point_under(self, x: F64, y: F64) -> Point {
  point(x - @origin().x, @origin().y - y) / @zoom()
}

// How much bigger a thing looks at this depth than it would on the wall.
pub fn magnification(depth: F64) -> F64 { eye_distance / (eye_distance - depth) }

pub fn Camera.eye(self) -> Point { point(0.0, eye_y) }

// Where a point that's `depth` from the wall appears.
pub fn Camera.project(self, at: Point, depth: F64) -> Point {
  @eye() + (at - @eye()) * magnification(depth)
}

pub fn Camera.on_floor(self, x: F64, depth: F64) -> Point { @project(point(x, floor_y), depth) }

test "the whole scene fits a wide canvas and a tall one" {
  wide = Camera { width: 2000.0, height: 445.0 }
  expect wide.point_under(1000.0, 0.0) == point(0.0, 520.0)
  expect wide.point_under(1050.0, 445.0) == point(100.0, -370.0)
  expect Camera { width: 360.0, height: 900.0 }.point_under(0.0, 450.0) == point(-360.0, 75.0)
}

test "the floor spreads out and drops as it comes nearer" {
  camera = Camera { width: 800.0, height: 600.0 }
  expect camera.on_floor(100.0, 0.0) == point(100.0, -105.0)
  expect camera.on_floor(100.0, 700.0) == point(200.0, -490.0)
}
