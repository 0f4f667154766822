// How the room is seen. The picture is drawn in the plane of the window's wall, with y pointing up.
import ../room/geometry { Point, floor_y, point }

const eye_y = 280.0
const eye_distance = 1400.0

// This much of the picture always shows, whatever the shape of the canvas.
const least_width = 720.0
const top = 520.0
const bottom = -370.0

// The canvas is `width` by `height` CSS pixels, and `follows_x` is where the cat is.
pub data Camera { width: F64, height: F64, follows_x: F64 = 0.0 }

// How many pixels a millimeter of the wall takes up.
pub fn Camera.zoom(self) -> F64 { min(@width / least_width, @height / (top - bottom)) }

// The pixel that shows the wall's origin.
pub fn Camera.origin(self) -> Point {
  point(@width / 2.0, @height / 2.0 + (top + bottom) / 2.0 * @zoom())
}

pub fn Camera.point_under(self, x: F64, y: F64) -> Point {
  point(x - @origin().x, @origin().y - y) / @zoom()
}

// How much bigger a thing looks at this depth than it would on the wall.
pub fn magnification(depth: F64) -> F64 { eye_distance / (eye_distance - depth) }

// On a narrow canvas the eye moves sideways to keep the cat in view. The wall stays where it is,
// so that nothing slips from under a finger.
pub fn Camera.eye(self) -> Point {
  narrowness = ((735.0 - @width / 2.0 / @zoom()) / 200.0).clamp(0.0, 1.9)
  point(@follows_x * narrowness, eye_y)
}

// Where a point that's `depth` from the wall appears.
pub fn Camera.project(self, at: Point, depth: F64) -> Point {
  @eye() + (at - @eye()) * magnification(depth)
}

pub fn Camera.on_floor(self, x: F64, depth: F64) -> Point { @project(point(x, floor_y), depth) }
