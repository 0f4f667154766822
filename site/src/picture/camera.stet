// How the room is seen. The picture is drawn in the plane of the window's wall, with y pointing up.
import ../room/floor { Spot }
import ../room/geometry { Point, floor_y, point }

const eye_y = 280.0
const eye_distance = 1400.0

// This much of the picture always shows, whatever the shape of the canvas.
const least_width = 720.0
const top = 520.0
const bottom = -370.0

// The cat can lie this far from the wall. It's kept this far from the canvas's sides, which allows
// for its tail, and for its being ahead of `follows_x` as it walks.
const nearest_cat = 500.0
const cat_clearance = 150.0

// The canvas is `width` by `height` CSS pixels, and `follows_x` is where the cat is.
pub data Camera { width: F64, height: F64, follows_x: F64 = 0.0 }

// How many pixels a millimeter of the wall takes up.
pub fn Camera.zoom(self) -> F64 { min(@width / least_width, @height / (top - bottom)) }

// The pixel that shows the wall's origin.
pub fn Camera.origin(self) -> Point {
  point(@width / 2.0, @height / 2.0 + (top + bottom) / 2.0 * @zoom())
}

pub fn Camera.point_under(self, x: F64, y: F64) -> Point {
  point(x - @origin().x, @origin().y - y) / @zoom()
}

// How much bigger a thing looks at this depth than it would on the wall.
pub fn magnification(depth: F64) -> F64 { eye_distance / (eye_distance - depth) }

// The eye moves sideways to keep the cat in view: all the time on a narrow canvas, and on a wide
// one as the cat nears the edge. The wall stays where it is, so that nothing slips from under a
// finger.
pub fn Camera.eye(self) -> Point {
  (edge, scale) = (@width / 2.0 / @zoom(), magnification(nearest_cat))
  narrowness = ((735.0 - edge) / 200.0).clamp(0.0, 1.9)
  overhang = (@follows_x.abs() + cat_clearance) * scale - edge
  point(@follows_x.sign() * max(@follows_x.abs() * narrowness, overhang / (scale - 1.0)), eye_y)
}

// Where a point that's `depth` from the wall appears.
pub fn Camera.project(self, at: Point, depth: F64) -> Point {
  @eye() + (at - @eye()) * magnification(depth)
}

pub fn Camera.on_floor(self, x: F64, depth: F64) -> Point { @project(point(x, floor_y), depth) }

// The place on the floor that appears at a point, or none if the wall does.
pub fn Camera.spot_under(self, at: Point) -> Spot? {
  if at.y >= floor_y { return none }
  eye = @eye()
  scale = (at.y - eye.y) / (floor_y - eye.y)
  Spot { x: eye.x + (at.x - eye.x) / scale, depth: eye_distance - eye_distance / scale }
}
