// A canvas's pen, with the few shapes that the picture is made of.
import browser
import math { pi, tau }
import ../room/geometry { Point, mix }
import ./camera { Camera }
import ./color { Color }

// Every color that's filled or stroked is seen under the `ambient` light.
pub data Painter { pen: CanvasRenderingContext2D, camera: Camera, ambient: Color }

pub fn Painter.under(self, light: Color) -> Painter { Painter { ..self, ambient: light } }

pub fn Painter.shade(self, color: Color, opacity: F64 = 1.0) -> Text {
  (color * @ambient).css(opacity: opacity)
}

pub fn Painter.fill(self, shape: Path2D, color: Color, opacity: F64 = 1.0) {
  @pen.fill_style = @shade(color, opacity: opacity)
  @pen.fill(shape, :nonzero)
}

pub fn Painter.stroke(self, shape: Path2D, color: Color, width: F64, opacity: F64 = 1.0) {
  @pen.stroke_style = @shade(color, opacity: opacity)
  @pen.line_width = width
  @pen.stroke(shape)
}

// Fills a shape with colors that are spread evenly from one height to another.
pub fn Painter.fill_graded(self, shape: Path2D, from_y: F64, to_y: F64, colors: [Color]) {
  gradient = @pen.create_linear_gradient(0, from_y, 0, to_y)
  for index, color in colors {
    gradient.add_color_stop(F64(index) / F64(colors.size - 1), @shade(color))
  }

  @pen.fill_style = gradient
  @pen.fill(shape, :nonzero)
}

// A soft round spot, which fades away at its edge.
pub fn Painter.glow(self, middle: Point, radius: Point, color: Color, opacity: F64) {
  @pen.save()
  @pen.transform(radius.x, 0, 0, radius.y, middle.x, middle.y)
  gradient = @pen.create_radial_gradient(0, 0, 0, 0, 0, 1)
  for (distance, strength) in [(0.0, 1.0), (0.35, 0.7), (0.7, 0.2), (1.0, 0.0)] {
    gradient.add_color_stop(distance, @shade(color, opacity: opacity * strength))
  }

  @pen.fill_style = gradient
  @pen.fill_rect(-1, -1, 2, 2)
  @pen.restore()
}

// Runs `paint` with its origin and its size changed.
pub fn Painter.placed(self, origin: Point, scale: F64, paint: fn()) {
  @pen.save()
  @pen.transform(scale, 0, 0, scale, origin.x, origin.y)
  paint()
  @pen.restore()
}

// Keeps all that `paint` draws inside the shape.
pub fn Painter.inside(self, shape: Path2D, paint: fn()) {
  @pen.save()
  @pen.clip(shape, :nonzero)
  paint()
  @pen.restore()
}

pub fn Painter.outside(self, shape: Path2D, paint: fn()) {
  rest = box(-1e5, -1e5, 1e5, 1e5)
  rest.add_path(shape)
  @pen.save()
  @pen.clip(rest, :evenodd)
  paint()
  @pen.restore()
}

pub fn box(left: F64, bottom: F64, right: F64, top: F64, radius: F64 = 0.0) -> Path2D {
  shape = Path2D()
  shape.round_rect(left, bottom, right - left, top - bottom, radius)
  shape
}

pub fn oval(middle: Point, radius_x: F64, radius_y: F64, turn: F64 = 0.0) -> Path2D {
  shape = Path2D()
  shape.ellipse(middle.x, middle.y, radius_x, radius_y, turn, 0, tau)
  shape
}

pub fn line(points: [Point]) -> Path2D {
  shape = Path2D()
  for at in points { shape.line_to(at.x, at.y) }
  shape
}

// A curve between two points that leans toward a third.
pub fn curve(from: Point, bend: Point, to: Point) -> Path2D {
  shape = Path2D()
  shape.move_to(from.x, from.y)
  shape.quadratic_curve_to(bend.x, bend.y, to.x, to.y)
  shape
}

// A solid curve with round ends, whose radius changes along it.
pub fn sausage(from: Point, bend: Point, to: Point, from_radius: F64, to_radius: F64) -> Path2D {
  shape = Path2D()
  var last = from, last_radius = from_radius
  for piece in 1..=8 {
    share = F64(piece) / 8.0
    next = from * (1.0 - share).powi(2) + bend * (2.0 * share * (1.0 - share)) + to * share.powi(2)
    radius = mix(from_radius, to_radius, share)
    side = (next.y - last.y).atan2(next.x - last.x) + pi / 2.0
    shape.move_to(last.x + last_radius * side.cos(), last.y + last_radius * side.sin())
    shape.arc(last.x, last.y, last_radius, side, side + pi)
    shape.arc(next.x, next.y, radius, side + pi, side + tau)
    last = next
    last_radius = radius
  }

  shape
}
