// The light that gets past the blinds.
import browser
import math { tau }
import ../room/bands { Band }
import ../room/day { Sun }
import ../room/floor { Spot }
import ../room/geometry { Point, floor_y, point, station_x }
import ./color { Color }
import ./lighting { Lighting }
import ./painter { Painter }

// The outline on the floor of the light from each opening.
pub fn stripes_of(sun: Sun, openings: [Band]) -> List<List<Spot>> {
  openings.map(band => landings(sun, band.low) + landings(sun, band.high).reversed())
}

fn landings(sun: Sun, edge: [F64]) -> List<Spot> {
  List.filled_by(edge.size, station => sun.landing(point(station_x(station), edge[station])))
}

// All of the stripes as one shape, with each spot drawn where `place` puts it.
pub fn stripes_shape(stripes: [List<Spot>], place: fn(Spot) -> Point) -> Path2D {
  shape = Path2D()
  for stripe in stripes {
    for index, spot in stripe {
      at = place(spot)
      if index == 0 { shape.move_to(at.x, at.y) } else { shape.line_to(at.x, at.y) }
    }
  }

  shape
}

// Brightens what has already been painted inside a shape, as if the sun fell on it.
pub fn shine_on(painter: Painter, shape: Path2D, lighting: Lighting, strength: F64) {
  for blend in Blend.all {
    painter.pen.fill_style = blend.css(lighting, strength)
    blend.fill(painter.pen, shape)
  }
}

pub fn paint_floor_light(painter: Painter, stripes: [List<Spot>], lighting: Lighting, sun: Sun) {
  shape = stripes_shape(stripes, spot => painter.camera.on_floor(spot.x, spot.depth))
  eye = painter.camera.eye()
  for blend in Blend.all {
    // The cloud's shadow lies along the floorboards, which all point at the eye.
    gradient = painter.pen.create_conic_gradient(0, eye.x, eye.y)
    for step in -6..=6 {
      x = sun.cloud_x + 50.0 * F64(step)
      angle = (floor_y - eye.y).atan2(x - eye.x) + tau
      gradient.add_color_stop(angle / tau, blend.css(lighting, 0.85 * sun.clearness(x)))
    }

    painter.pen.fill_style = gradient
    blend.fill(painter.pen, shape)
  }
}

// Sunlight is painted in two coats. The first brings out a surface's own color, and the second
// adds a little glare, which makes even a gray cat look warm.
type Blend = dodge | glare

fn Blend.css(self, lighting: Lighting, strength: F64) -> Text {
  (ambient, direct) = (lighting.ambient, lighting.direct * strength)
  match self {
    // Dodging by c divides a color by 1 - c, which swaps the ambient light for the two together.
    :dodge => Color {
      red: direct.red / (direct.red + ambient.red),
      green: direct.green / (direct.green + ambient.green),
      blue: direct.blue / (direct.blue + ambient.blue),
    }.css()
    :glare => (direct * direct * 0.14).css()
  }
}

fn Blend.fill(self, pen: CanvasRenderingContext2D, shape: Path2D) {
  pen.global_composite_operation = if self == :dodge { :color_dodge } else { :lighter }
  pen.fill(shape, :nonzero)
  pen.global_composite_operation = :source_over
}
