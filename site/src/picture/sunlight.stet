// The light that gets past the blinds.
import browser
import ../room/bands { Band }
import ../room/day { Spot, Sun }
import ../room/geometry { Point, point, station_x }
import ./color { Color }
import ./lighting { Lighting }
import ./painter { Painter }

// The outline on the floor of the light from each opening.
pub fn stripes_of(sun: Sun, openings: [Band]) -> List<List<Spot>> {
  openings.map(band => landings(sun, band.low) + landings(sun, band.high).reversed())
}

fn landings(sun: Sun, edge: [F64]) -> List<Spot> {
  List.filled_by(edge.size, station => sun.landing(point(station_x(station), edge[station])))
}

// All of the stripes as one shape, with each spot drawn where `place` puts it.
pub fn stripes_shape(stripes: [List<Spot>], place: fn(Spot) -> Point) -> Path2D {
  shape = Path2D()
  for stripe in stripes {
    for index, spot in stripe {
      at = place(spot)
      if index == 0 { shape.move_to(at.x, at.y) } else { shape.line_to(at.x, at.y) }
    }
  }

  shape
}

// Brightens what has already been painted inside a shape, as if the sun fell on it.
pub fn shine_on(painter: Painter, shape: Path2D, lighting: Lighting, strength: F64 = 1.0) {
  (pen, ambient, direct) = (painter.pen, lighting.ambient, lighting.direct * strength)
  pen.save()

  // Dodging by c divides a color by 1 - c, which swaps the ambient light for the two together.
  pen.global_composite_operation = :color_dodge
  pen.fill_style = Color {
    red: direct.red / (direct.red + ambient.red),
    green: direct.green / (direct.green + ambient.green),
    blue: direct.blue / (direct.blue + ambient.blue),
  }.css()

  pen.fill(shape, :nonzero)

  // A little glare makes even a gray cat look warm.
  pen.global_composite_operation = :lighter
  pen.fill_style = (direct * direct).css(opacity: 0.14)
  pen.fill(shape, :nonzero)
  pen.restore()
}

pub fn paint_floor_light(painter: Painter, stripes: [List<Spot>], lighting: Lighting) {
  shape = stripes_shape(stripes, spot => painter.camera.on_floor(spot.x, spot.depth))
  shine_on(painter, shape, lighting, strength: 0.82)
}
