// A plant, and the telephone whose receiver the player is holding.
import browser
import ../room/geometry { Point, point, scatter }
import ./camera { Camera, magnification }
import ./color { hex }
import ./painter { Painter, box, curve, line, oval }

const shadow = hex(0x140c08)
const walnut = hex(0x7a4e30)
const bakelite = hex(0xd9503f)
const ivory = hex(0xf5ead2)
const clay = hex(0xc9784f)
const leaf = hex(0x74b374)

const table_height = 150.0
const table_depth = 70.0

pub fn paint_furniture(painter: Painter, clock: F64) {
  painter.placed(painter.camera.on_floor(-490.0, 70.0), 1.05, () => paint_plant(painter, clock))
  at_table(painter, () => {
    paint_table(painter)
    painter.placed(point(0.0, table_height), 1.0, () => paint_telephone(painter))
  })
}

// This is painted after the cat, since it passes in front.
pub fn paint_phone_cord(painter: Painter, clock: F64) {
  cord = coil(painter.camera, point(42.0, table_height + 6.0), 6.0 * (clock * 0.7).sin())
  at_table(painter, () => painter.stroke(line(cord), bakelite * 0.9, 2.6))
}

fn at_table(painter: Painter, paint: fn()) {
  painter.placed(painter.camera.on_floor(490.0, table_depth), 1.05, paint)
}

fn paint_plant(painter: Painter, clock: F64) {
  painter.glow(point(0.0, 0.0), point(66.0, 13.0), shadow, 0.6)
  for index, lean in [-0.1, 0.3, -0.45, 0.1, 0.62, -0.8, -0.25, 0.4, 0.95] {
    length = 190.0 - 11.0 * F64(index) + 16.0 * scatter(index)
    angle = lean + 0.012 * (clock * 0.8 + F64(index)).sin()
    tip = point(angle.sin() * length * 0.72, 60.0 + angle.cos() * length * 0.85)
    color = leaf * (0.66 + 0.045 * F64(index))
    stem = curve(point(lean * 14.0, 60.0), point(tip.x * 0.3, tip.y * 0.8), tip)
    painter.stroke(stem, color, 3.0)
    painter.placed(tip, 1.0, () => {
      painter.pen.rotate(-angle * 1.5)
      painter.fill(Path2D("M 0 -12 C 30 -12 24 26 0 48 C -24 26 -30 -12 0 -12"), color)
      painter.stroke(line([point(0.0, -10.0), point(0.0, 36.0)]), color * 0.8, 1.4)
    })
  }

  painter.fill(Path2D("M -37 60 L -28 2 Q 0 -6 28 2 L 37 60"), clay * 0.9)
  painter.fill(box(-42.0, 54.0, 42.0, 71.0, radius: 4.0), clay)
}

fn paint_table(painter: Painter) {
  painter.glow(point(0.0, 2.0), point(96.0, 15.0), shadow, 0.5)
  for (spread, foot_y, shade) in [(30.0, 14.0, 0.7), (46.0, 0.0, 1.0)] {
    for x in [-spread, spread] {
      leg = line([point(x, table_height - 20.0), point(x * 1.25, foot_y)])
      painter.stroke(leg, walnut * shade, 8.0)
    }
  }

  painter.fill(box(-60.0, table_height - 38.0, 60.0, table_height - 6.0, radius: 3.0), walnut)
  painter.fill(oval(point(0.0, table_height - 23.0), 4.0, 4.0), hex(0xf0a93c))
  painter.fill(box(-72.0, table_height - 9.0, 72.0, table_height, radius: 4.0), walnut * 1.25)
}

fn paint_telephone(painter: Painter) {
  for x in [-17.0, 17.0] {
    painter.fill(box(x - 4.0, 40.0, x + 4.0, 57.0, radius: 3.0), bakelite * 0.75)
  }

  body = Path2D("M -42 0 L -42 10 C -34 20 -32 48 -18 48 L 18 48 C 32 48 34 20 42 10 L 42 0")
  painter.fill(body, bakelite)
  dial = point(0.0, 24.0)
  painter.fill(oval(dial, 17.0, 17.0), ivory)
  painter.fill(oval(dial, 5.5, 5.5), bakelite)
  for hole in 0..9 {
    angle = 0.6 * F64(hole) + 0.3
    at = dial + point(angle.cos(), angle.sin()) * 11.5
    painter.fill(oval(at, 2.6, 2.6), shadow, opacity: 0.6)
  }
}

// The curly cord, which comes toward the viewer and leaves by the bottom of the picture.
fn coil(camera: Camera, from: Point, sway: F64) -> List<Point> {
  // On a narrow canvas the eye goes much further, and would sweep the cord across the room.
  slide = camera.eye().x.clamp(-225.0, 225.0)
  List.filled_by(420, index => {
    share = F64(index) / 420.0
    outward = (90.0 + sway) * share + 130.0 * share.powi(3) + 30.0 * share.sqrt()

    // The nearer a part is, the more it slides as the eye moves.
    nearness = magnification(table_depth + 800.0 * share) - magnification(table_depth)
    middle = from + point(outward - slide * nearness, -640.0 * share.powi(2))
    turn = F64(index) * 0.8
    middle + point(turn.cos(), turn.sin()) * (2.0 + 14.0 * share)
  })
}
