// Puts the cat together, at its place on the floor and in the light that falls there.
import browser
import ../room/floor { Spot }
import ../room/geometry { Point, point }
import ../room/pose { Figure }
import ../room/room { Room }
import ./camera { Camera, magnification }
import ./cat_body { paint_body, turned }
import ./cat_face { head_stance, paint_features, paint_head }
import ./cat_thoughts { paint_thoughts }
import ./color { hex }
import ./lighting { Lighting }
import ./painter { Painter, oval }
import ./sunlight { shine_on, stripes_shape }

pub fn paint_cat(painter: Painter, room: Room, stripes: [List<Spot>], lighting: Lighting) {
  (spot, figure, clock) = (room.cat.spot(), room.figure, room.seconds())
  light = Light { stripes, lighting, spot, strength: 0.58 * room.sun().clearness(spot.x) }
  painter.placed(painter.camera.on_floor(spot.x, spot.depth), magnification(spot.depth), () => {
    painter.glow(point(0.0, -1.0), point(88.0, 15.0), hex(0x140c08), 0.6)
    back = turned((figure.pose.hip + figure.pose.chest) / 2.0, figure.facing)
    painter.inside(paint_body(painter, figure, clock), () => light.drape(painter, back, 62.0))

    head = turned(figure.pose.head, figure.facing)
    painter.placed(head, 1.0, () => paint_whole_head(painter, figure, light, clock))
    painter.placed(head, 1.0, () => paint_thoughts(painter, room.mood(), clock))
  })
}

fn paint_whole_head(painter: Painter, figure: Figure, light: Light, clock: F64) {
  (head, tilt) = head_stance(figure)
  painter.pen.rotate(tilt)
  painter.inside(paint_head(painter), () => {
    // The stripes stay level, however the head is tilted.
    painter.pen.rotate(-tilt)
    painter.pen.translate(-head.x, -head.y)
    light.drape(painter, head, 30.0)
  })

  paint_features(painter, figure.pose, clock)
}

// The sunlight around a cat that's at `spot`.
data Light { stripes: [List<Spot>], lighting: Lighting, spot: Spot, strength: F64 }

// Lays the stripes over a rounded part of the cat, so that they droop on each side of its middle.
fn Light.drape(self, painter: Painter, middle: Point, radius: F64) {
  shape = stripes_shape(@stripes, landing => {
    x = landing.x - @spot.x
    droop = min(((x - middle.x) / radius).powi(2), 2.5) * radius * 0.3
    point(x, middle.y + 6.0 - (landing.depth - @spot.depth) * 0.62 - droop)
  })

  shine_on(painter, shape, @lighting, @strength)
}

// The part of the floor that the cat keeps the sun off.
pub fn cat_shadow(painter: Painter, room: Room) -> Path2D {
  (spot, sun, pose) = (room.cat.spot(), room.sun(), room.figure.pose)
  middle = sun.landing(sun.source(spot, height: 0.4 * (pose.hip.y + pose.chest.y)))
  scale = magnification(middle.depth)
  x = middle.x + 6.0 * room.figure.facing
  oval(painter.camera.on_floor(x, middle.depth), 66.0 * scale, 11.0 * scale)
}
