// Puts the cat together, at its place on the floor and in the light that falls there.
import browser
import ../room/day { Spot }
import ../room/geometry { point }
import ../room/room { Room }
import ./camera { magnification }
import ./cat_body { draped, paint_body, turned }
import ./cat_face { paint_features, paint_head }
import ./color { hex }
import ./lighting { Lighting }
import ./painter { Painter, oval }
import ./sunlight { shine_on, stripes_shape }

pub fn paint_cat(painter: Painter, room: Room, stripes: [List<Spot>], lighting: Lighting) {
  (pen, spot, pose) = (painter.pen, room.cat.spot(), room.figure.pose)
  (foot, scale) = (painter.camera.on_floor(spot.x, spot.depth), magnification(spot.depth))
  strength = 0.58 * room.sun().clearness(spot.x)
  pen.save()
  pen.transform(scale, 0, 0, scale, foot.x, foot.y)
  painter.glow(point(0.0, -1.0), point(88.0, 15.0), hex(0x140c08), 0.6)

  back = turned((pose.hip + pose.chest) / 2.0, room.figure.facing)
  painter.inside(paint_body(painter, room.figure, room.seconds()), () => {
    shape = stripes_shape(stripes, landing => draped(landing, spot, back, 62.0))
    shine_on(painter, shape, lighting, strength)
  })

  head = turned(pose.head, room.figure.facing)
  pen.translate(head.x, head.y)
  pen.rotate(pose.head_tilt * room.figure.facing)
  painter.inside(paint_head(painter), () => {
    pen.rotate(-pose.head_tilt * room.figure.facing)
    shape = stripes_shape(stripes, landing => draped(landing, spot, head, 30.0) - head)
    shine_on(painter, shape, lighting, strength)
  })

  paint_features(painter, pose, room.seconds())
  pen.restore()
}

// The part of the floor that the cat keeps the sun off.
pub fn cat_shadow(painter: Painter, room: Room) -> Path2D {
  (spot, sun, pose) = (room.cat.spot(), room.sun(), room.figure.pose)
  middle = sun.landing(sun.source(spot, height: 0.4 * (pose.hip.y + pose.chest.y)))
  scale = magnification(middle.depth)
  x = middle.x + 6.0 * room.figure.facing
  oval(painter.camera.on_floor(x, middle.depth), 66.0 * scale, 11.0 * scale)
}
