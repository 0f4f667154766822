// The mark that a pat leaves on the floor.
import browser
import ../room/floor { spot_of }
import ../room/geometry { point }
import ../room/room { Room }
import ./camera { magnification }
import ./color { hex, white }
import ./painter { Painter, oval }

// The pale pads stand out in the shade, and their dark rims in the sun.
const pad = hex(0xffe9f0)
const rim = hex(0x3a1622)

// Below this zoom the print stops shrinking, so that its toes can still be told apart.
const least_zoom = 0.42

const heel = "M 0 5 C 7 5 8 1 12 -2 C 16 -7 9 -11 0 -8 C -9 -11 -16 -7 -12 -2 C -8 1 -7 5 0 5"

pub fn paint_paw_print(painter: Painter, room: Room, opacity: F64 = 1.0) {
  print = room.cat.paw_print else return
  shape = Path2D(heel)
  for side in [-1.0, 1.0] {
    shape.add_path(oval(point(6.5 * side, 13.5), 4.4, 4.6))
    shape.add_path(oval(point(17.0 * side, 7.0), 4.2, 4.2))
  }

  (spot, bright) = (spot_of(print.patch), painter.under(white))
  scale = magnification(spot.depth) * max(least_zoom / painter.camera.zoom(), 1.0)
  bright.placed(painter.camera.on_floor(spot.x, spot.depth), scale, () => {
    // It lies flat on the floor.
    bright.pen.scale(1.0, 0.8)
    bright.stroke(shape, rim, 5.0, opacity: opacity)
    bright.fill(shape, pad, opacity: opacity)
  })
}
