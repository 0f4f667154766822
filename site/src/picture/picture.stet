// Paints the whole room, from the back to the front.
import browser
import ../room/room { Room }
import ./camera { Camera }
import ./color { hex }
import ./interior
import ./painter { Painter }
import ./tackle { paint_cord, paint_wand }
import ./venetian { paint_blinds }

// `density` is how many of the canvas's own pixels there are to a CSS pixel.
pub fn paint(pen: CanvasRenderingContext2D, camera: Camera, density: F64, room: Room) {
  (zoom, origin) = (camera.zoom() * density, camera.origin() * density)
  pen.set_transform(zoom, 0, 0, -zoom, origin.x, origin.y)
  pen.line_cap = :round
  pen.line_join = :round

  painter = Painter { pen, camera, ambient: hex(0xc0b8b8) }
  interior.paint_wall(painter)
  interior.paint_floor(painter)
  interior.paint_frame(painter)
  painter.under(hex(0xffffff)).fill(interior.glass(), hex(0x9fd0f0))
  paint_blinds(painter, room)
  paint_wand(painter, room.wand)
  for cord in room.cords { paint_cord(painter, cord) }
}
