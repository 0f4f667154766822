// Paints the whole room, from the back to the front.
import browser
import ../room/room { Room }
import ./air { paint_air, paint_vignette }
import ./camera { Camera }
import ./cat { cat_shadow, paint_cat }
import ./color { white }
import ./furniture { paint_furniture, paint_phone_cord }
import ./interior
import ./lighting { Lighting }
import ./painter { Painter }
import ./paw_print { paint_paw_print }
import ./pencil { paint_pencils }
import ./street { paint_street }
import ./sunlight { paint_floor_light, stripes_of }
import ./tackle { paint_cord, paint_wand }
import ./venetian { paint_blinds }

// `density` is how many of the canvas's own pixels there are to a CSS pixel.
pub fn paint(pen: CanvasRenderingContext2D, camera: Camera, density: F64, room: Room) {
  set_up(pen, camera, density)
  openings = room.openings()
  lighting = Lighting.of(room.sun(), openings)
  stripes = stripes_of(room.sun(), openings)
  painter = Painter { pen, camera, ambient: lighting.ambient }

  interior.paint_wall(painter)
  interior.paint_floor(painter)
  shadow = cat_shadow(painter, room)
  painter.outside(shadow, () => paint_floor_light(painter, stripes, lighting, room.sun()))
  interior.paint_frame(painter)
  painter.inside(interior.glass(), () => paint_street(painter, room))
  paint_blinds(painter.under(lighting.on_slats()), room)

  // These are kept bright enough to find in the dark.
  tackle_painter = painter.under(lighting.ambient.mixed(white, 0.55))
  pencil_painter = painter.under(lighting.ambient.mixed(white, 0.75))
  paint_pencils(pencil_painter, room, place => place is :on_sill | :wedged(_))
  paint_wand(tackle_painter, room.wand)
  for cord in room.cords { paint_cord(tackle_painter, cord) }
  paint_furniture(painter, room.seconds())

  // A paw print shows faintly through the cat, which could otherwise hide it.
  paint_paw_print(painter, room)
  paint_cat(painter, room, stripes, lighting)
  paint_paw_print(painter, room, opacity: 0.5)
  paint_phone_cord(painter, room.seconds())
  paint_pencils(pencil_painter, room, place => place is :in_hand | :falling(_))
  paint_air(painter, room.sun(), openings, lighting, room.seconds())
  paint_vignette(painter)
}

// Has the pen draw in the wall's millimeters, with y pointing up.
fn set_up(pen: CanvasRenderingContext2D, camera: Camera, density: F64) {
  (zoom, origin) = (camera.zoom() * density, camera.origin() * density)
  pen.set_transform(zoom, 0, 0, -zoom, origin.x, origin.y)
  pen.line_cap = :round
  pen.line_join = :round
}
