// The three pencil stubs. They throw no shadows.
import browser
import ../rules/pencils { Place }
import ../room/bands { head_rail_bottom }
import ../room/geometry { half_width, point }
import ../room/pencil { Stance, half_length }
import ../room/room { Room }
import ./color { Color, hex, white }
import ./painter { Painter, box, line }

const paints: List<Color> = [hex(0xf2483a), hex(0xffcf24), hex(0x2f9bff)]
const outline = hex(0x2a1a10)
const wood = hex(0xf6d9a8)
const eraser = hex(0xff9fae)
const ferrule = hex(0xc9ced6)

const radius = 7.0

// At less zoom than this, a pencil is drawn larger than life so that it's still easy to see.
const least_zoom = 0.55

// Paints the pencils that are in the places that `is_wanted` picks.
pub fn paint_pencils(painter: Painter, room: Room, is_wanted: fn(Place) -> Bool) {
  size = max(least_zoom / painter.camera.zoom(), 1.0)
  for pencil, place in room.pencils().places {
    if not is_wanted(place) { continue }
    (stance, color) = (room.stance(pencil), paints[pencil])
    if place is :wedged(_) {
      // It has to fit between its slats, and can tuck behind the head rail with them.
      under_head_rail = box(-half_width, -half_length, half_width, head_rail_bottom)
      painter.inside(under_head_rail, () => paint_pencil(painter, stance, color, 1.0, size))
    } else {
      paint_pencil(painter, stance, color, size, size)
    }
  }
}

fn paint_pencil(painter: Painter, stance: Stance, color: Color, length: F64, width: F64) {
  painter.pen.save()
  painter.pen.translate(stance.middle.x, stance.middle.y)
  painter.pen.rotate(stance.turn)
  painter.pen.scale(length, width)

  (butt, tip) = (-half_length, half_length)
  shoulder = tip - 17.0
  cone = line([point(shoulder, radius), point(tip, 0.0), point(shoulder, -radius)])
  barrel = box(butt, -radius, shoulder, radius, radius: 2.0)
  for shape in [cone, barrel] { painter.stroke(shape, outline, 2.6) }
  painter.fill(cone, wood)
  painter.fill(line([point(tip - 7.0, 2.9), point(tip, 0.0), point(tip - 7.0, -2.9)]), outline)
  painter.fill(barrel, eraser)
  painter.fill(box(butt + 7.0, -radius, butt + 12.0, radius), ferrule)
  painter.fill(box(butt + 12.0, -radius, shoulder, radius), color)
  painter.fill(box(butt + 12.0, 2.5, shoulder, radius), white, opacity: 0.25)
  painter.fill(box(butt + 12.0, -radius, shoulder, -2.5), outline, opacity: 0.2)
  painter.pen.restore()
}
