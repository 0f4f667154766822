// What hangs in front of the blinds, to work them by.
import browser
import ../room/cord { Cord }
import ../room/geometry { Point, point }
import ../room/wand { Wand, wand_length, wand_top }
import ./color { hex }
import ./painter { Painter, box, curve, line, oval }

const string = hex(0xfff6e2)
const brass = hex(0xf0a93c)
const shadow = hex(0x2a1a10)

pub fn paint_cord(painter: Painter, cord: Cord) {
  (anchor, tassel) = (cord.anchor(), cord.tassel())

  // The middle of the cord trails behind its tassel.
  strand = curve(anchor, (anchor + tassel) / 2.0 - point(cord.swing_speed * 0.05, 0.0), tassel)
  painter.stroke(strand, shadow, 4.5, opacity: 0.4)
  painter.stroke(strand, string, 2.4)
  painter.fill(oval(anchor, 5.0, 5.0), brass * 0.7)
  paint_tassel(painter, tassel, cord.swing.atan2(anchor.y - tassel.y))
}

fn paint_tassel(painter: Painter, top: Point, lean: F64) {
  painter.pen.save()
  painter.pen.translate(top.x, top.y)
  painter.pen.rotate(lean)
  bell = Path2D("M -4 2 L 4 2 C 5 -10 12 -18 12 -28 C 12 -40 -12 -40 -12 -28 C -12 -18 -5 -10 -4 2")
  painter.stroke(bell, shadow, 3.0, opacity: 0.4)
  painter.fill_graded(bell, 2.0, -38.0, [brass, brass, brass * 0.72])
  painter.fill(oval(point(-4.0, -23.0), 2.2, 6.5, turn: -0.25), string, opacity: 0.6)
  painter.pen.restore()
}

pub fn paint_wand(painter: Painter, wand: Wand) {
  tip = wand_top - point(0.0, wand_length)
  rod = line([wand_top, tip + point(0.0, 20.0)])
  painter.stroke(rod, shadow, 8.0, opacity: 0.45)
  painter.stroke(rod, brass * 0.8, 5.5)
  painter.fill(oval(wand_top, 5.0, 5.0), brass * 0.7)

  // The grooves in the handle climb as it turns.
  handle = box(tip.x - 8.0, tip.y, tip.x + 8.0, tip.y + 60.0, radius: 8.0)
  painter.stroke(handle, shadow, 3.0, opacity: 0.45)
  painter.fill(handle, brass)
  climb = (wand.twist * 72.0).floor_mod(12.0)
  painter.inside(handle, () => {
    for groove in -1..=5 {
      middle = tip + point(0.0, climb + 12.0 * F64(groove))
      painter.stroke(line([middle - point(9.0, 5.0), middle + point(9.0, 5.0)]), brass * 0.62, 3.0)
    }
  })
}
