// The blinds: their slats, their ladders and their two rails.
import browser
import ../rules/blinds { last_station }
import ../rules/column { slat_count }
import ../room/bands { Band, edge_at, head_rail_bottom, rail_band, slat_band }
import ../room/geometry { Point, half_width, head_y, mix, point, share_along, station_x }
import ../room/room { Room }
import ../room/slats { Slats }
import ./color { Color, hex }
import ./painter { Painter, box, line }

const enamel = hex(0xf3e7cd)
const seam = hex(0x7d6446)

// The ladders are dark, so that they show against shut slats as well as the sky.
const twine = hex(0x6b4526)

// The ladders are just inside the slats' ends.
const ladder_x = half_width - 16.0
const rung_reach = 5.0

// The tips lap over the frame, or a line of sky would show where they meet it.
const tip_x = half_width + 3.0

pub fn paint_blinds(painter: Painter, room: Room) {
  rail = rail_band(room.slats.blinds, room.wand.twists[0])
  paint_band(painter, rail, enamel * 0.84)
  for slat in 0..slat_count {
    // A slat catches more light as it bows up, which makes its shiver easy to see.
    glint = (room.slats.bend(slat, last_station / 2) * 0.014).clamp(-0.12, 0.1)
    face = slat_band(room.slats.blinds, slat, room.wand.twists[slat])
    paint_band(painter, face, enamel * (1.0 + glint))
  }

  for x in [-ladder_x, ladder_x] {
    paint_ladder(painter, room.slats, x, edge_at(rail.low, share_along(x)))
  }

  paint_head_rail(painter)
}

fn paint_head_rail(painter: Painter) {
  (side, top) = (half_width + 6.0, head_y + 24.0)
  shape = box(-side, head_rail_bottom, side, top, radius: 3.0)
  painter.fill_graded(shape, head_rail_bottom, top, [enamel * 0.74, enamel, enamel * 0.9])
}

// A slat is slightly domed, so it's brighter along its top.
fn paint_band(painter: Painter, band: Band, color: Color) {
  painter.fill(outline(band), color * 0.88)
  crown = List.filled_by(band.low.size, at => mix(band.low[at], band.high[at], 0.45))
  painter.fill(outline(Band { ..band, low: crown }), color)
  painter.stroke(line(edge_points(band.low)), seam, 0.9, opacity: 0.7)
}

// Each rung is just under its slat, and is gathered with it.
fn paint_ladder(painter: Painter, slats: Slats, x: F64, bottom: F64) {
  (left, right) = (x - rung_reach, x + rung_reach)
  ladder = Path2D()
  for side in [left, right] {
    ladder.add_path(line([point(side, head_y), point(side, bottom)]))
  }

  for slat in 0..slat_count {
    y = slats.straight_y(slat, x) - 3.0
    ladder.add_path(line([point(left, y), point(right, y)]))
  }

  painter.stroke(ladder, twine, 2.0)
  painter.fill(box(left - 3.0, bottom - 3.0, right + 3.0, bottom + 2.0, radius: 2.0), seam)
}

fn outline(band: Band) -> Path2D {
  line(edge_points(band.low) + edge_points(band.high).reversed())
}

fn edge_points(edge: [F64]) -> List<Point> {
  stations = List.filled_by(edge.size, station => point(station_x(station), edge[station]))
  [point(-tip_x, edge[0])] + stations + [point(tip_x, edge[last_station])]
}
