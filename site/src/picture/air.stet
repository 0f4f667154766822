// Light that's seen in the air: the window's glow, its shafts, and the dust in them.
import browser
import ../rules/blinds { station_count }
import ../room/bands { Band, openness }
import ../room/day { Sun }
import ../room/floor { Spot }
import ../room/geometry { floor_y, mix, point, ramp, scatter, station_x }
import ../room/sunshine { is_clear }
import ./color { hex, white }
import ./lighting { Lighting }
import ./painter { Painter, line, oval }

const mote_count = 130

pub fn paint_air(painter: Painter, sun: Sun, openings: [Band], lighting: Lighting, clock: F64) {
  lit = painter.under(lighting.direct)
  clear_share = openness(openings)
  painter.pen.global_composite_operation = :screen
  lit.glow(point(0.0, 190.0), point(620.0, 520.0), white, 0.07 + 0.15 * clear_share)

  // A shaft stands out most in a dark room.
  opacity = mix(0.075, 0.022, ramp(clear_share, 0.05, 0.6)) * sun.clearness(0.0)
  for band in openings { paint_shaft(lit, sun, band, opacity) }
  for mote in 0..mote_count { paint_mote(lit, sun, openings, mote, clock) }
  painter.pen.global_composite_operation = :source_over
}

// A shaft is a few sheets of light laid over each other. Narrow gaps are too faint to have one.
fn paint_shaft(painter: Painter, sun: Sun, band: Band, opacity: F64) {
  for (share, least_height) in [(0.95, 20.0), (0.05, 26.0), (0.7, 32.0), (0.3, 40.0)] {
    top = List
      .filled_by(station_count, station => station)
      .filter(station => band.high[station] - band.low[station] > least_height)
      .map(station => point(station_x(station), mix(band.low[station], band.high[station], share)))
    if top.size < 2 { continue }
    foot = top.map(at => sun.landing(at)).map(spot => painter.camera.on_floor(spot.x, spot.depth))
    painter.fill(line(top + foot.reversed()), white, opacity: opacity)
  }
}

// A speck of dust shows only while a ray is passing through it.
fn paint_mote(painter: Painter, sun: Sun, openings: [Band], mote: Int, clock: F64) {
  drift = clock * 0.25 + F64(mote)
  spot = Spot {
    x: mix(-380.0, 380.0, scatter(mote + 500)) + 26.0 * drift.sin(),
    depth: mix(30.0, 400.0, scatter(mote + 700)) + 14.0 * (drift * 0.7).cos(),
  }

  height = (400.0 * scatter(mote + 900) - clock * (2.0 + 3.0 * scatter(mote))).floor_mod(400.0)
  if not is_clear(openings, sun.source(spot, height: height)) { return }
  size = 0.7 + spot.depth / 350.0
  at = painter.camera.project(point(spot.x, floor_y + height), spot.depth)
  painter.fill(oval(at, size, size), white, opacity: 0.45 + 0.3 * (drift * 5.0).sin())
}

// Darkens the corners, so that the eye goes to the window.
pub fn paint_vignette(painter: Painter) {
  corner = painter.camera.point_under(painter.camera.width, 0.0)
  bottom = painter.camera.point_under(0.0, painter.camera.height).y
  gradient = painter.pen.create_radial_gradient(0, 40, 380, 0, 40, 1000)
  gradient.add_color_stop(0, hex(0x0a1018).css(opacity: 0.0))
  gradient.add_color_stop(1, hex(0x0a1018).css(opacity: 0.5))
  painter.pen.fill_style = gradient
  painter.pen.fill_rect(-corner.x, bottom, 2.0 * corner.x, corner.y - bottom)
}
