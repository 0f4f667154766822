// The sky, with its sun or moon and its clouds.
import browser
import math { tau }
import ../room/day { Sun }
import ../room/geometry { Point, head_y, mix, point, ramp, scatter }
import ./color { Color, hex, white }
import ./painter { Painter, box, oval }

// `tint` is the light on whatever is outside.
pub data Sky { low: Color, high: Color, tint: Color }
pub Sky is vector

const day_sky = Sky { low: hex(0xd9f1fb), high: hex(0x58aeea), tint: white }
const dusk_sky = Sky { low: hex(0xffb069), high: hex(0x8a78b8), tint: hex(0xe0a898) }
const night_sky = Sky { low: hex(0x2c3c6e), high: hex(0x0d1438), tint: hex(0x3d4878) }

pub fn Sky.under(sun: Sun) -> Sky {
  (far_from_dusk, fades_by) = if sun.is_moon { (night_sky, 0.2) } else { (day_sky, 0.4) }
  dusk_sky + (far_from_dusk - dusk_sky) * ramp(1.0 - sun.across.abs(), 0.0, fades_by)
}

// The painter's light should be white.
pub fn paint_sky(painter: Painter, sun: Sun, clock: F64) {
  sky = Sky.under(sun)
  painter.fill_graded(box(-300.0, -20.0, 300.0, head_y), 110.0, head_y, [sky.low, sky.high])
  at = point(225.0 * sun.across, mix(365.0, 60.0, sun.across.powi(2)))
  if sun.is_moon { paint_night(painter, at, sun.brightness()) } else { paint_sun(painter, at, sun) }

  cloud_painter = painter.under(sky.tint)
  for index in 0..3 {
    x = (clock * (2.0 + F64(index)) + 290.0 * F64(index) + 130.0).floor_mod(760.0) - 380.0
    paint_cloud(cloud_painter, point(x, 235.0 + 62.0 * F64(index)), 0.55, 0.6)
  }

  // This is the one whose shadow crosses the floor.
  opacity = 0.95 * (1.0 - ramp(sun.cloud_x.abs(), 700.0, 1100.0))
  paint_cloud(cloud_painter, at + point(0.3 * sun.cloud_x, -20.0), 1.15, opacity)
}

fn paint_sun(painter: Painter, at: Point, sun: Sun) {
  color = hex(0xfffbe6).mixed(hex(0xffc878), sun.across.powi(6))
  painter.glow(at, point(150.0, 150.0), color, 0.8 * sun.brightness())
  painter.fill(oval(at, 27.0, 27.0), color * 1.1)
}

fn paint_night(painter: Painter, moon: Point, brightness: F64) {
  for star in 0..46 {
    at = point(mix(-265.0, 265.0, scatter(star + 50)), mix(170.0, head_y, scatter(star + 150)))
    size = 0.7 + scatter(star)
    painter.fill(oval(at, size, size), white, opacity: 0.8 * brightness)
  }

  painter.glow(moon, point(90.0, 90.0), hex(0xbcd0ff), 0.4 * brightness)
  painter.fill(oval(moon, 21.0, 21.0), hex(0xf2f4ff))
  for (x, y, size) in [(-6.0, 6.0, 5.0), (8.0, -2.0, 3.5), (-2.0, -10.0, 3.0)] {
    painter.fill(oval(moon + point(x, y), size, size), hex(0xd3d9f0))
  }
}

fn paint_cloud(painter: Painter, base: Point, scale: F64, opacity: F64) {
  shape = box(-72.0, -12.0, 72.0, 14.0, radius: 13.0)
  for (x, y, radius) in [(-36.0, 14.0, 22.0), (-2.0, 23.0, 31.0), (36.0, 12.0, 21.0)] {
    shape.move_to(x + radius, y)
    shape.arc(x, y, radius, 0, tau)
  }

  painter.placed(base, scale, () => painter.fill(shape, hex(0xf4f8ff), opacity: opacity))
}
