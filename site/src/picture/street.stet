// What there is to spy on. The sun is behind the houses, so they're all in cool shade.
import browser
import ../room/geometry { Point, mix, point, scatter }
import ../room/room { Room }
import ./color { Color, hex, white }
import ./painter { Painter, box, curve, line, oval }
import ./sky { Sky, paint_sky }

const slate = hex(0x55658f)
const trim = hex(0xdfe8f5)
const lamplight = hex(0xffd27a)

data House { left: F64, right: F64, eaves: F64, color: Color }

const houses: List<House> = [
  House { left: -290.0, right: -160.0, eaves: 112.0, color: hex(0x8fa9cf) },
  House { left: -160.0, right: -30.0, eaves: 88.0, color: hex(0xb79fc4) },
  House { left: 30.0, right: 190.0, eaves: 150.0, color: hex(0x86b3c4) },
  House { left: 190.0, right: 320.0, eaves: 104.0, color: hex(0xa3a3d1) },
]

pub fn paint_street(painter: Painter, room: Room) {
  (sun, clock) = (room.sun(), room.seconds())
  paint_sky(painter.under(white), sun, clock)
  outside = painter.under(Sky.under(sun).tint)
  for index, house in houses { paint_house(outside, house, index, 1.0 - sun.warmth()) }
  outside.placed(point(110.0, 110.0), 1.0, () => paint_neighbor(outside, room.suspicion, clock))
  paint_tree(outside, point(0.0, 70.0), clock)
  paint_wire(outside, clock, has_birds: not sun.is_moon)
}

fn paint_house(painter: Painter, house: House, seed: Int, lamps: F64) {
  House { left, right, eaves, color } = house
  painter.fill(box(right - 42.0, eaves, right - 28.0, eaves + 44.0), color * 0.8)
  painter.fill(box(left, -20.0, right, eaves), color)
  ridge = point((left + right) / 2.0, eaves + 46.0)
  painter.fill(line([point(left - 6.0, eaves), ridge, point(right + 6.0, eaves)]), slate)
  for pane in 0..6 {
    x = mix(left, right, 0.2 + 0.3 * F64(pane % 3))
    y = 2.0 + 42.0 * F64(pane / 3)
    shape = box(x - 9.0, y, x + 9.0, y + 26.0, radius: 1.5)
    painter.stroke(shape, trim, 3.0)
    painter.fill(shape, slate)
    is_home = scatter(seed * 6 + pane) > 0.5
    if is_home { painter.under(white).fill(shape, lamplight, opacity: lamps) }
  }
}

// Someone across the street has blinds too, and peeks back at anyone who peeks for long.
fn paint_neighbor(painter: Painter, suspicion: F64, clock: F64) {
  pane = box(-40.0, -28.0, 40.0, 28.0, radius: 1.5)
  painter.stroke(pane, trim, 5.0)
  painter.fill(pane, slate * 0.35)
  for x in [-7.0, 7.0] {
    painter.under(white).fill(oval(point(x, 0.0), 5.0, 4.6 * suspicion), white)
    painter.fill(oval(point(x + 2.0 * (clock * 2.0).sin(), 0.0), 2.2, 2.2), slate * 0.2)
  }

  for slat in 0..8 {
    place = F64(slat) - 3.5
    (y, push) = (7.0 * place, 7.0 * suspicion / place)
    painter.stroke(curve(point(-37.0, y), point(0.0, y + push), point(37.0, y)), trim * 0.94, 6.2)
  }
}

fn paint_tree(painter: Painter, crown: Point, clock: F64) {
  painter.stroke(line([point(crown.x, -20.0), crown]), slate * 0.8, 9.0)
  for clump in 0..12 {
    sway = 2.0 * (clock * 1.3 + F64(clump)).sin()
    offset = point(70.0 * scatter(clump + 7) - 42.0 + sway, 62.0 - 7.0 * F64(clump))
    painter.fill(oval(crown + offset, 24.0, 21.0), hex(0x5fa58f) * (1.05 - 0.022 * F64(clump)))
  }
}

fn paint_wire(painter: Painter, clock: F64, has_birds: Bool) {
  painter.stroke(curve(point(-280.0, 250.0), point(0.0, 190.0), point(280.0, 250.0)), slate, 1.2)
  if not has_birds { return }
  for index, x in [-128.0, -104.0, 178.0] {
    perch = point(x, 220.0 + 30.0 * (x / 280.0).powi(2))
    facing = (clock * 0.5 + 2.0 * F64(index)).sin().sign()
    head = perch + point(4.5 * facing, 15.0 + (clock * 5.0 + F64(index)).sin() * 0.7)
    painter.fill(oval(perch + point(0.0, 7.0), 6.0, 7.5, turn: -0.5 * facing), slate)
    painter.fill(oval(head, 4.0, 4.0), slate)
    painter.stroke(line([head, head + point(6.5 * facing, -0.5)]), slate, 1.4)
    painter.stroke(line([perch + point(0.0, 5.0), perch + point(-9.0 * facing, -4.0)]), slate, 3.0)
  }
}
