// The parts of the room that stay put: the wall, the floor and the window's frame.
import browser
import ../room/bands { glass_bottom }
import ../room/geometry { floor_y, half_width, head_y, scatter }
import ./color { hex }
import ./painter { Painter, box, line }

const wallpaper = hex(0x4c7773)
const woodwork = hex(0xe9dfca)
const oak = hex(0x9a7450)
const black = hex(0x000000)

const board_width = 78.0
const room_depth = 1000.0

pub fn glass() -> Path2D { box(-half_width, glass_bottom, half_width, head_y) }

pub fn paint_wall(painter: Painter) {
  corner = painter.camera.point_under(painter.camera.width, 0.0)
  painter.fill(box(-corner.x, floor_y, corner.x, corner.y), wallpaper)

  stripes = Path2D()
  count = (corner.x / 56.0).ceil().to_int_clamped(0, 100)
  for index in -count..=count {
    stripes.rect(F64(index) * 56.0 - 14.0, floor_y, 28, corner.y - floor_y)
  }

  painter.fill(stripes, wallpaper * 1.05)
  painter.fill(box(-corner.x, floor_y, corner.x, floor_y + 36.0), woodwork * 0.8)
  painter.fill(box(-corner.x, floor_y + 29.0, corner.x, floor_y + 37.0), woodwork * 0.9)
}

pub fn paint_frame(painter: Painter) {
  side = half_width + 26.0
  top = head_y + 44.0
  painter.fill(box(-side - 5.0, -48.0, side + 5.0, top + 2.0, radius: 6.0), black, opacity: 0.14)
  painter.fill(box(-side, -40.0, side, top, radius: 2.0), woodwork * 0.9)
  painter.fill(box(17.0 - side, -14.0, side - 17.0, top - 17.0), woodwork * 0.72)
  painter.fill(box(-side, -34.0, side, -26.0), black, opacity: 0.2)
  painter.fill(box(-side - 16.0, -28.0, side + 16.0, -12.0, radius: 4.0), woodwork)
}

pub fn paint_floor(painter: Painter) {
  half = painter.camera.point_under(painter.camera.width, 0.0).x
  count = (max(half, painter.camera.eye().x.abs()) / board_width).ceil().to_int_clamped(0, 100)
  painter.fill(box(-half, -4000.0, half, floor_y), oak * 0.6)
  for board in -count..count { paint_board(painter, board) }
}

// A floorboard is two planks of slightly different colors, end to end.
fn paint_board(painter: Painter, board: Int) {
  left = F64(board) * board_width + 0.7
  right = left + board_width - 1.4
  joint = 60.0 + 520.0 * scatter(board)
  for index, (far, near) in [(0.0, joint), (joint + 2.0, room_depth)] {
    corners = [(left, far), (right, far), (right, near), (left, near)]
    plank = line(corners.map(((x, depth)) => painter.camera.on_floor(x, depth)))
    painter.fill(plank, oak * (0.92 + 0.14 * scatter(board * 2 + index + 300)))
  }
}
