// The cat's head, which always faces the viewer. Its middle is at the origin.
import browser
import ../room/geometry { Point, point }
import ../room/pose { Figure, Pose }
import ./cat_body { fur, turned, white_fur }
import ./color { hex, white }
import ./painter { Painter, curve, line, oval }

const pink = hex(0xe89a9a)
const ink = hex(0x2b2630)
const iris = hex(0xf4d35e)

// A dark line this wide runs round the head, half of it outside the outline.
pub const rim_width = 2.6

pub const head_outline = "M 0 -22 C 18 -22 30 -14 29 -1 C 29 5 28 9 26 12 C 28 20 28 29 25 36"
  + " C 18 33 12 28 9 22 Q 0 24 -9 22 C -12 28 -18 33 -25 36 C -28 29 -28 20 -26 12"
  + " C -28 9 -29 5 -29 -1 C -30 -14 -18 -22 0 -22 Z"

const blaze_outline =
  "M 0 9 C 3 0 6 -4 13 -8 C 19 -13 14 -22 0 -22 C -14 -22 -19 -13 -13 -8" + " C -6 -4 -3 0 0 9 Z"

// Where the head's middle is on the cat, and how far it's tilted.
pub fn head_stance(figure: Figure) -> (Point, F64) {
  (turned(figure.pose.head, figure.facing), figure.pose.head_tilt * figure.facing)
}

// Paints the head without its features, and returns its silhouette.
pub fn paint_head(painter: Painter) -> Path2D {
  head = Path2D(head_outline)
  painter.stroke(head, fur * 0.5, rim_width, opacity: 0.6)
  painter.fill(head, fur * 1.04)
  painter.fill(Path2D(blaze_outline), white_fur)
  for side in [-1.0, 1.0] {
    ear = [point(22.5 * side, 16.0), point(22.5 * side, 30.0), point(13.0 * side, 21.0)]
    painter.fill(line(ear), pink * 0.9)
  }

  head
}

pub fn paint_features(painter: Painter, pose: Pose, clock: F64) {
  is_blinking = clock.floor_mod(4.3) < 0.13
  painter.fill(oval(point(0.0, -14.5), 4.6 * pose.yawn, 6.0 * pose.yawn), pink * 0.6)
  for side in [-1.0, 1.0] {
    paint_eye(painter, 12.5 * side, if is_blinking { 0.0 } else { pose.eyes_open })
    lip = curve(point(0.0, -9.0), point(2.5 * side, -14.0), point(6.5 * side, -10.5))
    painter.stroke(lip, ink, 1.1)
    for rise in [-5.0, 0.0, 5.0] {
      (root, tip) = (point(15.0 * side, rise * 0.3 - 9.0), point(42.0 * side, rise * 1.3 - 10.0))
      painter.stroke(curve(root, point(28.0 * side, rise - 6.0), tip), white_fur, 0.7, opacity: 0.8)
    }
  }

  painter.fill(Path2D("M -3.6 -4.6 Q 0 -3 3.6 -4.6 Q 2.6 -8 0 -9.2 Q -2.6 -8 -3.6 -4.6"), pink)
}

fn paint_eye(painter: Painter, x: F64, openness: F64) {
  if openness < 0.2 {
    painter.stroke(curve(point(x - 5.5, 2.5), point(x, -3.0), point(x + 5.5, 2.5)), ink, 1.7)
    return
  }

  // The lid comes down from above.
  eye = oval(point(x, 2.5), 6.0, 6.0)
  lid = 11.0 * openness - 1.5
  painter.inside(eye, () => {
    painter.under(hex(0xe0e0e0)).fill(eye, iris)
    painter.fill(oval(point(x, 2.5), 1.4 + 2.4 * openness, 5.2), ink)
    painter.under(white).fill(oval(point(x + 1.8, 4.6), 1.3, 1.3), white_fur)
    painter.fill(oval(point(x, lid + 20.0), 40.0, 20.0), fur * 0.94)
    painter.stroke(line([point(x - 7.0, lid), point(x + 7.0, lid)]), ink, 1.3)
  })
}
