// Where the cat can be touched. This is made of the shapes that it's painted from, so they agree.
import browser
import ../room/geometry { Point }
import ../room/room { Room }
import ./camera { Camera, magnification }
import ./cat_body { body_shape }
import ./cat_face { head_outline, head_stance, rim_width }

// A touch can miss the fur by this many pixels.
const margin_pixels = 3.0

// A finger's way is searched in steps this long, which is less than half the width of the tail.
const search_step = 6.0

// A shape on the plane of the wall, with all that's within `margin` of it.
data Part { shape: Path2D, margin: F64 }

// Only a pen can say whether a point is in a shape. Nothing is drawn with it.
pub type CatOutline { pen: OffscreenCanvasRenderingContext2D, parts: List<Part> }

pub fn CatOutline.new(camera: Camera, room: Room) -> CatOutline {
  pen = OffscreenCanvas(1, 1).get_context("2d") else panic("a new canvas has no pen")
  pen.line_cap = :round
  pen.line_join = :round

  (spot, margin) = (room.cat.spot(), margin_pixels / camera.zoom())
  (foot, scale) = (camera.on_floor(spot.x, spot.depth), magnification(spot.depth))
  (middle, tilt) = head_stance(room.figure)
  body = placed(body_shape(room.figure, room.seconds()), foot, scale, 0.0)
  head = placed(Path2D(head_outline), foot + middle * scale, scale, tilt)
  past_rim = margin + rim_width / 2.0 * scale
  CatOutline { pen, parts: [Part { shape: body, margin }, Part { shape: head, margin: past_rim }] }
}

fn placed(shape: Path2D, origin: Point, scale: F64, turn: F64) -> Path2D {
  (along, across) = (scale * turn.cos(), scale * turn.sin())
  moved = Path2D()
  moved.add_path(shape, a: along, b: across, c: -across, d: along, e: origin.x, f: origin.y)
  moved
}

pub fn CatOutline.has(self, at: Point) -> Bool {
  @parts.any(part => {
    @pen.line_width = 2.0 * part.margin
    @pen.is_point_in_path(part.shape, at.x, at.y, :nonzero)
      or @pen.is_point_in_stroke(part.shape, at.x, at.y)
  })
}

// The last of the fur that's passed on the way between two points. This leaves out the margin,
// which takes far longer to test.
pub fn CatOutline.last_fur(self, from: Point, to: Point) -> Point? {
  steps = ((to - from).length() / search_step).ceil().to_int_clamped()
  for step in reverse 1..steps {
    at = from + (to - from) * (F64(step) / F64(steps))
    if @parts.any(part => @pen.is_point_in_path(part.shape, at.x, at.y, :nonzero)) { return at }
  }

  none
}
