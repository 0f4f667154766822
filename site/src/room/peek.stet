// Where the Peek button's peephole is. The arrow keys steer it.
import ./geometry { Point, head_y, mix, point }
import ./slats { Slats }

// How many nudges it is from the middle of the slats, to the right and up.
pub type Peek { nudges: Point = Point {} }

pub fn Peek.new() -> Peek { Peek {} }

pub fn Peek.nudge(edit self, direction: Point) {
  moved = @nudges + direction
  @nudges = point(moved.x.clamp(-5.0, 5.0), moved.y.clamp(-4.0, 4.0))
}

// It keeps its place among the slats, wherever they're hauled to.
pub fn Peek.point_among(self, slats: Slats) -> Point {
  x = 45.0 * @nudges.x
  point(x, mix(slats.straight_y(0, x), head_y, 0.5 + 0.1 * @nudges.y))
}
