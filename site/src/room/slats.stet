// The spring in the slats. It only proposes where they go, and Blinds has the last word.
import ../rules/blinds { Blinds, are_clear_of, last_station, station_count }
import ../rules/column { Lift, slat_count, thickness }
import ../rules/wedge { Wedge, Wedges, have_room, no_wedges, pencil_length }
import ./bands { edge_at }
import ./geometry { half_width, microns, millimeters, mix, scatter, share_along, station_x }

// The springs are stiff, so they'd blow up with a step much longer than this.
pub const step_seconds = 0.004

// Together these make a plucked slat shiver six times a second, for about two seconds.
const tension = 20_000.0
const drag = 3.6
const inner_friction = 10.0
const top_speed = 900.0

// No two slats are quite alike, so they drift out of step.
const stiffness: List<F64> = List.filled_by(slat_count, slat => mix(950.0, 1500.0, scatter(slat)))

// A press bends a slat for this far on each side of it.
const dent_width = 150.0

pub type Direction = up | down

// Something at x that holds a slat `depth` above or below its straight line.
pub data Press { slat: Int, x: F64, direction: Direction, depth: F64 }

pub type Slats {
  pub readonly blinds: Blinds,
  speeds: List<List<F64>>,  // By station, and then by slat.
}

pub fn Slats.new(left: Lift, right: Lift) -> Slats {
  speeds = List.filled(station_count, List.filled(slat_count, 0.0))
  Slats { blinds: Blinds.straight(left, right), speeds }
}

pub fn Slats.y(self, slat: Int, station: Int) -> F64 {
  millimeters(@blinds.columns[station].heights[slat])
}

pub fn Slats.y_at(self, slat: Int, x: F64) -> F64 {
  edge_at(List.filled_by(station_count, station => @y(slat, station)), share_along(x))
}

// Where the slat would be at x if it weren't bent.
pub fn Slats.straight_y(self, slat: Int, x: F64) -> F64 {
  mix(@y(slat, 0), @y(slat, last_station), share_along(x))
}

pub fn Slats.bend(self, slat: Int, station: Int) -> F64 {
  @y(slat, station) - @straight_y(slat, station_x(station))
}

// Whether any slat is bent by more than its own thickness.
pub fn Slats.are_bent(self) -> Bool {
  any slat in 0..slat_count {
    any station in 0..station_count { @bend(slat, station).abs() > millimeters(thickness) }
  }
}

// Parts the slats for a pencil that has just been wedged. Left to a step, that would fling them.
pub fn Slats.make_way(edit self, wedges: Wedges) {
  (left, right) = (@blinds.left().rail, @blinds.right().rail)
  heights = @blinds.columns.map(column => copy column.heights)
  @blinds = Blinds.arranged(left, right, heights, wedges: wedges)
}

// Moves on by one step, with the rail's ends at these heights.
pub fn Slats.step(
  edit self,
  left: Lift,
  right: Lift,
  presses: [Press],
  wedges: Wedges = no_wedges,
) {
  claim @blinds.left().rail == left and @blinds.right().rail == right
  claim if have_room(wedges, left, right) { are_clear_of(@blinds, wedges) }

  var speeds = List.filled_by(station_count, station => {
    List.filled_by(slat_count, slat => @next_speed(slat, station))
  })

  var wishes = List.filled_by(station_count, station => {
    List.filled_by(slat_count, slat => {
      microns(@y(slat, station) + speeds[station][slat] * step_seconds)
    })
  })

  for press in presses { @hold(press, edit wishes, edit speeds) }
  for entry in wedges {
    if entry is some(wedge) { pinch(wedge, edit wishes, edit speeds) }
  }

  @blinds = Blinds.arranged(left, right, wishes, wedges: wedges)
  @rebound(wishes, edit speeds)
  @speeds = speeds
}

fn Slats.next_speed(self, slat: Int, station: Int) -> F64 {
  if station == 0 or station == last_station { return 0.0 }
  speed = @speeds[station][slat]
  curve = @y(slat, station - 1) + @y(slat, station + 1) - 2.0 * @y(slat, station)
  slip = @speeds[station - 1][slat] + @speeds[station + 1][slat] - 2.0 * speed
  spring = tension * curve - stiffness[slat] * @bend(slat, station)
  speed + (spring + inner_friction * slip - drag * speed) * step_seconds
}

// Keeps the pressed slat out of the dent, along with any others that it runs into.
fn Slats.hold(self, press: Press, edit wishes: List<List<Int>>, edit speeds: List<List<F64>>) {
  (sign, pushed) = match press.direction {
    :up => (1, slat_count - press.slat)
    :down => (-1, press.slat + 1)
  }

  for station in 1..last_station {
    x = station_x(station)
    depth = press.depth * dent(x, press.x)
    if depth <= 0.0 { continue }
    edge = microns(@straight_y(press.slat, x) + F64(sign) * depth)
    for count in 0..pushed {
      slat = press.slat + sign * count
      limit = edge + sign * count * thickness
      if sign * wishes[station][slat] < sign * limit {
        wishes[station][slat] = limit
        speeds[station][slat] = 0.0
      }
    }
  }
}

// Keeps a pencil's slats against its ends, so that the three of them move as one.
fn pinch(wedge: Wedge, edit wishes: List<List<Int>>, edit speeds: List<List<F64>>) {
  (under, over) = (wedge.gap - 1, wedge.gap)
  for station in 1..last_station {
    slack = wishes[station][over] - wishes[station][under] - pencil_length
    if slack <= 0 or not wedge.stands_at(station) { continue }
    wishes[station][under] += slack / 2
    wishes[station][over] -= slack - slack / 2
    speed = (speeds[station][under] + speeds[station][over]) / 2.0
    speeds[station][under] = speed
    speeds[station][over] = speed
  }
}

// The shape of a dent, which is 1 at its middle and dies away before the slat's ends.
fn dent(x: F64, middle: F64) -> F64 {
  room = if x < middle { middle + half_width } else { half_width - middle }
  share = (x - middle) / room.clamp(1.0, dent_width)
  max(1.0 - share * share, 0.0).powi(2)
}

// A slat that didn't get its wish has hit something, and takes the speed of the blow.
fn Slats.rebound(self, wishes: [List<Int>], edit speeds: List<List<F64>>) {
  for station in 1..last_station {
    for slat in 0..slat_count {
      shove = millimeters(@blinds.columns[station].heights[slat] - wishes[station][slat])
      speed = speeds[station][slat] + shove / step_seconds
      speeds[station][slat] = speed.clamp(-top_speed, top_speed)
    }
  }
}
