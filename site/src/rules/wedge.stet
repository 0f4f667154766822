// Where a wedged pencil stands, how much room it takes, and what pops it out.
must not panic

import ./blinds { between, last_station, slat_length, station_count }
import ./column { Column, Lift, gathered_count, max_lift, pitch, slat_count, thickness }

pub const pencil_count = 3

// This is measured between the middles of its two slats, and is as tall as a finger's peephole.
pub const pencil_length = 68_000

// A pencil keeps a sixth of a slat's length from each end.
pub const outer_mark = slat_length / 2 - slat_length / 6

const station_spacing = slat_length / last_station

// Gap n is above n slats, so it's between the slats that are numbered n - 1 and n.
pub type Gap = Int where 1 <= it < slat_count

// x is in microns to the right of the slats' middle.
pub data Wedge { gap: Gap, x: Int where -outer_mark <= it <= outer_mark }

// This has an entry for each pencil, which is none unless it's wedged.
pub type Wedges = [Wedge?; pencil_count]

pub const no_wedges: Wedges = [none, none, none]

fn Wedge.distance_to(self, station: Int) -> Int {
  require 0 <= station < station_count

  (station * station_spacing - slat_length / 2 - @x).abs()
}

// A pencil stands on one straight piece of a slat, so it holds the station at each end of that.
pub fn Wedge.stands_at(self, station: Int) -> Bool {
  require 0 <= station < station_count

  @distance_to(station) < station_spacing
}

// How much a pencil adds to the least height of its gap. A slat can't bend sharply, so that tapers
// off, and is gone before it reaches a pencil that's a quarter of a slat away.
pub fn Wedge.bulge(self, station: Int) -> Int {
  require 0 <= station < station_count
  claim 0 <= result <= pencil_length - thickness
  claim if @stands_at(station) { result == pencil_length - thickness }

  taper = 4 * station_spacing
  left = (station_spacing + taper - @distance_to(station)).clamp(0, taper)
  (pencil_length - thickness) * left / taper
}

// The room that's taken at a station by the pencils that are above a slat.
pub fn room_taken(wedges: Wedges, station: Int, above: Int = 0) -> Int {
  require 0 <= station < station_count

  wedges.sum(entry => if entry is some(wedge) and wedge.gap > above {
    wedge.bulge(station)
  } else {
    0
  })
}

// Whether a pencil stands at this station, and the rails leave too little room there.
fn is_cramped(wedges: Wedges, left: Lift, right: Lift, station: Int) -> Bool {
  require 0 <= station < station_count

  wedges.any(entry => entry is some(wedge) and wedge.stands_at(station))
    and between(left, right, station) + room_taken(wedges, station) > max_lift
}

pub spec fn have_room(wedges: Wedges, left: Lift, right: Lift) -> Bool {
  every station in 0..station_count { not is_cramped(wedges, left, right, station) }
}

// Whether the pencil's slats, were they straight, would be less than half their usual distance
// apart.
pub fn Wedge.is_reached(self, left: Lift, right: Lift) -> Bool {
  // The stack has to have lifted one end of the lower slat, and it always pops a pencil that it has
  // gathered at both.
  claim if result { gathered_count(max(left, right)) >= @gap }
  claim if gathered_count(min(left, right)) > @gap { result }

  (first, last) = (Column.on_ladder(left).heights, Column.on_ladder(right).heights)
  (left_gap, right_gap) = (first[@gap] - first[@gap - 1], last[@gap] - last[@gap - 1])
  weighted = left_gap * (slat_length / 2 - @x) + right_gap * (slat_length / 2 + @x)
  2 * weighted < pitch * slat_length
}

pub fn Wedge.crowds(self, other: Wedge) -> Bool {
  (@x - other.x).abs() < slat_length / 4 and (@gap - other.gap).abs() < 5
}

// Of two in one gap, the one on the left counts as the lower.
fn Wedge.is_below(self, other: Wedge) -> Bool { (@gap, @x) < (other.gap, other.x) }

// Whether the pencil is the lowest of those that compete for room that isn't there.
fn Wedge.is_squeezed_out(self, wedges: Wedges, left: Lift, right: Lift) -> Bool {
  claim if result { not have_room(wedges, left, right) }
  claim (not result) == every station in 0..station_count {
    @bulge(station) == 0 or not is_cramped(@and_above(wedges), left, right, station)
  }

  rivals = @and_above(wedges)
  proof fewer_have_room(rivals, wedges, left, right)
  any station in 0..station_count {
    @bulge(station) > 0 and is_cramped(rivals, left, right, station)
  }
}

fn Wedge.and_above(self, wedges: Wedges) -> Wedges {
  keeping(wedges, other => not other.is_below(self))
}

pub fn keeping(wedges: Wedges, is_kept: fn(Wedge) -> Bool) -> Wedges {
  [kept(wedges[0], is_kept), kept(wedges[1], is_kept), kept(wedges[2], is_kept)]
}

fn kept(entry: Wedge?, is_kept: fn(Wedge) -> Bool) -> Wedge? {
  if is_kept(try entry) { entry } else { none }
}

// The stack hasn't reached any of the pencils, and the rails leave room for them all.
pub spec fn can_stay(wedges: Wedges, left: Lift, right: Lift) -> Bool {
  have_room(wedges, left, right) and every entry in wedges {
    if entry is some(wedge) { not wedge.is_reached(left, right) }
  }
}

// The pencils that stay wedged with the rail's ends at these heights.
pub fn survivors(wedges: Wedges, left: Lift, right: Lift) -> Wedges {
  claim can_stay(result, left, right) and are_among(result, wedges)

  // A pencil falls only if the stack has reached it, or if it and those above it lack room.
  claim every pencil in 0..pencil_count {
    if wedges[pencil] is some(wedge) and result[pencil] is none {
      wedge.is_reached(left, right)
        or wedge.is_squeezed_out(unreached(wedges, left, right), left, right)
    }
  }

  // None falls without cause, and with both cords down there's never a cause.
  claim if can_stay(wedges, left, right) or (left == 0 and right == 0) { result == wedges }

  making_room(unreached(wedges, left, right), left, right)
}

fn unreached(wedges: Wedges, left: Lift, right: Lift) -> Wedges {
  keeping(wedges, wedge => not wedge.is_reached(left, right))
}

fn making_room(wedges: Wedges, left: Lift, right: Lift) -> Wedges {
  claim have_room(result, left, right) and are_among(result, wedges)
  claim if have_room(wedges, left, right) { result == wedges }

  left_in = keeping(wedges, wedge => not wedge.is_squeezed_out(wedges, left, right))
  prove every station in 0..station_count { not is_cramped(left_in, left, right, station) } by {
    lowest_has_room(left_in, wedges, left, right, station)
  }

  left_in
}

spec fn are_among(few: Wedges, many: Wedges) -> Bool {
  every pencil in 0..pencil_count { few[pencil] is none or few[pencil] == many[pencil] }
}

// Of those that take room at a station, the lowest was judged along with all the others.
proof fn lowest_has_room(few: Wedges, many: Wedges, left: Lift, right: Lift, station: Int) {
  require 0 <= station < station_count and are_among(few, many)
  require every pencil in 0..pencil_count {
    if few[pencil] is some(wedge) { not wedge.is_squeezed_out(many, left, right) }
  }

  claim not is_cramped(few, left, right, station)

  lowest = lower(lower(few[0], few[1], station), few[2], station) else return
  if lowest.bulge(station) == 0 { return }
  takes_no_more(few, lowest.and_above(many), left, right, station)
}

// The lower of two pencils, preferring one that takes room at the station.
spec fn lower(a: Wedge?, b: Wedge?, station: Int) -> Wedge? {
  require 0 <= station < station_count

  one = a else return b
  other = b else return a
  if other.bulge(station) == 0 or (one.bulge(station) > 0 and one.is_below(other)) { a } else { b }
}

proof fn takes_no_more(few: Wedges, many: Wedges, left: Lift, right: Lift, station: Int) {
  require 0 <= station < station_count
  require every pencil in 0..pencil_count {
    if few[pencil] is some(wedge) and wedge.bulge(station) > 0 { many[pencil] == wedge }
  }

  claim if is_cramped(few, left, right, station) { is_cramped(many, left, right, station) }
}

proof fn fewer_have_room(few: Wedges, many: Wedges, left: Lift, right: Lift) {
  claim if are_among(few, many) and have_room(many, left, right) { have_room(few, left, right) }
}
