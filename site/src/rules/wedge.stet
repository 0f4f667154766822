// Where a wedged pencil stands, and how much room it takes.
must not panic

import ./blinds { between, last_station, slat_length, station_count }
import ./column { Lift, max_lift, slat_count, thickness }

pub const pencil_count = 3

// This is measured between the middles of its two slats, and is as tall as a finger's peephole.
pub const pencil_length = 68_000

// A pencil keeps a sixth of a slat's length from each end.
pub const outer_mark = slat_length / 2 - slat_length / 6

const station_spacing = slat_length / last_station

// Gap n is above n slats, so it's between the slats that are numbered n - 1 and n.
pub type Gap = Int where 1 <= it < slat_count

// x is in microns to the right of the slats' middle.
pub data Wedge { gap: Gap, x: Int where -outer_mark <= it <= outer_mark }

// This has an entry for each pencil, which is none unless it's wedged.
pub type Wedges = [Wedge?; pencil_count]

pub const no_wedges: Wedges = [none, none, none]

fn Wedge.distance_to(self, station: Int) -> Int {
  require 0 <= station < station_count

  (station * station_spacing - slat_length / 2 - @x).abs()
}

// A pencil stands on one straight piece of a slat, so it holds the station at each end of that.
pub fn Wedge.stands_at(self, station: Int) -> Bool {
  require 0 <= station < station_count

  @distance_to(station) < station_spacing
}

// How much a pencil adds to the least height of its gap. A slat can't bend sharply, so that tapers
// off, and is gone before it reaches a pencil that's a quarter of a slat away.
pub fn Wedge.bulge(self, station: Int) -> Int {
  require 0 <= station < station_count
  claim 0 <= result <= pencil_length - thickness
  claim if @stands_at(station) { result == pencil_length - thickness }

  taper = 4 * station_spacing
  left = (station_spacing + taper - @distance_to(station)).clamp(0, taper)
  (pencil_length - thickness) * left / taper
}

// The room that's taken at a station by the pencils that are above a slat.
pub fn room_taken(wedges: Wedges, station: Int, above: Int = 0) -> Int {
  require 0 <= station < station_count

  wedges.sum(entry => if entry is some(wedge) and wedge.gap > above { wedge.bulge(station) } else { 0 })
}

// Whether a pencil stands at this station, and the rails leave too little room there.
pub fn is_cramped(wedges: Wedges, left: Lift, right: Lift, station: Int) -> Bool {
  require 0 <= station < station_count

  wedges.any(entry => entry is some(wedge) and wedge.stands_at(station))
    and between(left, right, station) + room_taken(wedges, station) > max_lift
}

pub spec fn have_room(wedges: Wedges, left: Lift, right: Lift) -> Bool {
  every station in 0..station_count { not is_cramped(wedges, left, right, station) }
}
