// Where the slats are. Only this file can move them, so no spring or finger can break their rules.
must not panic

import ./column { Column, Lift, head_height, is_resting, max_lift, slat_count }
import ./wedge { Wedges, have_room, no_wedges, pencil_length, room_taken }

pub const slat_length = 540_000

// A slat is a row of straight pieces that join at evenly spaced stations. The first and last
// stations are its ends.
pub const station_count = 25
pub const last_station = station_count - 1

// A Column keeps its slats in order, so they're in order at every station.
pub type Blinds { pub readonly columns: List<Column> }
  claim @columns.size == station_count
  claim is_resting(@columns[0]) and is_resting(@columns[last_station])

// Wherever a pencil stands, its two slats are at least its length apart.
pub spec fn are_clear_of(blinds: Blinds, wedges: Wedges) -> Bool {
  every station in 0..station_count { is_clear_of(blinds.columns[station], wedges, station) }
}

spec fn is_clear_of(column: Column, wedges: Wedges, station: Int) -> Bool {
  require 0 <= station < station_count

  every entry in wedges {
    if entry is some(wedge) and wedge.stands_at(station) {
      column.heights[wedge.gap] - column.heights[wedge.gap - 1] >= pencil_length
    }
  }
}

// Blinds whose slats are all straight, with the rail's ends at these heights.
pub fn Blinds.straight(left: Lift, right: Lift) -> Blinds {
  claim result.left().rail == left and result.right().rail == right

  (first, last) = (Column.on_ladder(left).heights, Column.on_ladder(right).heights)
  wishes = List.filled_by(station_count, station => {
    List.filled_by(slat_count, slat => between(first[slat], last[slat], station))
  })

  Blinds.arranged(left, right, wishes)
}

// Blinds whose slats bend toward `wishes[station][slat]`. The wishes for the ends are ignored.
pub fn Blinds.arranged(
  left: Lift,
  right: Lift,
  wishes: [List<Int>],
  wedges: Wedges = no_wedges,
) -> Blinds {
  require wishes.size == station_count and wishes.all(heights => heights.size == slat_count)
  claim result.left().rail == left and result.right().rail == right
  claim if have_room(wedges, left, right) { are_clear_of(result, wedges) }

  var columns: List<Column> = [Column.on_ladder(left)]
  for station in 1..last_station {
    invariant if have_room(wedges, left, right) {
      every done in 0..station { is_clear_of(columns[done], wedges, done) }
    }

    columns.push(column_at(station, between(left, right, station), wishes[station], wedges))
  }

  columns.push(Column.on_ladder(right))
  Blinds { columns }
}

fn column_at(station: Int, rail: Lift, wishes: [Int], wedges: Wedges) -> Column {
  require 0 <= station < station_count and wishes.size == slat_count
  claim if rail + room_taken(wedges, station) <= max_lift { is_clear_of(result, wedges, station) }

  if room_taken(wedges, station) == 0 { return Column.jostled(rail, wishes) }
  props = List.filled_by(slat_count, slat => room_taken(wedges, station, above: slat))
  Column.propped(rail, wishes, props)
}

pub fn Blinds.left(self) -> read Column { @columns[0] }
pub fn Blinds.right(self) -> read Column { @columns[last_station] }

// The height at a station of the straight line that joins two ends.
pub fn between(left: Int, right: Int, station: Int) -> Int {
  require 0 <= left <= head_height and 0 <= right <= head_height and 0 <= station <= last_station

  (left * (last_station - station) + right * station) / last_station
}

// The harm that the order prevents: nowhere does any slat touch or pass any other.
pub proof fn slats_never_cross(blinds: Blinds, station: Int, lower: Int, upper: Int) {
  require 0 <= station < station_count and 0 <= lower < upper < slat_count
  claim blinds.columns[station].heights[lower] < blinds.columns[station].heights[upper]
  decreases upper

  if upper > lower + 1 { slats_never_cross(blinds, station, lower, upper - 1) }
}
