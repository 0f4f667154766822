// What the blinds hide, and what they let through. The picture and the cat's sunshine both come
// from here, so they agree.
import ../rules/blinds { Blinds, last_station, station_count }
import ../rules/column { Column, slat_count }
import ./geometry { head_y, millimeters, mix }

// The glass starts this far down, just behind the lowered rail.
pub const glass_bottom = -8.0
pub const head_rail_bottom = head_y - 11.0
const rail_depth = 10.4

// A slat hides this much on each side of its middle when it's open, and when it's shut.
const open_reach = 2.6
const shut_reach = 10.4

// A strip across the window, with the heights of its two edges at each station.
pub data Band { low: List<F64>, high: List<F64> }

pub fn Band.is_closed(self) -> Bool {
  every station in 0..station_count { @high[station] <= @low[station] }
}

// `twist` runs from 0 for open to 1 for shut. The rail turns with the slats, to meet the lowest.
pub fn rail_band(blinds: Blinds, twist: F64) -> Band {
  Band {
    low: blinds.columns.map(column => level(column, -1) - rail_depth),
    high: blinds.columns.map(column => level(column, -1) + mix(open_reach, shut_reach, twist)),
  }
}

pub fn slat_band(blinds: Blinds, slat: Int, twist: F64) -> Band {
  reach = mix(open_reach, shut_reach, twist)

  // A slat that's crowded by its neighbor is pressed flat on that side.
  Band {
    low: blinds.columns.map(column => {
      level(column, slat) - min(reach, 0.56 * (level(column, slat) - level(column, slat - 1)))
    }),
    high: blinds.columns.map(column => {
      level(column, slat) + min(reach, 0.56 * (level(column, slat + 1) - level(column, slat)))
    }),
  }
}

// The height of a slat, or of the rail that's one place beyond the first or the last.
fn level(column: Column, slat: Int) -> F64 {
  if slat < 0 { return millimeters(column.rail) }
  if slat == slat_count { head_y } else { millimeters(column.heights[slat]) }
}

// The strips of glass that nothing covers, from the bottom up. `twists` has one for each slat.
pub fn openings(blinds: Blinds, twists: [F64]) -> List<Band> {
  under_rail = gap(List.filled(station_count, glass_bottom), rail_band(blinds, twists[0]).low)
  var found = gaps(blinds, twists)
  found.insert(0, under_rail)
  found.filter(band => not band.is_closed())
}

// The strip under each slat and the one over the last, whether or not they're closed.
pub fn gaps(blinds: Blinds, twists: [F64]) -> List<Band> {
  var found = List<Band>(), below = rail_band(blinds, twists[0]).high
  for slat in 0..slat_count {
    face = slat_band(blinds, slat, twists[slat])
    found.push(gap(below, face.low))
    below = face.high
  }

  found.push(gap(below, List.filled(station_count, head_rail_bottom)))
  found
}

// A slat can be pushed up behind the head rail, which then hides the top of the gap under it.
fn gap(from: [F64], to: [F64]) -> Band {
  high = List.filled_by(station_count, at => max(from[at], min(to[at], head_rail_bottom)))
  Band { low: from, high }
}

// The height of an edge at any share of the way along it, from 0 to 1.
pub fn edge_at(edge: [F64], share: F64) -> F64 {
  position = share.clamp(0.0, 1.0) * F64(last_station)
  station = position.floor().to_int_clamped(0, last_station - 1)
  mix(edge[station], edge[station + 1], position - F64(station))
}

// The share of the glass that's uncovered.
pub fn openness(openings: [Band]) -> F64 {
  total = openings.sum(band => band.high.sum() - band.low.sum())
  total / (F64(station_count) * (head_y - glass_bottom))
}
