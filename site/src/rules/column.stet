// A vertical cut through the blinds, from the bottom rail up to the head rail.
//
// Heights are whole microns above the bottom rail's lowest position, so the rules hold exactly.
// Slats are numbered from the bottom.

pub const slat_count = 22
pub const pitch = 19_000  // This is the distance between two rungs of a ladder.
pub const thickness = 3_000
pub const head_height = (slat_count + 1) * pitch

// At this height the rail has pressed every slat against the head rail.
pub const max_lift = head_height - (slat_count + 1) * thickness

pub type Lift = Int where 0 <= it <= max_lift
pub type Slat = Int where 0 <= it < slat_count

pub fn rung(slat: Slat) -> Int { (slat + 1) * pitch }

pub type Column { pub readonly rail: Lift, pub readonly heights: List<Int> }
  claim are_in_order(@rail, @heights)

// Each slat is at least its own thickness above the one before, and all are between the two rails.
pub spec fn are_in_order(rail: Int, heights: [Int]) -> Bool {
  heights.size == slat_count
    and heights[0] >= rail + thickness
    and heights[slat_count - 1] <= head_height - thickness
    and every slat in 1..slat_count { heights[slat] >= heights[slat - 1] + thickness }
}

// Each slat lies on its own rung or on whatever is under it, and none has sunk through its rung.
pub spec fn is_resting(column: Column) -> Bool {
  every slat in 0..slat_count {
    height = column.heights[slat]
    under = if slat == 0 { column.rail } else { column.heights[slat - 1] }
    height >= rung(slat) and (height == rung(slat) or height == under + thickness)
  }
}

// The column at a string ladder, where the rail gathers each slat that it reaches.
pub fn Column.on_ladder(rail: Lift) -> Column {
  claim result.rail == rail and is_resting(result)

  Column { rail, heights: List.filled_by(slat_count, slat => max(rung(slat), lowest(rail, slat))) }
}

// A column between the ladders, where slats can bend. Each goes to the height that it wishes for,
// unless others are in the way.
pub fn Column.jostled(rail: Lift, wishes: [Int]) -> Column {
  require wishes.size == slat_count
  claim result.rail == rail
  claim if are_in_order(rail, wishes) { result.heights == wishes }

  // Taking the middle of the two makes slats that collide give way equally.
  (high, low) = (pushed_up(rail, wishes), pushed_down(rail, wishes))
  Column { rail, heights: List.filled_by(slat_count, slat => (high[slat] + low[slat]) / 2) }
}

// A column in which pencils hold some gaps open. Those above a slat take `props[slat]` of the room.
// If there isn't that much, the lowest gaps are the ones that go short.
pub fn Column.propped(rail: Lift, wishes: [Int], props: [Int]) -> Column {
  require wishes.size == slat_count and props.size == slat_count and props[slat_count - 1] == 0
  proved require every slat in 1..slat_count { props[slat - 1] >= props[slat] >= 0 }
  claim result.rail == rail
  claim if rail + props[0] <= max_lift {
    every slat in 1..slat_count {
      result.heights[slat] - result.heights[slat - 1] >= thickness + props[slat - 1] - props[slat]
    }
  }

  // With the pencils' room cut out, and the rail raised to match, it's a column like any other.
  cuts = props.map(prop => min(prop, max_lift - rail))
  raised = List.filled_by(slat_count, slat => min(wishes[slat], head_height) + cuts[slat])
  settled = Column.jostled(rail + cuts[0], raised).heights
  Column { rail, heights: List.filled_by(slat_count, slat => settled[slat] - cuts[slat]) }
}

// Settles every collision by moving the upper slat.
fn pushed_up(rail: Lift, wishes: [Int]) -> List<Int> {
  require wishes.size == slat_count
  claim are_in_order(rail, result)
  claim if are_in_order(rail, wishes) { result == wishes }

  var heights = List.filled_by(slat_count, slat => within_reach(rail, slat, wishes[slat]))
  for slat in 1..slat_count {
    heights[slat] = max(heights[slat], heights[slat - 1] + thickness)
  }

  heights
}

// Settles every collision by moving the lower slat.
fn pushed_down(rail: Lift, wishes: [Int]) -> List<Int> {
  require wishes.size == slat_count
  claim are_in_order(rail, result)
  claim if are_in_order(rail, wishes) { result == wishes }

  var heights = List.filled_by(slat_count, slat => within_reach(rail, slat, wishes[slat]))
  for slat in reverse 0..slat_count - 1 {
    heights[slat] = min(heights[slat], heights[slat + 1] - thickness)
  }

  heights
}

// The nearest height to the wish that leaves room for the slats on both sides.
fn within_reach(rail: Lift, slat: Slat, wish: Int) -> Int {
  wish.clamp(lowest(rail, slat), highest(slat))
}

fn lowest(rail: Lift, slat: Slat) -> Int { rail + (slat + 1) * thickness }
fn highest(slat: Slat) -> Int { head_height - (slat_count - slat) * thickness }

// How many slats the rail has lifted off their rungs.
pub fn gathered_count(rail: Lift) -> Int {
  spec ladder = Column.on_ladder(rail)
  claim every slat in 0..slat_count { (slat < result) == (ladder.heights[slat] > rung(slat)) }
  claim 0 <= result <= slat_count

  max(rail - 1, 0) / (pitch - thickness)
}
