import test_tabs { BrowserTab, wait }
import ../helpers {
  color, haul, is_slat, is_sunlit, open_level_room, open_room, point_at, press_at,
}

with test_tabs

// At ten in the morning, light from a height of y lands (y + 105) * 1.06 from the wall, and 0.31
// times that to the right.
test "each gap throws a stripe on the floor, and each slat a shadow" {
  tab = open_room()
  expect is_sunlit(tab, 300.0, 484.5) and is_sunlit(tab, 300.0, 504.5)
  expect not is_sunlit(tab, 300.0, 494.5)

  // The stripes end where the window does.
  expect is_sunlit(tab, 405.0, 484.5) and not is_sunlit(tab, 435.0, 484.5)
  expect is_sunlit(tab, -105.0, 484.5) and not is_sunlit(tab, -135.0, 484.5)
}

test "crooked blinds throw their wedge of light on the side that's raised" {
  tab = open_room()
  tab.type("Time", "52")
  tab.type("Twist", "100")
  tab.type("Left cord", "100")
  wait(1s)
  expect is_sunlit(tab, -200.0, 195.0) and not is_sunlit(tab, 200.0, 195.0)
}

test "a cloud dims the floor under it, and not the rest" {
  tab = open_room()
  haul(tab, percent: 100)
  wait(1s)
  tab.type("Time", "55")
  wait(100ms)

  // The cloud is over the middle of the room. Both of these places are 400 from the wall.
  expect color(tab, -370.0, -259.0).g > color(tab, -30.0, -259.0).g + 30
}

// The rest compare one part of the picture with another: the floor with the window, in one frame.

// The strip of the window that's looked at. Its light lands well clear of the cat.
const strip_x = -146.0

// A speck of dust can spoil one pixel, so this looks beside any that's not as expected.
fn lands_as(tab: BrowserTab, y: Int, is_lit: Bool) -> Bool {
  depth = (F64(y) + 105.0) * 0.95
  [0.0, -4.0, 4.0].any(offset => is_sunlit(tab, strip_x + offset, depth) == is_lit)
}

// Expects a stripe for each gap in the strip and a shadow for each slat, to within two millimeters.
// Returns whether each millimeter of the strip is covered.
fn expect_floor_to_match_window(tab: BrowserTab) -> List<Bool> {
  covered = List.filled_by(440, y => is_slat(tab, strip_x, F64(y)))
  var mismatches = List<Int>()
  for y in 2..438 {
    is_near_an_edge = covered[y - 2..y + 3].has(not covered[y])
    if is_near_an_edge or lands_as(tab, y, not covered[y]) { continue }

    // The line along a slat's edge hides a gap of under a millimeter, whose light still shows.
    is_hairline = covered[y] and lands_as(tab, y - 2, false) and lands_as(tab, y + 2, false)
    if not is_hairline { mismatches.push(y) }
  }

  expect mismatches == []
  covered
}

fn millimeters_changed(before: [Bool], after: [Bool]) -> Int {
  var count = 0
  for y, was_covered in before { count += Int(after[y] != was_covered) }
  count
}

// Checks the next few frames, in each of which the slats have to be seen to move.
fn expect_floor_to_follow_window(tab: BrowserTab, frames: Int) {
  var before = expect_floor_to_match_window(tab)
  for _ in 0..frames {
    wait(100ms)
    after = expect_floor_to_match_window(tab)
    expect millimeters_changed(before, after) >= 15
    before = after
  }
}

test "the stripes on the floor shiver with the slats that are strummed" {
  set_time_limit(120s)
  tab = open_level_room(25)
  press_at(tab, strip_x, 420.0)
  point_at(tab, strip_x, 10.0)
  tab.pointer_up()
  expect_floor_to_follow_window(tab, 6)
}

test "a peephole throws its own patch of light, which goes when it springs shut" {
  set_time_limit(120s)
  tab = open_level_room(100)
  press_at(tab, strip_x, each(237.0, 408.0))
  wait(1s)
  expect expect_floor_to_match_window(tab).count(covered => not covered) >= 30
  tab.pointer_up()
  expect_floor_to_follow_window(tab, 1)
}

test "the stripes keep pace with a twist as it ripples down" {
  set_time_limit(120s)
  (from, to) = each((100, 0), (0, 100))
  tab = open_level_room(from)
  tab.type("Twist", "{to}")
  expect_floor_to_follow_window(tab, 4)
}

test "the light keeps pace with the rail as it's hauled up crooked" {
  set_time_limit(120s)
  tab = open_level_room(25)
  tab.type("Left cord", "100")
  tab.type("Right cord", "30")
  expect_floor_to_follow_window(tab, 3)
}

// Nothing indoors is this blue.
fn is_sky(tab: BrowserTab, x: F64, y: F64) -> Bool { color(tab, x, y).b > 225 }

test "the glass is as wide as the light that comes through it" {
  tab = open_level_room(0)
  x = each(-268.0, 268.0)
  expect is_sunlit(tab, x, (294.5 + 105.0) * 0.95) and is_sky(tab, x, 294.5)
}

// The wand and the ladders are in front of the glass, but are too thin to be given shadows.
fn is_behind_tackle(x: F64) -> Bool { (x + 214.0).abs() < 12.0 or (x.abs() - 254.0).abs() < 8.0 }

// The cracks between the floorboards are dark even in the sun.
fn is_on_a_crack(x: F64) -> Bool { (x + 1.0).floor_mod(78.0) < 2.0 }

fn is_beside_an_edge(tab: BrowserTab, x: F64, y: F64) -> Bool {
  offsets = [(-1.5, 0.0), (1.5, 0.0), (0.0, -2.0), (0.0, 2.0)]
  offsets.any(((right, up)) => is_slat(tab, x + right, y + up) != is_slat(tab, x, y))
}

test "from one side of the frame to the other, only uncovered glass lights the floor, all day" {
  set_time_limit(120s)
  tab = open_level_room(100)
  tab.type("Left cord", "100")
  tab.type("Right cord", each("60", "100"))
  wait(1500ms)

  // A ray goes `reach` into the room as it drops a millimeter, and `slant` times that to the right.
  for (quarter, reach, slant) in [(40, 1.0625, 0.31), (52, 0.95, 0.0), (64, 1.0625, -0.31)] {
    tab.type("Time", "{quarter}")
    wait(100ms)
    var mismatches = List<Int>()
    for millimeter in -290..=290 by 2 {
      (x, y) = (F64(millimeter), 300.0)
      depth = (y + 105.0) * reach
      floor_x = x + slant * depth
      if is_behind_tackle(x) or is_on_a_crack(floor_x) { continue }
      is_match = is_sunlit(tab, floor_x, depth) != is_slat(tab, x, y)
      if not is_match and not is_beside_an_edge(tab, x, y) { mismatches.push(millimeter) }
    }

    expect mismatches == []
  }
}
