import ./wedge { Wedge }

test "slats fan out above a tilted rail" {
  blinds = Blinds.straight(50_000, 0)
  expect blinds.left().heights[..4] == [53_000, 56_000, 59_000, 76_000]
  expect blinds.columns[12].heights[..4] == [36_000, 47_000, 58_000, 76_000]
  expect blinds.right().heights[..4] == [19_000, 38_000, 57_000, 76_000]
  expect blinds.columns[6].rail == 37_500
}

test "a slat bends where it wishes to, but its ends stay put" {
  var wishes = Blinds.straight(0, 0).columns.map(column => copy column.heights)
  for edit heights in wishes { heights[5] -= 9_000 }
  heights = Blinds.arranged(0, 0, wishes).columns.map(column => column.heights[5])
  expect heights == [114_000] + List.filled(23, 105_000) + [114_000]
}

// Blinds whose slats all wish to be straight.
fn propped_by(wedges: Wedges, left: Lift, right: Lift) -> Blinds {
  wishes = Blinds.straight(left, right).columns.map(column => copy column.heights)
  Blinds.arranged(left, right, wishes, wedges: wedges)
}

fn gap_heights(blinds: Blinds, gap: Int) -> List<Int> {
  blinds.columns.map(column => (column.heights[gap] - column.heights[gap - 1]) / 1000)
}

test "a pencil's slats give way equally, and its gap tapers off on each side" {
  blinds = propped_by([none, Wedge { gap: 11, x: 0 }, none], 0, 0)
  expect blinds.columns[12].heights[10..12] == [184_500, 252_500]
  expect gap_heights(blinds, 11)[7..18] == [19, 19, 35, 51, 68, 68, 68, 51, 35, 19, 19]
}

test "two pencils that just fit press every other slat flat" {
  blinds = propped_by([Wedge { gap: 21, x: 0 }, none, Wedge { gap: 16, x: 0 }], 238_000, 238_000)
  expect blinds.columns[12].heights[14..]
    == [283, 286, 354, 357, 360, 363, 366, 434].map(n => n * 1000)
}

test "beside a pencil, its gap is no taller than the rails allow" {
  blinds = propped_by([Wedge { gap: 21, x: -180_000 }, none, none], 360_000, 0)
  expect gap_heights(blinds, 21)[2..6] == [41, 56, 68, 68]
}
