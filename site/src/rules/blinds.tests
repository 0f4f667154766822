test "slats fan out above a tilted rail" {
  blinds = Blinds.straight(50_000, 0)
  expect blinds.left().heights[..4] == [53_000, 56_000, 59_000, 76_000]
  expect blinds.columns[12].heights[..4] == [36_000, 47_000, 58_000, 76_000]
  expect blinds.right().heights[..4] == [19_000, 38_000, 57_000, 76_000]
  expect blinds.columns[6].rail == 37_500
}

test "a slat bends where it wishes to, but its ends stay put" {
  var wishes = Blinds.straight(0, 0).columns.map(column => copy column.heights)
  for edit heights in wishes { heights[5] -= 9_000 }
  heights = Blinds.arranged(0, 0, wishes).columns.map(column => column.heights[5])
  expect heights == [114_000] + List.filled(23, 105_000) + [114_000]
}
