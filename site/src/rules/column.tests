fn rungs() -> List<Int> { List.filled_by(slat_count, slat => rung(slat)) }

test "with the rail down, every slat is on its rung" {
  heights = Column.on_ladder(0).heights
  expect heights[..3] == [19_000, 38_000, 57_000] and heights.last() == 418_000
}

test "a raised rail stacks the slats that it has reached, and leaves the rest" {
  expect Column.on_ladder(50_000).heights[..5] == [53_000, 56_000, 59_000, 76_000, 95_000]
}

test "slats are gathered one by one" {
  expect [0, 16_000, 16_001, 32_000, 32_001].map(rail => gathered_count(rail)) == [0, 0, 1, 1, 2]
  expect gathered_count(max_lift) == slat_count
}

test "two slats that try to swap places meet halfway" {
  var wishes = rungs()
  wishes.swap(3, 4)
  expect Column.jostled(0, wishes).heights[2..6] == [57_000, 84_000, 87_000, 114_000]
}

test "slats that are shoved far away pile up against the rails" {
  down = Column.jostled(10_000, List.filled(slat_count, Int.min_value())).heights
  up = Column.jostled(10_000, List.filled(slat_count, Int.max_value())).heights
  expect down[..2] == [13_000, 16_000] and up[slat_count - 2..] == [431_000, 434_000]
}
