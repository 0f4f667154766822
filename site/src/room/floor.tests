test "the nearest patch is found from between the patches, and from beyond them" {
  (x, depth, patch) = each(
    (25.0, 140.0, 5),
    (26.0, 140.0, 6),
    (0.0, 184.0, 5),
    (0.0, 186.0, 16),
    (-300.0, 0.0, 0),
    (300.0, 0.0, 10),
    (-900.0, 600.0, 44),
    (900.0, 600.0, 54),
  )

  expect nearest_patch(Spot { x, depth }) == patch
}
