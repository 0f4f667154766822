import ../rules/patches { patch_count }
import ../room/floor { nearest_patch, spot_of }

test "the whole scene fits a wide canvas and a tall one" {
  wide = Camera { width: 2000.0, height: 445.0 }
  expect wide.point_under(1000.0, 0.0) == point(0.0, 520.0)
  expect wide.point_under(1050.0, 445.0) == point(100.0, -370.0)
  expect Camera { width: 360.0, height: 900.0 }.point_under(0.0, 450.0) == point(-360.0, 75.0)
}

test "the floor spreads out and drops as it comes nearer" {
  camera = Camera { width: 800.0, height: 600.0 }
  expect camera.on_floor(100.0, 0.0) == point(100.0, -105.0)
  expect camera.on_floor(100.0, 700.0) == point(200.0, -490.0)
}

test "each patch is under the point where it's drawn, wherever the view has slid to" {
  (width, height) = each((320.0, 288.0), (320.0, 600.0), (1500.0, 890.0))
  camera = Camera { width, height, follows_x: each(-400.0, 0.0, 65.6, 400.0) }
  for patch in 0..patch_count {
    spot = spot_of(patch)
    found = camera.spot_under(camera.on_floor(spot.x, spot.depth)) else panic("it's on the wall")
    expect found.distance_to(spot) < 0.001 and nearest_patch(found) == patch
  }

  expect camera.spot_under(point(0.0, -104.0)) is none
  expect camera.spot_under(point(0.0, -106.0)) is not none
}

test "the cat's head and body are in view on every patch, on any canvas" {
  (width, height) = each((320.0, 600.0), (720.0, 768.0), (540.0, 390.0), (1100.0, 758.0))
  for patch in 0..patch_count {
    spot = spot_of(patch)
    camera = Camera { width, height, follows_x: spot.x }
    (corner, foot) = (camera.point_under(width, height), camera.on_floor(spot.x, spot.depth))
    expect foot.x.abs() + 70.0 * magnification(spot.depth) <= corner.x and foot.y > corner.y
  }
}

// The tip of its tail can be 127 from its middle.
test "in a wide window, the whole cat is clear of both sides on every patch" {
  (width, height) = each((1500.0, 890.0), (1366.0, 768.0), (1440.0, 900.0))
  for patch in 0..patch_count {
    spot = spot_of(patch)
    camera = Camera { width, height, follows_x: spot.x }
    reach = camera.on_floor(spot.x, spot.depth).x.abs() + 140.0 * magnification(spot.depth)
    expect reach <= camera.point_under(width, height).x
  }
}
