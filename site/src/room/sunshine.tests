import ../rules/blinds { Blinds }
import ../rules/column { Lift, slat_count }
import ../rules/patches { Patch }
import ./bands { openings }
import ./geometry { point }

fn sunshine_at(hour: F64, left: Lift, right: Lift, twist: F64) -> Sunshine {
  measure(Sun.at(hour), openings(Blinds.straight(left, right), List.filled(slat_count, twist)))
}

test "shut blinds and the moon warm nothing" {
  expect sunshine_at(13.0, 0, 0, 1.0).max() == 0
    and sunshine_at(1.0, 368_000, 368_000, 0.0).max() == 0
}

// At one o'clock the middle row's light comes in from 184.5 to 279.2, and the rail begins at 231.8.
test "raised blinds light the rows near the window, and part of the row at their edge" {
  sunshine = sunshine_at(13.0, 242_200, 242_200, 1.0)
  expect [5, 16, 27, 38, 49].map(patch => sunshine[patch]) == [100, 100, 50, 0, 0]
}

test "open slats let through 13.8 parts in 19" { expect sunshine_at(13.0, 0, 0, 0.0)[27] == 73 }

test "morning sun misses the left of the room, and afternoon sun the right" {
  (morning, afternoon) =
    (sunshine_at(10.0, 368_000, 368_000, 0.0), sunshine_at(16.0, 368_000, 368_000, 0.0))
  expect morning[22..33] == [0, 0, 20, 80, 100, 100, 100, 100, 100, 100, 80]
  expect afternoon[22..33] == morning[22..33].reversed()
}

test "crooked blinds warm the side that's raised" {
  sunshine = sunshine_at(13.0, 300_000, 0, 1.0)
  expect sunshine[13] == 100 and sunshine[19] == 0
}

test "a cloud takes three quarters of the sun from the patches under its middle" {
  sunshine = sunshine_at(13.75, 368_000, 368_000, 0.0)
  expect [24, 27].map(patch => sunshine[patch]) == [70, 25]
}

// This counts rays one at a time, with no sums of overlaps.
test "a patch's sunshine is the share of its rays that get through" (
  left: Lift,
  right: Lift,
  patch: Patch,
  twist: Percent,
) {
  sun = Sun { ..Sun.at(11.0), cloud_x: 2000.0 }
  bands = openings(Blinds.straight(left, right), List.filled(slat_count, F64(twist) / 100.0))
  middle = sun.source(spot_of(patch))
  var through = 0
  for offset in sample_offsets {
    for ray in 0..400 {
      // At eleven the rays fall at 45 degrees, so 90 of floor is lit by 90 of window.
      at = middle + point(offset, (F64(ray) + 0.5) * 90.0 / 400.0 - 45.0)
      share = share_along(at.x)
      is_inside = bands.any(band => edge_at(band.low, share) < at.y < edge_at(band.high, share))
      if 0.0 <= share <= 1.0 and is_inside { through += 1 }
    }
  }

  expect (measure(sun, bands)[patch] - through / 20).abs() <= 2
}
