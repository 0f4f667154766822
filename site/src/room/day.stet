// The time of day, and where it puts the sun.
import ./floor { Spot }
import ./geometry { Point, floor_y, mix, point, ramp }

pub const sunrise = 7.0
pub const sunset = 19.0

// The day lasts five minutes, and the night is hurried through in 24 seconds.
const seconds_per_day_hour = 25.0
const seconds_per_night_hour = 2.0

// A cloud crosses the sun this often, and its shadow sweeps this far each way across the floor.
const cloud_hours = 1.5
const cloud_range = 1100.0

pub fn is_daytime(hour: F64) -> Bool { sunrise <= hour < sunset }

pub fn later(hour: F64, seconds: F64) -> F64 {
  pace = if is_daytime(hour) { seconds_per_day_hour } else { seconds_per_night_hour }
  (hour + seconds / pace).floor_mod(24.0)
}

// The sun, or the moon that takes the same path at night.
pub data Sun {
  across: F64,  // This is -1 as it rises on the left, and 1 as it sets on the right.
  is_moon: Bool,
  cloud_x: F64,  // This is the middle of the cloud's shadow.
}

pub fn Sun.at(hour: F64) -> Sun {
  hours_up = (hour - sunrise).floor_mod(12.0)
  cloud_progress = ((hour - 10.0) / cloud_hours).floor_mod(1.0)
  Sun {
    across: hours_up / 6.0 - 1.0,
    is_moon: not is_daytime(hour),
    cloud_x: if is_daytime(hour) {
      mix(-cloud_range, cloud_range, cloud_progress)
    } else {
      cloud_range
    },
  }
}

// From 0 on the horizon to 1 once it's clear of the roofs.
pub fn Sun.brightness(self) -> F64 { ramp(1.0 - @across.abs(), 0.0, 0.12) }

pub fn Sun.warmth(self) -> F64 {
  if @is_moon { 0.0 } else { @brightness() }
}

// The share of the light that the cloud lets through to this part of the floor.
pub fn Sun.clearness(self, x: F64) -> F64 {
  mix(0.25, 1.0, ramp((x - @cloud_x).abs(), 60.0, 300.0))
}

// How far a ray goes into the room as it drops a millimeter.
fn Sun.reach(self) -> F64 { 0.95 + 0.45 * @across * @across }

// How far a ray goes to the right as it goes a millimeter into the room.
fn Sun.slant(self) -> F64 { -0.62 * @across }

// Where the ray through a point of the window lands.
pub fn Sun.landing(self, through: Point) -> Spot {
  depth = (through.y - floor_y) * @reach()
  Spot { x: through.x + depth * @slant(), depth }
}

// Where a ray crossed the window's wall, if it passes `height` above a spot.
pub fn Sun.source(self, spot: Spot, height: F64 = 0.0) -> Point {
  point(spot.x - spot.depth * @slant(), floor_y + height + spot.depth / @reach())
}

// Such as "2:05 pm".
pub fn clock_text(hour: F64) -> Text {
  minutes = (hour * 60.0).floor().to_int_clamped()
  half = if minutes < 12 * 60 { "am" } else { "pm" }
  "{(minutes / 60 + 11) % 12 + 1}:{(minutes % 60).zero_pad(2)} {half}"
}
