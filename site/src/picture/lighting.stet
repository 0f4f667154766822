// The colors of the light in the room.
import ../room/bands { Band, openness }
import ../room/day { Sun }
import ./color { Color }

const darkness = Color { red: 0.3, green: 0.35, blue: 0.46 }
const noon_light = Color { red: 1.0, green: 0.84, blue: 0.52 }
const low_light = Color { red: 1.15, green: 0.58, blue: 0.22 }
const moonlight = Color { red: 0.2, green: 0.3, blue: 0.46 }

// `ambient` falls on everything, and `direct` is added wherever a ray lands.
pub data Lighting { ambient: Color, direct: Color }

pub fn Lighting.of(sun: Sun, openings: [Band]) -> Lighting {
  color = if sun.is_moon { moonlight } else { noon_light.mixed(low_light, sun.across.powi(4)) }
  direct = color * sun.brightness()

  // Some light glows through the slats even when they're shut.
  scattered = 0.1 + 0.44 * openness(openings).sqrt() * (0.8 + 0.2 * sun.clearness(0.0))
  Lighting { ambient: darkness + direct * scattered, direct }
}

// The slats have the daylight right behind them.
pub fn Lighting.on_slats(self) -> Color { darkness * 0.62 + @direct * 0.33 + @ambient * 0.4 }
