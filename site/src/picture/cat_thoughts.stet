// The little signs that float up from the cat's head, whose middle is at the origin.
import browser
import math { pi }
import ../room/cat { Mood }
import ../room/geometry { point }
import ./color { hex, white }
import ./painter { Painter }

const snore = "M -5 5 L 5 5 L -5 -5 L 5 -5"
const heart = "M 0 -7 C 14 3 5 12 0 4 C -5 12 -14 3 0 -7"

pub fn paint_thoughts(painter: Painter, mood: Mood, clock: F64) {
  bright = painter.under(white)
  for index in 0..3 {
    age = (clock * 0.3 + F64(index) / 3.0).floor_mod(1.0)
    at = point(14.0 + 22.0 * age + 4.0 * (age * 7.0).sin(), 42.0 + 44.0 * age)
    opacity = (age * pi).sin()
    bright.placed(at, 0.45 + 0.55 * age, () => match mood {
      :purring => bright.fill(Path2D(heart), hex(0xff8f94), opacity: opacity)
      :dozing | :sleeping =>
        bright.stroke(Path2D(snore), hex(0xfbf0d9), 2.0, opacity: opacity * 0.8)
      else => {}
    })
  }
}
