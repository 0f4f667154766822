// The things in the room that can be heard, and the tones that each is made of.
import math { pi }
import ../rules/column { Lift, gathered_count }

pub type Noise =
  | pluck(slat: Int)
  | clack(slat: Int)  // The rail has picked up this slat, or left it on its rung.
  | thud              // The rail has dropped to the bottom.
  | tick              // The wand's gear has turned a tooth.
  | clatter           // A pencil has landed on the sill.
  | purr

// What's heard as one end of the rail goes from one height to another in a single step.
pub fn rail_noises(before: Lift, after: Lift) -> List<Noise> {
  (was, now) = (gathered_count(before), gathered_count(after))
  var noises = List.filled_by((now - was).abs(), index => Noise.clack(min(was, now) + index))
  if after == 0 and before > 500 { noises.push(:thud) }
  noises
}

pub fn wand_noises(before: F64, after: F64) -> List<Noise> {
  if (before * 9.0).round() == (after * 9.0).round() { [] } else { [:tick] }
}

// A tone starts at its `volume`, and dies away over its `seconds`.
pub data Tone { hertz: F64, volume: F64, seconds: F64, delay: F64 = 0.0 }

// The slats are tuned to a pentatonic scale, so that any strum sounds sweet.
const scale: List<Int> = [0, 2, 4, 7, 9]
const lowest_hertz = 130.81

fn pitch_of(slat: Int) -> F64 {
  semitones = 12 * (slat / scale.size) + scale[slat % scale.size]
  lowest_hertz * (F64(semitones) / 12.0).exp2()
}

pub fn Noise.tones(self) -> List<Tone> {
  match self {
    // The overtones of a strip of metal aren't whole multiples, which is what makes it tinny.
    :pluck(slat) => [
      Tone { hertz: pitch_of(slat), volume: 0.07, seconds: 0.55 },
      Tone { hertz: pitch_of(slat) * 2.76, volume: 0.025, seconds: 0.12 },
      Tone { hertz: 3100.0 + 47.0 * F64(slat), volume: 0.03, seconds: 0.025 },
    ]
    :clack(slat) => [
      Tone { hertz: 900.0 + 35.0 * F64(slat), volume: 0.06, seconds: 0.04 },
      Tone { hertz: 2500.0 + 90.0 * F64(slat), volume: 0.035, seconds: 0.025 },
    ]
    :thud => [
      Tone { hertz: 95.0, volume: 0.25, seconds: 0.18 },
      Tone { hertz: 310.0, volume: 0.1, seconds: 0.07 },
    ]
    :tick => [Tone { hertz: 1500.0, volume: 0.04, seconds: 0.02 }]

    // A pencil bounces on one end and then the other, ever more quickly and softly.
    :clatter => List.filled_by(5, bounce => {
      (hertz, fading) = (if bounce % 2 == 0 { 1150.0 } else { 1480.0 }, 0.7.powi(bounce))
      Tone { hertz, volume: 0.14 * fading, seconds: 0.05, delay: 0.3 * (1.0 - fading) }
    })

    // A purr is a train of soft thumps, which swells twice as the cat breathes.
    :purr => List.filled_by(52, thump => {
      swell = (F64(thump) * pi / 26.0).sin().abs()
      Tone { hertz: 130.0, volume: 0.01 + 0.14 * swell, seconds: 0.07, delay: F64(thump) / 24.0 }
    })
  }
}

test "five slats up is an octave higher" {
  expect [0, 5, 10].map(pitch_of) == [130.81, 261.62, 523.24]
  expect pitch_of(9).round() == 440.0
}

test "the rail clacks once for each slat, and thuds only if it lands hard" {
  expect rail_noises(15_000, 33_000) == [:clack(0), :clack(1)]
  expect rail_noises(33_000, 31_000) == [:clack(1)]
  expect rail_noises(4_000, 0) == [:thud] and rail_noises(100, 0).is_empty()
}
