// Plays the room's noises, unless the player has asked for quiet.
import browser
import storage
import ./room/noise { Noise, Tone }

// More than this at once would only be a crash.
const most_at_once = 8

live muted = storage.slot("muted", false)
pub live is_on = not @muted.value

// A browser allows sound only after a click, a key press or the end of a touch, so this waits for
// one.
var audio: AudioContext? = none

// A purr is handed to the browser two seconds ahead, so it isn't enough to start no more tones.
tested claim @is_on or @audio is none

pub fn toggle() {
  @muted.set(@is_on)
  wake()
}

task hush {
  run while not @is_on

  context = @audio else return
  @audio = none
  await context.close() catch _ { return }
}

pub action wake() {
  overlap if running

  if not @is_on { return }
  if @audio is none and window.supports("AudioContext") { @audio = AudioContext() }
  context = @audio else return

  // If the browser still refuses, the next press tries again.
  if context.state != :running {
    await context.resume() catch _ { return }
  }
}

// `seconds` is how long the noises took to happen, and they're spread over as long again.
pub fn play(noises: [Noise], seconds: F64) {
  context = @audio else return
  if context.state != :running { return }
  count = min(noises.size, most_at_once)
  for index in 0..count {
    start = context.current_time + seconds * F64(index) / F64(count)
    for tone in noises[index].tones() { play_tone(context, tone, start + tone.delay) }
  }
}

fn play_tone(context: AudioContext, tone: Tone, start: F64) {
  oscillator = OscillatorNode(context, frequency: tone.hertz, type: :triangle)
  volume = GainNode(context, gain: 0.0)
  volume.gain.set_value_at_time(0, start)
  volume.gain.linear_ramp_to_value_at_time(tone.volume, start + 0.003)
  volume.gain.exponential_ramp_to_value_at_time(0.0005, start + tone.seconds)
  oscillator.connect(volume)
  volume.connect(context.destination)
  oscillator.start(start)
  oscillator.stop(start + tone.seconds)
}
