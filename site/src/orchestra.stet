// A wandering lullaby on bells, and a wood block for the quarrels. It's silent until it's asked
// for.
import browser

// These make a pentatonic scale, in which any two notes sound well together.
const notes = [293.66, 329.63, 392.0, 440.0, 493.88, 587.33, 659.25, 783.99]

// In millimeters a second.
const softest_blow = 450.0
const loudest_blow = 3000.0

pub var is_on = false

// A browser allows sound only after a click, so this is made at the first one.
var audio: AudioContext? = none

pub fn toggle() {
  if @audio is none and window.supports("AudioContext") { @audio = AudioContext() }
  @is_on = not @is_on
}

task lullaby {
  run while @is_on

  var place = 2
  loop {
    for beat in 0..8 {
      place = (place + Random.below(5) - 2).clamp(0, notes.size - 1)
      if beat == 0 { strike(notes[2] / 2.0, 0.12, 4.0) }
      if beat % 4 != 3 { ring_bell(notes[place]) }
      await sleep(480ms)
    }
  }
}

// The pause keeps one long scuffle from becoming a buzz.
pub action clack(blow_speed: F64) {
  skip if running

  if not @is_on or blow_speed < softest_blow { return }
  volume = 0.3 * min(1.0, blow_speed / loudest_blow)
  pitch = 640.0 + F64(Random.below(260))
  strike(pitch, volume, 0.09)
  strike(pitch * 2.4, volume / 2.0, 0.04)
  await sleep(110ms)
}

fn ring_bell(pitch: F64) {
  strike(pitch, 0.07, 2.2)
  strike(pitch * 2.76, 0.012, 0.7)
}

fn strike(pitch: F64, volume: F64, seconds: F64) {
  context = @audio else return
  if not Window.is_visible() { return }
  now = context.current_time
  tone = OscillatorNode(context, frequency: pitch)
  fade = GainNode(context)
  fade.gain.set_value_at_time(0.0, now)
  fade.gain.linear_ramp_to_value_at_time(volume, now + 0.003)
  fade.gain.exponential_ramp_to_value_at_time(0.0005, now + seconds)
  tone.connect(fade)
  fade.connect(context.destination)
  tone.start(now)
  tone.stop(now + seconds)
}
