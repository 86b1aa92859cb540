// The sound effects, which are all made from short tones.
import browser
import storage
import ./rules/desk { Outcome }

live muting = storage.slot("muted", false)

pub live is_muted = @muting.value

pub fn toggle() { @muting.set(not @is_muted) }

// A browser allows sound only after a click or a key press, so this is made for the first one.
var audio: AudioContext? = none

// Pitches are in hertz, and times in seconds.
data Tone { from: F64, to: F64, delay: F64 = 0.0, length: F64, volume: F64 = 0.12 }

const swish = [Tone { from: 330.0, to: 190.0, length: 0.06, volume: 0.06 }]
const bump = [Tone { from: 110.0, to: 70.0, length: 0.09 }]

// The delays match the stapler's lunge and the stamp, in their style sheets.
const chomp = [
  Tone { from: 2600.0, to: 700.0, delay: 0.17, length: 0.03 },
  Tone { from: 190.0, to: 45.0, delay: 0.21, length: 0.16, volume: 0.4 },
  Tone { from: 1900.0, to: 1100.0, delay: 0.36, length: 0.025, volume: 0.07 },
]

const groan = [
  Tone { from: 233.0, to: 220.0, delay: 0.6, length: 0.25 },
  Tone { from: 196.0, to: 150.0, delay: 0.85, length: 0.6 },
]

const bell = [
  Tone { from: 784.0, to: 784.0, delay: 0.6, length: 0.4 },
  Tone { from: 1175.0, to: 1175.0, delay: 0.74, length: 0.9 },
]

pub fn refused() { play(bump) }

pub fn moved(has_bitten: Bool, outcome: Outcome) {
  play(swish)
  if has_bitten { play(chomp) }
  if outcome == :spoiled { play(groan) }
  if outcome == :finished { play(bell) }
}

fn play(tones: [Tone]) {
  if @is_muted { return }
  if @audio is none and window.supports("AudioContext") { @audio = AudioContext() }
  context = @audio else return
  for tone in tones { schedule(context, tone) }
}

fn schedule(context: AudioContext, tone: Tone) {
  start = context.current_time + tone.delay
  end = start + tone.length
  source = OscillatorNode(context, type: :triangle)
  source.frequency.set_value_at_time(tone.from, start)
  source.frequency.exponential_ramp_to_value_at_time(tone.to, end)
  fader = GainNode(context)
  fader.gain.set_value_at_time(tone.volume, start)
  fader.gain.exponential_ramp_to_value_at_time(0.001, end)
  source.connect(fader)
  fader.connect(context.destination)
  source.start(start)
  source.stop(end)
}
