// The sound effects, which are all made from short tones.
import browser
import storage
import ./rules/desk { Outcome }

live muting = storage.slot("muted", false)

pub live is_muted = @muting.value

pub fn toggle() { @muting.set(not @is_muted) }

// This is made for the first sound. Its clock stands still for as long as the browser forbids
// sound, and a tone that's put on it then would play whenever it next ran.
var audio: AudioContext? = none

// Any later than this, a sound wouldn't seem to belong to its move.
const longest_wait = 300ms

// Pitches are in hertz, and times in seconds.
data Tone { from: F64, to: F64, delay: F64 = 0.0, length: F64, volume: F64 = 0.12 }

const swish = [Tone { from: 330.0, to: 190.0, length: 0.06, volume: 0.06 }]
const bump = [Tone { from: 110.0, to: 70.0, length: 0.09 }]

// The delays match the stapler's lunge and the stamp, in their style sheets.
const chomp = [
  Tone { from: 2600.0, to: 700.0, delay: 0.17, length: 0.03 },
  Tone { from: 190.0, to: 45.0, delay: 0.21, length: 0.16, volume: 0.4 },
  Tone { from: 1900.0, to: 1100.0, delay: 0.36, length: 0.025, volume: 0.07 },
]

const groan = [
  Tone { from: 233.0, to: 220.0, delay: 0.6, length: 0.25 },
  Tone { from: 196.0, to: 150.0, delay: 0.85, length: 0.6 },
]

const bell = [
  Tone { from: 784.0, to: 784.0, delay: 0.6, length: 0.4 },
  Tone { from: 1175.0, to: 1175.0, delay: 0.74, length: 0.9 },
]

pub fn refused() { play(bump) }

pub fn moved(has_bitten: Bool, outcome: Outcome) {
  play(swish)
  if has_bitten { play(chomp) }
  if outcome == :spoiled { play(groan) }
  if outcome == :finished { play(bell) }
}

action play(tones: List<Tone>) {
  overlap if running

  if @is_muted { return }
  if @audio is none and window.supports("AudioContext") { @audio = AudioContext() }
  context = @audio else return
  if context.state != :running and not await starts_in_time(context) { return }
  for tone in tones { schedule(context, tone) }
}

// A browser that forbids sound gives no answer until it allows it, which may be for a later move.
// So this doesn't ask before the page's first touch, and ignores an answer that comes late.
fn starts_in_time(context: AudioContext) -> Bool {
  if navigator.supports("userActivation") and not navigator.user_activation.has_been_active {
    return false
  }

  asked = Clock.monotonic()
  await context.resume() catch _ { return false }
  Clock.monotonic() - asked <= longest_wait
}

// A clock that's stopped, as by a phone call, is thrown away with the tones that it hadn't reached.
task drop_stopped_audio {
  restart on @audio

  context = @audio else return
  loop {
    _ = await context.next_statechange()
    if context.state != :running { break }
  }

  await context.close() catch _ {}
  @audio = none
}

fn schedule(context: AudioContext, tone: Tone) {
  start = context.current_time + tone.delay
  end = start + tone.length
  source = OscillatorNode(context, type: :triangle)
  source.frequency.set_value_at_time(tone.from, start)
  source.frequency.exponential_ramp_to_value_at_time(tone.to, end)
  fader = GainNode(context)
  fader.gain.set_value_at_time(tone.volume, start)
  fader.gain.exponential_ramp_to_value_at_time(0.001, end)
  source.connect(fader)
  fader.connect(context.destination)
  source.start(start)
  source.stop(end)
}
