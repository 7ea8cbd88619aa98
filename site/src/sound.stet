// The sounds of the desk, which are all made on the spot.
import browser
import random
import storage
import ./puzzle { Verdict }
import ./sheet { Move }

live muted = storage.slot("before-the-ink-dries-muted", false)
pub live is_on = not @muted.value

// A browser allows sound only after a click or a key press, so this is made for the first move.
var audio: AudioContext? = none

pub fn toggle() { @muted.set(@is_on) }

// `news` is the page's verdict, if this move has changed it.
pub fn play(move: Move, news: Verdict?) {
  if not @is_on { return }
  if @audio is none and window.supports("AudioContext") { @audio = AudioContext() }
  context = @audio else return
  is_fold = move is :fold(_)
  if is_fold {
    rustle(context, 0.0, 0.42, 1100.0)
    rustle(context, 0.5, 0.38, 1600.0)
  } else {
    rustle(context, 0.0, 0.11, 4200.0)
  }

  // A fold's result is heard as the page opens.
  delay = if is_fold { 0.75 } else { 0.1 }
  if news == Verdict.blotted { ring(context, delay, 0.35, 116.5) }
  if news == Verdict.finished {
    for at, pitch in [392.0, 493.9, 587.3, 784.0] {
      ring(context, delay + 0.14 * F64(at), 1.6, pitch)
    }
  }
}

// A quill and a page are both a burst of noise, at different pitches.
fn rustle(context: AudioContext, delay: F64, seconds: F64, pitch: F64) {
  source = AudioBufferSourceNode(context, buffer: noise(), loop_value: true)
  filter = BiquadFilterNode(context, type: :bandpass, frequency: pitch, q: 0.8)
  start = context.current_time + delay
  source.connect(filter)
  filter.connect(swell(context, start, seconds * 0.4, seconds))
  source.start(start)
  source.stop(start + seconds)
}

fn noise() -> AudioBuffer {
  var rng = random.new(1)
  samples = List.filled_by(6000, _ => F32(rng.float() * 2.0 - 1.0))
  buffer = AudioBuffer(length: samples.size, sample_rate: 24_000)
  buffer.copy_to_channel(Float32Array(samples), 0)
  buffer
}

fn ring(context: AudioContext, delay: F64, seconds: F64, pitch: F64) {
  tone = OscillatorNode(context, frequency: pitch, type: :triangle)
  start = context.current_time + delay
  tone.connect(swell(context, start, 0.01, seconds))
  tone.start(start)
  tone.stop(start + seconds)
}

// A way to the speakers that's loudest after `rise` seconds, and has faded out after `seconds`.
fn swell(context: AudioContext, start: F64, rise: F64, seconds: F64) -> GainNode {
  volume = GainNode(context, gain: 0)
  volume.gain.set_value_at_time(0, start)
  volume.gain.linear_ramp_to_value_at_time(0.12, start + rise)
  volume.gain.exponential_ramp_to_value_at_time(0.0005, start + seconds)
  volume.connect(context.destination)
  volume
}
