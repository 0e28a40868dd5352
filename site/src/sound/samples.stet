// Works out the page's sounds, sample by sample. Nothing is recorded.
import math { tau }
import random
import ./voices { Partial, Voice, flute_hertz }

// One stroke of note 0. The speaker plays it faster or slower for the other notes.
pub fn stroke_of(voice: Voice, rate: F64) -> List<F32> {
  seconds = voice.partials.map(partial => partial.seconds).max() else 0.0
  var wave = List.filled((seconds * rate).to_int_clamped(), 0.0)
  for partial in voice.partials { add_partial(edit wave, partial, voice.hertz, rate) }

  // It rises from silence and returns to it, so that neither end clicks.
  total = voice.partials.sum(partial => partial.level)
  attack = voice.attack_ms / 1000.0 * rate
  List.filled_by(wave.size, i => {
    edge = min(F64(min(i, wave.size - 1 - i)) / attack, 1.0)
    F32(wave[i] * edge / total)
  })
}

// A fading sine is a point that spirals inward, and turning a point is far quicker than calling
// `sin`.
fn add_partial(edit wave: [F64], partial: Partial, hertz: F64, rate: F64) {
  turn = tau * hertz * partial.ratio / rate
  fade = 0.001.pow(1.0 / (partial.seconds * rate))
  (cos, sin) = (fade * turn.cos(), fade * turn.sin())
  var x = partial.level, y = 0.0
  for i in 0..min(wave.size, (2.0 * partial.seconds * rate).to_int_clamped()) {
    wave[i] += y
    next_x = x * cos - y * sin
    y = x * sin + y * cos
    x = next_x
  }
}

// One long breath of note 0 on the suling, a bamboo flute. It scoops up to the note, and a vibrato
// sets in as it's held.
pub fn breath_of_flute(rate: F64) -> List<F32> {
  var noise = random.new(0), wave = List<F32>(), phase = 0.0, air = 0.0
  for i in 0..(7.0 * rate).to_int_clamped() {
    time = F64(i) / rate
    scoop = 0.025 * max(1.0 - time / 0.08, 0.0)
    vibrato = 0.008 * min(time / 0.6, 1.0) * (tau * 4.4 * time).sin()
    phase += tau * flute_hertz * (1.0 - scoop + vibrato) / rate
    air += (2.0 * noise.float() - 1.0 - air) * 0.25
    pipe = 0.66 * phase.sin() + 0.16 * (2.0 * phase).sin() + 0.09 * (3.0 * phase).sin()
    wave.push(F32((pipe + 0.09 * air) * min(time / 0.045, 1.0)))
  }

  wave
}

// The echo of one clap in an open pavilion: noise that grows duller as it fades. Each ear gets its
// own seed.
pub fn echo_of_hall(seed: Int, rate: F64) -> List<F32> {
  count = (2.6 * rate).to_int_clamped()
  var noise = random.new(seed), echo = List<F32>(), smoothed = 0.0
  for i in 0..count {
    left = 1.0 - F64(i) / F64(count)
    smoothed += (2.0 * noise.float() - 1.0 - smoothed) * (0.08 + 0.4 * left)
    echo.push(F32(smoothed * left.powi(4)))
  }

  echo
}
