import ../rules/depth { beat_seconds, deepest }
import ../rules/motif { Motif, shape }
import ../rules/ring { Ring, outermost_ring }
import ./mix { flute_tone }
import ./tuning { Tuning }
import ./voices { voice_of }

const rate = 16_000.0

// How much of one frequency there is in the first fifth of a second.
fn strength(wave: [F32], hertz: F64) -> F64 {
  var across = 0.0, down = 0.0
  for i, sample in wave[..3_200] {
    across += F64(sample) * (tau * hertz * F64(i) / rate).cos()
    down += F64(sample) * (tau * hertz * F64(i) / rate).sin()
  }

  across.hypot(down)
}

fn peak(wave: [F32]) -> F32 { wave.map(sample => sample.abs()).max() else 0.0 }

test "a stroke can be heard, never clips, dies away, and doesn't click" {
  wave = stroke_of(voice_of(each(Ring.all)), rate)
  expect 0.5 < peak(wave) <= 1.0
  expect peak(wave[wave.size * 9 / 10..]) < 0.005
  expect wave.first() == 0.0 and wave.last() == 0.0
}

test "every instrument is tuned to an octave of the great gong" {
  (ring, hertz) = each(
    (Ring.gong, 66.0),
    (:kempul, 132.0),
    (:slenthem, 264.0),
    (:saron, 528.0),
    (:bonang, 264.0),
    (:gender, 528.0),
    (:peking, 1056.0),
    (:gambang, 528.0),
  )

  wave = stroke_of(voice_of(ring), rate)
  for off_pitch in [0.87, 1.15] {
    expect strength(wave, hertz) > 5.0 * strength(wave, hertz * off_pitch)
  }
}

test "the flute is in tune with the bronze, and holds its note" {
  wave = breath_of_flute(rate)
  expect wave.first() == 0.0 and 0.5 < peak(wave[wave.size - 1_000..]) and peak(wave) <= 1.0
  for off_pitch in [460.0, 607.0] {
    expect strength(wave, 528.0) > 5.0 * strength(wave, off_pitch)
  }
}

// A higher note plays the same breath faster. Once it's damped, it takes most of its length to
// fade.
test "the flute has breath enough for every motif at its highest, and at the slowest tempo" {
  seconds = F64(breath_of_flute(100.0).size) / 100.0
  (motif, tuning) = (each(Motif.all), each(Tuning.all))

  // The highest that a motif can land is a step above the middle 6 for each ring inside the gongs.
  landing = 5 + Int(outermost_ring(motif.end()))
  for steps in shape(motif) {
    tone = flute_tone(landing + steps, beat_seconds(motif.ring, deepest), tuning)
    expect seconds / tone.ratio > 1.75 * tone.seconds
  }
}

test "the hall's echo fades, and differs from ear to ear" {
  echo = echo_of_hall(1, rate)
  expect peak(echo[..1_000]) > 0.3 and peak(echo[echo.size - 1_000..]) < 0.001
  expect echo != echo_of_hall(2, rate)
}
