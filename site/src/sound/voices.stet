// What each instrument sounds like. Struck metal rings at a few frequencies, which aren't whole
// multiples of one another, and the higher ones die away first.
import ../rules/ring { Ring }

const great_gong_hertz = 66.0
pub const flute_hertz = 8.0 * great_gong_hertz

// One of those frequencies, as a multiple of the note's. It takes `seconds` to fade to nothing.
pub data Partial { ratio: F64, level: F64, seconds: F64 }

// `hertz` is the pitch of note 0. A padded mallet has a longer `attack_ms` than a hard one.
pub data Voice { hertz: F64, attack_ms: F64, partials: List<Partial> }

// Where two partials are almost the same they beat against each other, in the slow wave that
// Javanese smiths tune for and call ombak.
pub fn voice_of(ring: Ring) -> Voice {
  match ring {
    :gong => voice(1, 22.0, [
      (1.0, 1.0, 10.0), (1.028, 0.5, 9.0), (2.0, 0.7, 8.0), (2.022, 0.3, 7.0), (2.99, 0.4, 5.5),
      (4.03, 0.22, 4.0), (5.43, 0.1, 2.2), (6.8, 0.05, 1.2),
    ])
    :kempul => voice(2, 10.0, [
      (1.0, 1.0, 5.5), (1.02, 0.3, 4.5), (2.0, 0.5, 3.6), (3.02, 0.2, 2.2), (4.6, 0.07, 0.9),
    ])
    :slenthem =>
      voice(4, 9.0, [(1.0, 1.0, 5.0), (1.011, 0.25, 4.0), (2.0, 0.08, 1.6), (2.76, 0.07, 0.7)])
    :saron =>
      voice(8, 2.0, [(1.0, 1.0, 3.4), (1.007, 0.2, 2.8), (2.73, 0.24, 0.7), (5.2, 0.09, 0.18)])
    :bonang => voice(4, 3.0, [
      (1.0, 1.0, 1.8), (1.52, 0.2, 0.6), (2.0, 0.45, 1.1), (3.46, 0.2, 0.35), (3.92, 0.12, 0.25),
    ])
    :gender =>
      voice(8, 7.0, [(1.0, 1.0, 3.2), (1.011, 0.55, 3.0), (2.01, 0.08, 1.0), (4.05, 0.04, 0.4)])
    :peking => voice(16, 1.5, [(1.0, 1.0, 1.8), (1.005, 0.3, 1.5), (2.7, 0.1, 0.25)])
    :gambang =>
      voice(8, 2.0, [(1.0, 1.0, 0.55), (0.5, 0.25, 0.12), (3.1, 0.3, 0.14), (6.3, 0.1, 0.05)])
  }
}

fn voice(multiple: Int, attack_ms: F64, partials: [(F64, F64, F64)]) -> Voice {
  Voice {
    hertz: great_gong_hertz * F64(multiple),
    attack_ms,
    partials: partials.map(((ratio, level, seconds)) => Partial { ratio, level, seconds }),
  }
}
