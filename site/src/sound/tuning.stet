// Java has two tunings, and no two gamelans agree on either. These are typical of each.
import json { Json }
import ../rules/piece { Note }

pub table Tuning | title: Str | mood: Str {
  slendro        | "Sléndro"  | "Five nearly even steps, open and bright."
  pelog          | "Pélog"    | "Small steps and wide ones, shadowy and still."
}

pub Tuning is Json

// How far each tone is above the great gong's, in hundredths of a piano's semitone.
table cents_of(tuning: Tuning) -> [F64; 5] {
  :slendro => [0.0, 245.0, 476.0, 717.0, 960.0]
  :pelog   => [0.0, 415.0, 535.0, 690.0, 1090.0]
}

// A note's frequency, as a multiple of note 0's.
pub fn Tuning.ratio(self, note: Note) -> F64 {
  (F64(note.floor_div(5)) + cents_of(self)[note.floor_mod(5)] / 1200.0).exp2()
}

test "each step goes up, and five of them make an octave" {
  (tuning, note) = (each(Tuning.all), each(-7..12))
  expect tuning.ratio(note) < tuning.ratio(note + 1)
  expect tuning.ratio(note + 5).is_near(2.0 * tuning.ratio(note), 1e-9)
}

expect Tuning.slendro.ratio(0) == 1.0 and Tuning.slendro.ratio(3).is_near(1.513, 0.001)
expect Tuning.pelog.ratio(-1).is_near(0.938, 0.001)
