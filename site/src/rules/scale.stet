// How a note is written. Javanese musicians number the five tones 1, 2, 3, 5 and 6, and put a dot
// under or over the number for each octave below or above.
import ./piece { Note }

const tones_per_octave = 5

// The great gong's note is the low 6.
const numbers = [6, 1, 2, 3, 5]

pub fn number_of(note: Note) -> Int { numbers[note.floor_mod(tones_per_octave)] }

// This is 0 for the middle octave, which runs from 1 up to 6.
pub fn octave_of(note: Note) -> Int { (note - 1).floor_div(tones_per_octave) }

// How a note is said aloud.
pub fn name_of(note: Note) -> Text {
  octave = octave_of(note)
  height = if octave < 0 { "low" } else if octave > 0 { "high" } else { "middle" }
  "{if octave.abs() > 1 { "very " } else { "" }}{height} {number_of(note)}"
}

expect [-5, -4, 5, 10, 11].map(name_of).join(", ")
  == "very low 6, low 1, middle 6, high 6, very high 1"

expect [-1, 0, 1, 4, 5, 6].map(number_of) == [5, 6, 1, 5, 6, 1]
expect [-1, 0, 1, 4, 5, 6].map(octave_of) == [-1, -1, 0, 0, 0, 1]
