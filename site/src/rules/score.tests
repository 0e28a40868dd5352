import ./motif { notes_per_motif }
import ./ring { Ring }

// The ticks from which a ring plays this shape, at any pitch.
fn places_of(wanted: [Int], ring: Ring) -> List<Int> {
  melody = score.melody(ring)
  var places = List<Int>()
  for beat in 0..ring.beats {
    notes = List.filled_by(notes_per_motif, i => melody[(beat + 1 + i) % ring.beats])
    landing = notes[notes_per_motif - 1]
    if notes.map(note => note - landing) == wanted { places.push(beat * ring.spacing) }
  }

  places
}

test "a motif is played where it's said to be, and nowhere else in its ring" {
  motif = each(Motif.all)
  expect places_of(shape(motif), motif.ring) == [motif.start]
}

test "the outer rings pass through leaps, and turn about steps" {
  expect score.melody(:gong) == [0, 3, 5, 2]
  expect score.melody(:kempul) == [0, 2, 3, 4, 5, 3, 2, 1]

  // Its sixth and twelfth notes would overshoot, but they belong to the stairs and the terraces.
  expect score.melody(:slenthem) == [0, 1, 2, 4, 3, 3, 4, 4, 5, 4, 3, 3, 2, 0, 1, -1]
}

test "every note is within an octave below the great gong's and two above" {
  ring = each(Ring.all)
  expect score.melody(ring).all(note => -5 <= note < 10)
}
