import ./depth { deepest }
import ./ring { ticks_per_cycle }
import ./score { score }

fn rings_at(tick: Tick, depth: Depth) -> List<Ring> {
  strokes_at(score, tick, depth).map(stroke => stroke.ring)
}

test "all the way in, every ring sounds with the great gong" {
  expect rings_at(0, deepest) == Ring.all
  expect rings_at(1, deepest) == [:gambang]
}

test "all the way out, a cycle is four gongs and nothing else" {
  var notes = List<Note>()
  for tick in 0..ticks_per_cycle {
    for stroke in strokes_at(score, tick, 0) { notes.push(stroke.note) }
  }

  expect notes == [0, 3, 5, 2]
}

test "a ring that's still coming in is struck softly, on the same note as the rest" {
  expect strokes_at(score, 64, 2_250) == [
    Stroke { ring: :kempul, note: 2, presence: 1000 },
    Stroke { ring: :slenthem, note: 2, presence: 1000 },
    Stroke { ring: :saron, note: 2, presence: 250 },
  ]
}
