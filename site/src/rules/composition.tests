import ./motif { Motif, shape }

fn composed(moves: [(Move, Tick)]) -> Composition {
  var composition = Composition.original()
  for (move, tick) in moves { composition = composition.after(move, tick) }
  composition
}

fn ticks_where(condition: fn(Tick) -> Bool) -> List<Int> {
  List.filled_by(512, tick => tick).filter(tick => condition(tick))
}

test "until she changes it, her piece is the original" {
  expect Composition.original().piece() == score
  expect ticks_where(tick => Composition.original().is_changed(tick)).is_empty()
}

test "a flip carries the notes that lead to it, and a second flip takes it back" {
  composition = composed([(:flip, 32)])
  for tick, note in composition.piece().melody(:gambang) {
    expect note - score.note(tick) == if 1 <= tick <= 32 { 2 } else { 0 }
  }

  expect ticks_where(tick => composition.is_changed(tick)) == [32]
  expect composed([(:flip, 32), (:flip, 32)]) == Composition.original()
}

test "the first gong carries the notes at the end of the cycle" {
  composition = composed([(:raise, 0)])
  for tick, note in composition.piece().melody(:gambang) {
    expect note - score.note(tick) == if tick == 0 or tick >= 385 { 1 } else { 0 }
  }

  expect ticks_where(tick => composition.is_changed(tick)) == [0]
}

test "just the first seven notes of each motif are locked" {
  expect ticks_where(is_locked) == Motif.all.flat_map(motif => motif.ticks()[..7].list()).sorted()
}

// A move on any beat of any ring. Most ticks are the finest rings', so it picks a ring first.
data Press { move: Move, ring: Ring, near: Tick }

// The model knows nothing of sides. It moves the notes themselves, as the ticket describes.
fn press_in_model(edit notes: List<Int>, move: Move, tick: Int) {
  var reach = 128
  while tick % reach != 0 { reach /= 2 }
  if (move == :flip) == (reach == 128) { return }
  if Motif.all.any(motif => motif.ticks()[..7].has(tick)) { return }
  steps = match move {
    :raise => 1
    :lower => -1
    :flip => 2 * (notes[(tick + reach) % 512] - notes[tick])
  }

  if reach == 128 and not (0 <= notes[tick] + steps <= 5) { return }
  for back in 0..reach { notes[(tick - back).floor_mod(512)] += steps }
}

test "any moves agree with a plain model, keep the motifs, and read back" (presses: List<Press>) {
  var composition = Composition.original(), notes = score.melody(:gambang).list()
  for press in presses {
    tick = press.near.round_down(press.ring.spacing)
    composition = composition.after(press.move, tick)
    press_in_model(edit notes, press.move, tick)
  }

  piece = composition.piece()
  for ring in Ring.all {
    expect piece.melody(ring) == List.filled_by(ring.beats, beat => notes[beat * ring.spacing])
  }

  for motif in Motif.all {
    expect motif.ticks().map(tick => notes[tick] - notes[motif.end()]) == shape(motif)
  }

  expect json.try_decode<Composition>(json.encode(composition)) == composition
}

test "a record is read only if these rules could have made it" {
  expect json.try_decode<Composition>(`{"gongs": [1, 3, 5, 2], "flipped": [32]}`)
    == composed([(:raise, 0), (:flip, 32)])

  for record in [
    `{"gongs": [-1, 3, 5, 2], "flipped": []}`,
    `{"gongs": [0, 3, 6, 2], "flipped": []}`,
    `{"gongs": [0.5, 3, 5, 2], "flipped": []}`,
    `{"gongs": [1, 3, 5], "flipped": []}`,
    `{"gongs": [1, 3, 5, 2, 2], "flipped": []}`,
    `{"gongs": [1, 3, 5, 2], "flipped": [128]}`,
    `{"gongs": [1, 3, 5, 2], "flipped": [160]}`,
    `{"gongs": [1, 3, 5, 2], "flipped": [513]}`,
    `{"gongs": [1, 3, 5, 2], "flipped": [-1]}`,
    `{"gongs": [1, 3, 5, 2], "flipped": [32, 32]}`,
    `{"gongs": [1, 3, 5, 2], "flipped": [32`,
    `{"gongs": [1, 3, 5, 2], "flipped": null}`,
    `{"gongs": [1, 3, 5, 2]}`,
    `{"flipped": [32]}`,
  ] {
    expect json.try_decode<Composition>(record) is none
  }
}
