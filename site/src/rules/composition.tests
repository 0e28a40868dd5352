import ./motif { Motif, shape }

fn composed(moves: [(Move, Tick)]) -> Composition {
  var composition = Composition.original()
  for (move, tick) in moves { composition = composition.after(move, tick) }
  composition
}

fn ticks_where(condition: fn(Tick) -> Bool) -> List<Int> {
  List.filled_by(512, tick => tick).filter(tick => condition(tick))
}

test "until she changes it, her piece is the original" {
  expect Composition.original().piece() == score
  expect ticks_where(tick => Composition.original().is_changed(tick)).is_empty()
}

test "a flip carries the notes that lead to it, and a second flip takes it back" {
  composition = composed([(:flip, 32)])
  for tick, note in composition.piece().melody(:gambang) {
    expect note - score.note(tick) == if 1 <= tick <= 32 { 2 } else { 0 }
  }

  expect ticks_where(tick => composition.is_changed(tick)) == [32]
  expect composed([(:flip, 32), (:flip, 32)]) == Composition.original()
}

test "the first gong carries the notes at the end of the cycle" {
  composition = composed([(:raise, 0)])
  for tick, note in composition.piece().melody(:gambang) {
    expect note - score.note(tick) == if tick == 0 or tick >= 385 { 1 } else { 0 }
  }

  expect ticks_where(tick => composition.is_changed(tick)) == [0]
}

test "just the first seven notes of each motif are locked" {
  expect ticks_where(is_locked) == Motif.all.flat_map(motif => motif.ticks()[..7].list()).sorted()
}

// A move on any beat of any ring. Most ticks are the finest rings', so it picks a ring first.
data Press { move: Move, ring: Ring, near: Tick }

// The model knows nothing of sides. It moves the notes themselves, as the ticket describes.
fn press_in_model(edit notes: List<Int>, move: Move, tick: Int) {
  var reach = 128
  while tick % reach != 0 { reach /= 2 }
  if (move == :flip) == (reach == 128) { return }
  if Motif.all.any(motif => motif.ticks()[..7].has(tick)) { return }
  steps = match move {
    :raise => 1
    :lower => -1
    :flip => 2 * (notes[(tick + reach) % 512] - notes[tick])
  }

  if reach == 128 and not (0 <= notes[tick] + steps <= 5) { return }
  for back in 0..reach { notes[(tick - back).floor_mod(512)] += steps }
}

test "any moves agree with a plain model, keep the motifs, and read back" (presses: List<Press>) {
  var composition = Composition.original(), notes = score.melody(:gambang).list()
  for press in presses {
    tick = press.near.round_down(press.ring.spacing)
    composition = composition.after(press.move, tick)
    press_in_model(edit notes, press.move, tick)
  }

  piece = composition.piece()
  for ring in Ring.all {
    expect piece.melody(ring) == List.filled_by(ring.beats, beat => notes[beat * ring.spacing])
  }

  for motif in Motif.all {
    expect motif.ticks().map(tick => notes[tick] - notes[motif.end()]) == shape(motif)
  }

  expect json.try_decode<Composition>(json.encode(composition)) == composition
}

// The model presses the next row's notes one by one, as she would have to without Repeat.
fn repeat_in_model(edit notes: List<Int>, spacing: Int, start: Int) {
  for place in 1..16 {
    (from, to) = (start + place * spacing, (start + (place + 16) * spacing) % 512)
    if is_above(notes, from) != is_above(notes, to) { press_in_model(edit notes, :flip, to) }
  }
}

fn is_above(notes: [Int], tick: Int) -> Bool {
  var reach = 128
  while tick % reach != 0 { reach /= 2 }
  notes[tick] > notes[(tick + reach) % 512]
}

test "repeats right round a ring agree with the model, and stay in their rows" (
  presses: List<Press>,
) {
  ring = each(Ring.saron, :bonang, :gender, :peking, :gambang)
  var composition = composed(presses.map(it => (it.move, it.near.round_down(it.ring.spacing))))
  var notes = composition.piece().melody(:gambang).list()
  span = 16 * ring.spacing
  for start in 0..512 by span {
    before = copy notes
    repeat_in_model(edit notes, ring.spacing, start)
    composition = composition.after_repeat(Row.holding(ring, start))
    expect composition.piece().melody(:gambang) == notes
    expect ticks_where(tick => notes[tick] != before[tick])
      .all(tick => span < (tick - start).floor_mod(512) < 2 * span)
  }

  expect json.try_decode<Composition>(json.encode(composition)) == composition
}

test "a repeat into a motif's row leaves its locked notes, and flips the others" {
  repeated = composed([(:flip, 489)]).after_repeat(Row.holding(:gambang, 480))
  piece = repeated.piece()
  expect any tick in 497..504 { piece.side(tick) != piece.side(tick - 16) }
  for tick in 497..504 { expect piece.side(tick) == score.side(tick) }
  for tick in 504..512 { expect piece.side(tick) == piece.side(tick - 16) }
}

test "a row that holds its whole ring repeats into itself, which changes nothing" {
  composition = composed([(:flip, 32), (:flip, 64), (:raise, 0)])
  row = Row.holding(each(Ring.gong, :kempul, :slenthem), 0)
  expect row.is_whole_cycle() and composition.after_repeat(row) == composition
}

test "a record is read only if these rules could have made it" {
  expect json.try_decode<Composition>(`{"gongs": [1, 3, 5, 2], "flipped": [32]}`)
    == composed([(:raise, 0), (:flip, 32)])

  for record in [
    `{"gongs": [-1, 3, 5, 2], "flipped": []}`,
    `{"gongs": [0, 3, 6, 2], "flipped": []}`,
    `{"gongs": [0.5, 3, 5, 2], "flipped": []}`,
    `{"gongs": [1, 3, 5], "flipped": []}`,
    `{"gongs": [1, 3, 5, 2, 2], "flipped": []}`,
    `{"gongs": [1, 3, 5, 2], "flipped": [128]}`,
    `{"gongs": [1, 3, 5, 2], "flipped": [160]}`,
    `{"gongs": [1, 3, 5, 2], "flipped": [513]}`,
    `{"gongs": [1, 3, 5, 2], "flipped": [-1]}`,
    `{"gongs": [1, 3, 5, 2], "flipped": [32, 32]}`,
    `{"gongs": [1, 3, 5, 2], "flipped": [32`,
    `{"gongs": [1, 3, 5, 2], "flipped": null}`,
    `{"gongs": [1, 3, 5, 2]}`,
    `{"flipped": [32]}`,
  ] {
    expect json.try_decode<Composition>(record) is none
  }
}
