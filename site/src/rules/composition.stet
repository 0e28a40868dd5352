// The listener's own piece is four gongs, and the ornaments that she has flipped from the sides
// that they have in the original. Every note follows from those.
import json { Json }
import ./motif { Motif, is_locked, notes_per_motif, shape }
import ./piece { Piece, Side, agrees_with_innermost, side_in_melody, side_settles_note }
import ./ring { Ring, Tick, landing_of, outermost_ring, ticks_per_cycle }
import ./row { Row }
import ./score { score }

// A gong goes from the low 6 to the middle 6.
const lowest_gong = 0
const highest_gong = 5

// What can be done to a note.
pub type Move = raise | lower | flip

pub type Composition { gongs: [Int; 4], flipped: Set<Tick> }
  claim every gong in @gongs { lowest_gong <= gong <= highest_gong }
  claim every tick in @flipped { can_flip(tick) }

pub Composition is Json

pub fn Composition.original() -> Composition {
  gongs = score.melody(:gong)
  Composition { gongs: [gongs[0], gongs[1], gongs[2], gongs[3]], flipped: Set() }
}

pub fn is_gong(tick: Tick) -> Bool { Ring.gong.has_beat_at(tick) }

fn can_flip(tick: Tick) -> Bool { not is_gong(tick) and not is_locked(tick) }

pub fn Composition.allows(self, move: Move, tick: Tick) -> Bool {
  spec is_in_motif = any motif: Motif {
    any i in 1..=7 { tick == motif.start + i * motif.ring.spacing }
  }

  claim if move == :flip { result == (tick % 128 != 0 and not is_in_motif) }
  claim if move == :raise { result == (tick % 128 == 0 and @gongs[tick / 128] != 5) }
  claim if move == :lower { result == (tick % 128 == 0 and @gongs[tick / 128] != 0) }

  match move {
    :raise => is_gong(tick) and @gong_at(tick) < highest_gong
    :lower => is_gong(tick) and @gong_at(tick) > lowest_gong
    :flip => can_flip(tick)
  }
}

// A move that isn't allowed changes nothing.
pub fn Composition.after(take self, move: Move, tick: Tick) -> Composition {
  claim old @allows(move, tick) or identical(result, old self)

  if not @allows(move, tick) { return self }
  match move {
    :raise => @gongs[Ring.gong.beat_at(tick)] += 1
    :lower => @gongs[Ring.gong.beat_at(tick)] -= 1
    :flip => if @flipped.has(tick) { @flipped.swap_remove(tick) } else { @flipped.add(tick) }
  }

  self
}

// Gives this row's figure to the next. That row's first note is left, since flipping it would carry
// the end of this row along. A gong or a locked note refuses its flip, as it does for a press.
pub fn Composition.after_repeat(self, row: Row) -> Composition {
  claim result.gongs == @gongs
  claim every tick: Tick { result.side(tick) == @side(side_comes_from(row, tick)) }

  (figure, next) = (row.ticks(), row.later().ticks())
  var repeated = self
  for place in 1..row.size() {
    invariant every tick: Tick {
      is_done = tick < row.later().start + place * row.ring.spacing
      repeated.side(tick) == @side(if is_done { side_comes_from(row, tick) } else { tick })
    }

    proof places_match(row, place)
    if @side(next[place]) != @side(figure[place]) { repeated = repeated.after(:flip, next[place]) }
  }

  repeated
}

// The tick whose side an ornament has after a repeat. For most, that's their own.
spec fn side_comes_from(row: Row, tick: Tick) -> Tick {
  is_repeated = is_inside_next(row, tick) and row.ring.has_beat_at(tick) and can_flip(tick)
  if is_repeated { (tick - 16 * row.ring.spacing).floor_mod(ticks_per_cycle) } else { tick }
}

// Whether a tick is after the next row's first beat, and before the first of the row after that.
spec fn is_inside_next(row: Row, tick: Tick) -> Bool {
  span = 16 * row.ring.spacing
  span < ticks_per_cycle and 0 < (tick - row.start - span).floor_mod(ticks_per_cycle) < span
}

// Each note of the next row answers to the one in the same place, and the ticks between don't.
proof fn places_match(row: Row, place: Int) {
  require 1 <= place < row.size()

  spec at = row.later().ticks()[place]
  claim at == row.later().start + place * row.ring.spacing
  claim side_comes_from(row, at) == if can_flip(at) { row.ticks()[place] } else { at }
  claim every tick: Tick {
    if at < tick < at + row.ring.spacing { side_comes_from(row, tick) == tick }
  }
}

// Whether a gong or an ornament's side differs from the original's.
pub fn Composition.is_changed(self, tick: Tick) -> Bool {
  if is_gong(tick) { @gong_at(tick) != score.note(tick) } else { @flipped.has(tick) }
}

pub fn Composition.piece(self) -> Piece {
  claim is_piece_of(result, self)

  piece = Piece(@gongs, gap => @side(gap.tick))
  prove every tick: Tick {
    if is_gong(tick) { piece.note(tick) == @gong_at(tick) } else { piece.side(tick) == @side(tick) }
  } by {
    agrees_with_innermost(piece, :gong, tick)
    if not is_gong(tick) { side_in_melody(piece, outermost_ring(tick), tick) }
  }

  piece
}

spec fn is_piece_of(piece: Piece, composition: Composition) -> Bool {
  every tick: Tick {
    if is_gong(tick) {
      piece.note(tick) == composition.gong_at(tick)
    } else {
      piece.side(tick) == composition.side(tick)
    }
  }
}

fn Composition.gong_at(self, tick: Tick) -> Int { @gongs[Ring.gong.beat_at(tick)] }

fn Composition.side(self, tick: Tick) -> Side {
  if (score.side(tick) == :above) == @flipped.has(tick) { :below } else { :above }
}

// A move takes a gong up or down a step, or an ornament to the other side of its landing. The notes
// since the previous beat of its outermost ring go with it, and no others.
pub proof fn moves_carry(
  composition: Composition,
  move: Move,
  at: Tick,
  before: Piece,
  after: Piece,
  tick: Tick,
) {
  require composition.allows(move, at)
  require is_piece_of(before, composition), is_piece_of(after, composition.after(move, at))

  spec steps = match move {
    :raise => 1
    :lower => -1
    :flip => 2 * (before.note(landing_of(at)) - before.note(at))
  }

  claim after.note(tick) - before.note(tick) == if leads_to(tick, at) { steps } else { 0 }

  decreases Int(outermost_ring(tick))

  leads_by_its_landing(tick, at)
  if not is_gong(tick) {
    moves_carry(composition, move, at, before, after, landing_of(tick))
    side_settles_note(before, tick)
    side_settles_note(after, tick)
  }
}

spec fn leads_to(tick: Tick, at: Tick) -> Bool {
  (at - tick).floor_mod(ticks_per_cycle) < outermost_ring(at).spacing
}

proof fn leads_by_its_landing(tick: Tick, at: Tick) {
  claim leads_to(tick, at) == (tick == at or (not is_gong(tick) and leads_to(landing_of(tick), at)))
  claim not leads_to(landing_of(at), at)
}

// A repeat moves no note outside the next row's stretch of the cycle, nor that row's first note.
pub proof fn repeats_stay_inside(
  composition: Composition,
  row: Row,
  before: Piece,
  after: Piece,
  tick: Tick,
) {
  require is_piece_of(before, composition), is_piece_of(after, composition.after_repeat(row))
  require not is_inside_next(row, tick)

  claim after.note(tick) == before.note(tick)
  decreases Int(outermost_ring(tick))

  // In both pieces, the note has the same side of the same landing, which is outside the row too.
  if not is_gong(tick) {
    repeats_stay_inside(composition, row, before, after, landing_of(tick))
    side_settles_note(before, tick)
    side_settles_note(after, tick)
  }
}

// Whatever she composes, each motif has its shape, in its own ring and at its own place.
pub proof fn motifs_survive(composition: Composition, piece: Piece, motif: Motif, i: Int) {
  require is_piece_of(piece, composition), 0 <= i < notes_per_motif

  spec tick = motif.start + (i + 1) * motif.ring.spacing
  claim piece.note_at(motif.ring, tick) - piece.note_at(motif.ring, motif.end()) == shape(motif)[i]

  moves_with_last_note(composition, piece, motif, tick)
  agrees_with_innermost(piece, motif.ring, tick)
  agrees_with_innermost(piece, motif.ring, motif.end())
  prove score.note(tick) - score.note(motif.end()) == shape(motif)[i]
}

proof fn moves_with_last_note(composition: Composition, piece: Piece, motif: Motif, tick: Tick) {
  require is_piece_of(piece, composition), motif.covers(tick), motif.ring.has_beat_at(tick)

  claim piece.note(tick) - score.note(tick) == piece.note(motif.end()) - score.note(motif.end())
  decreases motif.end() - tick

  if tick != motif.end() {
    moves_with_last_note(composition, piece, motif, landing_of(tick))
    side_settles_note(piece, tick)
    side_settles_note(score, tick)
  }
}
