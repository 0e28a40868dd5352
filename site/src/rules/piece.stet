// A piece grows inward from its gongs. Each ring repeats its parent's notes on their shared beats,
// and puts one ornament in each gap between them.
import ./ring { Ring, Tick, landing_of, outermost_ring, ring_count, ticks_per_cycle }

// A note is a number of steps up the five-note scale, from the pitch of the great gong.
pub type Note = Int

// The side from which an ornament steps onto the note that it lands on.
pub type Side = above | below

// A gap between two of a parent's notes, where `ring` needs an ornament at `tick`.
pub data Gap { ring: Ring, tick: Int, from: Note, to: Note }

pub type Piece { melodies: List<List<Note>> }
  claim @melodies.size == ring_count
  claim every ring: Ring { @melodies[Int(ring)].size == ring.beats }
  claim every level in 1..ring_count { is_nested(@melodies[level], @melodies[level - 1]) }

// The child has twice the beats, and plays the parent's note on each one that they share. Each note
// in between is one step from the parent's next, even where the cycle starts again.
spec fn is_nested(child: [Note], parent: [Note]) -> Bool {
  child.size == 2 * parent.size and every beat in 0..parent.size {
    next = if beat + 1 == parent.size { parent[0] } else { parent[beat + 1] }
    child[2 * beat] == parent[beat] and (child[2 * beat + 1] - next).abs() == 1
  }
}

spec fn is_as_chosen(
  child: [Note],
  parent: [Note],
  ring: Ring,
  choose: pure fn(Gap) -> Side,
) -> Bool {
  every beat in 0..parent.size {
    (from, to) = (parent[beat], parent[(beat + 1) % parent.size])
    gap = Gap { ring, tick: (2 * beat + 1) * ring.spacing, from, to }
    (child[2 * beat + 1] > to) == (choose(gap) == :above)
  }
}

// The composer only chooses a side for each ornament, so no choice of theirs can break the nesting.
pub fn Piece.new(gongs: [Note; 4], choose: pure fn(Gap) -> Side) -> Piece {
  claim result.melody(:gong) == gongs
  claim every level in 1..ring_count {
    is_as_chosen(result.melodies[level], result.melodies[level - 1], Ring.all[level], choose)
  }

  var melodies: List<List<Note>> = [gongs.list()]
  for level in 1..ring_count {
    melodies.push(elaborate(melodies[level - 1], Ring.all[level], choose))
  }

  Piece { melodies }
}

fn elaborate(parent: [Note], ring: Ring, choose: pure fn(Gap) -> Side) -> List<Note> {
  claim is_nested(result, parent)
  claim is_as_chosen(result, parent, ring, choose)

  var melody = List<Note>()
  for beat, from in parent {
    to = parent[(beat + 1) % parent.size]
    side = choose(Gap { ring, tick: (2 * beat + 1) * ring.spacing, from, to })
    melody.push(from)
    melody.push(if side == :above { to + 1 } else { to - 1 })
  }

  melody
}

pub fn Piece.melody(self, ring: Ring) -> [Note] { @melodies[Int(ring)] }

// The note that a ring struck last, at or before this tick.
pub fn Piece.note_at(self, ring: Ring, tick: Tick) -> Note {
  claim result == @melody(ring)[ring.beat_at(tick)]

  @melodies[Int(ring)][ring.beat_at(tick)]
}

// The note of every ring that has a beat at this tick.
pub fn Piece.note(self, tick: Tick) -> Note { @note_at(:gambang, tick) }

// The side of the ornament at this tick.
pub fn Piece.side(self, tick: Tick) -> Side {
  if @note(tick) > @note(landing_of(tick)) { :above } else { :below }
}

// This is the nesting as it's heard. Between two of its parent's beats a ring has one ornament,
// which is a step from the note that they both play next.
pub proof fn ornaments_land(piece: Piece, parent: Ring, child: Ring, tick: Tick) {
  require Int(child) == Int(parent) + 1
  require child.has_beat_at(tick), not parent.has_beat_at(tick)

  spec next = (tick + child.spacing) % ticks_per_cycle
  claim parent.has_beat_at(next) and piece.note_at(child, next) == piece.note_at(parent, next)
  claim (piece.note_at(child, tick) - piece.note_at(parent, next)).abs() == 1
}

// On its beats, a ring agrees with its child, which agrees with its own, and so on to the
// innermost.
pub proof fn agrees_with_innermost(piece: Piece, ring: Ring, tick: Tick) {
  claim if ring.has_beat_at(tick) { piece.note_at(ring, tick) == piece.note_at(:gambang, tick) }
  decreases ring_count - Int(ring)

  if ring != :gambang and ring.has_beat_at(tick) {
    child = Ring.all[Int(ring) + 1]
    agrees_with_innermost(piece, child, tick)
  }
}

// So an ornament's side, and the note that it lands on, settle its own note.
pub proof fn side_settles_note(piece: Piece, tick: Tick) {
  require not Ring.gong.has_beat_at(tick)

  claim piece.note(tick) - piece.note(landing_of(tick))
    == if piece.side(tick) == :above { 1 } else { -1 }

  ring = outermost_ring(tick)
  ornaments_land(piece, Ring.all[Int(ring) - 1], ring, tick)
  agrees_with_innermost(piece, ring, landing_of(tick))
}

// This finds an ornament's side in its own ring's melody, which is where it was chosen.
pub proof fn side_in_melody(piece: Piece, ring: Ring, tick: Tick) {
  require ring == outermost_ring(tick), ring != :gong

  spec parent = Ring.all[Int(ring) - 1]
  spec beat = parent.beat_at(tick)
  claim tick == (2 * beat + 1) * ring.spacing
  claim (piece.side(tick) == :above)
    == (piece.melody(ring)[2 * beat + 1] > piece.melody(parent)[(beat + 1) % parent.beats])

  prove parent.has_beat_at(landing_of(tick))
  prove parent.beat_at(landing_of(tick)) == (beat + 1) % parent.beats
  agrees_with_innermost(piece, ring, tick)
}
