// What's struck at each tick.
import ./depth { Depth, Presence, deepest, depth_of, finest_ring, one_ring, presence }
import ./piece { Note, Piece, agrees_with_innermost }
import ./ring { Ring, Tick, ring_count }

pub data Stroke { ring: Ring, note: Note, presence: Presence }

// Returns the strokes that sound together at a tick, from the outside in.
pub fn strokes_at(piece: Piece, tick: Tick, depth: Depth) -> List<Stroke> {
  // A ring is struck on its own beats and no others, once the listener is past its parent.
  claim every ring: Ring {
    result.any(stroke => stroke.ring == ring)
      == (ring.has_beat_at(tick) and depth > depth_of(ring) - one_ring)
  }

  claim result.is_empty() == not finest_ring(depth).has_beat_at(tick)

  // No ring is struck twice.
  claim every later in 0..result.size {
    every earlier in 0..later { result[earlier].ring != result[later].ring }
  }

  claim every stroke in result { stroke.note == piece.note_at(stroke.ring, tick) }
  claim every stroke in result { stroke.presence > 0 }

  // All the way out, only the deep gongs are left.
  claim if depth == 0 { result.all(stroke => stroke.ring == :gong) }

  // The four gongs are struck at every depth, and all the way in, no ring is left out.
  claim if tick % 128 == 0 { result.any(stroke => stroke.ring == :gong) }
  claim every ring: Ring {
    if depth == deepest and ring.has_beat_at(tick) { result.any(stroke => stroke.ring == ring) }
  }

  // Rings that share a beat never clash, however far apart they are.
  claim every a in result, b in result { a.note == b.note }

  prove every ring: Ring {
    if ring.has_beat_at(tick) { piece.note_at(ring, tick) == piece.note_at(:gambang, tick) }
  } by {
    agrees_with_innermost(piece, ring, tick)
  }

  Ring.all
    .filter(ring => ring.has_beat_at(tick) and presence(ring, depth) > 0)
    .map(ring => Stroke { ring, note: piece.note_at(ring, tick), presence: presence(ring, depth) })
}
