// Decides how loud and how long each stroke is.
import ../rules/depth { Depth, beat_seconds, depth_of, one_ring }
import ../rules/piece { Note }
import ../rules/ring { Ring }
import ../rules/stroke { Stroke }
import ./tuning { Tuning }

pub type Part = struck(Ring) | flute

// `ratio` is the pitch, as a multiple of the instrument's note 0. It's damped after `seconds`.
pub data Tone { part: Part, ratio: F64, loudness: F64, seconds: F64 }

// The ear finds high notes louder, so they get less. Each instrument has a seat, from -1 on the
// left to 1 on the right, and a ring sits across from its parent, which makes the two easy to tell
// apart.
pub table seating(ring: Ring) -> (F64, F64) {
  :gong     => (0.62, 0.0)
  :kempul   => (0.42, -0.2)
  :slenthem => (0.3, 0.2)
  :saron    => (0.21, -0.35)
  :bonang   => (0.34, 0.45)
  :gender   => (0.2, -0.5)
  :peking   => (0.11, 0.5)
  :gambang  => (0.3, -0.3)
}

pub fn tone_for(stroke: Stroke, depth: Depth, tuning: Tuning) -> Tone {
  // It's played on the ring's own instrument, and its pitch depends on nothing but the note.
  claim result.part == :struck(stroke.ring) and identical(result.ratio, tuning.ratio(stroke.note))

  ring = stroke.ring
  fade_in = F64(stroke.presence) / F64(one_ring)
  Tone {
    part: :struck(ring),
    ratio: tuning.ratio(stroke.note),
    loudness: seating(ring).0 * fade_in * prominence(ring, depth),
    seconds: ringing_seconds(ring, depth),
  }
}

// The flute holds a note for most of a beat, which is in seconds, and then takes a breath.
pub fn flute_tone(note: Note, beat: F64, tuning: Tuning) -> Tone {
  Tone { part: :flute, ratio: tuning.ratio(note), loudness: 0.2, seconds: 0.85 * beat }
}

// The ring at the listener's depth is in front. Those that she has passed step back, but never fall
// silent, and the gongs stay as they are.
fn prominence(ring: Ring, depth: Depth) -> F64 {
  rings_past = F64(max(depth - depth_of(ring), 0)) / F64(one_ring)
  if ring == :gong { 1.0 } else { 0.5 + 0.5 * 0.5.pow(rings_past) }
}

// A player damps each key just after striking the next. A gong is left for two beats.
fn ringing_seconds(ring: Ring, depth: Depth) -> F64 {
  beat_seconds(ring, depth) * if ring is :gong | :kempul { 2.0 } else { 1.2 }
}
