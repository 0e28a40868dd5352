// This is the original piece, from which the listener composes hers: four gongs, a way of choosing
// ornaments, and the motifs.
import ./motif { Motif, shape }
import ./piece { Gap, Piece, Side }

// The gongs rise to the octave halfway round, and fall back.
pub const score = Piece([0, 3, 5, 2], choose_side)

fn choose_side(gap: Gap) -> Side {
  planted = Motif.all.first_where(motif => {
    motif.start < gap.tick < motif.end() and Int(gap.ring) <= Int(motif.ring)
  })

  if planted is some(motif) { side_in_motif(motif, gap) } else { usual_side(gap) }
}

// A motif's notes come from three rings, its own and the two above, and each follows its shape.
fn side_in_motif(motif: Motif, gap: Gap) -> Side {
  note = (gap.tick - motif.start) / motif.ring.spacing - 1
  landing = note + gap.ring.spacing / motif.ring.spacing
  if shape(motif)[note] > shape(motif)[landing] { :above } else { :below }
}

// An ornament fills a leap by passing through it. Where the parent moves by a step there's nothing
// to pass through, so it overshoots and turns back. The peking repeats its note there instead, as
// it does in Java.
fn usual_side(gap: Gap) -> Side {
  if gap.from == gap.to {
    return if gap.tick / gap.ring.spacing % 8 < 4 { :above } else { :below }
  }

  overshoots = (gap.from - gap.to).abs() == 1 and gap.ring != :peking
  if (gap.from > gap.to) == overshoots { :below } else { :above }
}
