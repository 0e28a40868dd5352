// The listener's own piece is four gongs, and the ornaments that she has flipped from the sides
// that they have in the original. Every note follows from those.
import json { Json }
import ./motif { is_locked }
import ./piece { Piece, Side }
import ./ring { Ring, Tick }
import ./score { score }

// A gong goes from the low 6 to the middle 6.
const lowest_gong = 0
const highest_gong = 5

// What can be done to a note.
pub type Move = raise | lower | flip

pub type Composition { gongs: [Int; 4], flipped: Set<Tick> }
  claim every gong in @gongs { lowest_gong <= gong <= highest_gong }
  claim every tick in @flipped { can_flip(tick) }

pub Composition is Json

pub fn Composition.original() -> Composition {
  gongs = score.melody(:gong)
  Composition { gongs: [gongs[0], gongs[1], gongs[2], gongs[3]], flipped: Set() }
}

pub fn is_gong(tick: Tick) -> Bool { Ring.gong.has_beat_at(tick) }

fn can_flip(tick: Tick) -> Bool { not is_gong(tick) and not is_locked(tick) }

pub fn Composition.allows(self, move: Move, tick: Tick) -> Bool {
  match move {
    :raise => is_gong(tick) and @gong_at(tick) < highest_gong
    :lower => is_gong(tick) and @gong_at(tick) > lowest_gong
    :flip => can_flip(tick)
  }
}

// A move that isn't allowed changes nothing.
pub fn Composition.after(take self, move: Move, tick: Tick) -> Composition {
  if not @allows(move, tick) { return self }
  match move {
    :raise => @gongs[Ring.gong.beat_at(tick)] += 1
    :lower => @gongs[Ring.gong.beat_at(tick)] -= 1
    :flip => if @flipped.has(tick) { @flipped.swap_remove(tick) } else { @flipped.add(tick) }
  }

  self
}

// Whether a gong or an ornament's side differs from the original's.
pub fn Composition.is_changed(self, tick: Tick) -> Bool {
  if is_gong(tick) { @gong_at(tick) != score.note(tick) } else { @flipped.has(tick) }
}

pub fn Composition.piece(self) -> Piece { Piece(@gongs, gap => @side(gap.tick)) }

fn Composition.gong_at(self, tick: Tick) -> Int { @gongs[Ring.gong.beat_at(tick)] }

fn Composition.side(self, tick: Tick) -> Side {
  if (score.side(tick) == :above) == @flipped.has(tick) { :below } else { :above }
}
