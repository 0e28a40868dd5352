// The hunt for the motifs. A flute sings along with each, but only in its own ring, and the
// listener has to catch it as it goes by.
import json { Json }
import ./depth { Depth, cycle_ms, depth_of, nearest_ring, presence }
import ./motif { Motif, notes_per_motif }
import ./ring { Tick, ticks_per_cycle }

// A motif can still be caught for this long after its last note, since the deepest lasts a second.
const grace_ms = 2_000

// The way to a motif that's still hidden. `rings_in` is negative if it's further out.
pub data Hint { rings_in: Int, ticks_ahead: Tick }

pub type Outcome = caught(Motif) | caught_before(Motif) | missed(Hint) | none_left

pub type Hunt { pub readonly found: List<Motif> = [] }
  // allow(slow-guard): there are only seven motifs, so a longer list soon meets a repeat.
  claim every later in 0..@found.size {
    every earlier in 0..later { @found[earlier] != @found[later] }
  }

pub Hunt is Json

pub fn Hunt.new() -> Hunt { Hunt {} }

// The motif that could be caught here, whether or not it has been.
pub fn passing(tick: Tick, depth: Depth) -> Motif? {
  // Nothing is caught before it has begun, or in a ring that can't be heard.
  claim if result is some(motif) {
    nearest_ring(depth) == motif.ring and presence(motif.ring, depth) > 0
  }

  claim if result is some(motif) {
    motif.ring.spacing <= (tick - motif.start).floor_mod(ticks_per_cycle) < ticks_per_cycle / 2
  }

  Motif.all.first_where(motif => {
    motif.ring == nearest_ring(depth)
      and motif.ring.spacing <= ticks_since_start(motif, tick) <= window(motif)
  })
}

fn ticks_since_start(motif: Motif, tick: Tick) -> Tick {
  (tick - motif.start).floor_mod(ticks_per_cycle)
}

fn window(motif: Motif) -> Int {
  motif.end() - motif.start + grace_ms * ticks_per_cycle / cycle_ms(depth_of(motif.ring))
}

// The motif that has a note for the flute at this tick. Once it's caught, it's sung in deeper rings
// too.
pub fn Hunt.sung_at(self, tick: Tick, depth: Depth) -> Motif? {
  // The flute never lures the listener with a motif that she can't catch.
  claim if result is some(motif) { @found.has(motif) or passing(tick, depth) == motif }

  // And in a motif's own ring, it sings every note.
  claim every motif: Motif {
    if nearest_ring(depth) == motif.ring and motif.covers(tick) and motif.ring.has_beat_at(tick) {
      result == motif
    }
  }

  // This counts those notes out, so that a slip in `covers` can't lose one.
  claim every motif: Motif {
    every beat in 1..=notes_per_motif {
      if nearest_ring(depth) == motif.ring and tick == motif.start + beat * motif.ring.spacing {
        result == motif
      }
    }
  }

  motif = try Motif.all.first_where(it => it.covers(tick) and it.ring.has_beat_at(tick))
  rings_past = Int(nearest_ring(depth)) - Int(motif.ring)
  if rings_past == 0 or (rings_past > 0 and @found.has(motif)) { motif } else { none }
}

pub fn Hunt.try_catch(edit self, tick: Tick, depth: Depth) -> Outcome {
  claim if passing(tick, depth) is some(motif) { @found.has(motif) }
  claim if result is :caught(motif) {
    passing(tick, depth) == motif and @found == old @found + [motif]
  } else {
    identical(self, old self)
  }

  motif = passing(tick, depth) else return @hint_from(tick, depth)
  if @found.has(motif) { return :caught_before(motif) }
  @found.push(motif)
  :caught(motif)
}

// Points to the hidden motif that's in the nearest ring, and comes soonest.
fn Hunt.hint_from(self, tick: Tick, depth: Depth) -> Outcome {
  hints = @hidden().map(motif => Hint {
    rings_in: Int(motif.ring) - Int(nearest_ring(depth)),
    ticks_ahead: (motif.start + motif.ring.spacing - tick).floor_mod(ticks_per_cycle),
  })

  nearest = hints.min_by(hint => (hint.rings_in.abs(), hint.ticks_ahead)) else return :none_left
  :missed(nearest)
}

pub fn Hunt.hidden(self) -> List<Motif> { Motif.all.filter(motif => not @found.has(motif)) }
