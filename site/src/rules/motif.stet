// A motif is a figure of eight notes that's hidden in one ring, at one place in the cycle.
import json { Json }
import ./ring { Ring, Tick }

pub const notes_per_motif = 8

// A motif leads away from the beat at the tick `start`, and lands eight of its ring's beats later.
pub table Motif | title: Str          | ring: Ring | start: Int {
  stairs        | "The temple stairs" | :saron     | 128
  terraces      | "The rice terraces" | :bonang    | 320
  frog          | "The frog"          | :bonang    | 64
  swallow       | "The swallow"       | :gender    | 416
  heron         | "The heron"         | :gender    | 32
  gecko         | "The gecko"         | :peking    | 256
  moth          | "The moth"          | :gambang   | 496
}

pub Motif is Json

// No two motifs overlap, even in different rings, so they never want different notes.
claim every a: Motif, b: Motif { a == b or a.end() <= b.start or b.end() <= a.start }

// Each note is given in steps above the last, on which the motif lands.
pub table shape(motif: Motif) -> [Int; notes_per_motif] {
  :stairs   => [-3, -2, -2, -1, -2, -1, -1, 0]
  :terraces => [3, 2, 2, 1, 2, 1, 1, 0]
  :frog     => [1, 0, 2, 1, -2, -1, 1, 0]
  :swallow  => [3, 2, 0, 1, -2, -1, -1, 0]
  :heron    => [-3, -2, 0, -1, 2, 1, 1, 0]
  :gecko    => [1, 0, 0, -1, 2, 1, -1, 0]
  :moth     => [1, 2, 0, 1, -2, -1, 1, 0]
}

pub table riddle(motif: Motif) -> Str {
  :stairs   => "It climbs the thick bronze keys, to the gong that's halfway round."
  :terraces => "It spills through the kettles, and pools three quarters round."
  :frog     => "It hops from kettle to kettle, and lands a quarter of the way round."
  :swallow  => "It dives through the shimmer, in the cycle's last quarter."
  :heron    => "It lifts off the shimmering keys while the great gong still hums."
  :gecko    => "It's tiny and bronze, and it calls just after the halfway gong."
  :moth     => "It lives in the wood, and flutters just before the great gong."
}

// The tick of the motif's last note.
pub fn Motif.end(self) -> Int { @start + notes_per_motif * @ring.spacing }

pub fn Motif.covers(self, tick: Int) -> Bool { @start < tick <= @end() }

// The ticks of the motif's notes, in order.
pub fn Motif.ticks(self) -> List<Int> {
  List.filled_by(notes_per_motif, i => @start + (i + 1) * @ring.spacing)
}

// Whether this is one of a motif's first seven notes, whose sides give it its shape.
pub fn is_locked(tick: Tick) -> Bool {
  Motif.all.any(motif => motif.start < tick < motif.end() and motif.ring.has_beat_at(tick))
}

expect Motif.frog.ticks() == [72, 80, 88, 96, 104, 112, 120, 128]
expect Motif.frog.covers(128) and not Motif.frog.covers(64)
