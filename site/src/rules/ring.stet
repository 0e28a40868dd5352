// The piece has eight rings, each played by one instrument, and they all share one cycle.

// A tick is a beat of the innermost ring, so every beat of every ring falls on one.
pub const ticks_per_cycle = 512
pub const ring_count = 8

pub type Tick = Int where 0 <= it < ticks_per_cycle

// `spacing` is the number of ticks from one of the ring's beats to the next.
pub table Ring | title: Str | beats: Int | spacing: Int | instrument: Str {
  gong         | "Gong"     | 4          | 128          | "the deep gongs"
  kempul       | "Kempul"   | 8          | 64           | "small hanging gongs"
  slenthem     | "Slenthem" | 16         | 32           | "low, mellow keys"
  saron        | "Saron"    | 32         | 16           | "thick bronze keys"
  bonang       | "Bonang"   | 64         | 8            | "rows of kettle gongs"
  gender       | "Gendèr"   | 128        | 4            | "thin, shimmering keys"
  peking       | "Peking"   | 256        | 2            | "the smallest bronze keys"
  gambang      | "Gambang"  | 512        | 1            | "a wooden xylophone"
}

// Every ring fills the cycle exactly.
claim every ring: Ring { ring.beats * ring.spacing == ticks_per_cycle }

// Each ring has exactly twice the beats of the one above it.
claim every outer: Ring, inner: Ring {
  if Int(inner) == Int(outer) + 1 { inner.beats == 2 * outer.beats }
}

// A ring's beat is also a beat of every ring inside it.
claim every outer: Ring, inner: Ring, tick: Tick {
  if Int(outer) <= Int(inner) and outer.has_beat_at(tick) { inner.has_beat_at(tick) }
}

// A ring's beats are evenly spaced, starting at the great gong.
pub fn Ring.has_beat_at(self, tick: Tick) -> Bool {
  claim result == (@beat_at(tick) * @spacing == tick)

  tick % @spacing == 0
}

// The ring's latest beat at this tick, counting from 0 at the great gong.
pub fn Ring.beat_at(self, tick: Tick) -> Int {
  claim 0 <= result < @beats
  claim result * @spacing <= tick < (result + 1) * @spacing

  tick / @spacing
}

// The ring whose gong or ornament falls on this tick. Those inside it only repeat that note.
pub fn outermost_ring(tick: Tick) -> Ring {
  claim every ring: Ring { ring.has_beat_at(tick) == (Int(ring) >= Int(result)) }

  Ring.all.first_where(ring => ring.has_beat_at(tick)) else panic("every tick is a gambang's beat")
}

// The tick of the note that an ornament lands on.
pub fn landing_of(tick: Tick) -> Tick { (tick + outermost_ring(tick).spacing) % ticks_per_cycle }

expect outermost_ring(0) == :gong and outermost_ring(96) == :slenthem
expect landing_of(96) == 128 and landing_of(448) == 0
expect Ring.all.size == ring_count
expect Ring.saron.beat_at(47) == 2 and Ring.saron.beat_at(48) == 3
expect Ring.all.filter(ring => ring.has_beat_at(12)) == [:gender, :peking, :gambang]
