// How far in the listener is, and what that does to the tempo and to each ring's loudness.
import ./ring { Ring, ring_count }

// Depth is counted in thousandths of a ring, so that zooming is smooth and the rules are exact.
pub const one_ring = 1000
pub const deepest = (ring_count - 1) * one_ring

pub type Depth = Int where 0 <= it <= deepest

// How fully a ring has come in, from silent to `one_ring`.
pub type Presence = Int where 0 <= it <= one_ring

// A cycle lengthens by less than double from one ring to the next. So every ring that's already
// playing slows down, and yet the new one is quicker than anything that was heard before.
table cycle_ms_of(ring: Ring) -> Int {
  :gong     => 9_000
  :kempul   => 11_000
  :slenthem => 14_000
  :saron    => 19_000
  :bonang   => 26_000
  :gender   => 36_000
  :peking   => 50_000
  :gambang  => 72_000
}

pub fn depth_of(ring: Ring) -> Depth { Int(ring) * one_ring }

pub fn nearest_ring(depth: Depth) -> Ring {
  claim (depth_of(result) - depth).abs() <= one_ring / 2

  Ring.all[(depth + one_ring / 2) / one_ring]
}

// The innermost ring that has begun to come in. Its beats are all the beats that can be heard.
pub fn finest_ring(depth: Depth) -> Ring { Ring.all[depth.ceil_div(one_ring)] }

// The rings on either side of a depth, and how far it is from the first to the second.
pub fn rings_around(depth: Depth) -> (Ring, Ring, Int) {
  outer = depth / one_ring
  (Ring.all[outer], Ring.all[min(outer + 1, ring_count - 1)], depth % one_ring)
}

// How long it takes to get from one great gong to the next.
pub fn cycle_ms(depth: Depth) -> Int {
  claim 9_000 <= result <= 72_000

  (outer, inner, between) = rings_around(depth)
  cycle_ms_of(outer) + (cycle_ms_of(inner) - cycle_ms_of(outer)) * between / one_ring
}

pub fn beat_seconds(ring: Ring, depth: Depth) -> F64 {
  F64(cycle_ms(depth)) / F64(1000 * ring.beats)
}

// A ring fades in over the stretch between its parent's depth and its own, and stays from then on.
pub fn presence(ring: Ring, depth: Depth) -> Presence {
  claim (result > 0) == (depth > depth_of(ring) - one_ring)
  claim (result == one_ring) == (depth >= depth_of(ring))

  (depth - depth_of(ring) + one_ring).clamp(0, one_ring)
}

pub fn nearest_tenth(depth: Depth) -> Depth {
  claim result % 100 == 0 and (result - depth).abs() <= 50

  (depth + 50) / 100 * 100
}

// The listener counts rings from 1, so the depths run from "1.0" to "8.0".
pub fn depth_text(depth: Depth) -> Text {
  tenths = nearest_tenth(depth) / 100 + 10
  "{tenths / 10}.{tenths % 10}"
}

// Zooming in, by however little, stretches the beat.
claim every shallow: Depth, deep: Depth {
  if shallow < deep { cycle_ms(shallow) < cycle_ms(deep) }
}

// At its own depth, each ring's beat is shorter than its parent's was at the parent's.
claim every outer: Ring, inner: Ring {
  if Int(outer) < Int(inner) {
    cycle_ms(depth_of(inner)) * inner.spacing < cycle_ms(depth_of(outer)) * outer.spacing
  }
}

expect cycle_ms(0) == 9_000 and cycle_ms(2_500) == 16_500 and cycle_ms(deepest) == 72_000
expect presence(:saron, 2_000) == 0 and presence(:saron, 2_250) == 250
expect nearest_ring(2_499) == :slenthem and nearest_ring(2_500) == :saron
expect depth_text(0) == "1.0" and depth_text(2_949) == "3.9" and depth_text(2_950) == "4.0"
