// Everything that the picture depends on.
import ../rules/depth { Depth, cycle_ms, one_ring, presence }
import ../rules/hunt { Hunt }
import ../rules/piece { Piece }
import ../rules/playhead { cycle_length, tick_length }
import ../rules/ring { Ring, ticks_per_cycle }
import ./camera { Camera }

pub data Scene { camera: Camera, depth: Depth, is_sounding: Bool, hunt: Hunt, piece: Piece }

// How fully a ring has come in, from 0 to 1.
pub fn Scene.presence(self, ring: Ring) -> F64 { F64(presence(ring, @depth)) / F64(one_ring) }

// How many rings the listener is inside this one. It's negative for a ring that's still to come.
pub fn Scene.rings_past(self, ring: Ring) -> F64 { F64(@depth) / F64(one_ring) - F64(Int(ring)) }

pub fn Scene.ticks_since(self, tick: Int) -> F64 {
  F64((@camera.place - tick * tick_length).floor_mod(cycle_length)) / F64(tick_length)
}

// How brightly a tick still glows from being struck, from 1 down to 0 after `seconds`.
pub fn Scene.afterglow(self, tick: Int, seconds: F64) -> F64 {
  if not @is_sounding { return 0.0 }
  age = @ticks_since(tick) / F64(ticks_per_cycle) * F64(cycle_ms(@depth)) / 1000.0
  max(1.0 - age / seconds, 0.0)
}
