// The whole cycle in miniature, for when the picture only shows a little of it.
import ../player
import ../rules/depth { cycle_ms, depth_text, nearest_ring }
import ../rules/playhead { cycle_length }
import ../rules/ring { Ring }

pub view Dial() {
  live ring = nearest_ring(player.playhead.depth)
  live beat = @ring.beat_at(player.playhead.tick()) + 1
  live degrees = 360.0 * F64(player.playhead.place()) / F64(cycle_length)
  live seconds = F64(cycle_ms(player.playhead.depth)) / 1000.0

  <div class="dial">
    <p class.from-saron={Int(@ring) >= Int(Ring.saron)} class.saron={@ring == :saron}>
      <strong class="ring">{@ring.title}</strong>
      <span class="instrument">{@ring.instrument}</span>
      <span class="depth">"Depth {depth_text(player.playhead.goal)}"</span>
      <span class="beat">"Beat {@beat} of {@ring.beats}"</span>
      <span class="cycle">"{@seconds.to_fixed(0)} seconds a cycle"</span>
    </p>
    <svg viewBox="-50 -50 100 100" role="img" aria-label="Your place in the cycle">
      <circle class="track" r="40"/>
      for gong in 0..4 {
        <circle
          class="gong"
          cy="-40"
          r={if gong == 0 { 6 } else { 4 }}
          transform="rotate({gong * 90})"
        />
      }
      <path class="hand" d="M-2.5 0 0 -48 2.5 0Z" transform="rotate({@degrees.to_fixed(1)})"/>
      <circle class="gong" r="7"/>
    </svg>
  </div>
}
