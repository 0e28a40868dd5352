// The row of rings, which shows how deep the listener is and takes her to any of them.
import ../picture/ink { hue_of }
import ../player
import ../rules/depth { depth_of, nearest_ring, presence }
import ../rules/ring { Ring }

pub view Ladder() {
  live here = nearest_ring(player.playhead.depth)

  <nav aria-label="Rings">
    for ring in Ring.all {
      <button
        class="plain"
        class.sounding={presence(ring, player.playhead.depth) > 0}
        style.--hue={hue_of(ring)}
        aria-label="{ring.title}, {ring.beats} beats"
        data-tip="{ring.title}: {ring.instrument}"
        data-tip-keys="{Int(ring) + 1}"
        aria-current={ring == @here}
        on.click={player.zoom_to(depth_of(ring))}
      >
        <span class="name">{ring.title}</span>
        <span class="beats">"{ring.beats}" <span class="unit">" beats"</span></span>
      </button>
    }
  </nav>
}
