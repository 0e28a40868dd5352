// One line over the picture, which says what to try next and what came of it.
import ../hunter
import ../player
import ../rules/depth { nearest_ring }

live advice = next_advice()

fn next_advice() -> Text? {
  if hunter.quarry(player.playhead) is not none {
    return if player.is_playing {
      "A flute is singing. Catch it!"
    } else {
      "Something is here. Catch it!"
    }
  }

  if hunter.reply is some(reply) { return reply }
  if not player.has_played { return "Press Play, with your sound on." }
  if not hunter.hunt.found.is_empty() { return none }
  if not player.has_zoomed { return "Scroll or pinch to zoom in. Drag to turn the ring." }
  if nearest_ring(player.playhead.goal) == :gambang {
    return "Fireflies mark a hidden motif. Listen for a flute."
  }

  "Fireflies mark a hidden motif. Zoom in, and listen for a flute."
}

pub view Guide() {
  <div class="guide">
    if player.has_no_sound {
      <p role="alert">"This browser can't make sound, but you can still watch."</p>
    }
    <div role="status">
      if @advice is some(text) { <p class="advice" key={text}>{text}</p> }
    </div>
  </div>
}
