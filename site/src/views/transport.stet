// The bar of controls under the picture.
import icons { Icon }
import ../favorites
import ../hunter
import ../player
import ../rules/depth { deepest, depth_text }
import ./ladder { Ladder }

pub view Transport() {
  <div class="transport">
    <button class="primary play" on.click={player.toggle()}>
      <Icon name={if player.is_playing { icons.pause } else { icons.play }}/>
      if player.is_playing { "Pause" } else { "Play" }
    </button>
    <Zoom/>
    <button
      class="bookmark"
      aria-pressed={favorites.bookmarks.near(player.playhead.goal) is not none}
      on.click={favorites.toggle(player.playhead.goal)}
    >
      <Icon name={icons.bookmark}/>"Bookmark"
    </button>
    <button
      class="catch"
      class.calling={hunter.quarry(player.playhead) is not none}
      on.click={hunter.try_catch(player.playhead)}
    >
      <Icon name={icons.sparkles}/>"Catch"
    </button>
  </div>
}

view Zoom() {
  live goal = player.playhead.goal

  <div class="zoom">
    <button
      class="ghost icon"
      aria-label="Zoom out"
      data-tip="Zoom out"
      data-tip-keys="-"
      disabled={@goal == 0}
      on.click={player.zoom_out()}
    >
      <Icon name={icons.zoom_out}/>
    </button>
    <div class="scale">
      <Ladder/>
      <input
        type="range"
        aria-label="Depth"
        aria-valuetext={depth_text(@goal)}
        min="0"
        max={deepest}
        step="100"
        value={@goal}
        on.input={player.zoom_to(value)}
      />
      <div class="flags">
        for mark in favorites.bookmarks.all {
          <span style.left="{(100.0 * F64(mark.depth) / F64(deepest)).round_to(1)}%"></span>
        }
      </div>
    </div>
    <button
      class="ghost icon"
      aria-label="Zoom in"
      data-tip="Zoom in"
      data-tip-keys="+"
      disabled={@goal == deepest}
      on.click={player.zoom_in()}
    >
      <Icon name={icons.zoom_in}/>
    </button>
  </div>
}
