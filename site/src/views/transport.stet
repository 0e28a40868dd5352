// The bar of controls under the picture.
import icons { Icon }
import ../hunter
import ../player
import ../rules/depth { deepest, depth_text }

pub view Transport() {
  live goal = player.playhead.goal

  <div class="transport">
    <button class="primary play" on.click={player.toggle()}>
      if player.is_playing {
        <Icon name={icons.pause}/>"Pause"
      } else {
        <Icon name={icons.play}/>"Play"
      }
    </button>
    <div class="zoom">
      <button
        class="ghost icon"
        aria-label="Zoom out"
        disabled={@goal == 0}
        on.click={player.zoom_out()}
      >
        <Icon name={icons.zoom_out}/>
      </button>
      <input
        type="range"
        aria-label="Depth"
        aria-valuetext={depth_text(@goal)}
        min="0"
        max={deepest}
        step="100"
        value={@goal}
        on.input={player.zoom_to(value)}
      />
      <button
        class="ghost icon"
        aria-label="Zoom in"
        disabled={@goal == deepest}
        on.click={player.zoom_in()}
      >
        <Icon name={icons.zoom_in}/>
      </button>
      <span class="depth">"Depth {depth_text(@goal)}"</span>
    </div>
    <button
      class="catch"
      class.calling={hunter.quarry(player.playhead) is not none}
      on.click={hunter.try_catch(player.playhead)}
    >
      <Icon name={icons.sparkles}/>"Catch"
    </button>
  </div>
}
