// The Compose tab, which has a row of the notes of the ring that the dial names.
import icons { Icon }
import ../composer
import ../player
import ../rules/composition { Composition }
import ../rules/depth { nearest_ring }
import ../rules/row { Row }
import ./notes { Notes }

pub view Compose() {
  live ring = nearest_ring(player.playhead.depth)
  var row = Row.holding(@ring, player.playhead.tick())

  task follow_ring {
    restart on @ring

    @row = Row.holding(@ring, player.playhead.tick())
  }

  is_whole_cycle = @row.size() == @row.ring.beats

  <h2 id="row-title" aria-live="polite">{@row.title()}</h2>
  <div class="buttons">
    <button class="ghost" disabled={is_whole_cycle} on.click={@row = @row.earlier()}>
      <Icon name={icons.chevron_left}/>"Earlier"
    </button>
    <PlayFromButton row={@row}/>
    <button class="ghost" disabled={is_whole_cycle} on.click={@row = @row.later()}>
      "Later"<Icon name={icons.chevron_right}/>
    </button>
  </div>
  <Notes row={@row}/>
  <History/>
}

view PlayFromButton(row: Row) {
  <button on.click={player.play_from(row.start)}>"Play from here"</button>
}

view History() {
  <div class="buttons">
    <button class="ghost" disabled={not composer.draft.can_undo()} on.click={composer.undo()}>
      "Undo"
    </button>
    <button class="ghost" disabled={not composer.draft.can_redo()} on.click={composer.redo()}>
      "Redo"
    </button>
    <button
      class="ghost"
      disabled={composer.composition == Composition.original()}
      on.click={composer.restore()}
    >
      "Restore the original"
    </button>
  </div>
}
