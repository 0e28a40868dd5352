// The Compose tab, which has a row of the notes of the ring that the dial names.
import icons { Icon }
import ../composer
import ../focus
import ../player
import ../rules/composition { Composition }
import ../rules/depth { nearest_ring }
import ../rules/row { Row }
import ../sound/speaker { Speaker }
import ./notes { Notes }

pub view Compose() {
  live ring = nearest_ring(player.playhead.depth)
  var row = Row.holding(@ring, player.playhead.tick())

  task follow_ring {
    restart on @ring

    @row = Row.holding(@ring, player.playhead.tick())
  }

  fn repeat_figure() {
    // It makes no sound of its own, and cues no beat.
    claim never uses Speaker
    claim never uses player.catch_up

    composer.repeat(@row)
    @row = @row.later()
  }

  <h2 id="row-title" aria-live="polite">{@row.title()}</h2>
  <div class="buttons">
    <button class="ghost" disabled={@row.is_whole_cycle()} on.click={@row = @row.earlier()}>
      <Icon name={icons.chevron_left}/>"Earlier"
    </button>
    <PlayFromButton row={@row}/>
    <button class="ghost" disabled={@row.is_whole_cycle()} on.click={@row = @row.later()}>
      "Later"<Icon name={icons.chevron_right}/>
    </button>
    <button class="ghost" disabled={@row.is_whole_cycle()} on.click={repeat_figure()}>
      <Icon name={icons.repeat}/>"Repeat"
    </button>
  </div>
  <Notes row={@row}/>
  <History/>
}

view PlayFromButton(row: Row) {
  <button on.click={player.play_from(row.start)}>"Play from here"</button>
}

table Step | label: Str {
  undo     | "Undo"
  redo     | "Redo"
  restore  | "Restore the original"
}

view History() {
  <div
    class="buttons"
    id={focus.id_of(:history)}
    role="group"
    aria-label="Your changes"
    tabindex="-1"
  >
    for step in Step.all {
      <button class="ghost" disabled={not is_possible(step)} on.click={take_step(step)}>
        {step.label}
      </button>
    }
  </div>
}

fn is_possible(step: Step) -> Bool {
  match step {
    :undo => composer.draft.can_undo()
    :redo => composer.draft.can_redo()
    :restore => composer.composition != Composition.original()
  }
}

fn take_step(step: Step) {
  match step {
    :undo => composer.undo()
    :redo => composer.redo()
    :restore => composer.restore()
  }

  if not is_possible(step) { focus.retreat_to(:history) }
}
