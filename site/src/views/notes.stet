// A row's notes, written and colored like the beads. Pressing an ornament flips it, and a gong has
// an arrow on either side.
import icons { Icon }
import ../composer
import ../picture/ink { hue_of }
import ../player
import ../rules/composition { Move, is_gong }
import ../rules/motif { is_locked }
import ../rules/ring { Ring, Tick, outermost_ring }
import ../rules/row { Row }
import ../rules/scale { name_of, number_of, octave_of }

pub view Notes(row: Row) {
  var refusal = ""

  task drop_refusal {
    restart on row

    @refusal = ""
  }

  action press(move: Move, tick: Tick) {
    restart if running

    if composer.composition.allows(move, tick) {
      composer.apply(move, tick)
      player.audition(row.ring, tick)
    } else {
      @refusal = if is_locked(tick) {
        "That note belongs to a motif."
      } else {
        "Use a gong's arrows to raise or lower it."
      }

      await sleep(4s)
    }

    @refusal = ""
  }

  // The keys are positions, so that a note keeps the focus through a zoom.
  <ol class="notes" aria-labelledby="row-title">
    for i, tick in row.ticks() key i {
      <Beat ring={row.ring} tick={tick} on.move={press(value, tick)}/>
    }
  </ol>
  <p class="refusal" role="status">{@refusal}</p>
}

view Beat(ring: Ring, tick: Tick, on.move: Move) {
  <li style.--hue={hue_of(outermost_ring(tick))}>
    if is_gong(tick) {
      <Arrow move={:raise} ring={ring} tick={tick} on.press={on.move(:raise)}/>
    }
    <Note ring={ring} tick={tick} on.press={on.move(:flip)}/>
    if is_gong(tick) {
      <Arrow move={:lower} ring={ring} tick={tick} on.press={on.move(:lower)}/>
    }
  </li>
}

view Arrow(move: Move, ring: Ring, tick: Tick, on.press) {
  verb = if move == :raise { "Raise" } else { "Lower" }

  <button
    class="plain arrow"
    aria-label="{verb} the gong on beat {ring.beat_at(tick) + 1}"
    disabled={not composer.composition.allows(move, tick)}
    on.click={on.press()}
  >
    <Icon name={if move == :raise { icons.chevron_up } else { icons.chevron_down }}/>
  </button>
}

view Note(ring: Ring, tick: Tick, on.press) {
  live is_at_needle = ring.beat_at(player.playhead.tick()) == ring.beat_at(tick)

  beat = ring.beat_at(tick) + 1
  note = composer.piece.note(tick)
  is_changed = composer.composition.is_changed(tick)
  state = if is_locked(tick) { ", locked" } else if is_changed { ", changed" } else { "" }

  <button
    class="plain note"
    class.locked={is_locked(tick)}
    class.changed={is_changed}
    aria-label="Beat {beat}, {name_of(note)}{state}"
    aria-current={@is_at_needle}
    on.click={on.press()}
  >
    <span class="bead">
      "{number_of(note)}"
      <span class="dots" class.low={octave_of(note) < 0}>
        for _ in 0..octave_of(note).abs() { <i></i> }
      </span>
    </span>
    <small>
      if is_locked(tick) { <Icon name={icons.lock}/> }
      "{beat}"
    </small>
  </button>
}
