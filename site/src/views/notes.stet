// A row's notes, written and colored like the beads.
import ../composer
import ../picture/ink { hue_of }
import ../player
import ../rules/ring { Ring, Tick, outermost_ring }
import ../rules/row { Row }
import ../rules/scale { name_of, number_of, octave_of }

pub view Notes(row: Row) {
  // The keys are positions, so that a note keeps the focus through a zoom.
  <ol class="notes" aria-labelledby="row-title">
    for i, tick in row.ticks() key i { <Beat ring={row.ring} tick={tick}/> }
  </ol>
}

view Beat(ring: Ring, tick: Tick) {
  live is_at_needle = ring.beat_at(player.playhead.tick()) == ring.beat_at(tick)

  beat = ring.beat_at(tick) + 1
  note = composer.piece.note(tick)

  <li style.--hue={hue_of(outermost_ring(tick))}>
    <button
      class="plain note"
      aria-label="Beat {beat}, {name_of(note)}"
      aria-current={@is_at_needle}
    >
      <span class="bead">
        "{number_of(note)}"
        <span class="dots" class.low={octave_of(note) < 0}>
          for _ in 0..octave_of(note).abs() { <i></i> }
        </span>
      </span>
      <small>"{beat}"</small>
    </button>
  </li>
}
