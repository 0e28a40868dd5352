// The list of motifs: a riddle for each that's hidden, and a way back to each that's caught.
import icons { Icon }
import widgets/dialog
import ../focus
import ../hunter
import ../picture/ink { hue_of }
import ../player
import ../rules/motif { Motif, riddle, shape }

pub view Motifs() {
  <p class="lede" id={focus.id_of(:motifs_lede)} tabindex="-1">
    if hunter.hunt.hidden().is_empty() {
      "You've caught them all. Go to the deepest ring, and the flute will sing every one in a single "
      "slow cycle."
    } else {
      "Seven little tunes hide in the rings. A flute sings each one, but only at its own depth. "
      "Press Catch as it goes by."
    }
  </p>
  <ul>
    for number, motif in Motif.all key number {
      <Card motif={motif} label={"motif {number + 1}"}/>
    }
  </ul>
  if not hunter.hunt.found.is_empty() {
    <button class="ghost small" on.click={ask_to_start_over()}>"Hide them all again"</button>
  }
}

action ask_to_start_over() {
  skip if running

  detail = "You'll have to catch each one afresh."
  if await dialog.confirm("Hide them all again?", detail: detail, accept: "Hide them") {
    hunter.start_over()
    focus.retreat_to(:motifs_lede)
  }
}

view Card(motif: Motif, label: Str) {
  live is_caught = hunter.hunt.found.has(motif)

  <li class.caught={@is_caught} style.--hue={hue_of(motif.ring)}>
    <button class="plain tune" aria-label="Hear {label}" on.click={player.preview(motif)}>
      <Contour motif={motif}/>
      <Icon name={icons.volume_2}/>
    </button>
    if @is_caught {
      <p><strong>{motif.title}</strong><small>"In the {motif.ring.title}"</small></p>
      <VisitButton motif={motif}/>
    } else {
      <p>{riddle(motif)}</p>
    }
  </li>
}

view VisitButton(motif: Motif) {
  <button class="ghost small" aria-label="Visit {motif.title}" on.click={player.visit(motif)}>
    "Visit"
  </button>
}

// The tune's rise and fall, with the note that's being previewed picked out.
view Contour(motif: Motif) {
  notes = shape(motif)
  middle = (notes.min() else 0) + (notes.max() else 0)
  heights = notes.map(note => 20 + 3 * middle - 6 * note)

  <svg class="contour" viewBox="0 0 73 40" aria-hidden="true">
    <polyline points={List.filled_by(heights.size, i => "{5 + 9 * i},{heights[i]}").join(" ")}/>
    for i, height in heights key i {
      <circle
        cx={5 + 9 * i}
        cy={height}
        r={if player.previewed == (motif, i) { 4.5 } else { 2.2 }}
      />
    }
  </svg>
}
