// The motifs that the listener has caught, which are kept in her browser.
import storage
import ./rules/depth { Depth, cycle_ms }
import ./rules/hunt { Hint, Hunt, passing }
import ./rules/motif { Motif }
import ./rules/playhead { Playhead }
import ./rules/ring { ticks_per_cycle }

live saved = storage.slot("hunt", Hunt())
pub live hunt = @saved.value

// What came of her latest try, for a few seconds.
pub var reply: Text? = none

// The motif that's going by now, if it hasn't been caught yet.
pub fn quarry(playhead: Playhead) -> Motif? {
  motif = try passing(playhead.tick(), playhead.depth)
  if @hunt.found.has(motif) { none } else { motif }
}

pub fn try_catch(playhead: Playhead) {
  (tick, depth) = (playhead.tick(), playhead.depth)
  answer(match @saved.change(it => it.try_catch(tick, depth)) {
    :caught(motif) => "Caught! {motif.title}. {progress()}"
    :caught_before(motif) => "{motif.title} is already yours."
    :missed(hint) => hint_text(hint, depth)
    :none_left => "There's nothing left to catch. Just listen."
  })
}

pub fn start_over() {
  @saved.set(Hunt())
  @reply = none
}

action answer(text: Text) {
  restart if running

  @reply = text
  await sleep(4s)
  @reply = none
}

fn progress() -> Text {
  left = @hunt.hidden().size
  if left == 0 { "That's every one." } else { "{left} to go." }
}

fn hint_text(hint: Hint, depth: Depth) -> Text {
  if hint.rings_in == 0 {
    seconds = (hint.ticks_ahead * cycle_ms(depth)).ceil_div(ticks_per_cycle * 1000)
    return "Not yet. Something hides in this ring, {seconds.with_noun("second")} ahead."
  }

  way = if hint.rings_in > 0 { "deeper" } else { "further out" }
  "Nothing here. Something stirs {hint.rings_in.abs().with_noun("ring")} {way}."
}
