import ../rules/depth { Depth, cycle_ms, finest_ring }
import ../rules/playhead { Playhead, StepMs }

test "a small jump of the audio clock barely moves a beat, and a stall doesn't put it out of turn" {
  var clock = AudioClock()
  expect clock.start_for(5_150_000, 140_000, 5_000_000, 1_000_000) == 1_150_000
  expect clock.start_for(5_290_000, 140_000, 5_140_000, 1_130_000) == 1_289_900
  expect clock.start_for(5_430_000, 140_000, 5_320_000, 1_130_000) is none

  // A bead that's plucked now doesn't wait for the beats that are already cued.
  expect clock.start_for(5_280_000, 140_000, 5_330_000, 1_140_000) == 1_160_000

  // This beat would be 15 ms after the last, and waits until it's half a gap after.
  expect clock.start_for(5_570_000, 140_000, 5_440_000, 1_175_000) == 1_359_900
  expect clock.start_for(5_710_000, 140_000, 5_580_000, 1_315_000) == 1_445_000
}

fn usual_gap_us(depth: Depth) -> Int { cycle_ms(depth) * 1000 / finest_ring(depth).beats }

type Move = zoom(Depth) | play(ms: StepMs, jitter_ms: Jitter)
type Jitter = Int where 0 <= it <= 55

test "with no stall, no beat is left out, however she zooms and however the clocks jitter" (
  depth: Depth,
  moves: List<Move>,
) {
  var playhead = Playhead(depth), clock = AudioClock(), now_us = 5_000_000
  for move in moves {
    :play(ms, jitter_ms) = move else {
      if move is :zoom(goal) { playhead.zoom_to(goal) }
      continue
    }

    playhead.glide(ms)
    playhead.advance(ms)
    now_us += ms * 1000
    for cue in playhead.take_cues(now_us) {
      audio_us = now_us - 4_000_000 - jitter_ms * 1000
      expect clock.start_for(cue.due_us, usual_gap_us(playhead.depth), now_us, audio_us) is not none
    }
  }
}

// The page's slider can't reach 6,001, where the beats are quickest, and the script's page is never
// slow.
test "at the quickest tempo, at most three beats are late, however slow the page is" {
  step_ms = each(7, 16, 40, 100, 150)
  stall_ms = each(70, 130, 400, 1_000)
  gap_us = usual_gap_us(6_001)
  for from_ms in 300..600 by 3 {
    var playhead = Playhead(6_001), clock = AudioClock(), late = 0, last_us = -gap_us
    for now_ms in 0..from_ms + stall_ms + 1_500 by step_ms {
      audio_us = (now_ms - (now_ms - from_ms).clamp(0, stall_ms)) * 1000
      for cue in playhead.take_cues(now_ms * 1000) {
        is_back = cue.due_us >= (from_ms + stall_ms + 1_000) * 1000
        start_us = clock.start_for(cue.due_us, gap_us, now_ms * 1000, audio_us) else {
          expect not is_back
          continue
        }

        heard_us = start_us + if start_us > from_ms * 1000 { stall_ms * 1000 } else { 0 }
        expect 2 * (heard_us - last_us) >= gap_us - 2
        last_us = heard_us

        // The clocks may be 60 ms apart, and a beat may wait as long again for its half gap.
        if heard_us - cue.due_us > 2 * largest_drift_us { late += 1 }
        if is_back {
          expect heard_us - cue.due_us <= largest_drift_us + least_notice_us
        }
      }

      playhead.advance(step_ms)
    }

    expect (from_ms, late <= 3) == (from_ms, true)
  }
}
