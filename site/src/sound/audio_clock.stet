// Turns a moment on the player's clock into one on Web Audio's. Both are in microseconds.

// Even a late beat gets this much notice, or its tones would each start as they were made.
const least_notice_us = 20_000

// The audio clock moves in jumps of a few milliseconds. Following it slowly keeps those out of the
// rhythm, and a gap that's larger than this, as after a sleep, is closed at once.
const largest_drift_us = 60_000

// Beats that a stall of the audio clock has pushed together are kept this far apart.
const least_gap_us = 20_000

// `lead_us` is how far the audio clock is ahead of the player's. The others are the moments, on
// each clock, of the beat that's due last.
pub type AudioClock { lead_us: Int = 0, last_due_us: Int = -1, last_start_us: Int = 0 }

pub fn AudioClock.new() -> AudioClock { AudioClock {} }

// When to start a beat that's due at `due_us`, given what the two clocks say now.
pub fn AudioClock.start_for(edit self, due_us: Int, now_us: Int, audio_now_us: Int) -> Int {
  claim result >= audio_now_us + least_notice_us

  // A beat that's due after all the others is heard after them, whatever the audio clock does.
  claim if due_us > old @last_due_us {
    result > old @last_start_us and @last_due_us == due_us and @last_start_us == result
  } else {
    @last_due_us == old @last_due_us and @last_start_us == old @last_start_us
  }

  // It starts on time by a clock that's never far out, unless one of those rules holds it back.
  claim (now_us + @lead_us - audio_now_us).abs() <= largest_drift_us
  claim result >= due_us + @lead_us
  claim result <= max(
    due_us + @lead_us,
    max(audio_now_us + least_notice_us, old @last_start_us + least_gap_us),
  )

  error = audio_now_us - now_us - @lead_us
  @lead_us += if error.abs() > largest_drift_us { error } else { error / 100 }
  start_us = max(due_us + @lead_us, audio_now_us + least_notice_us)
  if due_us <= @last_due_us { return start_us }
  @last_start_us = max(start_us, @last_start_us + min(due_us - @last_due_us, least_gap_us))
  @last_due_us = due_us
  @last_start_us
}

test "a small jump of the audio clock barely moves a beat, and a stall doesn't put it out of turn" {
  var clock = AudioClock()
  expect clock.start_for(5_150_000, 5_000_000, 1_000_000) == 1_150_000
  expect clock.start_for(5_290_000, 5_140_000, 1_130_000) == 1_289_900
  expect clock.start_for(5_430_000, 5_320_000, 1_130_000) == 1_309_900

  // A bead that's plucked now doesn't wait for the beats that are already cued.
  expect clock.start_for(5_330_000, 5_330_000, 1_140_000) == 1_160_000
}
