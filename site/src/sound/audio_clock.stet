// Turns a moment on the player's clock into one on Web Audio's. Both are in microseconds.

// Even a late beat gets this much notice, or its tones would each start as they were made.
const least_notice_us = 20_000

// The audio clock moves in jumps of a few milliseconds. Following it slowly keeps those out of the
// rhythm, and a gap that's larger than this, as after a sleep, is closed at once.
const largest_drift_us = 60_000

// A beat that was late for its notice doesn't run into the next, which is kept this far behind it.
const least_gap_us = 20_000

// The reading that the clocks were matched by may have been a whole buffer out of date. For this
// long afterward, a better one takes its place.
const matching_us = 800_000

// `lead_us` is how far the audio clock is ahead of the player's. The next two are the moments, on
// each clock, of the beat that's due last. `reading_us` is what the audio clock said some time ago.
// `has_stalled` holds from when it's found to have lost time until a beat is on time again.
// `matched_at_us` is when a gap between the clocks was last closed.
pub type AudioClock {
  lead_us: Int = 0,
  last_due_us: Int = -1,
  last_start_us: Int = 0,
  reading_us: Int? = none,
  has_stalled: Bool = false,
  matched_at_us: Int = 0,
}

pub fn AudioClock.new() -> AudioClock { AudioClock {} }

// A clock that has lost time, and still says `reading_us` at the next beat, is standing still, and
// that beat is left out. Each beat leaves its own reading, and these three change it in between.

// The clock has been seen to stand at this time, so even the next beat is kept from it.
pub fn AudioClock.note_standing(edit self, audio_us: Int) { @reading_us = audio_us }

// A large buffer may still be filling, so this reading is no proof that time was lost. A beat that
// finds the clock behind waits for the next reading, and doesn't take it for a stall.
pub fn AudioClock.note_filling(edit self, audio_us: Int) { @reading_us = audio_us }

// A suspended clock stands still too, but the beats that it's given as it starts are to be heard.
pub fn AudioClock.note_suspended(edit self) { @reading_us = none }

pub fn AudioClock.improve_match(edit self, now_us: Int, audio_now_us: Int) {
  claim identical(self, AudioClock { ..old self, lead_us: @lead_us })

  // It can't hide a stall, or upset the rhythm once that has settled.
  claim @lead_us >= old @lead_us
  claim if now_us >= @matched_at_us + matching_us { @lead_us == old @lead_us }

  if now_us - @matched_at_us < matching_us { @lead_us = max(@lead_us, audio_now_us - now_us) }
}

// When to start a beat that's due at `due_us`, given what the two clocks say now. It's none if the
// beat was missed in a stall. `gap_us` is the usual time from one beat to the next.
pub fn AudioClock.start_for(
  edit self,
  due_us: Int,
  gap_us: Int,
  now_us: Int,
  audio_now_us: Int,
) -> Int? {
  require gap_us > 0

  // Unless the audio clock has stalled, no beat is left out.
  spec is_behind = audio_now_us < now_us + old @lead_us - largest_drift_us
  spec is_after_stall = is_behind or old @has_stalled
  claim if not is_after_stall { result is not none and not @has_stalled }

  // Beats can't pile up in a clock that's standing still, however long it stands.
  claim if is_behind and old @reading_us == audio_now_us {
    result is none and identical(self, old self)
  }

  // A beat that's due after all the others is heard after them, whatever the audio clock does.
  claim if result is some(start_us) and due_us > old @last_due_us {
    start_us > old @last_start_us and @last_due_us == due_us and @last_start_us == start_us
  } else {
    @last_due_us == old @last_due_us and @last_start_us == old @last_start_us
  }

  // A stall doesn't push two beats closer than half of their usual gap.
  claim if result is some(start_us) and is_after_stall and due_us > old @last_due_us >= 0 {
    2 * (start_us - old @last_start_us) >= min(gap_us, due_us - old @last_due_us)
  }

  // That goes on until one is heard on time, so a run of overdue beats can't come in a rush.
  claim if result is some(start_us) and is_after_stall and due_us > old @last_due_us >= 0 {
    @has_stalled == (start_us > due_us + @lead_us)
  }

  // Once the clock is moving, a beat that's due that long after the last one's start is heard.
  claim if old @reading_us != audio_now_us
      and 2 * (due_us + @lead_us - old @last_start_us) >= gap_us {
    result is not none
  }

  // It starts on time by a clock that's never far out, unless one of those rules holds it back.
  claim if result is some(start_us) {
    on_time_us = max(due_us + @lead_us, audio_now_us + least_notice_us)
    latest_us = if @has_stalled {
      on_time_us + max(largest_drift_us, gap_us / 6)
    } else {
      max(on_time_us, old @last_start_us + least_gap_us)
    }

    (now_us + @lead_us - audio_now_us).abs() <= largest_drift_us
      and on_time_us <= start_us <= latest_us
  }

  error = audio_now_us - now_us - @lead_us
  if error < -largest_drift_us {
    if @reading_us == audio_now_us { return none }

    // Before the first beat, the two clocks just haven't been matched yet.
    if @last_due_us >= 0 { @has_stalled = true }
  }

  @reading_us = audio_now_us
  if error.abs() > largest_drift_us {
    @lead_us += error
    @matched_at_us = now_us
  } else {
    @lead_us += error / 100
  }

  on_time_us = max(due_us + @lead_us, audio_now_us + least_notice_us)
  if due_us <= @last_due_us { return on_time_us }
  apart_us = due_us - @last_due_us
  room_us = if @has_stalled {
    min(apart_us, gap_us).ceil_div(2)
  } else {
    min(apart_us, least_gap_us)
  }

  start_us = max(on_time_us, @last_start_us + room_us)
  if @has_stalled and start_us - on_time_us > longest_wait_us(gap_us) { return none }
  if start_us == due_us + @lead_us { @has_stalled = false }
  @last_start_us = start_us
  @last_due_us = due_us
  start_us
}

// A beat that's only a little too close to a late one waits, and isn't left out. So a sound card
// that's slow to start costs no beat, and nor is a gong lost over a second after a stall.
fn longest_wait_us(gap_us: Int) -> Int { max(largest_drift_us, gap_us / 6) }
