// A sound card takes a whole buffer of samples at a time, so Web Audio's clock stands still and
// then leaps. This fills in the time between its steps. All times are in microseconds.

pub const longest_step_us = 200_000

// The clock is read this often, so a step may be this much larger than it seems.
pub const reading_gap_us = 20_000

// A step is forgotten once the clock has run for this many times as long without another like it.
const steps_remembered = 50

// `reading_us` is what the audio clock said at `read_at_us`, on the page's clock. `gain_us` is how
// far it has gained on that since it last failed to, which may be over several readings, since a
// buffer takes a while to fill. A stall only loses time, so a gain shows the size of a step.
pub type SmoothClock {
  pub readonly time_us: Int,
  pub readonly step_us: Int = 0,
  reading_us: Int,
  read_at_us: Int,
  gain_us: Int = 0,
}
  // It's never behind the audio clock, and can't hide a stall for longer than the longest step.
  claim 0 <= @step_us <= longest_step_us and @reading_us <= @time_us <= @reading_us + @step_us

pub fn SmoothClock.new(now_us: Int, reading_us: Int) -> SmoothClock {
  SmoothClock { time_us: reading_us, reading_us, read_at_us: now_us }
}

pub fn SmoothClock.read(edit self, now_us: Int, reading_us: Int) {
  claim @reading_us == reading_us and @read_at_us == now_us

  // It keeps pace with the page's clock until the audio clock is a whole step behind.
  spec on_pace_us = old @time_us + now_us - old @read_at_us
  claim @time_us >= on_pace_us or @time_us == reading_us + @step_us
  claim @time_us <= on_pace_us or @time_us == reading_us

  (elapsed, moved) = (now_us - @read_at_us, reading_us - @reading_us)
  if moved > elapsed { @gain_us += moved - elapsed } else if elapsed > 0 { @gain_us = 0 }
  seen_us = @gain_us + min(@gain_us / 4, reading_gap_us)
  @step_us = max(@step_us - moved / steps_remembered, seen_us).clamp(0, longest_step_us)
  @time_us = (@time_us + elapsed).clamp(reading_us, reading_us + @step_us)
  @reading_us = reading_us
  @read_at_us = now_us
}
