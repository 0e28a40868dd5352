// The player owns the playhead, and moves it as time passes.
import ./rules/depth { depth_of, one_ring }
import ./rules/playhead { Playhead, notice_ms }

// The piece opens with three rings, so there's a tune to hear and somewhere to go either way.
pub var playhead = Playhead(depth_of(:slenthem))
pub var is_playing = false

var opened_at = Clock.monotonic()
var caught_up_ms = 0

live is_moving = @is_playing or @playhead.depth != @playhead.goal

pub fn toggle() { @is_playing = not @is_playing }

pub fn zoom_to(depth: Int) { @playhead.zoom_to(depth) }

// These go to the next whole ring, counting from the goal, so that quick presses add up.
pub fn zoom_in() { zoom_to((@playhead.goal + 1).round_up(one_ring)) }

pub fn zoom_out() { zoom_to((@playhead.goal - 1).round_down(one_ring)) }

// A hidden tab gets no frames, so it's this timer that keeps the music going.
task follow_clock {
  run while @is_moving

  @caught_up_ms = clock_ms()
  loop {
    catch_up()
    await sleep(40ms)
  }
}

// The picture calls this before each frame too, so that it moves smoothly.
pub fn catch_up() {
  now = clock_ms()
  elapsed = (now - @caught_up_ms).clamp(0, notice_ms)
  @caught_up_ms = now
  if not @is_moving { return }
  @playhead.glide(elapsed)
  if @is_playing { @playhead.advance(elapsed) }
}

// Counting from one moment means that the fractions of a millisecond aren't lost at each step.
fn clock_ms() -> Int { (Clock.monotonic() - @opened_at).ms() }
