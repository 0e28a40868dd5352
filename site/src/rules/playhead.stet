// The playhead is where the listener is: how far round the cycle, and how deep. All the rings share
// its one position, and so they can't drift apart.
import ./depth { Depth, cycle_ms, deepest }
import ./ring { Tick, ticks_per_cycle }

// A place is measured as a share of the cycle and never as a time, so it means the same at any
// depth.
pub const tick_length = 32_768
pub const cycle_length = ticks_per_cycle * tick_length

pub type Place = Int where 0 <= it < cycle_length

// A tick is handed to the speaker this long before it's due, so that it sounds exactly on time.
pub const notice_ms = 150

// Time is fed in steps no longer than that notice. So if the page stalls, the music waits for it.
pub type StepMs = Int where 0 <= it <= notice_ms

// A tick that's about to be reached, and how long there is to go.
pub data Cue { tick: Tick, wait_ms: F64 }

// `position` and `next_cue` count on from one cycle to the next. `depth` glides toward `goal`.
pub type Playhead {
  pub readonly position: Int = 0,
  pub readonly next_cue: Int = 0,
  pub readonly depth: Depth,
  pub readonly goal: Depth,
}

pub fn Playhead.new(depth: Depth) -> Playhead { Playhead { depth, goal: depth } }

pub fn Playhead.place(self) -> Place { @position.floor_mod(cycle_length) }

pub fn Playhead.tick(self) -> Tick { @place() / tick_length }

// Zooming only chooses a depth to glide to.
pub fn Playhead.zoom_to(edit self, depth: Int) {
  claim identical(self, Playhead { ..old self, goal: @goal })
  claim if 0 <= depth <= deepest { @goal == depth }

  @goal = depth.clamp(0, deepest)
}

// Moves the depth toward its goal, quickly at first and then gently.
pub fn Playhead.glide(edit self, ms: StepMs) {
  claim identical(self, Playhead { ..old self, depth: @depth })
  claim min(old @depth, @goal) <= @depth <= max(old @depth, @goal)
  claim if ms > 0 and old @depth != @goal { @depth != old @depth }

  gap = @goal - @depth
  step = (gap.abs() * ms).ceil_div(ms + 220)
  @depth += if gap < 0 { -step } else { step }
}

// Plays on for a moment, at the tempo of the present depth.
pub fn Playhead.advance(edit self, ms: StepMs) {
  claim identical(self, Playhead { ..old self, position: @position })
  claim @position == old @position + ms * cycle_length / cycle_ms(@depth)

  // At any depth, the music never stands still, runs backward or jumps by a fiftieth of the cycle.
  claim if ms > 0 { 0 < @position - old @position < cycle_length / 50 }

  @position += @distance_in(ms)
}

// Turns the ring by hand, forward or back. What it passes over isn't cued.
pub fn Playhead.turn_by(edit self, distance: Int) {
  claim @position == old @position + distance
  claim @depth == old @depth and @goal == old @goal
  claim (@next_cue - 1) * tick_length < @position <= @next_cue * tick_length

  @position += distance
  @next_cue = @position.ceil_div(tick_length)
}

// Returns the ticks that have come within the notice since the last call.
pub fn Playhead.take_cues(edit self) -> List<Cue> {
  claim identical(self, Playhead { ..old self, next_cue: @next_cue })

  // The cues carry on from the last call's, so no tick is skipped or repeated, whatever the zoom.
  claim @next_cue == old @next_cue + result.size
  claim every i, cue in result { cue.tick == (old @next_cue + i).floor_mod(ticks_per_cycle) }
  claim @next_cue * tick_length > @position

  horizon = @position + @distance_in(notice_ms)
  first = @next_cue
  @next_cue = max(first, horizon.floor_div(tick_length) + 1)
  List.filled_by(@next_cue - first, i => @cue_for(first + i))
}

fn Playhead.cue_for(self, count: Int) -> Cue {
  cycles_ahead = F64(count * tick_length - @position) / F64(cycle_length)
  Cue { tick: count.floor_mod(ticks_per_cycle), wait_ms: cycles_ahead * F64(cycle_ms(@depth)) }
}

fn Playhead.distance_in(self, ms: StepMs) -> Int { ms * cycle_length / cycle_ms(@depth) }
