// The playhead is where the listener is: how far round the cycle, and how deep. All the rings share
// its one position, and so they can't drift apart.
import ./depth { Depth, cycle_ms, deepest, finest_ring, nearest_ring }
import ./ring { Ring, Tick, ticks_per_cycle }

// A place is measured as a share of the cycle and never as a time, so it means the same at any
// depth.
pub const tick_length = 32_768
pub const cycle_length = ticks_per_cycle * tick_length

pub type Place = Int where 0 <= it < cycle_length

// A tick is handed to the speaker this long before it's due, so that it sounds exactly on time.
pub const notice_ms = 150

// Time is fed in steps no longer than that notice. So if the page stalls, the music waits for it.
pub type StepMs = Int where 0 <= it <= notice_ms

// A tick that's about to be reached, and the moment when it's to sound. Moments are in microseconds
// on the player's clock.
pub data Cue { tick: Tick, due_us: Int }

// `position` and `next_cue` count on from one cycle to the next, and the next cue may not sound
// before `free_at_us`. Many ticks are silent, so `struck_up_to` and `struck_until_us` keep those
// two as they were after the last cue that can be heard. `depth` glides toward `goal`. `slip` is
// how far a finger has pulled the ring while it may still be the first of a pinch, which is seen
// but not heard.
pub type Playhead {
  pub readonly position: Int = 0,
  pub readonly slip: Int = 0,
  pub readonly next_cue: Int = 0,
  pub readonly free_at_us: Int = 0,
  pub readonly struck_up_to: Int = 0,
  pub readonly struck_until_us: Int = 0,
  pub readonly depth: Depth,
  pub readonly goal: Depth,
}
  // The sound is never far ahead of the picture, so Pause and a zoom are soon heard.
  claim (@next_cue - 1) * tick_length - @position < cycle_length / 50

  // The next cue never repeats or overtakes a beat that can be heard.
  claim @struck_up_to <= @next_cue and @struck_until_us <= @free_at_us

  // These hold for any method that's added later. app.stet says who may call the exceptions.
  claim every method except [advance, coast, turn_by] { @position == old @position }
  claim every method except [set_slip] { @slip == old @slip }
  claim every method except [take_cues, turn_by] {
    @next_cue == old @next_cue and @free_at_us == old @free_at_us
  }

  claim every method except [turn_by] {
    @struck_up_to >= old @struck_up_to and @struck_until_us >= old @struck_until_us
  }

pub fn Playhead.new(depth: Depth) -> Playhead { Playhead { depth, goal: depth } }

// The place is what's left of the position and the slip after whole cycles, whatever the depth.
pub fn Playhead.place(self) -> Place {
  claim (@position + @slip - result) % cycle_length == 0

  (@position.floor_mod(cycle_length) + @slip.floor_mod(cycle_length)) % cycle_length
}

// The latest tick that the listener has reached.
pub fn Playhead.tick(self) -> Tick {
  claim result * tick_length <= @place() < (result + 1) * tick_length

  @place() / tick_length
}

// Zooming only chooses a depth to glide to.
pub fn Playhead.zoom_to(edit self, depth: Int) {
  claim identical(self, Playhead { ..old self, goal: @goal })
  claim if 0 <= depth <= deepest { @goal == depth }

  @goal = depth.clamp(0, deepest)
}

// Moves the depth toward its goal, quickly at first and then gently.
pub fn Playhead.glide(edit self, ms: StepMs) {
  claim identical(self, Playhead { ..old self, depth: @depth })
  claim min(old @depth, @goal) <= @depth <= max(old @depth, @goal)
  claim if ms > 0 and old @depth != @goal { @depth != old @depth }

  gap = @goal - @depth
  step = (gap.abs() * ms).ceil_div(ms + 220)
  @depth += if gap < 0 { -step } else { step }
}

// Plays on for a moment, at the tempo of the present depth.
pub fn Playhead.advance(edit self, ms: StepMs) {
  claim identical(self, Playhead { ..old self, position: @position })
  claim @position == old @position + ms * cycle_length / cycle_ms(@depth)

  // At any depth, the music never stands still, runs backward or jumps by a fiftieth of the cycle.
  claim if ms > 0 { 0 < @position - old @position < cycle_length / 50 }

  @position += @distance_in(ms)
}

// Whether a tick has been cued that the playhead is still to reach.
pub fn Playhead.is_behind_cues(self) -> Bool {
  claim result == (@position < (@next_cue - 1) * tick_length)

  @position < @last_cued()
}

// A cue can't be taken back, so when the music stops, the ring runs on to the last one.
pub fn Playhead.coast(edit self, ms: StepMs) {
  claim identical(self, Playhead { ..old self, position: @position })

  // It gets there, and passes nothing that hasn't been cued.
  claim if ms > 0 and (old self).is_behind_cues() {
    old @position < @position <= (@next_cue - 1) * tick_length
  } else {
    @position == old @position
  }

  if @is_behind_cues() { @position = min(@position + @distance_in(ms), @last_cued()) }
}

// Turns the ring by hand, forward or back. What it passes over isn't cued. But if it's given a
// moment to pluck at, it returns a cue for a bead that it pulls past the needle.
pub fn Playhead.turn_by(edit self, distance: Int, pluck_us: Int? = none) -> ignorable Cue? {
  claim @position == old @position + distance
  claim @depth == old @depth and @goal == old @goal
  claim if pluck_us is none { result is none }

  // Play goes on from the needle, and only passes over what has been cued or plucked already.
  claim @position <= @next_cue * tick_length
  claim (@next_cue - 1) * tick_length < @position
    or (distance >= 0 and @next_cue == old @struck_up_to)
    or (distance >= 0 and result is not none and (@next_cue - 1) * tick_length == @position)

  // Unless she turns back, no beat is forgotten, and a pluck neither repeats one nor overtakes it.
  claim if distance >= 0 {
    @struck_up_to >= old @struck_up_to and @struck_until_us >= old @struck_until_us
  }

  claim if distance >= 0 and result is some(cue) {
    cue.tick == (@struck_up_to - 1).floor_mod(ticks_per_cycle)
      and @struck_up_to > old @struck_up_to
      and old @struck_until_us <= cue.due_us < @struck_until_us
  }

  bead = bead_between(@position, @position + distance, nearest_ring(@depth))
  @position += distance
  var pluck: Cue? = none
  if distance < 0 {
    // All that's ahead is to be heard again, and doesn't wait for cues from the place that it left.
    @struck_up_to = @position.ceil_div(tick_length)
    @struck_until_us = 0
    if bead is some(count) and pluck_us is some(due_us) { pluck = cue_for(count, due_us) }
  } else if bead is some(count) and count >= @struck_up_to and pluck_us is some(now_us) {
    due_us = max(now_us, @struck_until_us)
    pluck = cue_for(count, due_us)
    @struck_up_to = count + 1
    @struck_until_us = due_us + cycle_ms(@depth) * 1000 / (2 * ticks_per_cycle)
  }

  @next_cue = max(@position.ceil_div(tick_length), @struck_up_to)
  @free_at_us = @struck_until_us
  pluck
}

// How far to turn so that Play begins with this tick. Going forward keeps what's already cued, and
// if the needle is on the tick, which may have been heard, it goes right round.
pub fn Playhead.distance_to(self, tick: Tick) -> Int {
  cycle_length - (@position - tick * tick_length).floor_mod(cycle_length)
}

// After that turn the tick is at the needle, and it's the next to be cued unless it's on its way.
pub proof fn plays_from(playhead: Playhead, tick: Tick) {
  spec turned = turned_to(playhead, tick)
  claim turned.position.floor_mod(cycle_length) == tick * tick_length
  claim turned.next_cue * tick_length == turned.position
    or playhead.position < turned.position < playhead.struck_up_to * tick_length
}

fn turned_to(take playhead: Playhead, tick: Tick) -> Playhead {
  playhead.turn_by(playhead.distance_to(tick))
  playhead
}

// The furthest on of a ring's beads that lie between two positions, counted as `next_cue` is.
fn bead_between(from: Int, to: Int, ring: Ring) -> Int? {
  claim if result is some(count) { min(from, to) < count * tick_length <= max(from, to) }

  count = max(from, to).floor_div(tick_length).round_down(ring.spacing)
  if count * tick_length > min(from, to) { count } else { none }
}

fn cue_for(count: Int, due_us: Int) -> Cue {
  Cue { tick: count.floor_mod(ticks_per_cycle), due_us }
}

// A slip leaves the cues alone, so once it's set back to 0 it's as if it had never happened.
pub fn Playhead.set_slip(edit self, distance: Int) {
  claim identical(self, Playhead { ..old self, slip: distance })

  @slip = distance
}

// Returns the ticks that have come within the notice since the last call. A cue can't be taken
// back, so after a zoom out has quickened the tempo, the next ones may have to wait behind it. They
// catch up at double speed.
pub fn Playhead.take_cues(edit self, now_us: Int) -> List<Cue> {
  claim identical(self, Playhead {
    ..old self,
    next_cue: @next_cue,
    free_at_us: @free_at_us,
    struck_up_to: @struck_up_to,
    struck_until_us: @struck_until_us,
  })

  // The cues carry on from the last call's, so no tick is skipped or repeated, whatever the zoom.
  claim @next_cue == old @next_cue + result.size
  claim every i, cue in result { cue.tick == (old @next_cue + i).floor_mod(ticks_per_cycle) }
  claim @next_cue * tick_length > @position

  // A tick sounds when the playhead will reach it, or else as soon after that as it can.
  spec half_tick_us = cycle_ms(old @depth) * 1000 / (2 * ticks_per_cycle)
  claim every i, cue in result {
    free_at = if i == 0 { old @free_at_us } else { result[i - 1].due_us + half_tick_us }
    cue.due_us == max(now_us + time_to_tick(self, old @next_cue + i), free_at)
  }

  claim @free_at_us
    == if result.is_empty() {
      old @free_at_us
    } else {
      result[result.size - 1].due_us + half_tick_us
    }

  // It leaves none that's due within the notice, and so the speaker gets each in good time.
  claim max(now_us + time_to_tick(self, @next_cue), @free_at_us) >= now_us + notice_ms * 1000

  // No tick is due in the past, or is heard before or with an earlier one, from any call.
  claim every cue in result {
    now_us <= cue.due_us and old @free_at_us <= cue.due_us < @free_at_us
  }

  claim every i in 1..result.size { result[i - 1].due_us < result[i].due_us }
  claim old @free_at_us <= @free_at_us

  // Each that can be heard is remembered, so that a turn forward won't repeat or overtake it.
  claim every i, cue in result {
    if finest_ring(old @depth).has_beat_at(cue.tick) {
      old @next_cue + i < @struck_up_to and cue.due_us < @struck_until_us
    }
  }

  horizon = @position + @distance_in(notice_ms)
  cycle_us = cycle_ms(@depth) * 1000
  var cues = List<Cue>()
  for count in @next_cue..=horizon.floor_div(tick_length) {
    // A tick that has to wait beyond the notice is left for a later call.
    if @free_at_us > now_us + notice_ms * 1000 and count * tick_length > @position { break }
    wait_us = max(count * tick_length - @position, 0) * cycle_us / cycle_length
    due_us = max(now_us + wait_us, @free_at_us)
    cue = cue_for(count, due_us)
    cues.push(cue)
    @free_at_us = due_us + cycle_us / (2 * ticks_per_cycle)
    if finest_ring(@depth).has_beat_at(cue.tick) {
      @struck_up_to = count + 1
      @struck_until_us = @free_at_us
    }
  }

  @next_cue += cues.size
  proof beyond_the_horizon(@next_cue * tick_length - @position, cycle_ms(@depth))
  cues
}

// The microseconds that it takes to reach a tick, at the tempo of the present depth.
spec fn time_to_tick(playhead: Playhead, count: Int) -> Int {
  ahead = count * tick_length - playhead.position
  if ahead <= 0 { 0 } else { ahead * (cycle_ms(playhead.depth) * 1000) / cycle_length }
}

// What's further off than the playhead goes within the notice takes at least that long to reach.
proof fn beyond_the_horizon(ahead: Int, cycle: Int) {
  require cycle > 0

  claim if ahead > notice_ms * cycle_length / cycle {
    ahead * (cycle * 1000) / cycle_length >= notice_ms * 1000
  }
}

fn Playhead.last_cued(self) -> Int { (@next_cue - 1) * tick_length }

fn Playhead.distance_in(self, ms: StepMs) -> Int { ms * cycle_length / cycle_ms(@depth) }
