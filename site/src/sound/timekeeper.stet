// The timekeeper decides the fate of each beat that's handed to the speaker. It makes no sound, and
// only knows what it's told of the clocks. All times are in microseconds.
import ./audio_clock { AudioClock }
import ./mix { Tone }
import ./smooth_clock { SmoothClock, longest_step_us }

// An ordinary buffer's step is less than this.
const large_step_us = 30_000

// A context that's about to start is given this many beats, so that the great gong isn't lost.
const most_early_beats = 2

// `due_us` is on the player's clock, and `gap_us` is the usual time from one beat to the next.
pub data Beat { tones: List<Tone>, due_us: Int, gap_us: Int }

pub type Fate =
  | struck(start_us: Int)  // This moment is on the audio clock.
  | left_out               // It was missed in a stall, and may yet get another chance.
  | dropped                // The sound is suspended, so it's gone for good.

// A large buffer looks like a stall until the clock's first step. So the beats that have just been
// `left_out`, and any more until one is heard, get another chance if a step is larger than was
// known. `is_starting` holds while a suspended context will soon be running, and `early_beats` is
// how many it has been given meanwhile.
pub type Timekeeper {
  smooth_clock: SmoothClock,
  audio_clock: AudioClock = AudioClock(),
  left_out: List<Beat> = [],
  has_another_chance: Bool = false,
  is_starting: Bool = false,
  early_beats: Int = 0,
}

pub fn Timekeeper.new(now_us: Int, reading_us: Int) -> Timekeeper {
  Timekeeper { smooth_clock: SmoothClock(now_us, reading_us) }
}

// Every beat comes through here, even for its second chance. The rules for a stall are those of
// `AudioClock.start_for`.
pub fn Timekeeper.decide(edit self, beat: Beat, now_us: Int, is_running: Bool) -> Fate {
  if not is_running and not @admit_while_suspended() { return :dropped }
  start_us = @audio_clock.start_for(beat.due_us, beat.gap_us, now_us, @time_us()) else {
    @left_out.push(beat)
    return :left_out
  }

  @left_out.clear()
  @has_another_chance = false
  :struck(start_us)
}

// A suspended context keeps its strokes, and would sound them all at once when it resumed.
fn Timekeeper.admit_while_suspended(edit self) -> Bool {
  @audio_clock.note_suspended()
  if not @is_starting or @early_beats == most_early_beats { return false }
  @early_beats += 1
  true
}

// The context has been asked to start. It only will if that was in a click or a key press.
pub fn Timekeeper.begin_starting(edit self, is_in_press: Bool) { @is_starting = is_in_press }

// The browser has started it, or refused to.
pub fn Timekeeper.end_starting(edit self) {
  @is_starting = false
  @early_beats = 0
}

// The audio clock's time at its latest reading, with the time between its steps filled in.
pub fn Timekeeper.time_us(self) -> Int { @smooth_clock.time_us }

// Follows the audio clock, which says `reading_us` when the player's says `now_us`.
pub fn Timekeeper.follow(edit self, now_us: Int, reading_us: Int) {
  known_step_us = @smooth_clock.step_us
  @smooth_clock.read(now_us, reading_us)
  @audio_clock.improve_match(now_us, @time_us())
  if @smooth_clock.step_us - known_step_us >= large_step_us {
    @audio_clock.note_filling(@time_us())
    @has_another_chance = true
  }
}

// Hands back the left-out beats that are to be decided again. One that's overdue by more than any
// buffer could explain is forgotten.
pub fn Timekeeper.take_second_chances(edit self, now_us: Int) -> List<Beat> {
  @left_out.retain(beat => now_us - beat.due_us <= longest_step_us)
  if @has_another_chance { replace(edit @left_out, []) } else { [] }
}

// The audio clock hasn't moved for a while, either since it has stalled or since it's suspended.
pub fn Timekeeper.note_no_movement(edit self, is_running: Bool) {
  if is_running { @audio_clock.note_standing(@time_us()) } else { @audio_clock.note_suspended() }
}
