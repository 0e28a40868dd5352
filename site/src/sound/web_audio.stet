// The real speaker, which plays through the browser's Web Audio.
import browser
import ../clock { clock_ms }
import ./audio_clock { AudioClock }
import ./hall { Hall }
import ./mix { Tone }
import ./smooth_clock { SmoothClock, longest_step_us, reading_gap_us }
import ./speaker { Speaker }

// An ordinary buffer's step is less than this.
const large_step_us = 30_000

data Beat { tones: List<Tone>, due_us: Int, gap_us: Int }

var hall: Hall? = none

// This is kept apart from the hall, since the volume is set before there is one.
var master_gain = 1.0

var audio_clock = AudioClock()
var smooth_clock = SmoothClock(0, 0)

// A large buffer looks like a stall until the clock's first step. So the beats that have just been
// left out, and any more until one is heard, get another chance if a step is larger than was known.
var left_out: List<Beat> = []
var has_another_chance = false

// A context that has been asked to start in a click or a key press will soon be running. These say
// whether that's under way, and how many beats it has been given meanwhile.
var is_starting = false
var early_beats = 0

pub data WebAudio {}

pub WebAudio is Speaker {
  fn wake(self) -> Bool { open_hall() }

  fn play(self, tones: [Tone], now_us: Int, due_us: Int, gap_us: Int) {
    read_clock()
    strike_all(tones, now_us, due_us, gap_us)
  }

  fn set_volume(self, volume: F64) { fade_to(volume) }
}

fn open_hall() -> Bool {
  if @hall is none and window.supports("AudioContext") {
    room = Hall(AudioContext(), @master_gain)
    @smooth_clock = SmoothClock(clock_ms() * 1000, room.time_us())
    @hall = room
  }

  context = @hall?.context else return false
  if context.state != :running { resume(context) }
  true
}

fn strike_all(tones: [Tone], now_us: Int, due_us: Int, gap_us: Int) {
  // A beat that has been given a start is struck whole, and one that hasn't is left out whole.
  claim before Hall.strike_together(_, struck, at_us) {
    identical(struck, tones) and AudioClock.start_for returned some(at_us)
  }

  claim after AudioClock.start_for(_, _, _, _, _) returned some(_) { Hall.strike_together called }

  room = @hall else return

  // A suspended context keeps its strokes, and would sound them all at once when it resumed. One
  // that's about to start is still given two, so that the great gong isn't lost.
  if room.context.state != :running {
    @audio_clock.set_reading(none)
    if not @is_starting or @early_beats == 2 { return }
    @early_beats += 1
  }

  start_us = @audio_clock.start_for(due_us, gap_us, now_us, @smooth_clock.time_us)
    else return @left_out.push(Beat { tones, due_us, gap_us })

  @left_out.clear()
  @has_another_chance = false
  room.strike_together(tones, start_us)
}

// The clock's steps can only be seen by reading it much more often than they come.
task watch_for_steps {
  await until @hall is not none
  loop {
    read_clock()
    await sleep(Duration.from_ms(reading_gap_us / 1000))
  }
}

// Follows the audio clock's steps, and offers the left-out beats again if they have another chance.
fn read_clock() {
  room = @hall else return
  now_us = clock_ms() * 1000
  known_step_us = @smooth_clock.step_us
  @smooth_clock.read(now_us, room.time_us())
  @audio_clock.improve_match(now_us, @smooth_clock.time_us)
  @left_out.retain(beat => now_us - beat.due_us <= longest_step_us)
  if @smooth_clock.step_us - known_step_us >= large_step_us {
    // The buffer may still be filling, so this reading is no proof that time was lost.
    @audio_clock.set_reading(@smooth_clock.time_us)
    @has_another_chance = true
  }

  if not @has_another_chance { return }
  for beat in replace(edit @left_out, []) {
    strike_all(beat.tones, now_us, beat.due_us, beat.gap_us)
  }
}

// Slow beats read the audio clock too seldom to tell a stall that's over from one that isn't.
task watch_for_stalls {
  await until @hall is not none
  loop {
    before = running_time_us()
    await sleep(100ms)
    if running_time_us() == before { @audio_clock.set_reading(before) }
  }
}

fn running_time_us() -> Int? {
  context = try @hall?.context
  read_clock()
  if context.state == :running { @smooth_clock.time_us } else { none }
}

fn fade_to(volume: F64) {
  @master_gain = volume * volume
  room = @hall else return
  room.fade_to(@master_gain)
}

// If the browser refuses, the next press of Play asks again.
action resume(context: AudioContext) {
  restart if running

  navigator = window.navigator
  @is_starting = not navigator.supports("userActivation") or navigator.user_activation.is_active
  await context.resume() catch _ {}
  @is_starting = false
  @early_beats = 0
}
