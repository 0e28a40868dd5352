// The real speaker, which plays through the browser's Web Audio. It reads the clocks for the
// timekeeper, which decides each beat's fate, and has the hall strike the beats that are to sound.
import browser
import ../clock { clock_ms }
import ./audio_clock { AudioClock }
import ./hall { Hall }
import ./mix { Tone }
import ./smooth_clock { reading_gap_us }
import ./speaker { Speaker }
import ./timekeeper { Beat, Timekeeper }

var hall: Hall? = none

// This is kept apart from the hall, since the volume is set before there is one.
var master_gain = 1.0

// This starts afresh with the hall, which has the audio clock.
var keeper = Timekeeper(0, 0)

pub data WebAudio {}

pub WebAudio is Speaker {
  fn wake(self) -> Bool { open_hall() }

  fn play(self, tones: [Tone], now_us: Int, due_us: Int, gap_us: Int) {
    read_clock_and_retry()
    offer(Beat { tones, due_us, gap_us }, now_us)
  }

  fn set_volume(self, volume: F64) { fade_to(volume) }
}

fn open_hall() -> Bool {
  if @hall is none and window.supports("AudioContext") {
    room = Hall(AudioContext(), @master_gain)
    @keeper = Timekeeper(clock_ms() * 1000, room.time_us())
    @hall = room
  }

  context = @hall?.context else return false
  if not is_running() { resume(context) }
  true
}

fn is_running() -> Bool { @hall is some(room) and room.context.state == :running }

// If the browser refuses, the next press of Play asks again.
action resume(context: AudioContext) {
  restart if running

  navigator = window.navigator
  is_in_press = not navigator.supports("userActivation") or navigator.user_activation.is_active
  @keeper.begin_starting(is_in_press)
  await context.resume() catch _ {}
  @keeper.end_starting()
}

fn fade_to(volume: F64) {
  @master_gain = volume * volume
  if @hall is some(room) { room.fade_to(@master_gain) }
}

fn offer(beat: Beat, now_us: Int) {
  // A beat that has been given a start is struck whole, and one that hasn't is left out whole.
  claim before Hall.strike_together(_, struck, at_us) {
    identical(struck, beat.tones) and AudioClock.start_for returned some(at_us)
  }

  claim after AudioClock.start_for(_, _, _, _, _) returned some(_) { Hall.strike_together called }

  room = @hall else return
  if @keeper.decide(beat, now_us, is_running()) is :struck(start_us) {
    room.strike_together(beat.tones, start_us)
  }
}

// Any reading may show that a stall was only a large buffer, and then the beats that were left out
// for it can't wait.
fn read_clock_and_retry() {
  room = @hall else return
  now_us = clock_ms() * 1000
  @keeper.follow(now_us, room.time_us())
  for beat in @keeper.take_second_chances(now_us) { offer(beat, now_us) }
}

// The clock's steps can only be seen by reading it much more often than they come.
task watch_for_steps {
  await until @hall is not none
  loop {
    read_clock_and_retry()
    await sleep(Duration.from_ms(reading_gap_us / 1000))
  }
}

// Slow beats read the audio clock too seldom to tell a stall that's over from one that isn't.
task watch_for_stalls {
  await until @hall is not none
  loop {
    read_clock_and_retry()
    before = running_time_us()
    await sleep(100ms)
    read_clock_and_retry()
    if running_time_us() == before { @keeper.note_no_movement(is_running: before is not none) }
  }
}

fn running_time_us() -> Int? {
  if is_running() { @keeper.time_us() } else { none }
}
