// The real speaker, which plays through the browser's Web Audio.
import browser
import ../clock { clock_ms }
import ../rules/ring { Ring }
import ./audio_clock { AudioClock }
import ./mix { Tone, seating }
import ./samples { breath_of_flute, echo_of_hall, stroke_of }
import ./smooth_clock { SmoothClock, longest_step_us, reading_gap_us }
import ./speaker { Speaker }
import ./voices { voice_of }

// An ordinary buffer's step is less than this.
const large_step_us = 30_000

data Beat { tones: List<Tone>, due_us: Int, gap_us: Int }
data Instrument { sample: AudioBuffer, seat: AudioNode }
data Hall { context: AudioContext, struck: List<Instrument>, flute: Instrument, volume: GainNode }

var hall: Hall? = none

// This is kept apart from the hall, since the volume is set before there is one.
var master_gain = 1.0

var audio_clock = AudioClock()
var smooth_clock = SmoothClock(0, 0)

// A large buffer looks like a stall until the clock's first step. So the beats that have just been
// left out, and any more until one is heard, get another chance if a step is larger than was known.
var left_out: List<Beat> = []
var has_another_chance = false

// A context that has been asked to start in a click or a key press will soon be running. These say
// whether that's under way, and how many beats it has been given meanwhile.
var is_starting = false
var early_beats = 0

pub data WebAudio {}

pub WebAudio is Speaker {
  fn wake(self) -> Bool { open_hall() }

  fn play(self, tones: [Tone], now_us: Int, due_us: Int, gap_us: Int) {
    read_clock()
    strike_all(tones, now_us, due_us, gap_us)
  }

  fn set_volume(self, volume: F64) { fade_to(volume) }
}

fn open_hall() -> Bool {
  if @hall is none and window.supports("AudioContext") {
    room = build_hall(AudioContext())
    @smooth_clock = SmoothClock(clock_ms() * 1000, time_us(room.context))
    @hall = room
  }

  context = @hall?.context else return false
  if context.state != :running { resume(context) }
  true
}

fn strike_all(tones: [Tone], now_us: Int, due_us: Int, gap_us: Int) {
  // A beat that has been given a start is struck whole, and one that hasn't is left out whole.
  claim before strike_together(_, struck, at_us) {
    identical(struck, tones) and AudioClock.start_for returned some(at_us)
  }

  claim after AudioClock.start_for(_, _, _, _, _) returned some(_) { strike_together called }

  room = @hall else return

  // A suspended context keeps its strokes, and would sound them all at once when it resumed. One
  // that's about to start is still given two, so that the great gong isn't lost.
  if room.context.state != :running {
    @audio_clock.set_reading(none)
    if not @is_starting or @early_beats == 2 { return }
    @early_beats += 1
  }

  start_us = @audio_clock.start_for(due_us, gap_us, now_us, @smooth_clock.time_us)
    else return @left_out.push(Beat { tones, due_us, gap_us })

  @left_out.clear()
  @has_another_chance = false
  strike_together(room, tones, start_us)
}

fn time_us(context: AudioContext) -> Int { (context.current_time * 1e6).round().to_int_clamped() }

// The clock's steps can only be seen by reading it much more often than they come.
task watch_for_steps {
  await until @hall is not none
  loop {
    read_clock()
    await sleep(Duration.from_ms(reading_gap_us / 1000))
  }
}

// Follows the audio clock's steps, and offers the left-out beats again if they have another chance.
fn read_clock() {
  context = @hall?.context else return
  now_us = clock_ms() * 1000
  known_step_us = @smooth_clock.step_us
  @smooth_clock.read(now_us, time_us(context))
  @audio_clock.improve_match(now_us, @smooth_clock.time_us)
  @left_out.retain(beat => now_us - beat.due_us <= longest_step_us)
  if @smooth_clock.step_us - known_step_us >= large_step_us {
    // The buffer may still be filling, so this reading is no proof that time was lost.
    @audio_clock.set_reading(@smooth_clock.time_us)
    @has_another_chance = true
  }

  if not @has_another_chance { return }
  for beat in replace(edit @left_out, []) {
    strike_all(beat.tones, now_us, beat.due_us, beat.gap_us)
  }
}

// Slow beats read the audio clock too seldom to tell a stall that's over from one that isn't.
task watch_for_stalls {
  await until @hall is not none
  loop {
    before = running_time_us()
    await sleep(100ms)
    if running_time_us() == before { @audio_clock.set_reading(before) }
  }
}

fn running_time_us() -> Int? {
  context = try @hall?.context
  read_clock()
  if context.state == :running { @smooth_clock.time_us } else { none }
}

fn strike_together(room: Hall, tones: [Tone], start_us: Int) {
  // Each tone is struck once, as it was given, and all at the one moment.
  claim strike.calls.size == tones.size
  claim before strike(_, tone, at_us) {
    at_us == start_us and identical(tone, tones[strike.calls.size])
  }

  for tone in tones { strike(room, tone, start_us) }
}

fn fade_to(volume: F64) {
  @master_gain = volume * volume
  room = @hall else return
  room.volume.gain.set_target_at_time(@master_gain, room.context.current_time, 0.02)
}

// If the browser refuses, the next press of Play asks again.
action resume(context: AudioContext) {
  restart if running

  navigator = window.navigator
  @is_starting = not navigator.supports("userActivation") or navigator.user_activation.is_active
  await context.resume() catch _ {}
  @is_starting = false
  @early_beats = 0
}

// The instruments are heard directly and as an echo. A limiter keeps the great gong, with every
// ring on top of it, from clipping.
fn build_hall(context: AudioContext) -> Hall {
  floor = GainNode(context, gain: 0.8)
  echo = ConvolverNode(context, buffer: buffer_of(context, [
    echo_of_hall(1, context.sample_rate),
    echo_of_hall(2, context.sample_rate),
  ]))

  limiter = DynamicsCompressorNode(context, threshold: -9, knee: 6, ratio: 12, attack: 0.002)
  volume = GainNode(context, gain: @master_gain)
  floor.connect(limiter)
  floor.connect(echo).connect(GainNode(context, gain: 0.5)).connect(limiter)
  limiter.connect(volume).connect(context.destination)

  var struck = List<Instrument>()
  for ring in Ring.all {
    wave = stroke_of(voice_of(ring), context.sample_rate)
    struck.push(instrument_on(floor, wave, seating(ring).1))
  }

  flute = instrument_on(floor, breath_of_flute(context.sample_rate), 0.0)
  Hall { context, struck, flute, volume }
}

fn instrument_on(floor: AudioNode, wave: List<F32>, pan: F64) -> Instrument {
  seat = StereoPannerNode(floor.context, pan: pan)
  seat.connect(floor)
  Instrument { sample: buffer_of(floor.context, [wave]), seat }
}

fn buffer_of(context: BaseAudioContext, channels: [List<F32>]) -> AudioBuffer {
  buffer = context.create_buffer(channels.size, channels[0].size, context.sample_rate)
  for number, samples in channels { buffer.copy_to_channel(samples, number) }
  buffer
}

fn strike(room: Hall, tone: Tone, start_us: Int) {
  start = F64(start_us) / 1e6
  instrument = if tone.part is :struck(ring) { room.struck[Int(ring)] } else { room.flute }
  source = AudioBufferSourceNode(room.context, buffer: instrument.sample, playback_rate: tone.ratio)
  damper = GainNode(room.context, gain: tone.loudness)
  damping = tone.seconds / 8.0
  damper.gain.set_target_at_time(0, start + tone.seconds, damping)
  source.connect(damper).connect(instrument.seat)
  source.start(start)
  source.stop(start + tone.seconds + 8.0 * damping)
}
