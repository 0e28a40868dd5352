// The hall is Web Audio's side of the sound: the instruments in their seats, the echo and the
// volume. It strikes what it's given, when it's told to.
import browser
import ../rules/ring { Ring }
import ./mix { Tone, seating }
import ./samples { breath_of_flute, echo_of_hall, stroke_of }
import ./voices { voice_of }

data Instrument { sample: AudioBuffer, seat: AudioNode }

pub type Hall {
  pub readonly context: AudioContext,
  struck: List<Instrument>,
  flute: Instrument,
  volume: GainNode,
}

// The instruments are heard directly and as an echo. A limiter keeps the great gong, with every
// ring on top of it, from clipping.
pub fn Hall.new(context: AudioContext, gain: F64) -> Hall {
  floor = GainNode(context, gain: 0.8)
  echo = ConvolverNode(context, buffer: buffer_of(context, [
    echo_of_hall(1, context.sample_rate),
    echo_of_hall(2, context.sample_rate),
  ]))

  limiter = DynamicsCompressorNode(context, threshold: -9, knee: 6, ratio: 12, attack: 0.002)
  volume = GainNode(context, gain: gain)
  floor.connect(limiter)
  floor.connect(echo).connect(GainNode(context, gain: 0.5)).connect(limiter)
  limiter.connect(volume).connect(context.destination)

  var struck = List<Instrument>()
  for ring in Ring.all {
    wave = stroke_of(voice_of(ring), context.sample_rate)
    struck.push(instrument_on(floor, wave, seating(ring).1))
  }

  flute = instrument_on(floor, breath_of_flute(context.sample_rate), 0.0)
  Hall { context, struck, flute, volume }
}

fn instrument_on(floor: AudioNode, wave: List<F32>, pan: F64) -> Instrument {
  seat = StereoPannerNode(floor.context, pan: pan)
  seat.connect(floor)
  Instrument { sample: buffer_of(floor.context, [wave]), seat }
}

fn buffer_of(context: BaseAudioContext, channels: [List<F32>]) -> AudioBuffer {
  buffer = context.create_buffer(channels.size, channels[0].size, context.sample_rate)
  for number, samples in channels { buffer.copy_to_channel(samples, number) }
  buffer
}

// What the audio clock says now.
pub fn Hall.time_us(self) -> Int { (@context.current_time * 1e6).round().to_int_clamped() }

pub fn Hall.fade_to(self, gain: F64) {
  @volume.gain.set_target_at_time(gain, @context.current_time, 0.02)
}

pub fn Hall.strike_together(self, tones: [Tone], start_us: Int) {
  // Each tone is struck once, as it was given, and all at the one moment.
  claim strike.calls.size == tones.size
  claim before strike(_, tone, at_us) {
    at_us == start_us and identical(tone, tones[strike.calls.size])
  }

  for tone in tones { strike(self, tone, start_us) }
}

fn strike(room: Hall, tone: Tone, start_us: Int) {
  start = F64(start_us) / 1e6
  instrument = if tone.part is :struck(ring) { room.struck[Int(ring)] } else { room.flute }
  source = AudioBufferSourceNode(room.context, buffer: instrument.sample, playback_rate: tone.ratio)
  damper = GainNode(room.context, gain: tone.loudness)
  damping = tone.seconds / 8.0
  damper.gain.set_target_at_time(0, start + tone.seconds, damping)
  source.connect(damper).connect(instrument.seat)
  source.start(start)
  source.stop(start + tone.seconds + 8.0 * damping)
}
