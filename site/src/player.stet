// The player owns the playhead, moves it as time passes, and sounds what it reaches.
import ./clock { clock_ms }
import ./composer
import ./hunter
import ./rules/depth {
  beat_seconds, cycle_ms, depth_of, finest_ring, nearest_ring, nearest_tenth, one_ring,
}
import ./rules/motif { Motif }
import ./rules/playhead { Cue, Playhead, notice_ms, tick_length }
import ./rules/ring { Ring, Tick }
import ./rules/stroke { Stroke, strokes_at }
import ./settings
import ./sound/mix { flute_tone, tone_for }
import ./sound/speaker { Speaker }

// A visit starts this far before its motif, which gives the zoom time to arrive.
const run_up_ticks = 16

// Notes may be pressed this quickly, and the speaker shouldn't leave any out as too crowded.
const press_gap_us = 40_000

// A quick spin plucks beads no closer than this, or they'd blur into a clatter. It's about half of
// the gambang's beat.
const pluck_gap_ms = 70

// Every motif is previewed at this one pace, whatever its ring.
const preview_note_ms = 300

// A previewed note is cued this far ahead. That's more than the audio clock's least notice, so it
// isn't held back, and yet it still seems to sound as its dot swells.
const preview_notice_us = 40_000

// The piece opens with three rings, so there's a tune to hear and somewhere to go either way.
const opening = Playhead(depth_of(:slenthem))

pub var playhead = opening
pub var is_playing = false
pub var has_played = false
pub var has_zoomed = false
pub var has_no_sound = false

// The motif that's being previewed, and which of its notes.
pub var previewed: (Motif, Int)? = none

// While a hand is on the picture, the music waits for it.
var is_held = false
var plucked_ms = 0

var caught_up_ms = 0

pub live is_sounding = @is_playing or @is_held
live is_moving = @is_playing or @playhead.is_behind_cues() or @playhead.depth != @playhead.goal

pub fn toggle() {
  if @is_playing { pause() } else { play() }
}

pub fn play() {
  wake_speaker()
  catch_up()
  end_preview()
  @is_playing = true
  @has_played = true
}

fn pause() {
  catch_up()
  @is_playing = false
}

pub fn zoom_to(depth: Int) {
  catch_up()
  @playhead.zoom_to(depth)
  @has_zoomed = true
}

// These go to the next whole ring, counting from the goal as it's shown, so that quick presses add
// up and none seems to do nothing.
pub fn zoom_in() {
  zoom_to((nearest_tenth(@playhead.goal) + 1).round_up(one_ring))
}

pub fn zoom_out() {
  zoom_to((nearest_tenth(@playhead.goal) - 1).round_down(one_ring))
}

pub fn hold() {
  wake_speaker()
  catch_up()
  @is_held = true
}

// Any slip that hasn't been kept springs back.
pub fn let_go() {
  catch_up()
  @playhead.set_slip(0)
  @is_held = false
}

pub fn slip_by(distance: Int) { @playhead.set_slip(@playhead.slip + distance) }

// The slip was a turn after all.
pub fn keep_slip() {
  distance = @playhead.slip
  @playhead.set_slip(0)
  turn_by(distance)
}

// A bead that's pulled past the needle sounds, as in a music box. A quick spin leaves some out.
pub fn turn_by(distance: Int) {
  // The playhead decides what's plucked, and when, since it knows what has been cued.
  claim before strike(tick, due_us) {
    Playhead.turn_by never called or Playhead.turn_by returned some(Cue { tick, due_us })
  }

  catch_up()
  may_pluck = @is_held and @caught_up_ms - @plucked_ms >= pluck_gap_ms
  pluck_us = if may_pluck { some(@caught_up_ms * 1000) } else { none }
  cue = @playhead.turn_by(distance, pluck_us: pluck_us) else return
  @plucked_ms = @caught_up_ms

  // If this is a finger that has just lifted, it may be the first chance to start the sound.
  wake_speaker()
  strike(cue.tick, cue.due_us)
}

// Plays from just before a motif, at its own depth.
pub fn visit(motif: Motif) {
  zoom_to(depth_of(motif.ring))
  turn_by((motif.start - run_up_ticks) * tick_length - @playhead.place())
  play()
}

// Plays from a beat, at the present depth. It plucks nothing on the way there.
pub fn play_from(tick: Tick) {
  claim never uses Playhead.zoom_to

  catch_up()
  @playhead.turn_by(@playhead.distance_to(tick))
  play()
}

// The flute plays a motif alone, slowly enough to remember, while the piece waits.
pub action preview(motif: Motif) {
  restart if running

  wake_speaker()
  seconds = F64(preview_note_ms) / 1000.0
  for i, tick in motif.ticks() {
    @previewed = (motif, i)
    tone = flute_tone(composer.piece.note_at(motif.ring, tick), seconds, settings.tuning)
    now_us = clock_ms() * 1000
    Speaker.play([tone], now_us, now_us + preview_notice_us, preview_note_ms * 1000)
    await sleep(Duration.from_ms(preview_note_ms))
  }

  @previewed = none
}

// While paused, a note that she has changed sounds once, on this ring's instrument alone.
pub fn audition(ring: Ring, tick: Tick) {
  claim never uses catch_up

  if @is_playing { return }
  wake_speaker()
  stroke = Stroke { ring, note: composer.piece.note(tick), presence: one_ring }
  now_us = clock_ms() * 1000
  Speaker.play([tone_for(stroke, depth_of(ring), settings.tuning)], now_us, now_us, press_gap_us)
}

fn end_preview() {
  preview.stop()
  @previewed = none
}

fn wake_speaker() { @has_no_sound = not Speaker.wake() }

// A hidden tab gets no frames, so it's this timer that keeps the music going.
task follow_clock {
  loop {
    await until @is_moving
    catch_up()
    await sleep(40ms)
  }
}

// Brings the playhead up to the present. That's also done before each frame, so that the picture
// moves smoothly, and before each change, so that the change starts from now.
pub fn catch_up() {
  // No cue is lost or changed on its way to being struck.
  claim after Playhead.take_cues(_, _) returned cues { strike_cues(cues) called }
  claim strike_cues.calls.size == Playhead.take_cues.calls.size

  now = clock_ms()
  elapsed = (now - @caught_up_ms).clamp(0, notice_ms)
  @caught_up_ms = now
  @playhead.glide(elapsed)
  if @is_held { return }
  if @is_playing and not preview.running {
    @playhead.advance(elapsed)
    strike_cues(@playhead.take_cues(now * 1000))
  } else {
    @playhead.coast(elapsed)
  }
}

fn strike_cues(cues: [Cue]) {
  claim strike.calls.size == cues.size
  claim before strike(tick, due_us) { cues[strike.calls.size] == Cue { tick, due_us } }

  for cue in cues { strike(cue.tick, cue.due_us) }
}

fn strike(tick: Tick, due_us: Int) {
  // All that shares a tick goes to the speaker in one call, for the moment that it was cued.
  claim Speaker.play.calls.size <= 1
  claim before Speaker.play(_, _, at_us, _) { at_us == due_us }
  claim strokes_at.calls.size == 1
  claim before strokes_at(_, at_tick, _) { at_tick == tick }
  claim after strokes_at(_, _, _) returned strokes { strokes.is_empty() or Speaker.play called }

  depth = @playhead.depth
  var tones =
    strokes_at(composer.piece, tick, depth).map(stroke => tone_for(stroke, depth, settings.tuning))
  if hunter.hunt.sung_at(tick, depth) is some(motif) {
    note = composer.piece.note_at(motif.ring, tick)
    tones.push(flute_tone(note, beat_seconds(motif.ring, depth), settings.tuning))
  }

  gap_us = cycle_ms(depth) * 1000 / finest_ring(depth).beats
  if not tones.is_empty() { Speaker.play(tones, @caught_up_ms * 1000, due_us, gap_us) }
}
