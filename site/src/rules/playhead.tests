type Move = zoom(Depth) | play(StepMs)

// Plays for a while in steps of 20 ms, and returns each cued tick with the time when it will sound.
fn play_for(edit playhead: Playhead, ms: Int) -> List<(Int, F64)> {
  var heard = List<(Int, F64)>()
  for now in 0..ms by 20 {
    for cue in playhead.take_cues(now * 1000) { heard.push((cue.tick, F64(cue.due_us) / 1000.0)) }
    playhead.advance(20)
  }

  heard
}

test "ticks sound evenly, and the cycle comes round on time" {
  (depth, ms) = each((0, 9_000), (2_500, 16_500), (deepest, 72_000))
  var playhead = Playhead(depth)
  heard = play_for(edit playhead, ms)
  expect heard.size > 512
  for i, (tick, time) in heard {
    expect tick == i % 512
    expect time.is_near(F64(i * ms) / 512.0, F64(ms) / 4_000.0)
  }
}

// Makes these moves, and expects every tick to be cued once, after the last, and about on time.
fn expect_cues_in_order(depth: Depth, moves: [Move]) {
  var playhead = Playhead(depth), count = 0, now_us = 0, last_us = -1
  for move in moves {
    match move {
      :zoom(goal) => playhead.zoom_to(goal)
      :play(ms) => {
        playhead.glide(ms)
        playhead.advance(ms)
        now_us += ms * 1000
      }
    }

    for cue in playhead.take_cues(now_us) {
      expect cue.tick == count % 512 and last_us < cue.due_us
      expect 0 <= cue.due_us - now_us <= 150_000
      count += 1
      last_us = cue.due_us
    }
  }
}

test "however the listener zooms, every tick is cued once and in order" (
  depth: Depth,
  moves: List<Move>,
) {
  expect_cues_in_order(depth, moves)
}

// With steps of 100 ms, a tick used to be due before the one that it followed.
test "a zoom right out keeps the ticks in order, however slow the page is" {
  step = each(1, 16, 40, 100, 150)
  for lead_in in 0..=150 {
    zoom: List<Move> = [:play(0), :play(lead_in), :zoom(0)]
    expect_cues_in_order(deepest, zoom + List.filled(600 / step, Move.play(step)))
  }
}

test "ticks that had to wait are back on time once the zoom has settled" {
  var playhead = Playhead(deepest)
  playhead.zoom_to(0)
  for step in 0..20 {
    _ = playhead.take_cues(step * 150_000)
    playhead.glide(150)
    playhead.advance(150)
  }

  (count, position) = (playhead.next_cue, playhead.position)
  wait_us = (count * tick_length - position) * 9_000_000 / cycle_length
  expect playhead.take_cues(3_000_000)[0].due_us == 3_000_000 + wait_us
}

test "a zoom from end to end settles within three seconds" {
  var playhead = Playhead(0)
  playhead.zoom_to(99_000)
  for _ in 0..180 { playhead.glide(16) }
  expect playhead.depth == deepest and playhead.place() == 0
}

test "turning back past the great gong reaches the end of the cycle before, and plays on from there" {
  var playhead = Playhead(deepest)
  _ = play_for(edit playhead, 20)
  playhead.turn_by(-3 * tick_length)
  expect playhead.tick() == 509
  expect play_for(edit playhead, 400).map(((tick, ms)) => (tick, ms.round()))
    == [(510, 121.0), (511, 261.0), (0, 402.0)]
}

test "a turn forward forgets silent cues, so a zoom in while the ring is held leaves no rest" {
  var playhead = Playhead(0)
  _ = play_for(edit playhead, 20)
  playhead.zoom_to(deepest)
  for _ in 0..20 { playhead.glide(150) }
  playhead.turn_by(tick_length)
  expect playhead.tick() == 2 and playhead.take_cues(3_000_000)[0].tick == 3
}

test "a bead is plucked on either side of the great gong, whichever way it's pulled" {
  var playhead = Playhead(2_000)
  pulls = [-1, -40, 5, 5, 31, 1]
  var plucked = List<Int>()
  for i, ticks in pulls {
    plucked.push(playhead.turn_by(ticks * tick_length, pluck_us: i * 100_000)?.tick else -1)
  }

  expect plucked == [0, 480, -1, 480, 0, -1]
}
