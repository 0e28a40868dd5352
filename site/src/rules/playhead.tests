type Move = zoom(Depth) | play(StepMs)

// Plays for a while in steps of 20 ms, and returns each cued tick with the time when it will sound.
fn play_for(edit playhead: Playhead, ms: Int) -> List<(Int, F64)> {
  var heard = List<(Int, F64)>()
  for now in 0..ms by 20 {
    for cue in playhead.take_cues() { heard.push((cue.tick, F64(now) + cue.wait_ms)) }
    playhead.advance(20)
  }

  heard
}

test "ticks sound evenly, and the cycle comes round on time" {
  (depth, ms) = each((0, 9_000), (2_500, 16_500), (deepest, 72_000))
  var playhead = Playhead(depth)
  heard = play_for(edit playhead, ms)
  expect heard.size > 512
  for i, (tick, time) in heard {
    expect tick == i % 512
    expect time.is_near(F64(i * ms) / 512.0, F64(ms) / 4_000.0)
  }
}

test "however the listener zooms, every tick is cued once and in order" (moves: List<Move>) {
  var playhead = Playhead(0), count = 0
  for move in moves {
    match move {
      :zoom(depth) => playhead.zoom_to(depth)
      :play(ms) => {
        playhead.glide(ms)
        playhead.advance(ms)
      }
    }

    for cue in playhead.take_cues() {
      expect cue.tick == count % 512 and cue.wait_ms <= 150.0
      count += 1
    }
  }
}

test "a zoom from end to end settles within three seconds" {
  var playhead = Playhead(0)
  playhead.zoom_to(99_000)
  for _ in 0..180 { playhead.glide(16) }
  expect playhead.depth == deepest and playhead.place() == 0
}

test "turning back past the great gong reaches the end of the cycle before, and plays on from there" {
  var playhead = Playhead(deepest)
  _ = play_for(edit playhead, 20)
  playhead.turn_by(-3 * tick_length)
  expect playhead.tick() == 509
  expect play_for(edit playhead, 400).map(((tick, _)) => tick) == [510, 511, 0]
}
