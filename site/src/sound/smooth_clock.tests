type BufferMs = Int where 1 <= it <= 200

fn stepped_us(played_ms: Int, buffer_ms: Int) -> Int { played_ms.round_down(buffer_ms) * 1000 }

test "with any buffer, it soon runs within 40 ms of the sound, and then stops in a stall" (
  buffer_ms: BufferMs,
  head_start_ms: u8,
) {
  var clock = SmoothClock(0, stepped_us(head_start_ms, buffer_ms))
  for now_ms in 0..=20_000 by 20 {
    played_ms = now_ms + head_start_ms
    clock.read(now_ms * 1000, stepped_us(played_ms, buffer_ms))
    if now_ms >= 400 { expect 0 <= played_ms * 1000 - clock.time_us <= 40_000 }
  }

  stalled_us = clock.reading_us
  clock.read(23_000_000, stalled_us)
  expect clock.time_us - stalled_us <= (buffer_ms + 20) * 1000
}

test "a step that's seen in two halves counts whole, and is forgotten when the buffer shrinks" {
  var clock = SmoothClock(0, 0)
  for (now_ms, reading_ms) in [(130, 0), (150, 75), (170, 150)] {
    clock.read(now_ms * 1000, reading_ms * 1000)
  }

  expect clock.step_us == 130_000
  for ms in 20..=7_000 by 20 { clock.read((170 + ms) * 1000, (150 + ms) * 1000) }
  expect clock.step_us == 0 and clock.time_us == 7_150_000
}
