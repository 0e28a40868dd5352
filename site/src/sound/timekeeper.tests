fn beat_at(due_us: Int) -> Beat { Beat { tones: [], due_us, gap_us: 140_000 } }

test "a suspended context is given two beats if a press is starting it, and otherwise none" {
  (is_in_press, given) = each((true, 2), (false, 0))
  var keeper = Timekeeper(0, 0)
  keeper.begin_starting(is_in_press)
  for i in 0..4 {
    fate = keeper.decide(beat_at(140_000 * i), 0, false)
    expect fate == if i < given { :struck(max(140_000 * i, 20_000)) } else { :dropped }
  }

  expect keeper.left_out.is_empty()
}

// The audio clock stands at 0 for 160 ms, and then either creeps on or leaps by a whole buffer.
test "a left-out beat gets another chance only if its stall turns out to be a large buffer" {
  (reading_us, chances) = each((5_000, 0), (170_000, 1))
  var keeper = Timekeeper(0, 0)
  expect keeper.decide(beat_at(0), 0, true) == :struck(20_000)
  keeper.follow(140_000, 0)
  expect keeper.decide(beat_at(280_000), 140_000, true) == :left_out
  keeper.follow(160_000, reading_us)
  expect keeper.take_second_chances(160_000).size == chances
  expect keeper.take_second_chances(160_000).is_empty()
}
