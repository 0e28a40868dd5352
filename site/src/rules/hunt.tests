import ./depth { deepest }

test "every motif can be caught, once" {
  var hunt = Hunt()
  for motif in Motif.all {
    expect hunt.try_catch(motif.end(), depth_of(motif.ring)) == :caught(motif)
    expect hunt.try_catch(motif.end(), depth_of(motif.ring)) == :caught_before(motif)
  }

  expect hunt.found == Motif.all and hunt.try_catch(0, 0) == :none_left
}

test "the moth can be caught from its first note until two seconds after its last, past the gong" {
  ticks = List.filled_by(512, tick => tick).filter(tick => passing(tick, deepest) == :moth)
  expect ticks == [0, 1, 2, 3, 4, 5, 6] + List.filled_by(15, i => 497 + i)
}

test "a motif is caught only within half a ring of its own" {
  expect [2_499, 2_500, 3_499, 3_500].map(depth => passing(200, depth))
    == [none, :stairs, :stairs, none]
}

test "a miss points to the nearest motif that's still hidden" {
  var hunt = Hunt()
  expect hunt.try_catch(0, 0) == :missed(Hint { rings_in: 3, ticks_ahead: 144 })
  expect hunt.try_catch(500, 4_000) == :missed(Hint { rings_in: 0, ticks_ahead: 84 })
  _ = hunt.try_catch(100, 4_000)
  expect hunt.try_catch(500, 4_000) == :missed(Hint { rings_in: 0, ticks_ahead: 340 })
  _ = hunt.try_catch(500, deepest)
  expect hunt.try_catch(250, deepest) == :missed(Hint { rings_in: -1, ticks_ahead: 8 })
}

test "a caught motif is sung in deeper rings, but not in shallower ones" {
  var hunt = Hunt()
  expect hunt.sung_at(72, 4_000) == :frog and hunt.sung_at(72, deepest) is none
  _ = hunt.try_catch(72, 4_000)
  expect hunt.sung_at(72, deepest) == :frog and hunt.sung_at(80, 3_000) is none
  expect hunt.sung_at(73, deepest) is none
}

test "with all of them caught, the flute sings all 56 notes in one cycle of the deepest ring" {
  hunt = Hunt { found: Motif.all }
  expect List.filled_by(512, tick => hunt.sung_at(tick, deepest)).count(it => it is not none) == 56
}
