import ../rules/depth { Depth, deepest }
import ../rules/hunt { Hunt }
import ../rules/score { score }
import ./camera { Camera }

fn numbers_shown(depth: Depth, ring: Ring) -> List<(Int, Int)> {
  camera = Camera(900.0, 700.0, depth, 0)
  scene = Scene { camera, depth, is_sounding: false, hunt: Hunt(), piece: score }
  beads_in_view(scene, ring).map(bead => (bead.tick, number_of(bead.note)))
}

test "a ring has a bead for each note that it adds, and none before it's heard" {
  expect numbers_shown(1_000, :gong) == [(0, 6), (128, 3), (256, 6), (384, 2)]
  expect numbers_shown(1_000, :kempul) == [(64, 2), (192, 5), (320, 3), (448, 1)]
  expect numbers_shown(1_000, :slenthem).is_empty()
}

test "deep in, only the beads on either side of the needle are drawn" {
  expect numbers_shown(deepest, :gong) == [(0, 6)]

  // Tick 500 is the moth's fourth note, a step above the low 5 that it lands on.
  expect numbers_shown(deepest, :gender) == [(4, 2), (12, 3), (500, 6), (508, 1)]
}
