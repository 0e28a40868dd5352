import ../rules/ring { Tick }

fn distance(a: Point, b: Point) -> F64 { (a.x - b.x).hypot(a.y - b.y) }

test "at any depth, the listener's place is under the needle and in view" (
  depth: Depth,
  tick: Tick,
) {
  (width, height) = each((900.0, 800.0), (390.0, 480.0))
  here = Camera(width, height, depth, tick * tick_length).point_of(tick)
  expect here.x.is_near(width / 2.0, 0.001) and 0.1 * height < here.y < 0.5 * height
}

test "zoomed out, the four gongs stand clockwise from the top" {
  camera = Camera(1000.0, 1000.0, 0, 0)
  (tick, x, y) = each((0, 500.0, 310.0), (128, 690.0, 500.0), (256, 500.0, 690.0))
  expect distance(camera.point_of(tick), Point { x, y }) < 0.001
}

test "a gap's circle joins its two beats, and lies within its parent's" (depth: Depth, tick: Tick) {
  camera = Camera(900.0, 800.0, depth, 0)
  for level in 1..Ring.all.size {
    (ring, parent) = (Ring.all[level], Ring.all[level - 1])
    beat = ring.beat_at(tick)
    circle = camera.gap_after(ring, beat)
    for end in [beat, beat + 1] {
      expect distance(circle.center, camera.point_of(end * ring.spacing))
        .is_near(circle.radius, 0.001)
    }

    around = camera.gap_after(parent, parent.beat_at(tick))
    expect (distance(circle.center, around.center) + circle.radius).is_near(around.radius, 0.001)
  }
}

test "a circle can be seen if any of it is in the picture" {
  camera = Camera(100.0, 100.0, 0, 0)
  expect camera.can_see(Circle { center: Point { x: 130.0, y: 140.0 }, radius: 51.0 })
  expect not camera.can_see(Circle { center: Point { x: 130.0, y: 140.0 }, radius: 49.0 })
}

test "pulling the second gong up to the needle moves on a quarter, and a turn takes the short way" {
  camera = Camera(1000.0, 1000.0, 0, 0)
  expect camera.turn_between(camera.point_of(128), camera.point_of(0)) == cycle_length / 4
  expect camera.turn_between(camera.point_of(250), camera.point_of(260)) == -10 * tick_length
}
