// What the pointer and the wheel do to the picture. A drag turns it, and a pinch or the wheel
// zooms.
import extra/gestures { Motion, Pointers }
import ./hunter
import ./picture/camera { Camera, Point }
import ./player
import ./rules/depth { one_ring }

// The picture grows by about this much from one ring to the next, so it keeps up with a pinch.
const growth_per_ring = 1.7

// This is in pixels. It's four clicks of a mouse's wheel, or one easy swipe on a trackpad.
const scroll_per_ring = 400.0

// A drag remembers how far it has turned the cycle. A pinch lasts until every finger has lifted.
type Gesture = resting | dragging(turned: Int) | pinching

var pointers = Pointers()
var gesture = Gesture.resting

pub fn press(event: PointerEvent) {
  if event.button != 0 { return }
  @pointers.press(event)
  if @pointers.count() < 2 { return }

  // One finger of a pinch lands first, and may slip. A zoom mustn't move the listener's place.
  if @gesture is :dragging(turned) { player.turn_by(-turned) }
  player.let_go()
  @gesture = :pinching
}

pub fn move(event: PointerEvent) {
  motion = @pointers.move(event) else return
  match @gesture {
    :pinching => zoom_by(rings_for_pinch(motion))
    :dragging(turned) => @gesture = :dragging(turned + drag(motion, event))
    :resting => {
      player.hold()
      @gesture = :dragging(drag(motion, event))
    }
  }
}

pub fn lift(event: PointerEvent) {
  is_tap = @pointers.lift(event)
  if @pointers.count() == 0 { rest() }
  if is_tap { tap() }
}

fn tap() {
  if hunter.quarry(player.playhead) is none {
    player.play()
  } else {
    hunter.try_catch(player.playhead)
  }
}

pub fn cancel(event: PointerEvent) {
  @pointers.cancel(event)
  if @pointers.count() == 0 { rest() }
}

pub fn wheel(event: PointerEvent) {
  event.prevent_default()
  zoom_by(rings_for_wheel(event))
}

// A pinch on a trackpad arrives as a wheel with Ctrl held.
fn rings_for_wheel(event: PointerEvent) -> F64 {
  if event.ctrl { rings_for_pinch(gestures.wheel(event)) } else { -event.dy / scroll_per_ring }
}

fn rings_for_pinch(motion: Motion) -> F64 { motion.scale.ln() / growth_per_ring.ln() }

// A button that's let go in another window may never be reported.
task rest_on_blur {
  loop {
    await Window.wait_for(["blur"])
    rest()
  }
}

fn rest() {
  @pointers = Pointers()
  @gesture = :resting
  player.let_go()
}

// Turns the cycle so that it follows the pointer, and returns how far that was.
fn drag(motion: Motion, event: PointerEvent) -> Int {
  camera = Camera(event.width, event.height, player.playhead.depth, player.playhead.place())
  from = Point { x: motion.x - motion.dx, y: motion.y - motion.dy }
  distance = camera.turn_between(from, Point { x: motion.x, y: motion.y })
  player.turn_by(distance)
  distance
}

fn zoom_by(rings: F64) {
  change = (rings * F64(one_ring)).round().to_int_clamped(-one_ring, one_ring)
  player.zoom_to(player.playhead.goal + change)
}
