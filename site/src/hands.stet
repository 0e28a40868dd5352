// What the pointer and the wheel do to the picture. A drag turns it, and a pinch or the wheel
// zooms. Each has its own tests, in tap.tests, drag.tests, pinch.tests and zoom.tests.
import browser
import extra/gestures { Motion, Pointers }
import ./clock { clock_ms }
import ./hunter
import ./picture/camera { Camera, Point }
import ./player
import ./rules/depth { one_ring }
import ./rules/playhead { Playhead }

// The picture grows by about this much from one ring to the next, so it keeps up with a pinch.
const growth_per_ring = 1.7

// This is in pixels. It's four clicks of a mouse's wheel, or one easy swipe on a trackpad.
const scroll_per_ring = 400.0

// A press is a tap for as long as it stays this near to where it landed.
const longest_tap_pixels = 16.0

// One finger of a pinch lands first, and may slip. It isn't taken for a drag until it has been
// alone for this long and gone this far, or has lifted.
const second_finger_wait = 250ms
const longest_slip_pixels = 48.0

// A press on a tab, a dialog or a toast may leave the picture in its place. A tap this soon after
// it, and this near, wasn't meant for the picture. Stet drops one that lands on another control.
const double_tap_ms = 1_000
const double_tap_pixels = 24.0

// A press that's still or shaky is a tap so far, and doesn't hold the music.
type Gesture =
  | resting
  | still(landing: Point)
  | shaky(landing: Point, is_finger: Bool)  // It has moved, but not far from where it landed.
  | still_beside_finger  // A second finger is off the picture, so any move makes this a pinch.
  | slipping(across: F64, down: F64)  // A finger has gone this far, and may yet begin a pinch.
  | dragging
  | pinching  // This lasts until every finger has lifted.

var pointers = Pointers()
var gesture = Gesture.resting

// Where in the window the latest press off the picture was, and when.
var last_elsewhere: (Point, Int)? = none

pub fn press(event: PointerEvent) {
  claim never uses Playhead.turn_by

  if event.button != 0 { return }
  @pointers.press(event)
  if @pointers.count() >= 2 {
    start_pinch()
  } else {
    @gesture = :still(Point { x: event.x, y: event.y })
  }
}

// One finger of a pinch may miss the picture. That pinch can't zoom, but it mustn't turn the ring.
// So this hears every press on the page, after the picture has.
pub fn notice_second_finger(event: PointerEvent) {
  claim never uses Playhead.turn_by

  if not is_second_finger(event) { return }
  match @gesture {
    :still(_) | :still_beside_finger => {
      player.let_go()
      @gesture = :still_beside_finger
    }
    :shaky(_, true) | :slipping(_, _) | :pinching => start_pinch()
    :resting | :shaky(_, false) | :dragging => {}
  }
}

fn is_second_finger(event: PointerEvent) -> Bool {
  pointer = browser.event_of(event.handle)?.as<browser.PointerEvent>() else return false
  event.touch and not pointer.is_primary
}

fn start_pinch() {
  player.let_go()
  @gesture = :pinching
}

pub fn move(event: PointerEvent) {
  motion = @pointers.move(event) else return
  match @gesture {
    :resting => {}
    :still(landing) | :shaky(landing, _) => move_from(landing, motion, event)
    :slipping(across, down) => slip(across + motion.dx, down + motion.dy, turn_for(motion, event))
    :dragging => drag(turn_for(motion, event))
    :still_beside_finger | :pinching => {
      @gesture = :pinching
      zoom_by(rings_for_pinch(motion))
    }
  }
}

// A tap that strays too far is a drag, and the ring follows it from where it landed.
fn move_from(landing: Point, latest: Motion, event: PointerEvent) {
  motion = Motion { ..latest, dx: latest.x - landing.x, dy: latest.y - landing.y }
  if motion.dx.hypot(motion.dy) <= longest_tap_pixels {
    @gesture = :shaky(landing, event.touch)
    return
  }

  player.hold()
  distance = turn_for(motion, event)
  if event.touch { slip(motion.dx, motion.dy, distance) } else { drag(distance) }
}

// The wait for a second finger counts from the first one's first move.
task notice_drag {
  run while @gesture is :shaky(_, true) | :slipping(_, _)

  await sleep(second_finger_wait)
  await until @gesture is :slipping(across, down) and across.hypot(down) > longest_slip_pixels
  keep_slip()
}

fn slip(across: F64, down: F64, distance: Int) {
  @gesture = :slipping(across, down)
  player.slip_by(distance)
}

fn keep_slip() {
  if @gesture is not :slipping(_, _) { return }
  player.keep_slip()
  @gesture = :dragging
}

// app.stet's claim names this as one of the few functions that may turn the ring. If it had to name
// `move` instead, a pinch could turn the ring too.
fn drag(distance: Int) {
  @gesture = :dragging
  player.turn_by(distance)
}

pub fn lift(event: PointerEvent) {
  // A tap may only be seen to stray as it lifts.
  if @gesture is :still(_) | :shaky(_, _) { move(event) }
  @pointers.lift(event)
  if @pointers.count() > 0 { return }
  if is_tap() and not is_tap_too_many(event) { return tap() }
  keep_slip()
  rest()
}

fn is_tap() -> Bool { @gesture is :still(_) | :shaky(_, _) | :still_beside_finger }

// This hears every press on the page, after the picture has, to know a tap too many by.
pub fn note_press_elsewhere(event: PointerEvent) {
  claim never uses Playhead.turn_by

  if @pointers.count() > 0 { return }
  @last_elsewhere = (Point { x: event.client_x, y: event.client_y }, clock_ms())
}

fn is_tap_too_many(event: PointerEvent) -> Bool {
  (spot, ms) = @last_elsewhere else return false
  pixels = (event.client_x - spot.x).hypot(event.client_y - spot.y)
  clock_ms() - ms < double_tap_ms and pixels <= double_tap_pixels
}

fn tap() {
  claim never uses Playhead.turn_by
  claim never uses player.slip_by

  rest()
  if hunter.quarry(player.playhead) is none {
    player.play()
  } else {
    hunter.try_catch(player.playhead)
  }
}

// The browser or the system has taken the finger for a gesture of its own, which may be a zoom.
pub fn cancel(event: PointerEvent) {
  claim never uses Playhead.turn_by

  abandon(:pointer(event.id))
}

pub fn watch_for_lost_release() {
  claim never uses Playhead.turn_by
  claim never uses player.play

  // A context menu may swallow the mouse's release, so its press is over once it moves with the
  // button up. That's heard anywhere on the page, and before the picture hears of the move.
  document.on_pointermove(
    event => if has_missed_release(event) { abandon(:pointer(event.pointer_id)) },
    capture: true,
  )

  // A button that's let go in another window may never be reported.
  window.on_blur(_ => abandon(:every_pointer))
}

fn has_missed_release(event: browser.PointerEvent) -> Bool {
  event.pointer_type != "touch" and event.buttons & 1 == 0 and @pointers.count() > 0
}

type Lost = pointer(id: Int) | every_pointer

// Every press that will never lift ends here. It isn't a tap, and a drag keeps its turn.
fn abandon(lost: Lost) {
  match lost {
    :pointer(id) => @pointers.cancel(PointerEvent { id })
    :every_pointer => @pointers = Pointers()
  }

  if @pointers.count() == 0 { rest() }
}

// Ends the gesture, once no pointer is down. A slip that hasn't been kept springs back.
fn rest() {
  @gesture = :resting
  player.let_go()
}

pub fn wheel(event: PointerEvent) {
  claim never uses Playhead.turn_by
  claim never uses Playhead.set_slip

  event.prevent_default()
  zoom_by(rings_for_wheel(event))
}

// A pinch on a trackpad arrives as a wheel with Ctrl held.
fn rings_for_wheel(event: PointerEvent) -> F64 {
  if event.ctrl { rings_for_pinch(gestures.wheel(event)) } else { -event.dy / scroll_per_ring }
}

// A pinch on a trackpad zooms as far as the same pinch on a screen. A page test's wheel leaves out
// any key that's held, so this makes its own event.
expect rings_for_wheel(PointerEvent { dy: -26.5, ctrl: true }).is_near(0.5, 0.01)

fn rings_for_pinch(motion: Motion) -> F64 { motion.scale.ln() / growth_per_ring.ln() }

// How far the cycle has to turn to follow the pointer.
fn turn_for(motion: Motion, event: PointerEvent) -> Int {
  camera = Camera(event.width, event.height, player.playhead.depth, player.playhead.place())
  from = Point { x: motion.x - motion.dx, y: motion.y - motion.dy }
  camera.turn_between(from, Point { x: motion.x, y: motion.y })
}

fn zoom_by(rings: F64) {
  claim never uses Playhead.turn_by
  claim never uses Playhead.set_slip

  change = (rings * F64(one_ring)).round().to_int_clamped(-one_ring, one_ring)
  player.zoom_to(player.playhead.goal + change)
}
