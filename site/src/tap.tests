// What counts as a tap and what as a drag, and what a tap does.
import math { tau }
import random
import test_tabs { BrowserTab, wait }
import ./helpers { Ear, Hand, degrees, go_to, heard_from, open_page, text_of }
import ./rules/score { score }
import ./sound/speaker { Speaker }

with test_tabs, Speaker = Ear {}

test "a shaky tap catches the motif" {
  set_time_limit(2m)
  hand = each(Hand.finger, Hand.mouse)
  tab = open_page()
  go_to(tab, :saron)
  tab.click("Play")
  wait(7s)
  hand.press(tab, 0.0, -150.0)
  hand.move(tab, -12.0, -150.0)
  wait(60ms)
  hand.lift(tab)
  expect text_of(tab, ".advice") == "Caught! The temple stairs. 6 to go."
}

test "a long, shaky tap doesn't make the music wait, or strike a beat again" {
  set_time_limit(2m)
  hand = each(Hand.finger, Hand.mouse)
  tab = open_page()
  tab.click("Play")
  wait(800ms)
  hand.press(tab, 0.0, -150.0)
  hand.move(tab, -12.0, -150.0)
  wait(500ms)
  hand.lift(tab)
  wait(1500ms)
  heard = heard_from(Speaker.heard, :slenthem)
  expect heard.map(it => (it.ms - heard[0].ms).round()) == [0.0, 875.0, 1750.0, 2625.0]
}

test "a click that slides 16 pixels starts the music, and one that goes further turns the ring" {
  set_time_limit(2m)
  (path, button, angle) =
    each(([16.0, 16.0], "Pause", 0.0), ([17.0, 17.0], "Play", 355.1), ([40.0, 0.0], "Play", 0.0))

  tab = open_page()
  wait(1s)
  Hand.mouse.press(tab, 0.0, -200.0)
  for across in path { Hand.mouse.move(tab, across, -200.0) }
  Hand.mouse.lift(tab)
  expect tab.is_visible(button) and degrees(tab) == angle

  // The great gong has three rings, whether it's played or plucked.
  expect Speaker.heard.map(it => it.note()) == [0, 0, 0]
}

test "with a second finger off the picture, a press is a tap only if it keeps still" {
  (across, button) = each((0.0, "Pause"), (14.0, "Play"))
  tab = open_page()
  Hand.finger.press(tab, 0.0, -150.0)
  Hand.second_finger.press_on(tab, ".transport", 300.0, 3.0)
  Hand.finger.move(tab, across, -150.0)
  Hand.finger.lift(tab)
  Hand.second_finger.lift(tab)
  expect tab.is_visible(button) and degrees(tab) == 0.0
}

// A point in any direction from the landing, and this many pixels from it.
fn offset(edit rng: random.Rng, pixels: F64) -> (F64, F64) {
  angle = rng.float() * tau
  (pixels * angle.sin(), pixels * angle.cos())
}

// Presses somewhere near the track, and wanders for up to a second. It's `reach` pixels from where
// it landed at its third step, and within 16 at the others. Returns where it landed and lifted.
fn wander(tab: BrowserTab, hand: Hand, edit rng: random.Rng, reach: F64) -> [(F64, F64); 2] {
  (x, y) = offset(edit rng, 150.0)
  var end = (x, y)
  hand.press(tab, x, y)
  for step in 0..3 + rng.below(3) {
    pixels = if step == 2 { reach } else { 15.9 * rng.float() }
    (across, down) = offset(edit rng, pixels)
    end = (x + across, y + down)
    hand.move(tab, end.0, end.1)
    wait(Duration.from_ms(rng.below(200)))
  }

  hand.lift(tab)
  [(x, y), end]
}

test "however a press wanders within 16 pixels, it's a tap, and the tune keeps its time" {
  set_time_limit(3m)
  hand = each(Hand.finger, Hand.mouse)
  var rng = random.new(Int(hand))
  tab = open_page()
  for _ in 0..6 {
    _ = wander(tab, hand, edit rng, 15.9)
    expect tab.is_visible("Pause")
    wait(300ms)
  }

  heard = heard_from(Speaker.heard, :slenthem)
  expect heard.size > 4
  for i, it in heard {
    expect it.note() == score.melody(:slenthem)[i]
    expect (it.ms - heard[0].ms).is_near(875.0 * F64(i), 1.0)
  }
}

test "a press that ever strays further is no tap, and the ring follows it from where it landed" {
  set_time_limit(3m)
  hand = each(Hand.finger, Hand.mouse)
  var rng = random.new(Int(hand)), turned = 0.0
  tab = open_page()
  for _ in 0..6 {
    [from, to] = wander(tab, hand, edit rng, 16.1)
    turned += (from.0.atan2(-from.1) - to.0.atan2(-to.1)).to_degrees()
    error = (degrees(tab) - turned) / 360.0
    expect tab.is_visible("Play") and (error - error.round()).abs() * 360.0 < 0.1
  }
}
