// What counts as a tap, and what a tap does.
import test_tabs { wait }
import ./helpers { Ear, Hand, degrees, heard_from, open_page, settle, text_of }
import ./sound/speaker { Speaker }

with test_tabs, Speaker = Ear {}

test "a shaky tap catches the motif" {
  set_time_limit(2m)
  hand = each(Hand.finger, Hand.mouse)
  tab = open_page()
  tab.click("Saron, 32 beats")
  settle()
  tab.click("Play")
  wait(7s)
  hand.press(tab, 0.0, -150.0)
  hand.move(tab, -12.0, -150.0)
  wait(60ms)
  hand.lift(tab)
  expect text_of(tab, ".advice") == "Caught! The temple stairs. 6 to go."
}

test "a long, shaky tap doesn't make the music wait, or strike a beat again" {
  set_time_limit(2m)
  hand = each(Hand.finger, Hand.mouse)
  tab = open_page()
  tab.click("Play")
  wait(800ms)
  hand.press(tab, 0.0, -150.0)
  hand.move(tab, -12.0, -150.0)
  wait(500ms)
  hand.lift(tab)
  wait(1500ms)
  heard = heard_from(Speaker.heard, :slenthem)
  expect heard.map(it => (it.ms - heard[0].ms).round()) == [0.0, 875.0, 1750.0, 2625.0]
}

test "a click that slides 16 pixels starts the music, and one that goes further turns the ring" {
  set_time_limit(2m)
  (path, button, angle) =
    each(([16.0, 16.0], "Pause", 0.0), ([17.0, 17.0], "Play", 355.1), ([40.0, 0.0], "Play", 0.0))

  tab = open_page()
  wait(1s)
  Hand.mouse.press(tab, 0.0, -200.0)
  for across in path { Hand.mouse.move(tab, across, -200.0) }
  Hand.mouse.lift(tab)
  expect tab.is_visible(button) and degrees(tab) == angle

  // The great gong has three rings, whether it's played or plucked.
  expect Speaker.heard.map(it => it.tone.ratio) == [1.0, 1.0, 1.0]
}
