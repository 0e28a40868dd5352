// What's heard when the ring is turned while it plays. The slenthem's second beat is due at 875 ms.
import test_tabs { wait }
import ./helpers { Ear, Hand, go_to, heard_from, open_compose, open_page, press_note, tune_of }
import ./sound/speaker { Speaker }

with test_tabs, Speaker = Ear {}

test "a drag forward sounds a cued beat once, whether it passes the bead or stops short" {
  set_time_limit(2m)
  hand = each(Hand.mouse, Hand.finger)
  (across, down) = each((-40.0, -150.0), (-3.0, -190.0))
  tab = open_page()
  tab.click("Play")
  wait(800ms)
  hand.press(tab, 0.0, -150.0)
  hand.move(tab, across, down)
  wait(500ms)
  hand.lift(tab)
  wait(2s)

  // The fifth beat may have been cued by now, but it hasn't sounded.
  heard = Speaker.heard.filter(it => it.ms - Speaker.heard[0].ms <= 3_300.0)
  expect tune_of(heard, :struck(:slenthem)) == "6L 1 2 5"
}

test "a bead that's pulled back is plucked, and sounds again when it next comes to the needle" {
  tab = open_page()
  tab.click("Play")
  wait(950ms)
  Hand.mouse.press(tab, 0.0, -150.0)
  Hand.mouse.move(tab, 40.0, -150.0)
  wait(500ms)
  Hand.mouse.lift(tab)
  wait(1s)
  expect tune_of(Speaker.heard, :struck(:slenthem)) == "6L 1 1 1"
}

test "a bead that's plucked just as the drag ends isn't struck again by Play" {
  tab = open_page()
  wait(1s)
  Hand.mouse.press(tab, 0.0, -150.0)
  Hand.mouse.move(tab, -150.0, 0.0)
  Hand.mouse.lift(tab)
  wait(1s)
  tab.click("Play")
  wait(1s)
  expect tune_of(Speaker.heard, :struck(:slenthem)) == "3 3"
    and tune_of(Speaker.heard, :struck(:gong)) == "3"
}

test "a bead that's pulled forward sounds at once, unless an earlier beat is still to be heard" {
  set_time_limit(2m)
  (start_ms, across, times) = each((600, -40.0, "0 600"), (800, -80.0, "0 875 889"))
  tab = open_page()
  tab.click("Play")
  wait(Duration.from_ms(start_ms))
  Hand.mouse.press(tab, 0.0, -150.0)
  Hand.mouse.move(tab, across, -150.0)
  wait(500ms)
  heard = heard_from(Speaker.heard, :slenthem)
  expect heard.map(it => (it.ms - heard[0].ms).to_fixed(0)).join(" ") == times
}

test "after the right arrow, no beat overtakes one that was cued before it" {
  tab = open_page()
  go_to(tab, :gambang)
  tab.click("Play")
  for _ in 0..4 {
    wait(135ms)
    tab.press("right")
  }

  wait(300ms)
  heard = heard_from(Speaker.heard, :gambang)
  for i in 1..heard.size { expect heard[i - 1].ms < heard[i].ms }
}

test "a pluck sounds the note that she has composed" {
  tab = open_compose()
  wait(1s)
  press_note(tab, 2)
  Speaker.heard = []
  Hand.mouse.press(tab, 0.0, -150.0)
  Hand.mouse.move(tab, -80.0, -150.0)
  expect tune_of(Speaker.heard, :struck(:slenthem)) == "3"
}
