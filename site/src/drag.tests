// One finger or the mouse turns the ring: where it ends up, and what's heard on the way. When the
// page plays, the slenthem's second beat is due at 875 ms.
import test_tabs { css, wait }
import ./helpers {
  Ear, Hand, degrees, heard_from, open_compose, open_page, press_note, text_of, tune_of,
}
import ./sound/speaker { Speaker }

with test_tabs, Speaker = Ear {}

test "a drag turns the cycle and sounds the bead that it pulls past the needle" {
  tab = open_page()
  wait(1s)
  Hand.mouse.press(tab, 200.0, 20.0)
  Hand.mouse.move(tab, 0.0, -200.0)
  Hand.mouse.lift(tab)
  expect degrees(tab) == 95.7 and text_of(tab, ".depth") == "Depth 3.0"
  expect tune_of(Speaker.heard, :struck(:gong)) == "3"
  expect tab.is_visible("Play")
}

test "turning back sounds the bead that was just passed" {
  tab = open_page()
  wait(1s)
  Hand.mouse.press(tab, 0.0, -200.0)
  Hand.mouse.move(tab, 20.0, -200.0)
  Hand.mouse.lift(tab)
  expect degrees(tab) == 354.3
  expect Speaker.heard.map(it => it.note()) == [0, 0, 0]
}

test "a click starts the music, a drag holds it, and it goes on if the drag is interrupted" {
  tab = open_page()
  tab.click(css("canvas"))
  expect tab.is_visible("Pause")
  Hand.finger.press(tab, 200.0, 0.0)
  Hand.finger.move(tab, 200.0, -60.0)
  held_at = degrees(tab)
  wait(2s)
  expect degrees(tab) == held_at
  tab.cancel_touch()
  wait(1400ms)
  expect (degrees(tab) - held_at).is_near(36.0, 2.0)
}

test "a finger's short drag is heard when it lifts, and the music starts from there" {
  tab = open_page()
  wait(1s)
  Hand.finger.press(tab, 0.0, -200.0)
  Hand.finger.move(tab, 20.0, -200.0)
  wait(1s)
  expect Speaker.heard.is_empty()
  Hand.finger.lift(tab)
  expect degrees(tab) == 354.3 and Speaker.heard.size == 3
  tab.click("Play")
  wait(500ms)

  // The great gong is 5.7 degrees ahead, of a cycle that takes 14 seconds.
  gongs = heard_from(Speaker.heard, :gong)
  expect gongs.size == 2 and (gongs[1].ms - gongs[0].ms).is_near(222.0, 1.0)
}

test "a slow half turn plucks every bead, and a quick one plucks none within 70 ms of the last" {
  set_time_limit(2m)
  (step, plucks) = each((120ms, 8), (20ms, 2))
  tab = open_page()
  tab.click("Play")
  wait(300ms)
  tab.click("Pause")
  wait(1s)
  Speaker.heard = []
  Hand.mouse.press(tab, 0.0, -150.0)
  for move in 1..=8 {
    angle = (22.5 * F64(move)).to_radians()
    Hand.mouse.move(tab, -150.0 * angle.sin(), -150.0 * angle.cos())
    wait(step)
  }

  Hand.mouse.lift(tab)
  heard = heard_from(Speaker.heard, :slenthem)
  expect heard.size == plucks
  for i in 1..heard.size { expect heard[i].ms - heard[i - 1].ms >= 70.0 }
  expect tab.is_visible("Play") and text_of(tab, ".beat") == "Beat 9 of 16"
}

test "a drag forward sounds a cued beat once, whether it passes the bead or stops short" {
  set_time_limit(2m)
  hand = each(Hand.mouse, Hand.finger)
  (across, down) = each((-40.0, -150.0), (-3.0, -190.0))
  tab = open_page()
  tab.click("Play")
  wait(800ms)
  hand.press(tab, 0.0, -150.0)
  hand.move(tab, across, down)
  wait(500ms)
  hand.lift(tab)
  wait(2s)

  // The fifth beat may have been cued by now, but it hasn't sounded.
  heard = Speaker.heard.filter(it => it.ms - Speaker.heard[0].ms <= 3_300.0)
  expect tune_of(heard, :struck(:slenthem)) == "6L 1 2 5"
}

test "a bead that's pulled back is plucked, and sounds again when it next comes to the needle" {
  tab = open_page()
  tab.click("Play")
  wait(950ms)
  Hand.mouse.press(tab, 0.0, -150.0)
  Hand.mouse.move(tab, 40.0, -150.0)
  wait(500ms)
  Hand.mouse.lift(tab)
  wait(1s)
  expect tune_of(Speaker.heard, :struck(:slenthem)) == "6L 1 1 1"
}

test "a bead that's plucked just as the drag ends isn't struck again by Play" {
  tab = open_page()
  wait(1s)
  Hand.mouse.press(tab, 0.0, -150.0)
  Hand.mouse.move(tab, -150.0, 0.0)
  Hand.mouse.lift(tab)
  wait(1s)
  tab.click("Play")
  wait(1s)
  expect tune_of(Speaker.heard, :struck(:slenthem)) == "3 3"
    and tune_of(Speaker.heard, :struck(:gong)) == "3"
}

test "a bead that's pulled forward sounds at once, unless an earlier beat is still to be heard" {
  set_time_limit(2m)
  (start_ms, across, times) = each((600, -40.0, "0 600"), (800, -80.0, "0 875 889"))
  tab = open_page()
  tab.click("Play")
  wait(Duration.from_ms(start_ms))
  Hand.mouse.press(tab, 0.0, -150.0)
  Hand.mouse.move(tab, across, -150.0)
  wait(500ms)
  heard = heard_from(Speaker.heard, :slenthem)
  expect heard.map(it => (it.ms - heard[0].ms).to_fixed(0)).join(" ") == times
}

test "a pluck sounds the note that she has composed" {
  tab = open_compose()
  wait(1s)
  press_note(tab, 2)
  Speaker.heard = []
  Hand.mouse.press(tab, 0.0, -150.0)
  Hand.mouse.move(tab, -80.0, -150.0)
  expect tune_of(Speaker.heard, :struck(:slenthem)) == "3"
}
