import test_tabs { css, wait }
import ../helpers {
  Ear, degrees, go_to, heard_from, marked, open_compose, open_on_touch_screen, press_note, row_of,
  row_title, text_of, tune_of,
}
import ../sound/speaker { Speaker }

with test_tabs, Speaker = Ear {}

test "a pressed ornament flips and sounds once, and the finer rings bend to it" {
  set_time_limit(2m)
  tab = open_compose()
  tab.click("Beat 2, middle 1")
  wait(1s)
  expect tab.is_visible("Beat 2, middle 3, changed") and marked(tab) == "2"
  expect tune_of(Speaker.heard, :struck(:slenthem)) == "3" and Speaker.heard.size == 1
  expect tab.is_visible("Play") and degrees(tab) == 0.0
  go_to(tab, :saron)
  expect row_of(tab).starts_with("6L 5 3 1 ") and marked(tab) == "3"
  press_note(tab, 3)
  expect row_of(tab).starts_with("6L 2 1 1 ") and marked(tab) == ""
  expect tune_of(Speaker.heard, :struck(:saron)) == "1" and Speaker.heard.size == 2
  expect tab.is_disabled("Restore the original")
}

test "a gong goes from low 6 to middle 6, and carries the moth with it" {
  set_time_limit(2m)
  tab = open_compose()
  expect tab.is_disabled("Lower the gong on beat 1") and tab.is_disabled("Raise the gong on beat 9")
  tab.click("Raise the gong on beat 1")
  expect row_of(tab) == "1 1 2 5 3 3 5 5 6 5 3 3 2 1 2 6L" and marked(tab) == "1"
  tab.click("Lower the gong on beat 9")
  expect row_of(tab) == "1 1 2 5 3 2 3 3 5 5 3 3 2 1 2 6L"
  expect tune_of(Speaker.heard, :struck(:slenthem)) == "1 5" and Speaker.heard.size == 2
  tab.click("Motifs 0/7")
  tab.click("Hear motif 7")
  wait(2500ms)
  expect tune_of(Speaker.heard, :flute) == "1 2 6L 1 3L 5L 1 6L"
}

test "a motif's first seven notes are locked, and the one before them isn't" {
  set_time_limit(2m)
  tab = open_compose()
  expect text_of(tab, ".locked small") == "4 | 6 | 7 | 8 | 12"
  press_note(tab, 5)
  expect text_of(tab, ".refusal") == "Use a gong's arrows to raise or lower it."
  tab.click("Beat 6, middle 3, locked")
  expect text_of(tab, ".refusal") == "That note belongs to a motif."
  expect row_of(tab) == "6L 1 2 5 3 3 5 5 6 5 3 3 2 6L 1 5L" and Speaker.heard.is_empty()
  expect tab.is_disabled("Undo")
  go_to(tab, :bonang)
  tab.click("Later")
  tab.click("Beat 18, middle 1")
  expect tab.is_visible("Beat 18, middle 3, changed") and text_of(tab, ".refusal") == ""
}

test "the reply goes as soon as she leaves its row or its ring, and doesn't come back" {
  set_time_limit(2m)
  reply = "Use a gong's arrows to raise or lower it."
  tab = open_compose()
  go_to(tab, :gambang)
  for (away, back) in [("Later", "Earlier"), ("Earlier", "Later"), ("Repeat", "Earlier")] {
    press_note(tab, 1)
    expect text_of(tab, ".refusal") == reply
    tab.click(away)
    expect text_of(tab, ".refusal") == ""
    tab.click(back)
    expect row_title(tab) == "Gambang, beats 1 to 16" and text_of(tab, ".refusal") == ""
  }

  // Neither the music nor a zoom within the ring takes it away. These zooms aren't left to settle,
  // or its four seconds would be up anyway.
  press_note(tab, 1)
  tab.click("Play")
  tab.type("Depth", "6700")
  wait(1s)
  expect text_of(tab, ".refusal") == reply
  tab.press("7")
  wait(1s)
  expect row_title(tab) == "Peking, beats 1 to 16" and text_of(tab, ".refusal") == ""

  // A new reply has its own four seconds.
  press_note(tab, 1)
  wait(3900ms)
  expect text_of(tab, ".refusal") == reply
  wait(200ms)
  expect text_of(tab, ".refusal") == ""
}

test "a motif moves with its last note, and is still sung and caught" {
  set_time_limit(2m)
  tab = open_compose()
  press_note(tab, 3)
  expect row_of(tab).starts_with("6L 3 5 5 ")
  go_to(tab, :gender)
  tab.click("Play")
  wait(4600ms)
  expect tune_of(Speaker.heard, :flute) == "1 2 5 3 1H 6 6 5"
  tab.click("Catch")
  expect text_of(tab, ".advice") == "Caught! The heron. 6 to go."
  expect text_of(tab, ".locked small") == "10 | 11 | 12 | 13 | 14 | 15 | 16"
  Speaker.heard = []
  tab.click("Motifs 1/7")
  tab.click("Hear motif 3")
  wait(2300ms)
  expect tune_of(Speaker.heard, :flute) == "5 3 6 5 1 2 5 3"
}

test "as it plays, a change reaches the beats that aren't cued yet, and none is out of time" {
  set_time_limit(2m)
  (time, second) = each((400ms, "3"), (800ms, "1"))
  tab = open_compose()
  tab.click("Play")
  wait(time)
  press_note(tab, 2)

  // A hidden tab paints nothing, which makes the wait quick.
  tab.hide()
  wait(17s - time)
  expect tune_of(Speaker.heard, :struck(:slenthem))
    == "6L {second} 2 5 3 3 5 5 6 5 3 3 2 6L 1 5L 6L 3 2 5"
  for i, it in heard_from(Speaker.heard, :slenthem) {
    expect (it.ms - Speaker.heard[0].ms).is_near(875.0 * F64(i), 2.0)
  }
}

// The heron's last note is the kempul's second, which is due after 4,500 ms.
test "a cued beat keeps its old note in every ring and the flute" {
  set_time_limit(2m)
  tab = open_compose()
  go_to(tab, :gender)
  tab.click("Later")
  tab.click("Play")
  wait(4450ms)
  press_note(tab, 1)
  wait(500ms)
  beat = Speaker.heard.filter(it => (it.ms - Speaker.heard[0].ms).is_near(4_500.0, 2.0))
  expect beat.size == 6 and beat.all(it => it.note() == 2) and beat[5].tone.part == :flute
  expect tab.is_visible("Beat 17, middle 5, changed")
}

test "the highest note has two dots, and sounds two octaves and two steps up" {
  set_time_limit(2m)
  tab = open_compose()
  for _ in 0..2 { tab.click("Raise the gong on beat 5") }
  for ring in [Ring.kempul, :slenthem, :bonang, :peking] {
    go_to(tab, ring)
    press_note(tab, 2)
  }

  go_to(tab, :gambang)
  expect row_of(tab).starts_with("6L 2HH 1HH 1HH 6H ") and tab.is_visible("Beat 2, very high 2")
  tab.click("Play")
  wait(300ms)
  expect tune_of(Speaker.heard, :struck(:gambang)).starts_with("6L 2HH ")
}

test "a lookalike of the moth isn't locked, has no flute and can't be caught" {
  set_time_limit(2m)
  tab = open_compose()
  go_to(tab, :gambang)
  for place in [2, 3, 4, 7, 8] { press_note(tab, place) }
  expect row_of(tab).starts_with("6L 2 3 1 2 5L 6L 2 1 ") and tab.count(css(".locked")) == 0
  tab.click("Play")
  wait(1200ms)
  tab.click("Catch")
  expect tab.is_visible("Motifs 0/7") and tune_of(Speaker.heard, :flute) == ""
}

test "she can compose by finger on a phone, and read how" {
  tab = open_on_touch_screen(320, 568)
  for name in [
    "Compose",
    "Beat 2, middle 1",
    "Raise the gong on beat 1",
    "Beat 16, low 6",
    "Undo",
  ] {
    tab.tap(name)
  }

  expect row_of(tab) == "1 3 2 5 3 3 5 5 6 5 3 3 2 1 2 6L" and degrees(tab) == 0.0
  tab.tap("About")
  expect tab.is_visible("Composing")
}
