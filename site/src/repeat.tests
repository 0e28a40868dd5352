import json
import test_tabs { BrowserTab, css, wait }
import ./helpers {
  Ear, degrees, enabled, go_to, heard_from, marked, open_compose, open_on_touch_screen, press_note,
  reopen, row_of, row_title, text_of, tune_of,
}
import ./rules/composition { Composition }
import ./rules/ring { Ring }
import ./sound/speaker { Speaker }

with test_tabs, Speaker = Ear {}

fn open_in(ring: Ring) -> BrowserTab {
  tab = open_compose()
  go_to(tab, ring)
  tab
}

fn saved_notes(tab: BrowserTab) -> List<Int> {
  record = tab.stored(:local, "piece") else panic("no piece is saved")
  json.decode<Composition>(record).piece().melody(:gambang).list()
}

// A pressed button shrinks a little, about its middle.
fn middle_of(tab: BrowserTab, name: Str) -> (F64, F64) {
  box = tab.bounding_box(name)
  ((box.x + box.width / 2.0).round(), (box.y + box.height / 2.0).round())
}

test "a repeat is one silent change, which is shown, marked and saved" {
  set_time_limit(2m)
  tab = open_in(:gambang)
  for place in [9, 14] { press_note(tab, place) }
  expect row_of(tab) == "6L 5 3 6 5 3 5 2 3 3 2 5 3 5 3 1" and Speaker.heard.size == 2
  tab.click("Repeat")
  wait(1s)
  repeated = "2 3 2 5 3 2 3 1 2 2 1 3 2 3 2 6L"
  expect row_title(tab) == "Gambang, beats 17 to 32" and row_of(tab) == repeated
  expect marked(tab) == "19 | 20 | 25 | 30" and Speaker.heard.size == 2
  expect tab.is_visible("Play") and text_of(tab, ".beat") == "Beat 1 of 512"
  tab.click("Undo")
  expect row_title(tab) == "Gambang, beats 17 to 32"
  expect row_of(tab) == "2 3 2 6L 1 6L 1 5L 6L 2 1 3 2 1 2 6L"
  tab.click("Redo")
  expect row_title(tab) == "Gambang, beats 17 to 32" and row_of(tab) == repeated
  reopen(tab)
  go_to(tab, :gambang)
  tab.click("Later")
  expect row_of(tab) == repeated
}

test "a ring's last row repeats into its first, and carries the finer notes" {
  set_time_limit(2m)
  tab = open_in(:peking)
  tab.click("Earlier")
  press_note(tab, 9)
  expect row_of(tab) == "5L 3L 5L 5L 3L 5L 6L 6L 5L 1 6L 3L 5L 6L 1 1"
  before = saved_notes(tab)
  tab.click("Repeat")
  expect row_title(tab) == "Peking, beats 1 to 16" and marked(tab) == "9 | 12"
  expect row_of(tab) == "6L 5L 6L 6L 5L 6L 1 1 6L 2 1 5L 6L 1 2 2"
  for tick, note in saved_notes(tab) {
    expect (note != before[tick]) == (tick + 1 is 2..=17 | 22 | 23)
  }

  go_to(tab, :gambang)
  expect row_of(tab) == "6L 6L 5L 1 6L 5L 6L 3L 5L 1 6L 2 1 6L 1 5L" and marked(tab) == ""
}

test "pressing again carries the figure on, and each press is one Undo" {
  set_time_limit(2m)
  tab = open_in(:gambang)
  for _ in 0..4 { tab.click("Earlier") }
  press_note(tab, 5)
  expect marked(tab) == "453"
  tab.click("Repeat")
  expect row_title(tab) == "Gambang, beats 465 to 480"
  expect row_of(tab) == "6L 5L 3L 1L 2L 3L 5L 2L 3L 6L 5L 1 6L 5L 6L 3L"
  tab.click("Repeat")
  expect row_title(tab) == "Gambang, beats 481 to 496"
  expect row_of(tab) == "5L 1 6L 3L 5L 6L 1 5L 6L 2 1 3 2 1 2 6L"
  for _ in 0..2 { tab.click("Undo") }
  expect enabled(tab) == "Undo, Redo, Restore the original"
  tab.click("Undo")
  expect enabled(tab) == "Redo" and row_title(tab) == "Gambang, beats 481 to 496"
}

test "a repeat that moves no note only shows the next row, and doesn't end Redo" {
  set_time_limit(2m)
  tab = open_in(:gambang)
  press_note(tab, 2)
  tab.click("Undo")
  for _ in 0..4 { tab.click("Earlier") }
  tab.click("Repeat")
  expect row_title(tab) == "Gambang, beats 465 to 480" and marked(tab) == ""
  expect row_of(tab) == "6L 1 6L 3L 5L 3L 5L 2L 3L 6L 5L 1 6L 5L 6L 3L"
  expect enabled(tab) == "Redo"
}

test "as it plays, a repeat is heard in its turn, and the music keeps its time" {
  set_time_limit(2m)
  tab = open_in(:gambang)
  tab.click("Play")
  wait(500ms)
  tab.click("Repeat")
  wait(4s)
  heard = heard_from(Speaker.heard, :gambang)[..32]
  expect tune_of(heard[..16], :struck(:gambang)) == "6L 2 1 3 2 1 2 6L 1 3 2 5 3 2 3 1"
  expect tune_of(heard[16..], :struck(:gambang)) == "2 1 6L 2 1 6L 1 5L 6L 2 1 3 2 1 2 6L"
  for i, it in heard { expect (it.ms - heard[0].ms).is_near(140.625 * F64(i), 1.0) }
}

test "Repeat is disabled in the three rings that one row holds" {
  set_time_limit(2m)
  tab = open_compose()
  for ring in Ring.all {
    go_to(tab, ring)
    expect row_title(tab).starts_with(ring.title)
    expect tab.is_disabled("Repeat") == (ring is :gong | :kempul | :slenthem)
  }
}

test "a repeat builds on another tab's change, even one that it hasn't yet heard of" {
  set_time_limit(2m)
  tab = open_in(:gambang)
  tab.store(:local, "piece", `{"gongs": [0, 3, 5, 2], "flipped": [8, 13]}`, is_heard: false)
  tab.click("Repeat")
  expect row_of(tab) == "2 3 2 5 3 2 3 1 2 2 1 3 2 3 2 6L"
}

test "Repeat keeps the focus from one key press to the next" {
  set_time_limit(2m)
  tab = open_in(:gambang)
  tab.focus("Later")
  for key in ["tab", "enter", "space"] { tab.press(key) }
  expect row_title(tab) == "Gambang, beats 33 to 48"
    and enabled(tab) == "Undo, Restore the original"
  expect tab.is_focused("Repeat") and tab.is_visible("Play") and degrees(tab) == 0.0
}

test "on a phone, Repeat fits and stays under her finger, and About explains it" {
  set_time_limit(2m)
  tab = open_on_touch_screen(320, 568)
  go_to(tab, :gambang)
  for name in ["Compose", "Earlier", "Repeat"] { tab.tap(name) }
  expect row_title(tab) == "Gambang, beats 1 to 16" and enabled(tab) == "Undo, Restore the original"

  // This row has a gong's arrows, and the next has none.
  place = middle_of(tab, "Repeat")
  tab.tap("Repeat")
  expect row_title(tab) == "Gambang, beats 17 to 32" and middle_of(tab, "Repeat") == place
  expect not tab.overflows_horizontally(css("html")) and degrees(tab) == 0.0
  tab.tap("About")
  expect tab.has_text(css(".about"), "Repeat gives the next row this row's figure")
}
