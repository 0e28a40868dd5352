// Every way of zooming, tried from the middle of the cycle, and then the wheel by itself. Add any
// new way to `Way`. Telling a pinch from a drag is in pinch.tests.
import test_tabs { BrowserTab, css, wait }
import ./helpers { Ear, Hand, degrees, go_to, heard_from, open_page, pause, settle, text_of }
import ./rules/score { score }
import ./sound/speaker { Speaker }

with test_tabs, Speaker = Ear {}

// They're taken in this order from depth 6.0, so the gendèr can always be heard.
table Way         | arrives_at: Str {
  zoom_in_button  | "7.0"
  zoom_out_button | "6.0"
  slider_in       | "7.5"
  slider_out      | "6.5"
  inner_name      | "8.0"
  outer_name      | "7.0"
  plus_key        | "8.0"
  minus_key       | "7.0"
  outer_number    | "6.0"
  inner_number    | "7.0"
  wheel_out       | "6.5"
  wheel_in        | "7.0"
  pinch_in        | "8.0"
  pinch_out       | "7.0"
  bookmark        | "6.0"
}

fn zoom(tab: BrowserTab, way: Way) {
  match way {
    :zoom_in_button => tab.click("Zoom in")
    :zoom_out_button => tab.click("Zoom out")
    :slider_in => tab.type("Depth", "6500")
    :slider_out => tab.type("Depth", "5500")
    :inner_name => tab.click("Gambang, 512 beats")
    :outer_name => tab.click("Peking, 256 beats")
    :plus_key => tab.press("+")
    :minus_key => tab.press("-")
    :outer_number => tab.press("6")
    :inner_number => tab.press("7")
    :wheel_out => tab.scroll_by(css("canvas"), 0.0, 200.0)
    :wheel_in => tab.scroll_by(css("canvas"), 0.0, -200.0)
    :pinch_in => pinch(tab, 100.0, 170.0)
    :pinch_out => pinch(tab, 170.0, 100.0)
    :bookmark => tab.click("Go to depth 6.0")
  }

  expect text_of(tab, ".depth") == "Depth {way.arrives_at}"
}

// The first finger slips before the second lands, which is `from` pixels away.
fn pinch(tab: BrowserTab, from: F64, to: F64) {
  Hand.finger.press(tab, 30.0, -150.0)
  Hand.finger.move(tab, 0.0, -150.0)
  Hand.second_finger.press(tab, from, -150.0)
  Hand.second_finger.move(tab, to, -150.0)
  Hand.second_finger.lift(tab)
  Hand.finger.lift(tab)
}

// Plays for four seconds at depth 6.0, which is bookmarked.
fn open_playing() -> BrowserTab {
  tab = open_page()
  go_to(tab, :gender)
  tab.click("Bookmark")
  tab.click("Bookmarks 1")
  tab.click("Play")
  wait(4s)
  tab
}

test "while it's paused, no way of zooming moves the place or makes a sound" {
  set_time_limit(3m)
  tab = open_playing()
  pause(tab)
  (place, heard) = (degrees(tab), Speaker.heard.size)
  expect place.is_near(41.5, 0.1)
  for way in Way.all {
    zoom(tab, way)
    wait(500ms)
    expect (way, degrees(tab), Speaker.heard.size) == (way, place, heard)
  }
}

test "while it plays, no way of zooming makes the hand jump, or loses or repeats a note" {
  set_time_limit(3m)
  tab = open_playing()
  for way in Way.all {
    before = degrees(tab)
    zoom(tab, way)
    wait(500ms)

    // Half a second is 2.5 degrees at depth 8.0, and 5 at 6.0. The hand may be 40 ms behind.
    expect 2.2 < degrees(tab) - before < 5.5
  }

  heard = heard_from(Speaker.heard, :gender)
  expect heard.size > 30
  for i, it in heard { expect it.note() == score.melody(:gender)[i] }

  // Its beat lasts from 281 ms to 563 at these depths.
  for i in 1..heard.size { expect 280.0 < heard[i].ms - heard[i - 1].ms < 564.0 }
}

test "the wheel zooms in and out, and leaves the place alone" {
  set_time_limit(2m)
  tab = open_page()
  for _ in 0..10 { tab.scroll_by(css("canvas"), 0.0, -40.0) }
  expect text_of(tab, ".depth") == "Depth 4.0"
  for _ in 0..20 { tab.scroll_by(css("canvas"), 0.0, -300.0) }
  settle()
  expect text_of(tab, ".depth") == "Depth 8.0" and degrees(tab) == 0.0
  for _ in 0..20 { tab.scroll_by(css("canvas"), 0.0, 300.0) }
  settle()
  expect text_of(tab, ".depth") == "Depth 1.0" and degrees(tab) == 0.0
}

test "after the wheel stops a hair short of a ring, the zoom button still goes a whole ring" {
  tab = open_page()
  (wheel, button, depth) = each((3.0, "Zoom in", "4.0"), (-3.0, "Zoom out", "2.0"))
  tab.scroll_by(css("canvas"), 0.0, wheel)
  expect text_of(tab, ".depth") == "Depth 3.0"
  tab.click(button)
  expect text_of(tab, ".depth") == "Depth {depth}"
}
