import test_tabs { BrowserTab, css, wait }
import ../helpers {
  Ear, degrees, go_to, heard_from, open_compose, open_page, pause, row_of, row_title, settle,
  text_of, tune_of,
}
import ../sound/speaker { Speaker }

with test_tabs, Speaker = Ear {}

fn beat_at_needle(tab: BrowserTab) -> Text { text_of(tab, ".note[aria-current=true] small") }

test "the row has the ring's notes, with the beads' dots and colors" {
  set_time_limit(2m)
  tab = open_compose()
  expect row_title(tab) == "Slenthem, beats 1 to 16"
  expect row_of(tab) == "6L 1 2 5 3 3 5 5 6 5 3 3 2 6L 1 5L"
  expect tab.is_visible("Beat 1, low 6") and tab.is_visible("Beat 9, middle 6")
  for beat, hue in [40, 4, 24, 4] {
    expect tab.count(css(".notes li:nth-child({beat + 1})[style*='--hue: {hue};']")) == 1
  }

  go_to(tab, :gong)
  expect row_title(tab) == "Gong, beats 1 to 4" and row_of(tab) == "6L 3 6 2"
  expect tab.is_disabled("Earlier") and tab.is_disabled("Later")
}

test "opening the tab or changing ring finds the needle, and otherwise the row stays put" {
  set_time_limit(2m)
  tab = open_page()
  go_to(tab, :saron)
  tab.press("left")
  tab.click("Compose")
  expect row_title(tab) == "Saron, beats 17 to 32" and beat_at_needle(tab) == "32"
  tab.click("Later")
  tab.type("Depth", "3400")
  settle()
  expect row_title(tab) == "Saron, beats 1 to 16" and beat_at_needle(tab) == ""
  tab.type("Depth", "3600")
  settle()
  expect row_title(tab) == "Bonang, beats 49 to 64" and beat_at_needle(tab) == "63"
  tab.click("Earlier")
  expect row_title(tab) == "Bonang, beats 33 to 48"
  tab.click("About")
  tab.click("Compose")
  expect row_title(tab) == "Bonang, beats 49 to 64"
  expect degrees(tab) == 348.8 and Speaker.heard.is_empty()
}

test "Earlier pages round the cycle, and Play from here begins with the row's first beat" {
  set_time_limit(2m)
  tab = open_compose()
  go_to(tab, :saron)
  tab.click("Earlier")
  expect text_of(tab, ".beat, #row-title") == "Beat 1 of 32 | Saron, beats 17 to 32"
  tab.click("Play from here")
  wait(2s)
  expect tune_of(Speaker.heard, :struck(:saron)) == "6 3 5 2" and beat_at_needle(tab) == "20"
  expect tune_of(Speaker.heard, :struck(:gong)) == "6"
  expect heard_from(Speaker.heard, :gong)[0].ms == heard_from(Speaker.heard, :saron)[0].ms
  wait(10s)
  expect text_of(tab, ".depth, #row-title") == "Depth 4.0 | Saron, beats 17 to 32"
  expect beat_at_needle(tab) == ""
}

// From the slenthem's last beat, the great gong is cued after 725 ms, and due after 875.
test "while it plays, Play from here neither skips the first beat nor doubles a cued one" {
  set_time_limit(2m)
  (time, gongs) = each((333ms, "6L"), (810ms, "6L"), (933ms, "6L 6L"))
  tab = open_compose()
  for _ in 0..2 { tab.press_in("Play", "left") }
  tab.click("Play")
  wait(time)
  tab.click("Play from here")
  wait(1s)
  expect tune_of(Speaker.heard, :struck(:slenthem)) == "5L {gongs} 1"
}

test "Play from here plays the first beat again if the music stopped exactly on it" {
  tab = open_compose()
  for _ in 0..2 { tab.press_in("Play", "left") }
  tab.click("Play")
  wait(730ms)
  pause(tab)
  expect degrees(tab) == 0.0 and tune_of(Speaker.heard, :struck(:slenthem)) == "5L 6L"
  tab.click("Play from here")
  wait(1s)
  expect tune_of(Speaker.heard, :struck(:slenthem)) == "5L 6L 6L 1"
}

test "on a phone or a desktop, the tabs and the row fit, and a finger can tell the notes apart" {
  set_time_limit(2m)
  (width, height) = each((320, 568), (390, 844), (1280, 720))
  tab = open_compose()
  tab.resize(width, height)
  for selector in ["html", "[role=tablist]", ".sheet"] {
    expect not tab.overflows_horizontally(css(selector))
  }

  boxes = tab.bounding_boxes(css(".sheet button"))
  for i, box in boxes {
    expect box.width >= 36.0 and box.height >= 44.0 and 0.0 <= box.x <= F64(width) - box.width
    expect not boxes[..i].any(other => other.overlaps(box))
  }
}
