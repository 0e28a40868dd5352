import test_tabs { BrowserTab, css, wait }
import ../helpers { Ear, degrees, open_compose, open_page, row_of, settle, text_of }
import ../sound/speaker { Speaker }

with test_tabs, Speaker = Ear {}

fn beat_at_needle(tab: BrowserTab) -> Text { text_of(tab, ".note[aria-current=true] small") }

test "the row has the ring's notes, with the beads' dots and colors" {
  tab = open_compose()
  expect text_of(tab, "#row-title") == "Slenthem, beats 1 to 16"
  expect row_of(tab) == "6L 1 2 5 3 3 5 5 6 5 3 3 2 6L 1 5L"
  expect tab.is_visible("Beat 1, low 6") and tab.is_visible("Beat 9, middle 6")
  for beat, hue in [40, 4, 24, 4] {
    expect tab.count(css(".notes li:nth-child({beat + 1})[style*='--hue: {hue};']")) == 1
  }

  tab.press("1")
  settle()
  expect text_of(tab, "#row-title") == "Gong, beats 1 to 4" and row_of(tab) == "6L 3 6 2"
  expect tab.is_disabled("Earlier") and tab.is_disabled("Later")
}

test "opening the tab or changing ring finds the needle, and otherwise the row stays put" {
  tab = open_page()
  tab.press("4")
  tab.press("left")
  settle()
  tab.click("Compose")
  expect text_of(tab, "#row-title") == "Saron, beats 17 to 32" and beat_at_needle(tab) == "32"
  tab.click("Later")
  tab.type("Depth", "3400")
  wait(1s)
  expect text_of(tab, "#row-title") == "Saron, beats 1 to 16" and beat_at_needle(tab) == ""
  tab.type("Depth", "3600")
  wait(1s)
  expect text_of(tab, "#row-title") == "Bonang, beats 49 to 64" and beat_at_needle(tab) == "63"
  tab.click("Earlier")
  expect text_of(tab, "#row-title") == "Bonang, beats 33 to 48"
  tab.click("About")
  tab.click("Compose")
  expect text_of(tab, "#row-title") == "Bonang, beats 49 to 64"
  expect degrees(tab) == 348.8 and Speaker.heard.is_empty()
}

test "on a phone or a desktop, the tabs and the row fit, and a finger can tell the notes apart" {
  set_time_limit(2m)
  (width, height) = each((320, 568), (390, 844), (1280, 720))
  tab = open_compose()
  tab.resize(width, height)
  for selector in ["html", "[role=tablist]", ".sheet"] {
    expect not tab.overflows_horizontally(css(selector))
  }

  boxes = tab.bounding_boxes(css(".sheet button"))
  for i, box in boxes {
    expect box.width >= 36.0 and box.height >= 44.0 and 0.0 <= box.x <= F64(width) - box.width
    expect not boxes[..i].any(other => other.overlaps(box))
  }
}
