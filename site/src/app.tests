import test_tabs { css, open_tab, wait }
import ./helpers { Ear, degrees, from_middle, go_to, open_page, pause, settle, text_of }

with test_tabs, Speaker = Ear {}

test "the page opens on the gong" {
  tab = open_tab("/")
  wait(100ms)
  expect tab.texts(css("h1")) == ["Circles within the Gong"]
  (x, y) = from_middle(tab, 0.0, 0.0)
  expect tab.color_at(css("canvas"), x, y).a == 255
}

test "the cycle takes as long as the dial says, and waits while it's paused" {
  set_time_limit(2m)
  tab = open_page()
  wait(1s)
  expect text_of(tab, ".dial span")
    == "low, mellow keys | Depth 3.0 | Beat 1 of 16 | 14 seconds a cycle"
  tab.click("Play")
  wait(3450ms)
  pause(tab)
  wait(5s)
  expect text_of(tab, ".beat") == "Beat 5 of 16" and degrees(tab).is_near(92.6, 1.5)
  tab.click("Play")
  wait(10_500ms)
  expect text_of(tab, ".beat") == "Beat 1 of 16" and degrees(tab).is_near(2.6, 2.5)
}

test "each ring doubles the beats and stretches the cycle, and the place stays the same" {
  set_time_limit(2m)
  tab = open_page()
  tab.click("Play")
  wait(3850ms)
  pause(tab)
  place = degrees(tab)
  for (ring, beat, seconds) in [
    ("Gong, 4 beats", "2 of 4", 9),
    ("Saron, 32 beats", "10 of 32", 19),
    ("Kempul, 8 beats", "3 of 8", 11),
    ("Gendèr, 128 beats", "37 of 128", 36),
  ] {
    tab.click(ring)
    settle()
    expect text_of(tab, ".beat, .cycle") == "Beat {beat} | {seconds} seconds a cycle"
    expect tab.attribute(ring, "aria-current") == "true" and degrees(tab) == place
  }
}

test "zooming while it plays slows the hand, and never makes it jump" {
  set_time_limit(2m)
  tab = open_page()
  tab.click("Play")
  wait(1s)
  tab.click("Gambang, 512 beats")
  var before = degrees(tab)
  for _ in 0..15 {
    wait(200ms)
    expect 0.7 < degrees(tab) - before < 6.0
    before = degrees(tab)
  }

  wait(4s)
  expect (degrees(tab) - before).is_near(20.0, 0.5)
}

test "quick presses of the zoom buttons add up, and stop at the gongs" {
  tab = open_page()
  tab.type("Depth", "2400")
  tab.click("Zoom in")
  tab.click("Zoom in")
  settle()
  expect text_of(tab, ".depth") == "Depth 5.0"
  expect text_of(tab, ".sounding .name") == "Gong | Kempul | Slenthem | Saron | Bonang"
  for _ in 0..4 { tab.click("Zoom out") }
  settle()
  expect text_of(tab, ".sounding .name") == "Gong" and tab.is_disabled("Zoom out")
}

test "it plays on in a hidden tab" {
  tab = open_page()
  tab.click("Play")
  tab.hide()
  wait(7100ms)
  tab.show()
  expect text_of(tab, ".beat") == "Beat 9 of 16"
}

test "resting on a ring says what plays it, which helps with the riddles" {
  tab = open_page()
  tab.hover("Bonang, 64 beats")
  wait(1s)
  expect tab.has_text(css("[role=tooltip]"), "Bonang: rows of kettle gongs")
}

test "the guide gives a newcomer one step at a time" {
  tab = open_page()
  expect text_of(tab, ".advice") == "Press Play, with your sound on."
  tab.click("Play")
  expect text_of(tab, ".advice") == "Scroll or pinch to zoom in. Drag to turn the ring."
  tab.click("Zoom in")
  expect text_of(tab, ".advice")
    == "Fireflies mark a hidden motif. Zoom in, and listen for a flute."
}

test "the guide doesn't ask her to zoom in from the deepest ring" {
  set_time_limit(2m)
  tab = open_page()
  tab.press("right")
  tab.click("Play")
  tab.click("Pause")
  go_to(tab, :gambang)
  expect text_of(tab, ".advice") == "Fireflies mark a hidden motif. Listen for a flute."
  tab.press("7")
  expect text_of(tab, ".advice").contains("Zoom in")
}

test "on a phone or a tablet, nothing spills sideways and the controls are on the first screen" {
  (width, height) = each((320, 568), (390, 844), (844, 390), (820, 1180))
  tab = open_page()
  tab.resize(width, height)
  expect not tab.overflows_horizontally(css("html"))
    and not tab.overflows_horizontally(css("nav button"))
  for control in ["Play", "Depth", "Bookmark", "Catch"] {
    box = tab.bounding_box(control)
    expect box.y + box.height <= F64(height)
  }

  expect not tab.bounding_box(css("h1")).overlaps(tab.bounding_box(css(".dial")))
}

test "random clicks and keys never break the page" {
  set_time_limit(3m)
  open_page().run_random_steps(60)
}
