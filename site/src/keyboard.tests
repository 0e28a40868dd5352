// What the page's keys do. A Space that comes after a control has gone is in focus.tests.
import test_tabs { wait }
import ./helpers {
  Ear, degrees, go_to, heard_from, open_page, open_page_with_piece, row_of, settle, text_of,
}
import ./rules/ring { Ring }
import ./sound/speaker { Speaker }

with test_tabs, Speaker = Ear {}

test "all seven motifs can be caught by keys alone, a step at a time" {
  set_time_limit(2m)

  // In the second piece, every motif has moved.
  moved = `{"gongs": [5, 0, 1, 4], "flipped": [64, 448, 272, 504]}`
  tab = if each(false, true) { open_page_with_piece(moved) } else { open_page() }

  // Each step is 16 ticks, and each row goes on from the last one's place.
  for (ring, steps) in [
    (Ring.gender, 3),
    (:bonang, 2),
    (:saron, 4),
    (:peking, 8),
    (:bonang, 4),
    (:gender, 6),
    (:gambang, 5),
  ] {
    go_to(tab, ring)
    for _ in 0..steps { tab.press("right") }
    tab.press("c")
  }

  expect text_of(tab, ".advice") == "Caught! The moth. That's every one."
  expect tab.is_visible("Motifs 7/7") and degrees(tab) == 0.0
}

test "the listed keys zoom, turn back, bookmark and play" {
  tab = open_page()
  for key in ["+", "=", "-", "left", "left", "b"] { tab.press(key) }
  settle()
  expect text_of(tab, ".depth, .beat") == "Depth 4.0 | Beat 31 of 32"
  expect tab.is_visible("Bookmarks 1")
  tab.key_down(each("p", "space"))
  expect tab.is_visible("Pause")
}

test "after the right arrow, no beat overtakes one that was cued before it" {
  tab = open_page()
  go_to(tab, :gambang)
  tab.click("Play")
  for _ in 0..4 {
    wait(135ms)
    tab.press("right")
  }

  wait(300ms)
  heard = heard_from(Speaker.heard, :gambang)
  for i in 1..heard.size { expect heard[i - 1].ms < heard[i].ms }
}

test "holding a key doesn't switch the music on and off" {
  tab = open_page()
  tab.key_down("p")
  tab.key_repeat("p")
  expect tab.is_visible("Pause")
}

test "a control that has the focus keeps its own keys" {
  tab = open_page()
  tab.press_in("Bookmark", "space")
  tab.press_in("Motifs 0/7", "right")
  tab.type("Name for depth 3.0", "b 8 p-c")
  tab.press_in("Depth", "right")
  expect tab.value("Name for depth 3.0") == "b 8 p-c" and tab.is_visible("Play")
  expect text_of(tab, ".depth") == "Depth 3.1" and degrees(tab) == 0.0
}

test "a slider keeps only its arrow keys" {
  set_time_limit(2m)
  tab = open_page()
  tab.focus("Volume")
  for key in ["8", "b", "left"] { tab.press(key) }
  expect text_of(tab, ".depth") == "Depth 8.0" and tab.is_visible("Bookmarks 1")
  expect tab.value("Volume") == "89" and tab.is_visible("Play") and degrees(tab) == 0.0
  tab.press("space")
  expect tab.is_visible("Pause")
}

test "she can compose by keys alone, and a note keeps the focus through a zoom" {
  set_time_limit(2m)
  tab = open_page()
  tab.focus("Motifs 0/7")

  // After the tabs come their panel, Play from here, and the first gong's arrow.
  for key in ["right", "right", "tab", "tab", "tab", "enter", "tab", "tab", "tab", "space"] {
    tab.press(key)
  }

  expect row_of(tab).starts_with("1 3 2 5 ") and tab.is_focused("Beat 2, middle 3, changed")
  go_to(tab, :saron)
  expect tab.is_focused("Beat 2, middle 5") and tab.is_visible("Play") and degrees(tab) == 0.0
}
