import test_tabs { BrowserTab, wait }
import ./helpers {
  Ear, Hand, degrees, enabled, go_to, open_compose, open_page, open_page_with_piece, row_of, settle,
  text_of,
}
import ./rules/ring { Ring }
import ./sound/speaker { Speaker }

with test_tabs, Speaker = Ear {}

test "all seven motifs can be caught by keys alone, a step at a time" {
  set_time_limit(2m)

  // In the second piece, every motif has moved.
  moved = `{"gongs": [5, 0, 1, 4], "flipped": [64, 448, 272, 504]}`
  tab = if each(false, true) { open_page_with_piece(moved) } else { open_page() }

  // Each step is 16 ticks, and each row goes on from the last one's place.
  for (ring, steps) in [
    (Ring.gender, 3),
    (:bonang, 2),
    (:saron, 4),
    (:peking, 8),
    (:bonang, 4),
    (:gender, 6),
    (:gambang, 5),
  ] {
    go_to(tab, ring)
    for _ in 0..steps { tab.press("right") }
    tab.press("c")
  }

  expect text_of(tab, ".advice") == "Caught! The moth. That's every one."
  expect tab.is_visible("Motifs 7/7") and degrees(tab) == 0.0
}

test "the listed keys zoom, turn back, bookmark and play" {
  tab = open_page()
  for key in ["+", "=", "-", "left", "left", "b"] { tab.press(key) }
  settle()
  expect text_of(tab, ".depth, .beat") == "Depth 4.0 | Beat 31 of 32"
  expect tab.is_visible("Bookmarks 1")
  tab.key_down(each("p", "space"))
  expect tab.is_visible("Pause")
}

test "holding a key doesn't switch the music on and off" {
  tab = open_page()
  tab.key_down("p")
  tab.key_repeat("p")
  expect tab.is_visible("Pause")
}

test "a control that has the focus keeps its own keys" {
  tab = open_page()
  tab.press_in("Bookmark", "space")
  tab.press_in("Motifs 0/7", "right")
  tab.type("Name for depth 3.0", "b 8 p-c")
  tab.press_in("Depth", "right")
  expect tab.value("Name for depth 3.0") == "b 8 p-c" and tab.is_visible("Play")
  expect text_of(tab, ".depth") == "Depth 3.1" and degrees(tab) == 0.0
}

test "she can compose by keys alone, and a note keeps the focus through a zoom" {
  set_time_limit(2m)
  tab = open_page()
  tab.focus("Motifs 0/7")

  // After the tabs come their panel, Play from here, and the first gong's arrow.
  for key in ["right", "right", "tab", "tab", "tab", "enter", "tab", "tab", "tab", "space"] {
    tab.press(key)
  }

  expect row_of(tab).starts_with("1 3 2 5 ") and tab.is_focused("Beat 2, middle 3, changed")
  go_to(tab, :saron)
  expect tab.is_focused("Beat 2, middle 5") and tab.is_visible("Play") and degrees(tab) == 0.0
}

test "one Space too many, on a button that it has disabled, doesn't start the music" {
  set_time_limit(2m)
  tab = open_compose()
  tab.click("Lower the gong on beat 9")
  for name in [
    "Undo",
    "Redo",
    "Raise the gong on beat 9",
    "Lower the gong on beat 13",
    "Restore the original",
  ] {
    tab.focus(name)
    for _ in 0..3 {
      tab.press("space")
      wait(500ms)
    }

    expect tab.is_disabled(name) and tab.is_visible("Play") and degrees(tab) == 0.0
  }

  tab.press("tab")
  expect tab.is_focused("Undo")
}

fn press_space(tab: BrowserTab, times: Int) {
  for _ in 0..times {
    tab.press("space")
    wait(100ms)
  }
}

fn expect_paused_until_p(tab: BrowserTab) {
  expect tab.is_visible("Play") and degrees(tab) == 0.0
  tab.press("p")
  expect tab.is_visible("Pause")
}

test "one Space too many on a zoom button does nothing, and Tab goes on from there" {
  set_time_limit(2m)
  (name, times, depth, next) =
    each(("Zoom in", 6, "Depth 8.0", "Bookmark"), ("Zoom out", 3, "Depth 1.0", "Gong, 4 beats"))

  tab = open_page()
  tab.focus(name)
  press_space(tab, times)
  expect text_of(tab, ".depth") == depth
  expect_paused_until_p(tab)
  tab.press("tab")
  expect tab.is_focused(next)
}

test "a second Space on a bookmark's Remove does nothing, and Tab goes on to the next" {
  set_time_limit(2m)
  (keys, left) = each((["3", "8"], "8.0"), (["1", "3", "8"], "1.0 | 8.0"))
  tab = open_page()
  for key in keys {
    tab.press(key)
    tab.press("b")
  }

  tab.click("Bookmarks {keys.size}")
  tab.focus("Remove depth 3.0")
  press_space(tab, 2)
  expect text_of(tab, ".go") == left
  expect_paused_until_p(tab)
  tab.press("tab")
  expect tab.is_focused("Go to depth 8.0")
}

test "Space does nothing once a zoom has disabled the row's button that has the focus" {
  set_time_limit(2m)
  (name, next) = each(
    ("Repeat", "Raise the gong on beat 1"),
    ("Later", "Raise the gong on beat 1"),
    ("Earlier", "Play from here"),
  )

  tab = open_compose()
  go_to(tab, :gambang)
  tab.focus(name)
  go_to(tab, :slenthem)
  press_space(tab, 1)
  expect enabled(tab) == ""
  expect_paused_until_p(tab)
  tab.press("tab")
  expect tab.is_focused(next)
}

test "Space plays again once she has moved the focus, by a key or by the pointer" {
  set_time_limit(2m)
  tab = open_page()
  tab.focus("Zoom out")
  press_space(tab, 2)
  match each("shift+tab", "picture", "panel") {
    "shift+tab" => tab.press("shift+tab")
    "picture" => {
      Hand.mouse.press(tab, 0.0, -150.0)
      Hand.mouse.move(tab, 0.0, -100.0)
      Hand.mouse.lift(tab)
    }
    else => {
      tab.focus("Motifs 0/7")
      tab.press("tab")
    }
  }

  press_space(tab, 1)
  expect tab.is_visible("Pause")
}
