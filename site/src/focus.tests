// What happens once the control that has the focus is disabled or removed: where the focus goes,
// and what a stray Space does.
import test_tabs { BrowserTab, css, role, wait }
import ./helpers {
  Ear, Hand, degrees, enabled, go_to, open_compose, open_on_touch_screen, open_page,
  open_page_having_caught, text_of,
}
import ./sound/speaker { Speaker }

with test_tabs, Speaker = Ear {}

fn press_space(tab: BrowserTab, times: Int) {
  for _ in 0..times {
    tab.press("space")
    wait(100ms)
  }
}

fn expect_paused_at_start(tab: BrowserTab) {
  wait(500ms)
  expect tab.is_visible("Play") and degrees(tab) == 0.0
}

fn expect_paused_until_p(tab: BrowserTab) {
  expect_paused_at_start(tab)
  tab.press("p")
  expect tab.is_visible("Pause")
}

test "one Space too many, on a button that it has disabled, doesn't start the music" {
  set_time_limit(2m)
  tab = open_compose()
  tab.click("Lower the gong on beat 9")
  for name in [
    "Undo",
    "Redo",
    "Raise the gong on beat 9",
    "Lower the gong on beat 13",
    "Restore the original",
  ] {
    tab.focus(name)
    for _ in 0..3 {
      tab.press("space")
      wait(500ms)
    }

    expect tab.is_disabled(name) and tab.is_visible("Play") and degrees(tab) == 0.0
  }

  tab.press("tab")
  expect tab.is_focused("Undo")
}

test "one Space too many on a zoom button does nothing, and Tab goes on from there" {
  set_time_limit(2m)
  (name, times, depth, next) =
    each(("Zoom in", 6, "Depth 8.0", "Bookmark"), ("Zoom out", 3, "Depth 1.0", "Gong, 4 beats"))

  tab = open_page()
  tab.focus(name)
  press_space(tab, times)
  expect text_of(tab, ".depth") == depth
  expect_paused_until_p(tab)
  tab.press("tab")
  expect tab.is_focused(next)
}

test "a second Space on a bookmark's Remove does nothing, and Tab goes on to the next" {
  set_time_limit(2m)
  (keys, left) = each((["3", "8"], "8.0"), (["1", "3", "8"], "1.0 | 8.0"))
  tab = open_page()
  for key in keys {
    tab.press(key)
    tab.press("b")
  }

  tab.click("Bookmarks {keys.size}")
  tab.focus("Remove depth 3.0")
  press_space(tab, 2)
  expect text_of(tab, ".go") == left
  expect_paused_until_p(tab)
  tab.press("tab")
  expect tab.is_focused("Go to depth 8.0")
}

test "the list of bookmarks catches the focus when its only row goes" {
  tab = open_page()
  tab.press("b")
  tab.click("Bookmarks 1")
  tab.press_in("Remove depth 3.0", each("space", "b"))
  expect tab.is_visible("Bookmarks 0") and tab.is_focused(css(".sheet ul"))
}

test "Space does nothing once a zoom has disabled the row's button that has the focus" {
  set_time_limit(2m)
  (name, next) = each(
    ("Repeat", "Raise the gong on beat 1"),
    ("Later", "Raise the gong on beat 1"),
    ("Earlier", "Play from here"),
  )

  tab = open_compose()
  go_to(tab, :gambang)
  tab.focus(name)
  go_to(tab, :slenthem)
  press_space(tab, 1)
  expect enabled(tab) == ""
  expect_paused_until_p(tab)
  tab.press("tab")
  expect tab.is_focused(next)
}

test "a canceled dialog hands the focus back to its button, which takes Enter but not Space" {
  set_time_limit(2m)
  tab = open_page_having_caught(`"frog"`)
  tab.press_in("Hide them all again", "space")
  expect tab.is_visible(role(:button, "Hide them"))
  if each(true, false) { tab.press("escape") } else { tab.click("Cancel") }
  wait(1s)
  expect tab.is_visible("Motifs 1/7") and tab.is_focused("Hide them all again")
  press_space(tab, 1)
  expect not tab.is_visible(role(:button, "Hide them"))
  expect_paused_at_start(tab)
  tab.press("enter")
  expect tab.is_visible(role(:button, "Hide them"))
}

test "a second Space on Hide them does nothing, and Tab goes on to the first motif" {
  set_time_limit(2m)
  tab = open_page_having_caught(`"frog"`)
  tab.press_in("Hide them all again", "enter")
  tab.press_in("Hide them", "space")
  wait(800ms)
  tab.press("space")
  expect tab.is_visible("Motifs 0/7")
  expect_paused_at_start(tab)
  tab.press("tab")
  expect tab.is_focused("Hear motif 1")
}

test "Space plays again once she has moved the focus, by a key or by the pointer" {
  set_time_limit(2m)
  tab = open_page()
  tab.focus("Zoom out")
  press_space(tab, 2)
  match each("shift+tab", "picture", "panel") {
    "shift+tab" => tab.press("shift+tab")
    "picture" => {
      Hand.mouse.press(tab, 0.0, -150.0)
      Hand.mouse.move(tab, 0.0, -100.0)
      Hand.mouse.lift(tab)
    }
    else => {
      tab.focus("Motifs 0/7")
      tab.press("tab")
    }
  }

  press_space(tab, 1)
  expect tab.is_visible("Pause")
}

// `tab.type` would give the field the focus itself, whereas these keys go wherever it is.
fn type_keys(tab: BrowserTab, text: Str) {
  for letter in text.chars {
    tab.press(if letter == ' ' { "space" } else { "{letter}" })
  }
}

// Leaves the cursor after "Rain" in the name for depth 8.0, with a notice that 3.0 was removed.
fn start_naming(hand: Hand) -> BrowserTab {
  tab = if hand == :finger { open_on_touch_screen(820, 1180) } else { open_page() }
  type_keys(tab, "b8b")
  for name in ["Bookmarks 2", "Remove depth 3.0", "Name for depth 8.0"] { hand.click(tab, name) }

  type_keys(tab, "Rain")
  tab
}

fn bookmarks_of(tab: BrowserTab) -> Text {
  tab.texts(css(".go")).map(depth => "{depth} “{tab.value("Name for depth {depth}")}”").join(" | ")
}

test "a name keeps its spaces after a notice's Undo, by mouse, finger or keyboard" {
  set_time_limit(2m)
  (hand, is_by_keys) = each((Hand.mouse, false), (Hand.finger, false), (Hand.mouse, true))
  tab = start_naming(hand)
  if is_by_keys {
    for key in ["f8", "enter"] { tab.press(key) }
  } else {
    hand.click(tab, "Undo")
  }

  type_keys(tab, " on the roof")
  expect bookmarks_of(tab) == "3.0 “” | 8.0 “Rain on the roof”"
  expect_paused_at_start(tab)
  tab.reload()
  tab.click("Bookmarks 2")
  expect bookmarks_of(tab) == "3.0 “” | 8.0 “Rain on the roof”"
}

test "a name keeps its spaces after a notice is dismissed" {
  set_time_limit(2m)
  tab = start_naming(:mouse)
  tab.click("Dismiss")
  type_keys(tab, " on the roof")
  expect bookmarks_of(tab) == "8.0 “Rain on the roof”"
  expect_paused_at_start(tab)
}

test "a second Space on a notice's Undo is typed in the name that gets the cursor back" {
  set_time_limit(2m)
  tab = start_naming(:mouse)
  for key in ["f8", "space", "space"] { tab.press(key) }
  expect bookmarks_of(tab) == "3.0 “” | 8.0 “Rain ”"
  expect_paused_at_start(tab)
}

test "a second Space on a notice's Undo does nothing if a button or a slider gets the focus back" {
  set_time_limit(2m)
  name = each("Play", "Depth", "Volume")
  tab = open_page()
  type_keys(tab, "bb")
  tab.focus(name)
  for key in ["f8", "space", "space"] { tab.press(key) }
  expect tab.is_visible("Bookmarks 1") and tab.attribute("Bookmark", "aria-pressed") == "true"
  expect tab.is_focused(name)
  expect_paused_until_p(tab)
}
