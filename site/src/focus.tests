import test_tabs { BrowserTab, css, wait }
import ./helpers { Ear, Hand, degrees, open_on_touch_screen, open_page }
import ./sound/speaker { Speaker }

with test_tabs, Speaker = Ear {}

// `tab.type` would give the field the focus itself, whereas these keys go wherever it is.
fn type_keys(tab: BrowserTab, text: Str) {
  for letter in text.chars {
    tab.press(if letter == ' ' { "space" } else { "{letter}" })
  }
}

// Leaves the cursor after "Rain" in the name for depth 8.0, with a notice that 3.0 was removed.
fn start_naming(hand: Hand) -> BrowserTab {
  tab = if hand == :finger { open_on_touch_screen(820, 1180) } else { open_page() }
  type_keys(tab, "b8b")
  for name in ["Bookmarks 2", "Remove depth 3.0", "Name for depth 8.0"] { hand.click(tab, name) }

  type_keys(tab, "Rain")
  tab
}

fn bookmarks_of(tab: BrowserTab) -> Text {
  tab.texts(css(".go")).map(depth => "{depth} “{tab.value("Name for depth {depth}")}”").join(" | ")
}

fn expect_paused_at_start(tab: BrowserTab) {
  wait(500ms)
  expect tab.is_visible("Play") and degrees(tab) == 0.0
}

test "a name keeps its spaces after a notice's Undo, by mouse, finger or keyboard" {
  set_time_limit(2m)
  (hand, is_by_keys) = each((Hand.mouse, false), (Hand.finger, false), (Hand.mouse, true))
  tab = start_naming(hand)
  if is_by_keys {
    for key in ["f8", "enter"] { tab.press(key) }
  } else {
    hand.click(tab, "Undo")
  }

  type_keys(tab, " on the roof")
  expect bookmarks_of(tab) == "3.0 “” | 8.0 “Rain on the roof”"
  expect_paused_at_start(tab)
  tab.reload()
  tab.click("Bookmarks 2")
  expect bookmarks_of(tab) == "3.0 “” | 8.0 “Rain on the roof”"
}

test "a name keeps its spaces after a notice is dismissed" {
  set_time_limit(2m)
  tab = start_naming(:mouse)
  tab.click("Dismiss")
  type_keys(tab, " on the roof")
  expect bookmarks_of(tab) == "8.0 “Rain on the roof”"
  expect_paused_at_start(tab)
}

test "a second Space on a notice's Undo is typed in the name that gets the cursor back" {
  set_time_limit(2m)
  tab = start_naming(:mouse)
  for key in ["f8", "space", "space"] { tab.press(key) }
  expect bookmarks_of(tab) == "3.0 “” | 8.0 “Rain ”"
  expect_paused_at_start(tab)
}

test "a second Space on a notice's Undo does nothing if a button or a slider gets the focus back" {
  set_time_limit(2m)
  name = each("Play", "Depth", "Volume")
  tab = open_page()
  type_keys(tab, "bb")
  tab.focus(name)
  for key in ["f8", "space", "space"] { tab.press(key) }
  expect tab.is_visible("Bookmarks 1") and tab.attribute("Bookmark", "aria-pressed") == "true"
  expect tab.is_focused(name)
  expect_paused_at_start(tab)
  tab.press("p")
  expect tab.is_visible("Pause")
}
