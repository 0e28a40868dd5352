import test_tabs { wait }
import ./helpers {
  Ear, enabled, go_to, heard_from, open_compose, open_page_having_caught, open_page_with_piece,
  press_note, reopen, row_of, tune_of,
}
import ./sound/speaker { Speaker }

with test_tabs, Speaker = Ear {}

const original = "6L 1 2 5 3 3 5 5 6 5 3 3 2 6L 1 5L"

test "a saved piece is the one that's played and previewed" {
  tab = open_page_with_piece(`{"gongs": [1, 3, 5, 2], "flipped": [32]}`)
  tab.click("Hear motif 7")
  wait(3s)
  expect tune_of(Speaker.heard, :flute) == "1 2 6L 1 3L 5L 1 6L"
  tab.click("Play")
  wait(3s)
  expect tune_of(Speaker.heard, :struck(:slenthem)) == "1 3 2 5"
}

test "Undo and Redo step silently through her changes, and a reload keeps only the piece" {
  set_time_limit(2m)
  tab = open_compose()
  expect enabled(tab) == ""
  press_note(tab, 2)
  tab.click("Raise the gong on beat 1")
  hers = "1 3 2 5 3 3 5 5 6 5 3 3 2 1 2 6L"
  expect row_of(tab) == hers
  tab.click("Restore the original")
  expect row_of(tab) == original and enabled(tab) == "Undo"
  tab.click("Undo")
  expect row_of(tab) == hers and enabled(tab) == "Undo, Redo, Restore the original"
  tab.click("Undo")
  expect row_of(tab) == "6L 3 2 5 3 3 5 5 6 5 3 3 2 6L 1 5L"

  // A locked note is no change, so it doesn't end Redo.
  press_note(tab, 6)
  tab.click("Redo")
  expect row_of(tab) == hers and Speaker.heard.size == 2
  tab.click("Undo")
  press_note(tab, 3)
  expect row_of(tab).starts_with("6L 6 5 5 ") and enabled(tab) == "Undo, Restore the original"
  reopen(tab)
  expect row_of(tab).starts_with("6L 6 5 5 ") and enabled(tab) == "Restore the original"
}

test "the piece and her other records never touch one another, even if it's damaged" {
  set_time_limit(2m)
  damaged = each(`{"gongs": [1, 3`, `{"gongs": [1, 3, 5, 2], "flipped": [160]}`)
  tab = open_page_having_caught(`"frog"`)
  for name in ["Bookmark", "Pélog", "Compose"] { tab.click(name) }
  keys = ["hunt", "bookmarks", "settings"]
  records = keys.map(key => tab.stored(:local, key))
  for name in ["Beat 2, middle 1", "Restore the original", "Undo"] { tab.click(name) }
  tab.store(:local, "piece", damaged, is_heard: false)
  reopen(tab)
  expect row_of(tab) == original and enabled(tab) == ""
  expect tab.is_visible("Motifs 1/7") and tab.is_visible("Bookmarks 1")
  expect keys.map(key => tab.stored(:local, key)) == records

  for name in ["Beat 2, middle 1", "Motifs 1/7", "Hide them all again", "Hide them"] {
    tab.click(name)
  }

  reopen(tab)
  expect row_of(tab).starts_with("6L 3 2 5 ") and tab.is_visible("Motifs 0/7")
}

test "two tabs share the piece, and each can undo the other's change" {
  set_time_limit(2m)
  (here, there) = (open_compose(), open_compose())
  press_note(here, 2)
  press_note(there, 3)
  expect row_of(here).starts_with("6L 6 5 5 ")
  here.click("Undo")
  expect row_of(here).starts_with("6L 3 2 5 ") and row_of(there) == row_of(here)
  here.click("Undo")
  expect row_of(there) == original and enabled(here) == "Redo"
}

test "a change builds on another tab's, even one that it hasn't yet heard of" {
  tab = open_compose()
  tab.store(:local, "piece", `{"gongs": [1, 3, 5, 2], "flipped": []}`, is_heard: false)
  press_note(tab, 2)
  expect row_of(tab).starts_with("1 3 2 5 ")
}

test "she can still compose and undo when the browser has no room to save" {
  tab = open_compose()
  press_note(tab, 2)
  tab.set_storage_full(true)
  press_note(tab, 3)
  tab.click("Raise the gong on beat 1")
  expect row_of(tab).starts_with("1 6 5 5 ")
  for _ in 0..2 { tab.click("Undo") }
  expect row_of(tab).starts_with("6L 3 2 5 ")
}

test "a burst of changes in the deepest ring moves no beat" {
  set_time_limit(2m)
  tab = open_compose()
  go_to(tab, :gambang)
  tab.click("Play")
  for _ in 0..8 {
    press_note(tab, 16)
    for name in ["Raise the gong on beat 1", "Undo", "Redo", "Restore the original"] {
      wait(47ms)
      tab.click(name)
    }
  }

  heard = heard_from(Speaker.heard, :gambang)
  expect heard.size == 12
  for i, it in heard { expect (it.ms - heard[0].ms).is_near(140.625 * F64(i), 1.0) }
}
