// This follows "A first visit" in README.md, so change the two together.
import test_tabs { becomes_true, wait }
import ./helpers {
  Ear, go_to, marked, open_page, pause, press_note, row_of, row_title, text_of, tune_of,
}
import ./sound/speaker { Speaker }

with test_tabs, Speaker = Ear {}

test "the README's first visit goes as it says, whether she hurries or lingers" {
  set_time_limit(3m)
  tab = open_page()
  tab.click("Play")
  wait(each(3s, 12s))
  expect text_of(tab, ".ring, .depth, .cycle") == "Slenthem | Depth 3.0 | 14 seconds a cycle"
  expect tune_of(Speaker.heard, :struck(:slenthem)).starts_with("6L 1 2 5")

  go_to(tab, :saron)
  expect text_of(tab, ".ring, .depth, .cycle") == "Saron | Depth 4.0 | 19 seconds a cycle"

  expect becomes_true(19s, () => text_of(tab, ".advice") == "A flute is singing. Catch it!")
  tab.click("Catch")
  expect text_of(tab, ".advice") == "Caught! The temple stairs. 6 to go."
  expect tab.is_visible("Motifs 1/7") and tune_of(Speaker.heard, :flute) != ""

  tab.click("Bookmark")
  tab.click("Bookmarks 1")
  expect text_of(tab, ".go") == "4.0"

  pause(tab)
  go_to(tab, :slenthem)
  tab.click("Compose")
  expect row_title(tab) == "Slenthem, beats 1 to 16" and row_of(tab).starts_with("6L 1 2 5 ")
  Speaker.heard = []
  press_note(tab, 2)
  expect marked(tab) == "2" and tune_of(Speaker.heard, :struck(:slenthem)) == "3"

  Speaker.heard = []
  tab.click("Play from here")
  wait(3s)
  expect tune_of(Speaker.heard, :struck(:slenthem)) == "6L 3 2 5"

  tab.reload()
  tab.click("Compose")
  expect tab.is_visible("Motifs 1/7") and tab.is_visible("Bookmarks 1") and marked(tab) == "2"
}
