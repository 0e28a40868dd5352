import test_tabs { wait }
import ./helpers { Ear, open_page_with_piece, tune_of }
import ./sound/speaker { Speaker }

with test_tabs, Speaker = Ear {}

test "a saved piece is the one that's played and previewed" {
  tab = open_page_with_piece(`{"gongs": [1, 3, 5, 2], "flipped": [32]}`)
  tab.click("Hear motif 7")
  wait(3s)
  expect tune_of(Speaker.heard, :flute) == "1 2 6L 1 3L 5L 1 6L"
  tab.click("Play")
  wait(3s)
  expect tune_of(Speaker.heard, :struck(:slenthem)) == "1 3 2 5"
}
