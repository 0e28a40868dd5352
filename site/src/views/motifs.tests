import test_tabs { css, wait }
import ../helpers { Ear, degrees, go_to, open_page, open_page_having_caught, text_of, tune_of }
import ../sound/speaker { Speaker }

with test_tabs, Speaker = Ear {}

const frog = "5 3 6 5 1 2 5 3"

test "a caught motif shows its name and its ring, and the rest keep their secret" {
  tab = open_page_having_caught(`"moth", "frog"`)
  expect tab.is_visible("Motifs 2/7")
  expect text_of(tab, ".caught strong") == "The frog | The moth"
  expect text_of(tab, ".caught small") == "In the Bonang | In the Gambang"
  expect tab.count(css("li")) == 7 and not tab.screen().contains("The heron")
}

test "a motif's drawing rises and falls with its notes" {
  tab = open_page()
  expect tab.attribute(css("li:first-child polyline"), "points")
    == "5,29 14,23 23,23 32,17 41,23 50,17 59,17 68,11"
}

test "a preview plays the tune alone while the piece waits, and another cuts it short" {
  tab = open_page()
  tab.click("Play")
  wait(1s)
  tab.click("Hear motif 1")
  wait(200ms)
  place = degrees(tab)
  wait(200ms)
  tab.click("Hear motif 3")
  wait(2300ms)
  expect tune_of(Speaker.heard, :flute) == "2 3 {frog}"
  expect degrees(tab) == place
  wait(1500ms)
  expect (degrees(tab) - place).is_near(36.0, 3.0) and tab.is_visible("Motifs 0/7")
}

test "a visit goes to the motif's ring and plays all of it, even from the far end" {
  tab = open_page_having_caught(`"frog"`)
  go_to(tab, :gong)
  tab.click("Visit The frog")
  wait(5s)
  expect text_of(tab, ".ring") == "Bonang" and tune_of(Speaker.heard, :flute) == frog
}

test "she's told when she has them all, and is asked before they're hidden again" {
  tab = open_page_having_caught(`"stairs", "terraces", "frog", "swallow", "heron", "gecko", "moth"`)
  expect tab.has_text(css(".lede"), "You've caught them all.")
  tab.click("Hide them all again")
  tab.click("Cancel")
  expect tab.is_visible("Motifs 7/7")
  tab.click("Hide them all again")
  tab.click("Hide them")
  tab.reload()
  expect tab.is_visible("Motifs 0/7") and not tab.is_visible("Hide them all again")
}

test "a damaged record of the hunt starts it afresh" {
  tab = open_page_having_caught(each(`"frog", "frog"`, `"dragon"`))
  expect tab.is_visible("Motifs 0/7")
}

test "Play cuts a preview short, and the piece starts at once" {
  tab = open_page()
  tab.click("Hear motif 3")
  wait(400ms)
  tab.click("Play")
  wait(1s)
  expect tune_of(Speaker.heard, :flute) == "5 3" and text_of(tab, ".beat") == "Beat 2 of 16"
  expect tab.count(css(`.contour circle[r="4.5"]`)) == 0
}
