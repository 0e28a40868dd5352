import test_tabs { BrowserTab, css, wait }
import ./helpers { Ear, go_to, open_page, open_page_having_caught, settle, text_of, tune_of }
import ./sound/speaker { Speaker }

with test_tabs, Speaker = Ear {}

fn reply_to_catch(tab: BrowserTab) -> Text {
  tab.click("Catch")
  text_of(tab, ".advice")
}

test "the hints lead to the first motif, which the flute sings and she catches once" {
  set_time_limit(2m)
  tab = open_page()
  expect reply_to_catch(tab) == "Nothing here. Something stirs 1 ring deeper."
  tab.click("Zoom in")
  settle()

  // The stairs begin on the saron's tenth beat, which is 9/32 of 19 seconds in.
  expect reply_to_catch(tab) == "Not yet. Something hides in this ring, 6 seconds ahead."
  tab.click("Play")
  wait(5s)
  expect tune_of(Speaker.heard, :flute) == "" and tab.count(css(".calling")) == 0
  wait(5s)
  expect tune_of(Speaker.heard, :flute) == "2 3 3 5 3 5 5 6"
  expect tab.count(css(".calling")) == 1 and tab.is_visible("A flute is singing. Catch it!")
  tab.click("Pause")
  expect text_of(tab, ".advice") == "Something is here. Catch it!"
  expect reply_to_catch(tab) == "Caught! The temple stairs. 6 to go."
  expect reply_to_catch(tab) == "The temple stairs is already yours."
  expect tab.count(css(".calling")) == 0
}

// The stairs' first note is due at 5,344 ms.
test "a motif whose first note is sung just after Pause can be caught" {
  tab = open_page()
  tab.click("Zoom in")
  settle()
  tab.click("Play")
  wait(5250ms)
  tab.click("Pause")
  wait(300ms)
  expect tune_of(Speaker.heard, :flute) == "2"
  expect reply_to_catch(tab) == "Caught! The temple stairs. 6 to go."
}

test "a tap on the picture catches a motif too, and it's still caught after a reload" {
  tab = open_page()
  go_to(tab, :bonang)
  tab.click("Play")
  wait(4s)
  tab.click(css("canvas"))
  tab.reload()
  tab.set_frame_rate(2)
  expect tab.is_visible("Motifs 1/7") and text_of(tab, ".caught strong") == "The frog"
  go_to(tab, :bonang)

  // With the frog caught, the next is the terraces, 41/64 of 26 seconds in.
  expect reply_to_catch(tab) == "Not yet. Something hides in this ring, 17 seconds ahead."
}

test "once the deep motifs are caught, the hints point outward, and then there are none" {
  deep = `"terraces", "frog", "swallow", "heron", "gecko", "moth"`
  (caught, expected) = each(
    (deep, "Nothing here. Something stirs 4 rings further out."),
    (`"stairs", ` + deep, "There's nothing left to catch. Just listen."),
  )

  tab = open_page_having_caught(caught)
  go_to(tab, :gambang)
  for _ in 0..2 { tab.press("right") }
  expect reply_to_catch(tab) == expected
  wait(5s)
  expect text_of(tab, ".advice") == "Press Play, with your sound on."
}
