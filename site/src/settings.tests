import test_tabs { wait }
import ./helpers { Ear, open_page, open_page_having_caught, text_of, tune_of }

with test_tabs, Speaker = Ear {}

test "a new tuning starts with the next note, and the tune carries on" {
  tab = open_page()
  tab.click("Play")
  wait(1s)
  tab.click("Pélog")
  wait(2s)
  tab.click("Hear motif 2")
  wait(100ms)
  expect tune_of(Speaker.heard, :struck(:slenthem)) == "6L 1 (1.36) (1.88)"
  expect tune_of(Speaker.heard, :flute) == "6"
  wait(300ms)
  expect tune_of(Speaker.heard, :flute) == "6 (1.88)"
}

test "the volume reaches the speaker, and both choices outlast a reload" {
  tab = open_page()
  tab.type("Volume", "25")
  tab.click("Pélog")
  expect Speaker.volume == 0.25
  Speaker.volume = 1.0
  tab.reload()
  expect Speaker.volume == 0.25 and tab.attribute("Pélog", "aria-pressed") == "true"
}

test "a damaged record of the bookmarks or the settings starts afresh, and the others are kept" {
  (key, damaged, bookmarks, tuning_name, percent) = each(
    ("bookmarks", `{"all": [{"depth": 4000}, {"depth": 1000}]}`, 0, "Pélog", "25"),
    ("bookmarks", `{"all": [{"depth": 1000}, {"depth": 1000}]}`, 0, "Pélog", "25"),
    ("bookmarks", `{"all": [{"depth": 1000}, {"dep`, 0, "Pélog", "25"),
    ("settings", `{"tuning": "pelog", "volume": 101}`, 2, "Sléndro", "90"),
  )

  tab = open_page_having_caught(`"frog"`)
  tab.store(:local, "bookmarks", `{"all": [{"depth": 1000}, {"depth": 4000}]}`)
  tab.store(:local, "settings", `{"tuning": "pelog", "volume": 25}`)
  tab.store(:local, key, damaged, is_heard: false)
  tab.reload()
  expect text_of(tab, ".caught strong") == "The frog" and tab.is_visible("Bookmarks {bookmarks}")
  expect tab.attribute(tuning_name, "aria-pressed") == "true" and tab.value("Volume") == percent
}
