import test_tabs { wait }
import ./helpers { Ear, open_page, tune_of }

with test_tabs, Speaker = Ear {}

test "a new tuning starts with the next note, and the tune carries on" {
  tab = open_page()
  tab.click("Play")
  wait(1s)
  tab.click("Pélog")
  wait(2s)
  tab.click("Hear motif 2")
  wait(100ms)
  expect tune_of(Speaker.heard, :struck(:slenthem)) == "6L 1 (1.36) (1.88)"
  expect tune_of(Speaker.heard, :flute) == "6"
  wait(300ms)
  expect tune_of(Speaker.heard, :flute) == "6 (1.88)"
}

test "the volume reaches the speaker, and both choices outlast a reload" {
  tab = open_page()
  tab.type("Volume", "25")
  tab.click("Pélog")
  expect Speaker.volume == 0.25
  Speaker.volume = 1.0
  tab.reload()
  expect Speaker.volume == 0.25 and tab.attribute("Pélog", "aria-pressed") == "true"
}
