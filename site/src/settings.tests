import test_tabs { wait }
import ./helpers { Ear, flute_pitches, heard_from, open_page }

with test_tabs, Speaker = Ear {}

test "a new tuning starts with the next note, and the tune carries on" {
  tab = open_page()
  tab.click("Play")
  wait(1s)
  tab.click("Pélog")
  wait(2s)
  tab.click("Hear motif 2")
  wait(100ms)
  tune = heard_from(Speaker.heard, :slenthem).map(it => it.tone.ratio.round_to(2))
  expect tune == [1.0, 1.15, 1.36, 1.88] and flute_pitches(Speaker.heard) == [2.0]
  wait(300ms)
  expect flute_pitches(Speaker.heard) == [2.0, 1.88]
}

test "the volume reaches the speaker, and both choices outlast a reload" {
  tab = open_page()
  tab.type("Volume", "25")
  tab.click("Pélog")
  expect Speaker.volume == 0.25
  Speaker.volume = 1.0
  tab.reload()
  expect Speaker.volume == 0.25 and tab.attribute("Pélog", "aria-pressed") == "true"
}
