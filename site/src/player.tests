import test_tabs { BrowserTab, role, wait }
import ./helpers { Ear, Heard, go_to, heard_from, open_page, text_of, tune_of }
import ./rules/ring { Ring }

with test_tabs, Speaker = Ear {}

test "zoomed out, all that's heard is four gongs, evenly spaced" {
  tab = open_page()
  go_to(tab, :gong)
  expect Speaker.heard.is_empty()
  tab.click("Play")
  wait(8s)
  heard = Speaker.heard
  expect heard.size == 4 and heard_from(heard, :gong) == heard
  expect tune_of(heard, :struck(:gong)) == "6L 3 6 2"
  for i, it in heard { expect (it.ms - heard[0].ms).is_near(2_250.0 * F64(i), 2.0) }
}

// Whenever the child is in, it must strike with the parent, on the same note, and once in between.
fn expect_nested(heard: [Heard], parent: Ring, child: Ring) {
  (above, below) = (heard_from(heard, parent), heard_from(heard, child))
  expect above.size >= 2
  for i in 0..above.size - 1 {
    expect below[2 * i].ms == above[i].ms and below[2 * i].note() == above[i].note()
    expect above[i].ms < below[2 * i + 1].ms < above[i + 1].ms
    landing = above[i + 1].note() else panic("a note is out of tune")
    expect below[2 * i + 1].note() == landing - 1 or below[2 * i + 1].note() == landing + 1
  }
}

test "each ring is heard twice for each stroke of its parent, and steps onto the next" {
  tab = open_page()
  go_to(tab, :gambang)
  tab.click("Play")
  wait(4600ms)
  for level in 3..8 {
    expect_nested(Speaker.heard, Ring.all[level - 1], Ring.all[level])
  }

  expect Speaker.heard.count(it => it.ms == Speaker.heard[0].ms) == 8
}

test "through zooms and a pause, the slenthem's tune goes on with no note lost or repeated" {
  tab = open_page()
  tab.click("Play")
  for control in ["Gendèr, 128 beats", "Pause", "Saron, 32 beats", "Play", "Slenthem, 16 beats"] {
    wait(1300ms)
    tab.click(control)
  }

  wait(3s)
  expect tune_of(Speaker.heard, :struck(:slenthem)) == "6L 1 2 5 3 3 5"
}

test "after Pause and a zoom right in, Play doesn't begin with a rest" {
  tab = open_page()
  go_to(tab, :gong)
  tab.click("Play")
  wait(1s)
  tab.click("Pause")
  go_to(tab, :gambang)
  tab.click("Play")
  wait(2s)

  // Play was pressed three seconds after the great gong, and the gambang's beat is 141 ms.
  expect 3_000.0 <= heard_from(Speaker.heard, :gambang)[0].ms - Speaker.heard[0].ms < 3_141.0
}

// The dial says, for example, "Beat 5 of 16".
fn beat_shown(tab: BrowserTab) -> Int {
  text_of(tab, ".beat").words().list()[1].to_int() else panic("the dial has no beat")
}

test "however it's stopped, the beats that were heard are the ones that passed the needle" {
  set_time_limit(3m)
  stop = each("Pause", "Hear motif 1")
  tab = open_page()
  tab.click("Play")
  tab.click("Pause")
  for i, level in [0, 7, 1, 6, 7, 3, 5, 2, 4, 7] {
    ring = Ring.all[level]
    go_to(tab, ring)
    before = beat_shown(tab)
    Speaker.heard = []
    tab.click("Play")
    wait(Duration.from_ms(700 + 37 * i))
    tab.click(stop)
    wait(600ms)
    passed = (beat_shown(tab) - before).floor_mod(ring.beats)
    expect (i, heard_from(Speaker.heard, ring).size) == (i, passed)
    if tab.is_visible("Pause") { tab.click("Pause") }
  }
}

test "a browser with no sound says so, and the picture still plays" {
  Speaker.can_wake = false
  tab = open_page()
  expect not tab.is_visible(role(:alert))
  tab.click("Play")
  wait(1s)
  expect tab.texts(role(:alert)) == ["This browser can't make sound, but you can still watch."]
  expect text_of(tab, ".beat") == "Beat 2 of 16"
}
