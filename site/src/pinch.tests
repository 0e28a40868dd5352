// Two fingers at once: what counts as a pinch, and what becomes of the first finger's slip.
import test_tabs { BrowserTab, wait }
import ./helpers { Ear, Hand, degrees, heard_from, open_page, settle, text_of, tune_of }
import ./sound/speaker { Speaker }

with test_tabs, Speaker = Ear {}

test "a pinch keeps the place, though one finger slips before it and one after" {
  tab = open_page()
  Hand.finger.press(tab, -10.0, -150.0)
  Hand.finger.move(tab, -50.0, -150.0)
  expect degrees(tab) > 10.0
  Hand.second_finger.press(tab, 50.0, -150.0)
  Hand.second_finger.move(tab, 120.0, -150.0)
  Hand.second_finger.lift(tab)
  Hand.finger.move(tab, -150.0, -150.0)
  Hand.finger.lift(tab)
  settle()
  expect text_of(tab, ".depth") == "Depth 4.0" and degrees(tab) == 0.0
  expect tab.is_visible("Play")
}

test "a pinch keeps the place, though one finger lands just off the picture" {
  tab = open_page()
  Hand.finger.press(tab, 100.0, 100.0)
  Hand.second_finger.press_on(tab, ".transport", 300.0, 3.0)
  Hand.finger.move(tab, 200.0, -50.0)
  Hand.second_finger.lift(tab)
  Hand.finger.lift(tab)
  expect degrees(tab) == 0.0 and Speaker.heard.is_empty()
}

// The slenthem's second beat is due at 875 ms. These slips pull it past the needle before it's cued
// and after, or back again once it has sounded. The music waits until the second finger lands,
// unless the slip is short enough to be a tap.
test "a pinch while it plays strikes each beat once, though its first finger slips" {
  set_time_limit(2m)
  (start_ms, slip, late_ms, depth) = each(
    (800, -15.0, 30, "4.0"),
    (800, -9.0, 30, "4.1"),  // This is so short that its pixels count toward the pinch.
    (600, -40.0, 30, "4.0"),
    (950, 40.0, 30, "4.0"),
    (800, -120.0, 200, "4.0"),
    (800, -15.0, 1000, "4.0"),
    (800, -17.0, 1000, "4.0"),
  )

  tab = open_page()
  tab.click("Play")
  wait(Duration.from_ms(start_ms))
  Hand.finger.press(tab, 0.0, -150.0)
  Hand.finger.move(tab, slip, -150.0)
  wait(Duration.from_ms(late_ms))
  Hand.second_finger.press(tab, slip + 100.0, -150.0)
  Hand.second_finger.move(tab, slip + 170.0, -150.0)
  Hand.second_finger.lift(tab)
  Hand.finger.lift(tab)
  played_ms = start_ms + if slip.abs() <= 16.0 { late_ms } else { 0 }
  wait(Duration.from_ms(3500 - played_ms))
  heard = heard_from(Speaker.heard, :slenthem)
  expect tune_of(heard, :struck(:slenthem)) == "6L 1 2 5"
  expect text_of(tab, ".depth") == "Depth {depth}"
  if start_ms >= 800 { expect (heard[1].ms - heard[0].ms).is_near(875.0, 1.0) }
}

test "a finger's drag is heard once it can't be a pinch, and a later pinch keeps the new place" {
  tab = open_page()
  wait(1s)
  Hand.finger.press(tab, 200.0, 20.0)
  Hand.finger.move(tab, 0.0, -200.0)
  wait(200ms)
  expect degrees(tab) == 95.7 and Speaker.heard.is_empty()
  wait(100ms)
  expect tune_of(Speaker.heard, :struck(:gong)) == "3"
  Hand.second_finger.press(tab, 100.0, -200.0)
  Hand.second_finger.move(tab, 170.0, -200.0)
  expect text_of(tab, ".depth") == "Depth 4.0" and degrees(tab) == 95.7
}

test "the wait for a second finger counts from a slip that could still have been a tap" {
  tab = open_page()
  Hand.finger.press(tab, 0.0, -150.0)
  Hand.finger.move(tab, -12.0, -150.0)
  wait(300ms)
  Hand.finger.move(tab, -150.0, -150.0)
  Hand.second_finger.press(tab, 100.0, -150.0)
  expect degrees(tab) == 45.0
}

test "a finger's drag goes on while another finger presses a control" {
  tab = open_page()
  Hand.finger.press(tab, 200.0, 20.0)
  Hand.finger.move(tab, 0.0, -200.0)
  wait(300ms)
  Hand.second_finger.press_on(tab, ".catch", 20.0, 20.0)
  Hand.second_finger.lift(tab)
  Hand.finger.move(tab, -200.0, 0.0)
  Hand.finger.lift(tab)
  expect degrees(tab) == 185.7
}

type Landing = first | second | after_a_slip

fn touch_elsewhere(tab: BrowserTab, selector: Str) {
  Hand.second_finger.press_on(tab, selector, 100.0, 3.0)
}

test "two fingers never turn the ring, wherever the other lands and however they leave" {
  set_time_limit(3m)
  tab = open_page()
  wait(1s)
  for selector in ["canvas", ".transport", "aside"] {
    for landing in Landing.all {
      for is_interrupted in [false, true] {
        if landing == :first { touch_elsewhere(tab, selector) }
        Hand.finger.press(tab, 100.0, 100.0)
        if landing == :after_a_slip { Hand.finger.move(tab, 120.0, 80.0) }
        if landing != :first { touch_elsewhere(tab, selector) }
        Hand.finger.move(tab, 200.0, -50.0)
        wait(300ms)
        if is_interrupted {
          tab.cancel_touch()
        } else {
          Hand.second_finger.lift(tab)
          Hand.finger.lift(tab)
        }

        expect (selector, landing, degrees(tab), Speaker.heard.size) == (selector, landing, 0.0, 0)
      }
    }
  }
}
