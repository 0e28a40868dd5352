import test_tabs { BrowserTab, TestColor, css, wait }
import ../helpers {
  Ear, go_to, open_compose, open_page, open_page_having_caught, open_page_with_piece, pause,
  press_note,
}
import ../sound/speaker { Speaker }

with test_tabs, Speaker = Ear {}

// At the opening depth, the track's radius is 0.32 of the picture's height. This reads the picture
// at an angle clockwise from the needle, and some pixels outside the track.
fn color_at(tab: BrowserTab, degrees: F64, outside: F64, to_the_right: F64 = 0.0) -> TestColor {
  box = tab.bounding_box(css("canvas"))
  (angle, radius) = (degrees.to_radians(), 0.32 * box.height + outside)
  (x, y) = (box.width / 2.0 + radius * angle.sin(), box.height / 2.0 - radius * angle.cos())
  tab.color_at(css("canvas"), x + to_the_right, y)
}

// The beads of the three outer rings are gold, orange and red. This looks beside the number.
fn bead_at(tab: BrowserTab, degrees: F64) -> Str {
  color = color_at(tab, degrees, 0.0, to_the_right: 8.0)
  if color.a < 255 { return "-" }
  warmth = 100 * (color.g - color.b) / (color.r - color.b)
  if warmth > 55 { "gong" } else if warmth > 25 { "kempul" } else { "slenthem" }
}

test "each ring's beads lie halfway between its parent's, and there are none for a silent ring" {
  tab = open_page()
  wait(1s)
  expect [180.0, 191.25, 202.5, 225.0, 247.5, 270.0].map(degrees => bead_at(tab, degrees))
    == ["gong", "-", "slenthem", "kempul", "slenthem", "gong"]
}

test "the great gong's 6 has a dot under it, and the 6 an octave up has none" {
  tab = open_page()
  wait(1s)

  // The dot is about two thirds of the way to the bead's edge, and the great gong's is larger.
  expect color_at(tab, 0.0, -16.0).r < 60 and color_at(tab, 180.0, 12.4).r > 200
}

test "the ring turns toward the needle as it plays" {
  tab = open_page()
  tab.click("Play")
  wait(730ms)  // So it runs on to the second beat, at 875 ms, and no further.
  pause(tab)
  wait(1s)
  expect [180.0, 202.5, 247.5].map(degrees => bead_at(tab, degrees))
    == ["slenthem", "kempul", "gong"]
}

test "an ornament's arc goes outside the track if it falls to its note, and inside if it rises" {
  tab = open_page()
  wait(1s)

  // The kempul's gaps are 45 degrees wide, and reach 0.497 of the radius out and 0.332 of it in.
  radius = 0.32 * tab.bounding_box(css("canvas")).height
  (degrees, does_fall) = each((67.5, false), (247.5, true), (337.5, true))
  outer = color_at(tab, degrees, 0.4966 * radius).a
  inner = color_at(tab, degrees, -0.3318 * radius).a
  expect if does_fall { outer > inner + 30 } else { inner > outer + 30 }
}

test "a flip redraws the bead and its arc at once, while the picture stands still" {
  tab = open_compose()
  wait(1s)
  radius = 0.32 * tab.bounding_box(css("canvas")).height

  // The kempul's last note goes from 1 to the low 5, which has a dot 8.5 pixels under its middle.
  expect color_at(tab, 315.0, -12.0, to_the_right: -8.5).r > 200
  press_note(tab, 15)
  wait(500ms)
  expect color_at(tab, 315.0, -12.0, to_the_right: -8.5).r < 100
  expect color_at(tab, 337.5, -0.3318 * radius).a > color_at(tab, 337.5, 0.4966 * radius).a + 30
}

// The great gong's neighbor is as high or as low as a note can be, and is turned to the needle.
test "a note two octaves from the middle has two dots" {
  set_time_limit(2m)
  (record, up) = each(
    (`{"gongs": [0, 5, 5, 2], "flipped": [64, 32, 8, 2]}`, 1.0),
    (`{"gongs": [0, 0, 5, 2], "flipped": [16, 4, 1]}`, -1.0),
  )

  tab = open_page_with_piece(record)
  tab.resize(1280, 1000, pixel_ratio: 2.0)
  go_to(tab, :gambang)
  tab.click("Play")
  wait(50ms)
  pause(tab)
  wait(1s)

  // The bead's radius is 13.2 pixels, and the needle is a twentieth of the way up from the middle.
  box = tab.bounding_box(css("canvas"))
  (x, y) = (box.width / 2.0, 0.45 * box.height - 8.7 * up)
  expect [-2.3, 0.0, 2.3].map(across => tab.color_at(css("canvas"), x + across, y).g < 60)
    == [true, false, true]
}

fn is_firefly_colored(color: TestColor) -> Bool { color.g > 150 and color.g > color.r - 30 }

// A firefly sways by up to 14 pixels along the track, which is nearly 4 degrees here.
fn has_fireflies(tab: BrowserTab, degrees: Int) -> Bool {
  for across in -4..=4 {
    for outside in 26..58 by 3 {
      if is_firefly_colored(color_at(tab, F64(degrees + across), F64(outside))) { return true }
    }
  }

  false
}

// The stairs run from 101 to 180 degrees.
test "fireflies hover over a hidden motif, and a thread takes their place once it's caught" {
  set_time_limit(2m)
  is_caught = each(false, true)
  tab = open_page_having_caught(if is_caught { `"stairs"` } else { "" })
  wait(1s)
  expect has_fireflies(tab, 146) == not is_caught
  expect is_firefly_colored(color_at(tab, 146.0, 0.0)) == is_caught
}
