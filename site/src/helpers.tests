// What the page's tests have in common.
import test_tabs { BrowserTab, css, open_blank_tab, open_tab, wait }
import ./rules/ring { Ring }
import ./sound/mix { Part, Tone }
import ./sound/speaker { Speaker }

pub data Heard { ms: F64, tone: Tone }

// A speaker that writes down what it's given.
pub data Ear { heard: List<Heard> = [], volume: F64 = 1.0, can_wake: Bool = true }

pub Ear is Speaker {
  fn wake(self) -> Bool { @can_wake }

  fn play(edit self, tones: [Tone], _now_us: Int, due_us: Int, _gap_us: Int) {
    for tone in tones { @heard.push(Heard { ms: F64(due_us) / 1000.0, tone }) }
  }

  fn set_volume(edit self, volume: F64) { @volume = volume }
}

pub fn heard_from(heard: [Heard], ring: Ring) -> List<Heard> {
  heard.filter(it => it.tone.part == :struck(ring))
}

// These are written out by hand, and not taken from the program.
const slendro_cents = [0.0, 245.0, 476.0, 717.0, 960.0]

// How many steps of sléndro a tone is above the great gong. It's none unless it's exactly on one.
pub fn Heard.note(self) -> Int? {
  cents = 1200.0 * @tone.ratio.log2()
  nearest = (cents / 240.0).round().to_int_clamped()
  exact = 1200.0 * F64(nearest.floor_div(5)) + slendro_cents[nearest.floor_mod(5)]
  if cents.is_near(exact, 1e-6) { nearest } else { none }
}

// A note as in "6L" or "2HH", where L is a dot below and H is one above.
fn written(note: Int) -> Text {
  octave = (note - 1).floor_div(5)
  dots = "L".repeat(max(-octave, 0)) + "H".repeat(max(octave, 0))
  "{[1, 2, 3, 5, 6][(note - 1).floor_mod(5)]}{dots}"
}

// What an instrument played, in the order that it sounds, as in "6L 3 2HH". A pitch that isn't in
// sléndro is given as a multiple of the great gong's, as in "(1.36)".
pub fn tune_of(heard: [Heard], part: Part) -> Text {
  heard
    .filter(it => it.tone.part == part)
    .sorted_by(it => it.ms)
    .map(it => it.note().map(written) else "({it.tone.ratio.to_fixed(2)})")
    .join(" ")
}

// Few frames make a long wait quick, and the music mustn't depend on them.
pub fn open_page() -> BrowserTab {
  tab = open_tab("/")
  tab.set_frame_rate(2)
  tab
}

pub fn open_on_touch_screen(width: Int, height: Int) -> BrowserTab {
  tab = open_blank_tab()
  tab.add_touch_screen()
  tab.resize(width, height)
  load_page(tab)
}

// A blank tab can be set up first, as the page has to find it.
fn load_page(tab: BrowserTab) -> BrowserTab {
  tab.visit("/")
  tab.set_frame_rate(2)
  tab
}

pub fn open_compose() -> BrowserTab {
  tab = open_page()
  tab.click("Compose")
  tab
}

// The row's numbers and dots as they're drawn, written as in `tune_of`.
pub fn row_of(tab: BrowserTab) -> Text {
  numbers = tab.texts(css(".notes .bead"))
  List
    .filled_by(numbers.size, i => {
      dots = ".notes li:nth-child({i + 1}) .dots"
      (below, above) = (tab.count(css("{dots}.low i")), tab.count(css("{dots}:not(.low) i")))
      numbers[i] + "L".repeat(below) + "H".repeat(above)
    })
    .join(" ")
}

pub fn row_title(tab: BrowserTab) -> Text { text_of(tab, "#row-title") }

// The beats that the row marks as changed.
pub fn marked(tab: BrowserTab) -> Text { text_of(tab, ".changed small") }

// Presses the row's first, second or later note.
pub fn press_note(tab: BrowserTab, place: Int) {
  tab.click(css(".notes li:nth-child({place}) .note"))
}

pub fn enabled(tab: BrowserTab) -> Text {
  ["Undo", "Redo", "Restore the original"].filter(name => tab.is_enabled(name)).join(", ")
}

pub fn reopen(tab: BrowserTab) {
  tab.reload()
  tab.click("Compose")
}

// Waits out a zoom. The longest, from the first ring to the last, takes under 1.9 seconds.
pub fn settle() { wait(2s) }

// Use this to get to a ring, unless the test is about some other way of zooming.
pub fn go_to(tab: BrowserTab, ring: Ring) {
  tab.press("{Int(ring) + 1}")
  settle()
}

// Opens the page for someone who has already caught these motifs, such as `"frog", "moth"`.
pub fn open_page_having_caught(motifs: Str) -> BrowserTab {
  open_page_with("hunt", "\{\"found\": [{motifs}]}")
}

pub fn open_page_with_piece(record: Str) -> BrowserTab { open_page_with("piece", record) }

fn open_page_with(key: Str, record: Str) -> BrowserTab {
  tab = open_blank_tab()
  tab.store(:local, key, record)
  load_page(tab)
}

// The music and the ring run on for 150 ms after Pause.
pub fn pause(tab: BrowserTab) {
  tab.click("Pause")
  wait(200ms)
}

pub fn text_of(tab: BrowserTab, selector: Str) -> Text { tab.texts(css(selector)).join(" | ") }

// A point of the picture, as an offset from its middle. At the opening depth, that's the gong's
// boss.
pub fn from_middle(tab: BrowserTab, across: F64, down: F64) -> (F64, F64) {
  box = tab.bounding_box(css("canvas"))
  (box.width / 2.0 + across, box.height / 2.0 + down)
}

// Which way the dial's hand points, in degrees clockwise from the great gong.
pub fn degrees(tab: BrowserTab) -> F64 {
  transform = tab.attribute(css(".hand"), "transform") else panic("the hand has no transform")
  transform.replace("rotate(", "").replace(")", "").to_float() else panic("the hand has no angle")
}

// Every press in these tests is by one of these, so a test can do the same with any of them.
pub type Hand = finger | mouse | second_finger

fn Hand.finger_number(self) -> Int {
  if self == :second_finger { 2 } else { 1 }
}

// This and `move` take an offset from the middle of the picture.
pub fn Hand.press(self, tab: BrowserTab, across: F64, down: F64) {
  (x, y) = from_middle(tab, across, down)
  @press_on(tab, "canvas", x, y)
}

// This takes an offset from the top left corner of any element.
pub fn Hand.press_on(self, tab: BrowserTab, selector: Str, x: F64, y: F64) {
  if self != :mouse {
    return tab.finger_down(css(selector), x, y, finger: @finger_number())
  }

  tab.point_at(css(selector), x, y)
  tab.pointer_down()
}

pub fn Hand.move(self, tab: BrowserTab, across: F64, down: F64) {
  (x, y) = from_middle(tab, across, down)
  if self == :mouse { return tab.point_at(css("canvas"), x, y) }
  tab.finger_move(css("canvas"), x, y, finger: @finger_number())
}

pub fn Hand.lift(self, tab: BrowserTab) {
  if self == :mouse { tab.pointer_up() } else { tab.finger_up(finger: @finger_number()) }
}

pub fn Hand.click(self, tab: BrowserTab, name: Str) {
  if self == :mouse { tab.click(name) } else { tab.tap(name) }
}
