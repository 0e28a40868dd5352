// What the page's tests have in common.
import test_tabs { BrowserTab, css, open_tab, wait }

// Few frames make a long wait quick, and the music mustn't depend on them.
pub fn open_page() -> BrowserTab {
  tab = open_tab("/")
  tab.set_frame_rate(2)
  tab
}

// A zoom has always settled after this.
pub fn settle() { wait(3s) }

pub fn text_of(tab: BrowserTab, selector: Str) -> Text { tab.texts(css(selector)).join(" | ") }

// Which way the dial's hand points, in degrees clockwise from the great gong.
pub fn degrees(tab: BrowserTab) -> F64 {
  transform = tab.attribute(css(".hand"), "transform") else panic("the hand has no transform")
  transform.replace("rotate(", "").replace(")", "").to_float() else panic("the hand has no angle")
}
