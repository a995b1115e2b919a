import test_tabs { BrowserTab, css, open_tab, wait }
import ../speaker { Speaker }

// The real speaker needs Chromium, so a test that has this in its place is much quicker.
pub data Listener {}

pub Listener is Speaker {
  fn say(self, _words: Str) {}
  fn hush(self) {}
  fn chime(self, _hertz: F64, _seconds: F64) {}
}

pub fn open_start_line() -> BrowserTab {
  tab = open_tab("/")
  tab.set_frame_rate(4)
  tab.click("To the start line")
  tab
}

pub fn text_of(tab: BrowserTab, selector: Str) -> Text { tab.texts(css(selector)).join(" | ") }

// The numbers in an element's first transform, such as the 3 and 4 of "translate(3 4)".
pub fn transform_of(tab: BrowserTab, selector: Str) -> List<F64> {
  transform = tab.attribute(css(selector), "transform") else panic("there's no transform")
  inside = (transform.cut('(').1 else "").cut(')').0
  inside.split(' ').list().map(it => it.to_float() else panic("that's not a number"))
}

// Puts the tiller where the gold mark is drawn, and sails for half a second.
pub fn follow_the_mark(tab: BrowserTab) {
  tab.type("Tiller", transform_of(tab, ".diamond")[0].to_fixed(0))
  wait(500ms)
}
