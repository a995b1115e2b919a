import json
import test_tabs { BoundingBox, BrowserTab, css, open_blank_tab, open_tab, wait }
import ../rules/alphabet
import ../rules/rig { Rig }
import ../speaker { Speaker }

// The real speaker needs Chromium, so a test that has this in its place is much quicker.
pub data Listener {}

pub Listener is Speaker {
  fn say(self, _words: Str) {}
  fn hush(self) {}
  fn chime(self, _hertz: F64, _seconds: F64) {}
}

pub fn open_start_line() -> BrowserTab {
  tab = open_tab("/")
  tab.set_frame_rate(4)
  tab.click("To the start line")
  tab
}

pub fn open_yard_with(rig: Rig) -> BrowserTab {
  tab = open_blank_tab()
  tab.store(:local, "regatta", json.fill(`{"rig":?}`, rig))
  tab.set_frame_rate(4)
  tab.visit("/")
  tab
}

pub fn text_of(tab: BrowserTab, selector: Str) -> Text { tab.texts(css(selector)).join(" | ") }

pub fn attribute_of(tab: BrowserTab, selector: Str, name: Str) -> Text {
  tab.attribute(css(selector), name) else panic("there's no such attribute")
}

pub fn number_of(tab: BrowserTab, selector: Str, name: Str) -> F64 {
  attribute_of(tab, selector, name).to_float() else panic("that's not a number")
}

// The mark that's drawn in each `child` of `parent`, going by its brush strokes.
pub fn read_marks(tab: BrowserTab, parent: Str, child: Str) -> Text {
  var marks = ""
  for place in 1..=tab.count(css("{parent} {child}")) {
    marks.add(mark_drawn_in(tab, "{parent} :nth-child({place} of {child})"))
  }

  marks
}

pub fn mark_drawn_in(tab: BrowserTab, selector: Str) -> Text {
  path = attribute_of(tab, "{selector} .strokes", "d")
  for mark in "ABCDEFGHIJKLMNOPQRSTUVWXYZ&~*>+#@^".chars {
    if alphabet.glyph(mark).path == path { return "{mark}" }
  }

  ""
}

// The dabbed letters that are drawn on the one sign inside `parent`. Varnished ones are in
// capitals, and thinned ones in lower case.
pub fn read_dabs(tab: BrowserTab, parent: Str) -> Text {
  var marks = ""
  for place in 1..=tab.count(css("{parent} .painted [data-dab]")) {
    letter = "{parent} :nth-child({place} of .painted:has([data-dab]))"
    mark = mark_drawn_in(tab, letter)
    if tab.count(css("{letter} .glint")) == 1 { marks.add(mark) }
    if tab.count(css("{letter} .streak")) == 1 { marks.add(mark.lower_ascii()) }
  }

  marks
}

// The numbers in an element's first transform, such as the 3 and 4 of "translate(3 4)".
pub fn transform_of(tab: BrowserTab, selector: Str) -> List<F64> {
  transform = attribute_of(tab, selector, "transform")
  inside = (transform.cut('(').1 else "").cut(')').0
  inside.split(' ').list().map(it => it.to_float() else panic("that's not a number"))
}

// Puts the tiller where the gold mark is drawn, and sails for half a second.
pub fn follow_the_mark(tab: BrowserTab) {
  tab.type("Tiller", transform_of(tab, ".diamond")[0].to_fixed(0))
  wait(500ms)
}

// The finish takes no press for its first second and a half.
pub fn leave_the_finish(tab: BrowserTab, button: Str) {
  wait(1.5s)
  tab.click(button)
}

pub fn is_inside(part: BoundingBox, whole: BoundingBox) -> Bool {
  0.0 <= part.x - whole.x <= whole.width - part.width
    and 0.0 <= part.y - whole.y <= whole.height - part.height
}

pub fn shows_whole(tab: BrowserTab, target: Str, width: Int, height: Int) -> Bool {
  window = BoundingBox { x: 0.0, y: 0.0, width: F64(width), height: F64(height) }
  is_inside(tab.bounding_box(target), window)
}

// From the smallest that the start line has to fit, with some on each side of each change of
// layout.
pub const start_line_windows = [
  (360, 640), (390, 844), (480, 640), (600, 640), (601, 640), (768, 1024), (860, 640), (861, 640),
  (1280, 640), (1280, 720), (1920, 1080),
]

// It has a touch screen, on which controls take the most room.
pub fn open_each_start_line() -> BrowserTab {
  tab = open_blank_tab()
  tab.add_touch_screen()
  tab.visit("/")
  tab.set_frame_rate(4)
  tab.resize(360, 640)
  tab.click(each("Lamplighter’s Round", "The Sun’s Doorstep", "Bunting Alley"))
  tab.click("To the start line")
  tab
}

// The page or its dialog, and the point in it that's this share of the way across a box.
fn aim_at(tab: BrowserTab, spot: BoundingBox, across: F64) -> (Text, F64, F64) {
  front = if tab.count(css("dialog[open]")) == 1 { css("dialog") } else { css("html") }
  whole = tab.bounding_box(front)
  (front, spot.x + spot.width * across - whole.x, spot.y + spot.height / 2.0 - whole.y)
}

pub type Presser = mouse | finger

// This presses whatever is there by now.
pub fn Presser.down(self, tab: BrowserTab, spot: BoundingBox, across: F64 = 0.5) {
  (front, x, y) = aim_at(tab, spot, across)
  if self == :finger { return tab.finger_down(front, x, y) }
  tab.point_at(front, x, y)
  tab.pointer_down()
}

pub fn Presser.up(self, tab: BrowserTab) {
  if self == :finger { tab.finger_up() } else { tab.pointer_up() }
}

pub fn press_spot(tab: BrowserTab, spot: BoundingBox, across: F64 = 0.5, by: Presser = :mouse) {
  by.down(tab, spot, across: across)
  by.up(tab)
}
