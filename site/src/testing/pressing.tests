// Pressing a spot in the window, whichever control is there.
import test_tabs { BoundingBox, BrowserTab, css }

pub type Presser = mouse | finger

// This presses whatever is there by now.
pub fn Presser.down(self, tab: BrowserTab, spot: BoundingBox, across: F64 = 0.5) {
  (front, x, y) = aim_at(tab, spot, across)
  if self == :finger { return tab.finger_down(front, x, y) }
  tab.point_at(front, x, y)
  tab.pointer_down()
}

pub fn Presser.up(self, tab: BrowserTab) {
  if self == :finger { tab.finger_up() } else { tab.pointer_up() }
}

pub fn press_spot(tab: BrowserTab, spot: BoundingBox, across: F64 = 0.5, by: Presser = :mouse) {
  by.down(tab, spot, across: across)
  by.up(tab)
}

// The page or its dialog, and the point in it that's this share of the way across a box.
fn aim_at(tab: BrowserTab, spot: BoundingBox, across: F64) -> (Text, F64, F64) {
  front = if tab.count(css("dialog[open]")) == 1 { css("dialog") } else { css("html") }
  whole = tab.bounding_box(front)
  (front, spot.x + spot.width * across - whole.x, spot.y + spot.height / 2.0 - whole.y)
}
