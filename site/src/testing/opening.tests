// Opening the page in a test, and what the browser has saved for it.
import json
import test_tabs { BrowserTab, open_blank_tab }
import ../rules/outfit { Outfit }
import ../rules/rig { Rig }

// Every frame has to be run, so fewer make a test quicker. This is the lowest rate at which the
// page keeps time, since frames.stet counts no gap as more than a quarter of a second.
const frames_a_second = 4

// Without a save, it's a first visit. A test that needs the full frame rate calls `open_tab`.
pub fn open_yard(save: Str? = none, has_touch_screen: Bool = false) -> BrowserTab {
  tab = open_blank_tab()
  if has_touch_screen { tab.add_touch_screen() }
  if save is some(text) { tab.store(:local, "regatta", text) }
  tab.set_frame_rate(frames_a_second)
  tab.visit("/")
  tab
}

// A save that has this rig and nothing else. For one with a pile too, encode an Outfit.
pub fn save_of(rig: Rig) -> Text { json.fill(`{"rig":?}`, rig) }

pub fn saved_text(tab: BrowserTab) -> Text {
  tab.stored(:local, "regatta") else panic("nothing is saved")
}

pub fn saved_outfit(tab: BrowserTab) -> Outfit { json.decode<Outfit>(saved_text(tab)) }
