// Opening the page in a test.
import json
import test_tabs { BrowserTab, open_blank_tab }
import ../rules/rig { Rig }

pub fn open_yard_with(rig: Rig) -> BrowserTab {
  tab = open_blank_tab()
  tab.store(:local, "regatta", json.fill(`{"rig":?}`, rig))
  tab.set_frame_rate(4)
  tab.visit("/")
  tab
}
