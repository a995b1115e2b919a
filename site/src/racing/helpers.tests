// Getting to a race, sailing it and leaving it, in a test of the page.
import test_tabs { BrowserTab, css, wait }
import ../testing/opening { open_yard }
import ../testing/reading { transform_of }

pub fn open_start_line() -> BrowserTab {
  tab = open_yard()
  tab.click("To the start line")
  tab
}

// Puts the tiller where the gold mark is drawn, and sails for half a second.
pub fn follow_the_mark(tab: BrowserTab) {
  tab.type("Tiller", transform_of(tab, ".diamond")[0].to_fixed(0))
  wait(500ms)
}

// Follows the mark until the finish is up.
pub fn sail_by_the_mark(tab: BrowserTab) {
  while tab.count(css("#verdict")) == 0 { follow_the_mark(tab) }
}

// The finish takes no press for its first second and a half.
pub fn leave_the_finish(tab: BrowserTab, button: Str) {
  wait(1.5s)
  tab.click(button)
}

// It has a touch screen, on which controls take the most room.
pub fn open_each_start_line() -> BrowserTab {
  tab = open_yard(has_touch_screen: true)
  tab.resize(360, 640)
  tab.click(each("Lamplighter’s Round", "The Sun’s Doorstep", "Bunting Alley"))
  tab.click("To the start line")
  tab
}
