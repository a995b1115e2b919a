import test_tabs { BrowserTab, css, open_tab }
import ../racing/helpers { text_of }

with test_tabs

fn hang_glazier(tab: BrowserTab) {
  tab.press_in("The glazier’s sign", "enter")
  tab.press_in(css("#hook-top_left"), "enter")
}

test "once you've changed a copied rig, there's no Undo to erase your work" {
  tab = open_tab("/")
  tab.click("Copy their rig")
  expect tab.is_visible("Undo")
  hang_glazier(tab)
  expect not tab.is_visible("Undo")
}

test "after trying on two rivals' rigs, Undo brings back your own" {
  tab = open_tab("/")
  own = text_of(tab, "#trial-name")
  tab.click("Copy their rig")
  tab.click("Bunting Alley")
  tab.click("Copy their rig")
  expect tab.is_visible("You’ve hung the same signs as Gilt Parade.")
  tab.click("Undo")
  expect text_of(tab, "#trial-name") == own
}

test "there's no Undo on the start line, where it couldn't change the ship" {
  tab = open_tab("/")
  tab.click("Copy their rig")
  tab.click("To the start line")
  expect not tab.is_visible("Undo")
}
