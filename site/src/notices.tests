import json
import test_tabs { BrowserTab, css }
import ./rules/rig { Rig }
import ./speaker { Listener, Speaker }
import ./testing/layout { shows_whole, start_line_windows }
import ./testing/opening { open_yard }
import ./yard/helpers { dabbed_jeweler, hang, sea_rig_with_spares }

with test_tabs, Speaker = Listener {}

// Scrolls down no further than it takes to show the button whole.
fn expect_way_to_the_start(tab: BrowserTab, height: Int) {
  hidden = tab.bounding_box("To the start line")
  excess = (hidden.y + hidden.height - F64(height)).ceil()
  if excess > 0.0 { tab.scroll_by(css("html"), 0.0, excess) }
  button = tab.bounding_box("To the start line")
  expect button.y.is_near(hidden.y - max(excess, 0.0), 1.0)
  expect not tab.bounding_box(css(".toast")).overlaps(button)
}

test "the notice of a copy doesn't cover To the start line, and its Undo can be reached" {
  set_time_limit(120s)
  (width, height) = each((1400, 900), (1366, 800), (1366, 650), (360, 640))
  tab = open_yard()
  tab.resize(width, height)
  tab.click("Copy their rig")
  expect_way_to_the_start(tab, height)
  tab.click("Undo")
  expect tab.is_visible("The top left hook: undertaker")
}

test "the notice of lost dabs doesn't cover To the start line, or follow you there" {
  set_time_limit(120s)
  (width, height) = each((1400, 900), (1366, 800), (1366, 650), (360, 640))
  tab = open_yard(save: json.encode(sea_rig_with_spares(dabbed_jeweler())))
  tab.resize(width, height)
  hang(tab, :jeweler, :top_left)
  expect_way_to_the_start(tab, height)
  tab.click("To the start line")
  expect tab.count(css(".toast")) == 0 and shows_whole(tab, css(".placard"), width, height)
  tab.click("Back to the yard")
  expect tab.count(css(".toast")) == 0
}

// About the longest that a notice can be.
fn lose_eight_dabs(tab: BrowserTab) {
  undertaker = Rig.of([:undertaker])
    .dabbed(:undertaker, "DECENT", "DE", :thinned)
    .dabbed(:undertaker, "DECENT", "CN", :varnished)
    .dabbed(:undertaker, "FUNERALS", "FU", :thinned)
    .dabbed(:undertaker, "FUNERALS", "ER", :varnished)
  tab.store(:local, "regatta", json.encode(sea_rig_with_spares(undertaker)))
  hang(tab, :undertaker, :top_left)
}

fn expect_uncovered(tab: BrowserTab, selector: Str, width: Int, height: Int) {
  notice = tab.bounding_box(css(".toast"))
  expect shows_whole(tab, css(".toast"), width, height)
  covered = tab.bounding_boxes(css(selector)).count(it => it.overlaps(notice))
  expect "{width} by {height}: {covered} of {selector}" == "{width} by {height}: 0 of {selector}"
}

test "no notice covers the header's buttons, the pile, the brushes or the end of the forecast" {
  set_time_limit(240s)
  tab = open_yard(has_touch_screen: true)
  match each(0..3) {
    0 => tab.click("Copy their rig")
    1 => lose_eight_dabs(tab)
    else => tab.store(:local, "regatta", "damaged")
  }

  for (width, height) in start_line_windows.list() + [(721, 640), (1080, 640), (1081, 640)] {
    tab.resize(width, height)
    tab.focus("Sound")
    expect_uncovered(tab, "nav button, .donated, #enter", width, height)
    expect_way_to_the_start(tab, height)
    tab.press_in("Dab letters", "enter")
    expect_uncovered(tab, ".tools button, #enter", width, height)
    tab.scroll_by(css("html"), 0.0, 5000.0)
    expect_uncovered(tab, "#forecast, #enter", width, height)
  }
}

test "the warning of a damaged save covers nothing that's needed at the start line" {
  set_time_limit(120s)
  tab = open_yard()
  tab.store(:local, "regatta", "damaged")
  tab.click("To the start line")
  for (width, height) in start_line_windows {
    tab.resize(width, height)
    expect_uncovered(tab, "nav button, .placard, .tiller", width, height)
  }
}

test "a notice never covers To the start line, however the page is scrolled" {
  set_time_limit(240s)
  (width, height) = each((360, 640), (768, 1024), (1081, 640))
  tab = open_yard()
  tab.resize(width, height)
  lose_eight_dabs(tab)
  for step in [100.0, -100.0] {
    for _ in 0..18 {
      tab.scroll_by(css("html"), 0.0, step)
      expect_uncovered(tab, "#enter", width, height)
    }
  }
}
