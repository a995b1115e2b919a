// Taking back a hang that cost dabs. entry.tests has the Undo of "Copy their rig".
import test_tabs { BrowserTab, css, wait }
import ../racing/helpers { open_yard_with, text_of }
import ../rules/helpers as rigs { sea_rig }
import ./helpers as yard {
  dabbed_jeweler, dabs_left, expect_forecast, hang, in_beam, in_pile, open_yard_of,
  sea_rig_with_spares,
}

with test_tabs

const jewelers_loss = "All eight dabs are in use, so these came off the jeweler’s sign."

test "trying the jeweler on a full sail can be undone a minute later, after choosing other courses" {
  set_time_limit(180s)
  tab = open_yard_of(sea_rig_with_spares(dabbed_jeweler()))
  hang(tab, :jeweler, :top_left)
  expect in_beam(tab, :jeweler) == ""
  expect tab.is_visible("{jewelers_loss} Thinned: L of GOLD. Varnished: G of GOLD.")
  wait(1m)
  tab.click("Bunting Alley")
  tab.click("Lamplighter’s Round")
  tab.click("Undo")
  for is_reloaded in [false, true] {
    if is_reloaded { tab.reload() }
    expect tab.is_visible("The top left hook: piano tuner") and in_pile(tab, :jeweler) == "Gl"
    expect_forecast(tab, "RUSTY RED SEA LADY", "48.40")
    expect tab.count(css(".toast")) == 0
  }
}

test "Undo brings back the dabs of both signs, and is withdrawn by a wipe" {
  set_time_limit(120s)
  tab = open_yard_of(sea_rig_with_spares(dabbed_jeweler()))
  hang(tab, :jeweler, :bottom_right)
  expect in_beam(tab, :jeweler) == "G" and in_pile(tab, :fishmonger) == "r"
  expect tab.is_visible("{jewelers_loss} Thinned: L of GOLD.")
  tab.click("Undo")
  expect in_beam(tab, :fishmonger) == "r" and in_pile(tab, :jeweler) == "Gl"
  hang(tab, :jeweler, :bottom_right)
  tab.click("Wipe")
  expect tab.is_visible("Undo")
  tab.click("The S of STEAM: varnished")
  expect tab.count(css(".toast")) == 0 and dabs_left(tab) == "1 dab left"
}

test "after a copy and then a hang that costs dabs, the only Undo is the hang's" {
  set_time_limit(120s)
  tab = open_yard_with(sea_rig())
  tab.click("Bunting Alley")
  tab.click("Copy their rig")
  hang(tab, :baker, :bottom_right)
  expect tab.count("Undo") == 1 and text_of(tab, ".toast").contains("came off the baker’s sign")
  tab.click("Undo")
  expect tab.is_visible("The bottom right hook: sweep") and tab.is_disabled("Copy their rig")
  expect in_beam(tab, :fishmonger) == "fresh" and in_beam(tab, :jeweler) == "GNS"
  expect in_pile(tab, :baker) == "bRa" and tab.count(css(".toast")) == 0
}
