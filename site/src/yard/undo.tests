// Taking back a hang that cost dabs. entry.tests has the Undo of "Copy their rig".
import json
import test_tabs { BrowserTab, css, open_tab, wait }
import ../rules/helpers as rigs { sea_rig }
import ../speaker { Listener, Speaker }
import ../testing/opening { open_yard, save_of, saved_outfit }
import ../testing/reading { text_of }
import ./helpers {
  dabbed_jeweler, dabs_left, expect_forecast, hang, in_beam, in_pile, sea_rig_with_spares,
  take_down,
}

with test_tabs, Speaker = Listener {}

const jewelers_loss = "All eight dabs are in use, so these came off the jeweler’s sign."

test "trying the jeweler on a full sail can be undone a minute later, after choosing other courses" {
  set_time_limit(180s)
  tab = open_yard(save: json.encode(sea_rig_with_spares(dabbed_jeweler())))
  hang(tab, :jeweler, :top_left)
  expect in_beam(tab, :jeweler) == ""
  expect tab.is_visible("{jewelers_loss} Thinned: L of GOLD. Varnished: G of GOLD.")
  wait(1m)
  tab.click("Bunting Alley")
  tab.click("Lamplighter’s Round")
  tab.click("Undo")
  for is_reloaded in [false, true] {
    if is_reloaded { tab.reload() }
    expect tab.is_visible("The top left hook: piano tuner") and in_pile(tab, :jeweler) == "Gl"
    expect_forecast(tab, "RUSTY RED SEA LADY", "48.40")
    expect tab.count(css(".toast")) == 0
  }
}

test "Undo brings back the dabs of both signs, and is withdrawn by a wipe" {
  set_time_limit(120s)
  tab = open_yard(save: json.encode(sea_rig_with_spares(dabbed_jeweler())))
  hang(tab, :jeweler, :bottom_right)
  expect in_beam(tab, :jeweler) == "G" and in_pile(tab, :fishmonger) == "r"
  expect tab.is_visible("{jewelers_loss} Thinned: L of GOLD.")
  tab.click("Undo")
  expect in_beam(tab, :fishmonger) == "r" and in_pile(tab, :jeweler) == "Gl"
  hang(tab, :jeweler, :bottom_right)
  tab.click("Wipe")
  expect tab.is_visible("Undo")
  tab.click("The S of STEAM: varnished")
  expect tab.count(css(".toast")) == 0 and dabs_left(tab) == "1 dab left"
}

test "after a copy and then a hang that costs dabs, the only Undo is the hang's" {
  set_time_limit(120s)
  tab = open_yard(save: save_of(sea_rig()))
  tab.click("Bunting Alley")
  tab.click("Copy their rig")
  hang(tab, :baker, :bottom_right)
  expect tab.count("Undo") == 1 and text_of(tab, ".toast").contains("came off the baker’s sign")
  tab.click("Undo")
  expect tab.is_visible("The bottom right hook: sweep") and tab.is_disabled("Copy their rig")
  expect in_beam(tab, :fishmonger) == "fresh" and in_beam(tab, :jeweler) == "GNS"
  expect in_pile(tab, :baker) == "bRa" and tab.count(css(".toast")) == 0
}

fn every_dab(own: Outfit) -> Int { own.rig.dabs.size + own.pile.size }

test "any hang either keeps every dab and has no notice, or can be undone exactly" {
  set_time_limit(180s)
  start = sea_rig_with_spares(dabbed_jeweler().dabbed(:jeweler, "RINGS", "RN", :thinned))

  // These have dabs in the pile, have them aloft, and have none.
  shop = each(Shop.jeweler, Shop.baker, Shop.sweep)
  tab = open_yard(save: json.encode(start))
  for hook in Hook.all {
    tab.store(:local, "regatta", json.encode(start))
    hang(tab, shop, hook)
    expect saved_outfit(tab).rig.at(hook) == shop
    if every_dab(saved_outfit(tab)) == every_dab(start) {
      expect tab.count(css(".toast")) == 0
    } else {
      tab.click("Undo")
      expect saved_outfit(tab) == start
    }
  }
}

table Sequel         | keeps_undo: Bool {
  wait_an_hour       | true
  hang_where_it_is   | true
  refused_dab        | true
  other_tab_course   | true
  close              | false
  leave_and_return   | false
  take_down          | false
  swap_and_swap_back | false
  other_tab_pile     | false
  other_tab_and_back | false
}

test "Undo stays until it's closed, the yard is left, or the sail or the pile changes" {
  set_time_limit(120s)
  start = sea_rig_with_spares(dabbed_jeweler())
  tab = open_yard(save: json.encode(start))
  hang(tab, :jeweler, :bottom_right)
  expect tab.is_visible("Undo")
  sequel = Sequel.all[each(0..Sequel.all.size)]
  match sequel {
    :wait_an_hour => {
      tab.hide()
      wait(1h)
      tab.show()
    }
    :hang_where_it_is => hang(tab, :jeweler, :bottom_right)
    :refused_dab => tab.click("The L of GOLD: plain")
    :other_tab_course => open_tab("/").click("Bunting Alley")
    :close => tab.click("Dismiss")
    :leave_and_return => {
      tab.click("To the start line")
      expect tab.count(css(".toast")) == 0
      tab.click("Back to the yard")
    }
    :take_down => take_down(tab, :florist)
    :swap_and_swap_back => for hook in [Hook.top_right, Hook.bottom_right] {
      hang(tab, :jeweler, hook)
    }
    :other_tab_pile => tab.store(:local, "regatta", with_a_dab_on_the_sweep(tab))
    :other_tab_and_back => {
      tab.hide()
      other = open_tab("/")
      take_down(other, :florist)
      hang(other, :florist, :top_right)
      tab.show()
    }
  }

  expect tab.count(css(".toast")) == if sequel.keeps_undo { 1 } else { 0 }
  if sequel.keeps_undo {
    tab.click("Undo")
    expect saved_outfit(tab) == start
  }
}

// What another tab would save, if it changed the pile alone.
fn with_a_dab_on_the_sweep(tab: BrowserTab) -> Text {
  json.encode(saved_outfit(tab))
    .replace(`"pile":[`, `"pile":[[{"shop":"sweep","place":1},"thinned"],`)
}

test "Undo erases nothing that another tab did before or after the hang, even unheard" {
  set_time_limit(120s)
  tab = open_yard(save: json.encode(sea_rig_with_spares(dabbed_jeweler())))
  is_before = each(true, false)
  if not is_before { hang(tab, :jeweler, :bottom_right) }
  tab.store(:local, "regatta", with_a_dab_on_the_sweep(tab), is_heard: false)
  theirs = saved_outfit(tab)
  expect theirs.dabs_on(:sweep).size == 1
  if is_before { hang(tab, :jeweler, :bottom_right) }
  tab.click("Undo")
  expect saved_outfit(tab) == theirs
}

test "the Undo of a later copy or hang goes back no further than the hang before it" {
  set_time_limit(120s)
  tab = open_yard(save: json.encode(sea_rig_with_spares(dabbed_jeweler())))
  hang(tab, :jeweler, :bottom_right)
  built = saved_outfit(tab)
  if each(true, false) { tab.click("Copy their rig") } else { hang(tab, :fishmonger, :top_left) }
  tab.click("Undo")
  expect saved_outfit(tab) == built and tab.count(css(".toast")) == 0
}

test "a hang can be undone even if the browser won't save" {
  tab = open_yard(save: json.encode(sea_rig_with_spares(dabbed_jeweler())))
  tab.set_storage_full(true)
  hang(tab, :jeweler, :top_left)
  tab.click("Undo")
  expect tab.is_visible("The top left hook: piano tuner") and in_pile(tab, :jeweler) == "Gl"
}

test "F8 and Enter undo a hang, but after a reload its dabs are gone" {
  set_time_limit(120s)
  start = sea_rig_with_spares(dabbed_jeweler())
  tab = open_yard(save: json.encode(start))
  hang(tab, :jeweler, :top_left)
  for key in ["f8", "enter"] { tab.press(key) }
  expect saved_outfit(tab) == start and in_pile(tab, :jeweler) == "Gl"
  hang(tab, :jeweler, :top_left)
  tab.reload()
  expect tab.is_visible("The top left hook: jeweler") and in_beam(tab, :jeweler) == ""
  expect saved_outfit(tab).pile.is_empty() and tab.count(css(".toast")) == 0
}

test "a second copy has ten seconds of its own, and its Undo leaves the course as it's chosen" {
  set_time_limit(120s)
  tab = open_yard(save: save_of(sea_rig()))
  tab.click("Copy their rig")
  wait(8s)
  tab.click("Bunting Alley")
  tab.click("Copy their rig")
  wait(8s)
  expect tab.count(css(".toast")) == 1 and tab.has_text(css(".toast"), "Gilt Parade")
  tab.click("Undo")
  expect saved_outfit(tab) == Outfit(sea_rig())
  expect text_of(tab, "[aria-selected=true]") == "Bunting Alley"
}
