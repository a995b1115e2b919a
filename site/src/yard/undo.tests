// First a hang that costs dabs, then "Copy their rig", and then the two together.
import json
import test_tabs { BrowserTab, css, open_tab, role, wait }
import ../rules/course { Course }
import ../rules/helpers as rigs { first_rig_dabbed, sea_rig }
import ../speaker { Listener, Speaker }
import ../testing/opening { open_yard, save_of, saved_outfit, saved_text }
import ../testing/reading { text_of }
import ./helpers {
  dabbed_jeweler, dabs_left, expect_forecast, hang, in_beam, in_pile, sea_rig_with_spares,
  take_down,
}

with test_tabs, Speaker = Listener {}

const jewelers_loss = "All eight dabs are in use, so these came off the jeweler’s sign."

test "trying the jeweler on a full sail can be undone a minute later, after choosing other courses" {
  set_time_limit(180s)
  tab = open_yard(save: json.encode(sea_rig_with_spares(dabbed_jeweler())))
  hang(tab, :jeweler, :top_left)
  expect in_beam(tab, :jeweler) == ""
  expect tab.is_visible("{jewelers_loss} Thinned: L of GOLD. Varnished: G of GOLD.")
  wait(1m)
  tab.click("Bunting Alley")
  tab.click("Lamplighter’s Round")
  tab.click("Undo")
  for is_reloaded in [false, true] {
    if is_reloaded { tab.reload() }
    expect tab.is_visible("The top left hook: piano tuner") and in_pile(tab, :jeweler) == "Gl"
    expect_forecast(tab, "RUSTY RED SEA LADY", "48.40")
    expect tab.count(css(".toast")) == 0
  }
}

test "Undo brings back the dabs of both signs, and is withdrawn by a wipe" {
  set_time_limit(120s)
  tab = open_yard(save: json.encode(sea_rig_with_spares(dabbed_jeweler())))
  hang(tab, :jeweler, :bottom_right)
  expect in_beam(tab, :jeweler) == "G" and in_pile(tab, :fishmonger) == "r"
  expect tab.is_visible("{jewelers_loss} Thinned: L of GOLD.")
  tab.click("Undo")
  expect in_beam(tab, :fishmonger) == "r" and in_pile(tab, :jeweler) == "Gl"
  hang(tab, :jeweler, :bottom_right)
  tab.click("Wipe")
  expect tab.is_visible("Undo")
  tab.click("The S of STEAM: varnished")
  expect tab.count(css(".toast")) == 0 and dabs_left(tab) == "1 dab left"
}

fn every_dab(own: Outfit) -> Int { own.rig.dabs.size + own.pile.size }

test "any hang either keeps every dab and has no notice, or can be undone exactly" {
  set_time_limit(180s)
  start = sea_rig_with_spares(dabbed_jeweler().dabbed(:jeweler, "RINGS", "RN", :thinned))

  // These have dabs in the pile, have them aloft, and have none.
  shop = each(Shop.jeweler, Shop.baker, Shop.sweep)
  tab = open_yard(save: json.encode(start))
  for hook in Hook.all {
    tab.store(:local, "regatta", json.encode(start))
    hang(tab, shop, hook)
    expect saved_outfit(tab).rig.at(hook) == shop
    if every_dab(saved_outfit(tab)) == every_dab(start) {
      expect tab.count(css(".toast")) == 0
    } else {
      tab.click("Undo")
      expect saved_outfit(tab) == start
    }
  }
}

table Sequel         | keeps_undo: Bool {
  wait_an_hour       | true
  hang_where_it_is   | true
  refused_dab        | true
  other_tab_course   | true
  close              | false
  leave_and_return   | false
  take_down          | false
  swap_and_swap_back | false
  other_tab_pile     | false
  other_tab_and_back | false
}

test "Undo stays until it's closed, the yard is left, or the sail or the pile changes" {
  set_time_limit(120s)
  start = sea_rig_with_spares(dabbed_jeweler())
  tab = open_yard(save: json.encode(start))
  hang(tab, :jeweler, :bottom_right)
  expect tab.is_visible("Undo")
  sequel = Sequel.all[each(0..Sequel.all.size)]
  match sequel {
    :wait_an_hour => {
      tab.hide()
      wait(1h)
      tab.show()
    }
    :hang_where_it_is => hang(tab, :jeweler, :bottom_right)
    :refused_dab => tab.click("The L of GOLD: plain")
    :other_tab_course => open_tab("/").click("Bunting Alley")
    :close => tab.click("Dismiss")
    :leave_and_return => {
      tab.click("To the start line")
      expect tab.count(css(".toast")) == 0
      tab.click("Back to the yard")
    }
    :take_down => take_down(tab, :florist)
    :swap_and_swap_back => for hook in [Hook.top_right, Hook.bottom_right] {
      hang(tab, :jeweler, hook)
    }
    :other_tab_pile => tab.store(:local, "regatta", with_a_dab_on_the_sweep(tab))
    :other_tab_and_back => {
      tab.hide()
      other = open_tab("/")
      take_down(other, :florist)
      hang(other, :florist, :top_right)
      tab.show()
    }
  }

  expect tab.count(css(".toast")) == if sequel.keeps_undo { 1 } else { 0 }
  if sequel.keeps_undo {
    tab.click("Undo")
    expect saved_outfit(tab) == start
  }
}

// What another tab would save, if it changed the pile alone.
fn with_a_dab_on_the_sweep(tab: BrowserTab) -> Text {
  json.encode(saved_outfit(tab))
    .replace(`"pile":[`, `"pile":[[{"shop":"sweep","place":1},"thinned"],`)
}

test "Undo erases nothing that another tab did before or after the hang, even unheard" {
  set_time_limit(120s)
  tab = open_yard(save: json.encode(sea_rig_with_spares(dabbed_jeweler())))
  is_before = each(true, false)
  if not is_before { hang(tab, :jeweler, :bottom_right) }
  tab.store(:local, "regatta", with_a_dab_on_the_sweep(tab), is_heard: false)
  theirs = saved_outfit(tab)
  expect theirs.dabs_on(:sweep).size == 1
  if is_before { hang(tab, :jeweler, :bottom_right) }
  tab.click("Undo")
  expect saved_outfit(tab) == theirs
}

test "a hang can be undone even if the browser won't save" {
  tab = open_yard(save: json.encode(sea_rig_with_spares(dabbed_jeweler())))
  tab.set_storage_full(true)
  hang(tab, :jeweler, :top_left)
  tab.click("Undo")
  expect tab.is_visible("The top left hook: piano tuner") and in_pile(tab, :jeweler) == "Gl"
}

test "F8 and Enter undo a hang, but after a reload its dabs are gone" {
  set_time_limit(120s)
  start = sea_rig_with_spares(dabbed_jeweler())
  tab = open_yard(save: json.encode(start))
  hang(tab, :jeweler, :top_left)
  for key in ["f8", "enter"] { tab.press(key) }
  expect saved_outfit(tab) == start and in_pile(tab, :jeweler) == "Gl"
  hang(tab, :jeweler, :top_left)
  tab.reload()
  expect tab.is_visible("The top left hook: jeweler") and in_beam(tab, :jeweler) == ""
  expect saved_outfit(tab).pile.is_empty() and tab.count(css(".toast")) == 0
}

test "a sign that comes back to too few dabs is hung with those that fit, and the rest are named" {
  set_time_limit(120s)
  opening = "All eight dabs are in use, so these came off the baker’s sign."
  (spent, kept, notice) = each(
    ("", "bRa", Text("")),
    ("F", "bR", "{opening} Thinned: A of BREAD."),
    ("FSH", "", "{opening} Thinned: B and A of BREAD. Varnished: R of BREAD."),
  )
  tab = open_yard(save: save_of(sea_rig()))
  take_down(tab, :baker)
  for mark in spent.chars { tab.click("The {mark} of FRESH: plain") }
  hang(tab, :baker, :middle_left)
  expect tab.count(css("[data-kind=warning]")) == if notice.is_empty() { 0 } else { 1 }
  expect notice.is_empty() or tab.is_visible(notice)
  expect tab.is_visible("The middle left hook: baker") and in_beam(tab, :baker) == kept
  expect in_beam(tab, :fishmonger) == "{spent}r" and in_beam(tab, :laundry) == "Stnr"
  expect dabs_left(tab) == "0 dabs left"
}

test "you can hang the very signs that the rival has, and undo that" {
  tab = open_tab("/")
  before = text_of(tab, "#trial-name")
  expect tab.is_visible(role(:img, "top left: sweep"))
  tab.click("Copy their rig")
  expect text_of(tab, "#trial-name")
    == "CHIMNEYS SWEPT DECENT FUNERALS BRANDY & WINES PIANOS TUNED PRETTY FLOWERS CRUSTY BREAD"
  tab.click("Undo")
  expect text_of(tab, "#trial-name") == before
}

test "once you've changed a copied rig, there's no Undo to erase your work" {
  tab = open_tab("/")
  tab.click("Copy their rig")
  expect tab.is_visible("Undo")
  hang(tab, :glazier, :top_left)
  expect not tab.is_visible("Undo")
}

test "the Undo of a copy runs out after ten seconds" {
  set_time_limit(120s)
  tab = open_yard(save: save_of(sea_rig()))
  tab.click("Copy their rig")
  wait(9500ms)
  expect tab.is_visible("Undo")
  wait(1s)
  expect not tab.is_visible("Undo")
}

test "after trying on two rivals' rigs, Undo brings back your own" {
  tab = open_tab("/")
  own = text_of(tab, "#trial-name")
  tab.click("Copy their rig")
  tab.click("Bunting Alley")
  tab.click("Copy their rig")
  expect tab.is_visible("You’ve hung the same signs as Gilt Parade.")
  tab.click("Undo")
  expect text_of(tab, "#trial-name") == own
}

test "there's no Undo on the start line, where it couldn't change the ship" {
  tab = open_tab("/")
  tab.click("Copy their rig")
  tab.click("To the start line")
  expect not tab.is_visible("Undo")
}

type Step = nothing | copy_second | copy_third | hang | other_tab | other_tab_unheard

test "whatever follows a copy, taking any Undo that's offered leaves the last rig built by hand" {
  set_time_limit(120s)
  tab = open_yard()
  var built = text_of(tab, "#trial-name")
  tab.click("Copy their rig")
  for step in [Step.all[each(0..6)], Step.all[each(0..6)]] {
    match step {
      :nothing => {}
      :copy_second | :copy_third => {
        tab.click(if step == :copy_second { "The Sun’s Doorstep" } else { "Bunting Alley" })
        if tab.is_enabled("Copy their rig") { tab.click("Copy their rig") }
      }
      :hang => {
        hang(tab, :glazier, :top_left)
        built = text_of(tab, "#trial-name")
      }
      :other_tab | :other_tab_unheard => {
        only_baker = `{"rig":{"shops":[null,"baker",null,null,null,null]}}`
        tab.store(:local, "regatta", only_baker, is_heard: step == :other_tab)
        built = "CRUSTY BREAD"
      }
    }
  }

  if tab.is_visible("Undo") { tab.click("Undo") }
  tab.reload()
  expect text_of(tab, "#trial-name") == built
}

fn dabs_in_beam(tab: BrowserTab) -> List<Text> {
  [Shop.fishmonger, Shop.jeweler, Shop.baker, Shop.laundry].map(shop => in_beam(tab, shop))
}

test "copying Gilt Parade's rig replaces your dabs with theirs, and Undo brings back yours" {
  tab = open_yard(save: save_of(sea_rig()))
  expect in_pile(tab, :baker) == "bRa"
  tab.click("Bunting Alley")
  tab.click("Copy their rig")
  expect dabs_in_beam(tab) == ["fresh", "GNS", "", ""] and tab.is_disabled("Copy their rig")
  tab.click("Undo")
  expect dabs_in_beam(tab) == ["r", "", "bRa", "Stnr"]
}

test "a rival's rig can be copied when only the dabs differ" {
  var plain = Course.bunting.rival().rig
  plain.wipe_all()
  (title, own, before, after) = each(
    ("Bunting Alley", plain, 0, 8),
    (
      "Lamplighter’s Round",
      Course.lamplighter.rival().rig.dabbed(:baker, "BREAD", "B", :thinned),
      1,
      0,
    ),
  )
  tab = open_yard(save: save_of(own))
  tab.click(title)
  tab.click("Copy their rig")
  expect tab.count(css(".stage [data-dab]")) == after
  tab.click("Undo")
  expect tab.count(css(".stage [data-dab]")) == before
}

test "a sign that a copy sends to the pile keeps its dabs, and Undo puts the pile back too" {
  set_time_limit(120s)
  tab = open_yard(save: save_of(sea_rig()))
  tab.click("Bunting Alley")
  tab.click("Copy their rig")
  expect dabs_in_beam(tab) == ["fresh", "GNS", "", ""] and in_pile(tab, :laundry) == ""
  expect in_pile(tab, :baker) == "bRa"
  if each(false, true) {
    tab.click("Lamplighter’s Round")
    tab.click("Copy their rig")
    expect in_pile(tab, :jeweler) == "GNS" and in_pile(tab, :baker) == ""
  }

  tab.click("Undo")
  expect dabs_in_beam(tab) == ["r", "", "bRa", "Stnr"]
  expect tab.count(css(".donated:not(.aloft) [data-dab]")) == 0
}

test "a sign that a copy takes from the pile has just the rival's dabs, until Undo" {
  set_time_limit(120s)
  tab = open_yard(save: save_of(first_rig_dabbed()))
  take_down(tab, :jeweler)
  tab.click("Bunting Alley")
  tab.click("Copy their rig")
  expect dabs_in_beam(tab) == ["fresh", "GNS", "", ""] and tab.is_visible("The L of GOLD: plain")
  expect tab.is_disabled("Copy their rig")
  tab.click("Undo")
  expect in_pile(tab, :jeweler) == "Gl" and dabs_in_beam(tab) == ["", "", "b", ""]
  expect dabs_left(tab) == "7 dabs left"
}

test "Undo can't erase what another tab has done to the pile alone" {
  tab = open_tab("/")
  tab.click("Copy their rig")
  save = saved_text(tab)
  pile = `"pile":[[{"shop":"jeweler","place":2},"varnished"]]`
  is_heard = each(true, false)
  tab.store(:local, "regatta", save.replace(`"pile":[]`, pile), is_heard: is_heard)
  if is_heard { expect not tab.is_visible("Undo") } else { tab.click("Undo") }
  tab.reload()
  expect in_pile(tab, :jeweler) == "G" and tab.is_disabled("Copy their rig")
}

test "a second copy has ten seconds of its own, and its Undo leaves the course as it's chosen" {
  set_time_limit(120s)
  tab = open_yard(save: save_of(sea_rig()))
  tab.click("Copy their rig")
  wait(8s)
  tab.click("Bunting Alley")
  tab.click("Copy their rig")
  wait(8s)
  expect tab.count(css(".toast")) == 1 and tab.has_text(css(".toast"), "Gilt Parade")
  tab.click("Undo")
  expect saved_outfit(tab) == Outfit(sea_rig())
  expect text_of(tab, "[aria-selected=true]") == "Bunting Alley"
}

test "after a copy and then a hang that costs dabs, the only Undo is the hang's" {
  set_time_limit(120s)
  tab = open_yard(save: save_of(sea_rig()))
  tab.click("Bunting Alley")
  tab.click("Copy their rig")
  hang(tab, :baker, :bottom_right)
  expect tab.count("Undo") == 1 and text_of(tab, ".toast").contains("came off the baker’s sign")
  tab.click("Undo")
  expect tab.is_visible("The bottom right hook: sweep") and tab.is_disabled("Copy their rig")
  expect in_beam(tab, :fishmonger) == "fresh" and in_beam(tab, :jeweler) == "GNS"
  expect in_pile(tab, :baker) == "bRa" and tab.count(css(".toast")) == 0
}

test "the Undo of a later copy or hang goes back no further than the hang before it" {
  set_time_limit(120s)
  tab = open_yard(save: json.encode(sea_rig_with_spares(dabbed_jeweler())))
  hang(tab, :jeweler, :bottom_right)
  built = saved_outfit(tab)
  if each(true, false) { tab.click("Copy their rig") } else { hang(tab, :fishmonger, :top_left) }
  tab.click("Undo")
  expect saved_outfit(tab) == built and tab.count(css(".toast")) == 0
}
