import test_tabs { BrowserTab, css, open_tab, wait }
import ../rules/helpers as rigs { first_rig_dabbed, sea_rig }
import ../rules/shops { Shop }
import ../testing/opening { open_yard, save_of, saved_text }
import ../testing/reading { read_dabs, text_of }
import ./helpers { dabs_left, hang, in_beam, in_pile, take_down }

with test_tabs

test "once you've changed a copied rig, there's no Undo to erase your work" {
  tab = open_tab("/")
  tab.click("Copy their rig")
  expect tab.is_visible("Undo")
  hang(tab, :glazier, :top_left)
  expect not tab.is_visible("Undo")
}

test "the Undo of a copy runs out after ten seconds" {
  set_time_limit(120s)
  tab = open_yard(save: save_of(sea_rig()))
  tab.click("Copy their rig")
  wait(9500ms)
  expect tab.is_visible("Undo")
  wait(1s)
  expect not tab.is_visible("Undo")
}

test "after trying on two rivals' rigs, Undo brings back your own" {
  tab = open_tab("/")
  own = text_of(tab, "#trial-name")
  tab.click("Copy their rig")
  tab.click("Bunting Alley")
  tab.click("Copy their rig")
  expect tab.is_visible("You’ve hung the same signs as Gilt Parade.")
  tab.click("Undo")
  expect text_of(tab, "#trial-name") == own
}

test "there's no Undo on the start line, where it couldn't change the ship" {
  tab = open_tab("/")
  tab.click("Copy their rig")
  tab.click("To the start line")
  expect not tab.is_visible("Undo")
}

type Step = nothing | copy_second | copy_third | hang | other_tab | other_tab_unheard

test "whatever follows a copy, taking any Undo that's offered leaves the last rig built by hand" {
  set_time_limit(120s)
  tab = open_yard()
  var built = text_of(tab, "#trial-name")
  tab.click("Copy their rig")
  for step in [Step.all[each(0..6)], Step.all[each(0..6)]] {
    match step {
      :nothing => {}
      :copy_second | :copy_third => {
        tab.click(if step == :copy_second { "The Sun’s Doorstep" } else { "Bunting Alley" })
        if tab.is_enabled("Copy their rig") { tab.click("Copy their rig") }
      }
      :hang => {
        hang(tab, :glazier, :top_left)
        built = text_of(tab, "#trial-name")
      }
      :other_tab | :other_tab_unheard => {
        only_baker = `{"rig":{"shops":[null,"baker",null,null,null,null]}}`
        tab.store(:local, "regatta", only_baker, is_heard: step == :other_tab)
        built = "CRUSTY BREAD"
      }
    }
  }

  if tab.is_visible("Undo") { tab.click("Undo") }
  tab.reload()
  expect text_of(tab, "#trial-name") == built
}

test "Gilt Parade's dabs are drawn on its signs, and put in words" {
  tab = open_tab("/")
  expect text_of(tab, ".rival-dabs") == "They use no dabs."
  expect tab.count(css(".rival-rig [data-dab]")) == 0
  tab.click("Bunting Alley")
  expect read_dabs(tab, ".rival-rig > :nth-child(1)") == "fresh"
  expect read_dabs(tab, ".rival-rig > :nth-child(3)") == "GNS"
  expect text_of(tab, ".rival-dabs")
    == "Thinned: all of FRESH. Varnished: G of GOLD, N and S of RINGS."
}

fn dabs_in_beam(tab: BrowserTab) -> List<Text> {
  [Shop.fishmonger, Shop.jeweler, Shop.baker, Shop.laundry].map(shop => in_beam(tab, shop))
}

test "copying Gilt Parade's rig replaces your dabs with theirs, and Undo brings back yours" {
  tab = open_yard(save: save_of(sea_rig()))
  expect in_pile(tab, :baker) == "bRa"
  tab.click("Bunting Alley")
  tab.click("Copy their rig")
  expect dabs_in_beam(tab) == ["fresh", "GNS", "", ""] and tab.is_disabled("Copy their rig")
  tab.click("Undo")
  expect dabs_in_beam(tab) == ["r", "", "bRa", "Stnr"]
}

test "a rival's rig can be copied when only the dabs differ" {
  var plain = Course.bunting.rival().rig
  plain.wipe_all()
  (title, own, before, after) = each(
    ("Bunting Alley", plain, 0, 8),
    (
      "Lamplighter’s Round",
      Course.lamplighter.rival().rig.dabbed(:baker, "BREAD", "B", :thinned),
      1,
      0,
    ),
  )
  tab = open_yard(save: save_of(own))
  tab.click(title)
  tab.click("Copy their rig")
  expect tab.count(css(".stage [data-dab]")) == after
  tab.click("Undo")
  expect tab.count(css(".stage [data-dab]")) == before
}

test "a sign that a copy sends to the pile keeps its dabs, and Undo puts the pile back too" {
  set_time_limit(120s)
  tab = open_yard(save: save_of(sea_rig()))
  tab.click("Bunting Alley")
  tab.click("Copy their rig")
  expect dabs_in_beam(tab) == ["fresh", "GNS", "", ""] and in_pile(tab, :laundry) == ""
  expect in_pile(tab, :baker) == "bRa"
  if each(false, true) {
    tab.click("Lamplighter’s Round")
    tab.click("Copy their rig")
    expect in_pile(tab, :jeweler) == "GNS" and in_pile(tab, :baker) == ""
  }

  tab.click("Undo")
  expect dabs_in_beam(tab) == ["r", "", "bRa", "Stnr"]
  expect tab.count(css(".donated:not(.aloft) [data-dab]")) == 0
}

test "a sign that a copy takes from the pile has just the rival's dabs, until Undo" {
  set_time_limit(120s)
  tab = open_yard(save: save_of(first_rig_dabbed()))
  take_down(tab, :jeweler)
  tab.click("Bunting Alley")
  tab.click("Copy their rig")
  expect dabs_in_beam(tab) == ["fresh", "GNS", "", ""] and tab.is_visible("The L of GOLD: plain")
  expect tab.is_disabled("Copy their rig")
  tab.click("Undo")
  expect in_pile(tab, :jeweler) == "Gl" and dabs_in_beam(tab) == ["", "", "b", ""]
  expect dabs_left(tab) == "7 dabs left"
}

test "Undo can't erase what another tab has done to the pile alone" {
  tab = open_tab("/")
  tab.click("Copy their rig")
  save = saved_text(tab)
  pile = `"pile":[[{"shop":"jeweler","place":2},"varnished"]]`
  is_heard = each(true, false)
  tab.store(:local, "regatta", save.replace(`"pile":[]`, pile), is_heard: is_heard)
  if is_heard { expect not tab.is_visible("Undo") } else { tab.click("Undo") }
  tab.reload()
  expect in_pile(tab, :jeweler) == "G" and tab.is_disabled("Copy their rig")
}
