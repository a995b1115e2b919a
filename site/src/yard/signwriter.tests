import test_tabs { css, open_tab, wait }
import ../rules/helpers as rigs { first_rig_dabbed, sea_rig, shops_on }
import ../rules/outfit { first_rig }
import ../testing/layout { is_inside }
import ../testing/opening { open_yard, save_of, saved_outfit }
import ../testing/reading { mark_drawn_in, text_of }
import ./helpers { dabs_left, hang, in_beam }

with test_tabs

const refusal = "All eight dabs are in use. Wipe one first."

test "three dabs leave five and change no push, and then decide what burns in the beam" {
  set_time_limit(120s)
  tab = open_yard(save: save_of(first_rig))
  fresh_name = text_of(tab, "#trial-name")
  expect dabs_left(tab) == "8 dabs left"
  tab.click("The G of GOLD: plain")
  tab.click("Thin")
  tab.click("The L of GOLD: plain")
  tab.click("The B of BREAD: plain")
  expect dabs_left(tab) == "5 dabs left"
  expect in_beam(tab, :jeweler) == "Gl" and in_beam(tab, :baker) == "b"
  expect tab.texts(css(".tag"))[4].starts_with("jeweler · 127 µN")
  wait(6s)
  tab.type("Test beam", "120")
  wait(10s)
  expect text_of(tab, "#trial-name") == fresh_name
  tab.type("Test beam", "250")
  wait(20s)
  expect text_of(tab, "#trial-name") == "CRUSTY BREAD GOD RIG"
  wait(25s)
  expect text_of(tab, "#trial-name") == "CRUSTY BREAD G"
  tab.click("Repaint")
  expect text_of(tab, "#trial-name") == fresh_name and in_beam(tab, :jeweler) == "Gl"
}

test "dabs move with their sign, are given back when it leaves the sail, and return with it" {
  tab = open_yard(save: save_of(first_rig_dabbed()))
  hang(tab, :jeweler, :bottom_right)
  expect in_beam(tab, :jeweler) == "Gl" and in_beam(tab, :florist) == ""
  expect dabs_left(tab) == "5 dabs left" and tab.is_visible("The L of GOLD: thinned")
  hang(tab, :laundry, :bottom_right)
  expect dabs_left(tab) == "7 dabs left"
  hang(tab, :jeweler, :bottom_right)
  for _ in 0..2 {
    expect in_beam(tab, :jeweler) == "Gl" and in_beam(tab, :baker) == "b"
    expect dabs_left(tab) == "5 dabs left"
    tab.reload()
  }
}

test "a ninth dab is refused with the reason, until one is wiped" {
  tab = open_yard(save: save_of(sea_rig()))
  tab.click("The F of FRESH: plain")
  expect tab.is_visible(refusal) and saved_outfit(tab).rig == sea_rig()
  tab.click("The B of BREAD: thinned")
  expect in_beam(tab, :baker) == "BRa" and dabs_left(tab) == "0 dabs left"
  expect not tab.is_visible(refusal)
  tab.click("Wipe")
  tab.click("The B of BREAD: varnished")
  expect dabs_left(tab) == "1 dab left"
  tab.click("Varnish")
  tab.click("The F of FRESH: plain")
  expect in_beam(tab, :fishmonger) == "Fr" and in_beam(tab, :baker) == "Ra"
  tab.click("The H of FRESH: plain")
  expect tab.is_visible(refusal)
  tab.click("Wipe all")
  expect dabs_left(tab) == "8 dabs left" and tab.count(css(".stage [data-dab]")) == 0
  expect not tab.is_visible(refusal)
}

test "changing a dab repaints the sail in the beam, and a press that changes nothing doesn't" {
  tab = open_yard(save: save_of(sea_rig()))
  tab.type("Test beam", "250")
  wait(3s)
  tab.click("The F of FRESH: plain")
  tab.click("The R of BREAD: varnished")
  expect tab.count(css(".stage .scar")) > 0
  tab.click("The B of BREAD: thinned")
  expect tab.count(css(".stage .scar")) == 0
}

test "two tabs that reach for the last dab get one between them" {
  var rig = sea_rig()
  rig.wipe(Letter(:baker, 'B', "BREAD"))
  tab = open_yard(save: save_of(rig))
  other = open_tab("/")
  if each(true, false) {
    other.click("The B of BREAD: plain")
  } else {
    // This tab hasn't yet heard that the dab has gone.
    tab.store(:local, "regatta", save_of(sea_rig()), is_heard: false)
  }

  tab.click("The F of FRESH: plain")
  expect saved_outfit(tab).rig.dabs.size == 8 and in_beam(tab, :fishmonger) == "r"
  expect tab.is_visible(refusal) and dabs_left(tab) == "0 dabs left"
}

test "the bench has each letter of each hung sign, with a name of its own, and no ornament" {
  tab = open_yard(save: save_of(Rig.of(each(Shop.all[..6], Shop.all[6..]))))
  var names = Set<Text>(), drawn = ""
  for shop in shops_on(saved_outfit(tab).rig) {
    for letter in words_of(shop).flat_map(word => word) {
      button = "#letter-{shop.name}-{letter.place}"
      names.add(tab.name_of(css(button)))
      drawn.add(mark_drawn_in(tab, button))
    }
  }

  expect drawn == text_of(tab, "#trial-name").replace(" ", "")
  expect names.size == drawn.size and tab.count(css(".letter")) == drawn.size
}

test "with bare spars, the bench says to hang a sign" {
  expect open_yard(save: save_of(Rig.bare()))
    .is_visible("Hang a sign, and its letters will be laid out here.")
}

test "the bench works by the keyboard alone" {
  set_time_limit(120s)
  tab = open_yard(save: save_of(Rig.of([:ironmonger, :jeweler])))
  tab.press_in("Dab letters", "enter")
  for key in ["tab", "tab", "enter", "tab", "tab", "tab", "right", "space"] { tab.press(key) }
  expect in_beam(tab, :ironmonger) == "a"
  for key in ["end", "left", "left", "left", "left", "left", "v"] { tab.press(key) }
  expect tab.is_focused("The ironmonger’s &: varnished")
  for key in ["tab", "t", "right", "t", "left", "w", "ctrl+v"] { tab.press(key) }
  expect in_beam(tab, :jeweler) == "o" and dabs_left(tab) == "5 dabs left"
}

test "on a small phone every letter is 24 pixels each way, and a finger can dab the last" {
  set_time_limit(120s)
  (rig, last) =
    each((Rig.of(Shop.all[..6]), "The Y of LAUNDRY"), (Rig.of(Shop.all[6..]), "The S of WINES"))
  tab = open_yard(save: save_of(rig), has_touch_screen: true)
  tab.resize(360, 640)
  tab.reload()
  tab.tap("Dab letters")
  (letters, whole) = (tab.bounding_boxes(css(".letter")), tab.bounding_box(css("#bench")))
  expect whole.y.abs() < 1.0
  for at, letter in letters {
    expect letter.width >= 24.0 and letter.height >= 24.0 and is_inside(letter, whole)
    expect not letters[..at].any(it => it.overlaps(letter))
  }

  tab.tap("{last}: plain")
  expect tab.is_visible("{last}: varnished") and not tab.overflows_horizontally(css("html"))

  // The count, and any refusal, are still in sight.
  expect tab.bounding_box(css(".tools")).y >= 0.0
}

test "like letters of a word are named in order, and the arrow keys go round a sign" {
  tab = open_yard(save: save_of(first_rig))
  hang(tab, :glazier, :top_left)
  names = words_of(:glazier)
    .flat_map(word => word)
    .filter(it => it.mark() == 'R')
    .map(it => tab.name_of(css("#letter-glazier-{it.place}")))
  expect names == [
    "The first R of MIRRORS: plain", "The second R of MIRRORS: plain",
    "The third R of MIRRORS: plain", "The R of SILVERED: plain",
  ]
  tab.press_in("The M of MIRRORS: plain", "left")
  expect tab.is_focused("The D of SILVERED: plain")
  tab.press("right")
  expect tab.is_focused("The M of MIRRORS: plain")
}

test "taking up another brush clears a refusal, and gives back no dab" {
  tab = open_yard(save: save_of(sea_rig()))
  tab.click("The F of FRESH: plain")
  expect text_of(tab, "#brush-hint") == refusal
  tab.click("Thin")
  expect text_of(tab, "#brush-hint") == "Press a letter, and it will blister early."
  expect dabs_left(tab) == "0 dabs left"
}
