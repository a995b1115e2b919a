// Reading a save that's damaged. These begin with the whole one in saved.tests.
import test_tabs { css, open_tab, role, wait }
import ./rules/helpers as rigs { sea_rig }
import ./saved {
  outfit_in, parts_shown, prizes_shown, thinned_on_sweep, two_dabs, warning, whole_save, with_dabs,
}
import ./speaker { Listener, Speaker }
import ./testing/opening { open_yard }
import ./testing/reading { text_of }
import ./yard/helpers as yard { first_name, first_signs, hung }

with test_tabs, Speaker = Listener {}

type Part = rig | course | sound | voyages | records

test "damage costs only the damaged part, and the page can race, save, and keep what it couldn't read" {
  set_time_limit(120s)
  first_visit: List<Text> = [first_name, "Coffin Lane", "true", "", ",,"]
  damages: List<(Str, Str, (Part, Str)?)> = [
    (`"dairy"`, `"jeweler"`, (:rig, first_name)),        // A sign twice
    (`"dairy"`, `"dairy","baker"`, (:rig, first_name)),  // Seven hooks
    (`,"dairy"`, "", (:rig, first_name)),                // Five hooks
    (`"dairy"`, `"butcher"`, (:rig, first_name)),
    (`"doorstep","has_sound"`, `"venus","has_sound"`, (:course, "Coffin Lane")),
    (`"has_sound":false`, `"has_sound":7`, (:sound, "true")),
    ("3001", "70000", (:voyages, "RUSTY BED | OLD RIG")),
    (`"RUSTY BED"`, "7", (:voyages, "OLD RIG | FUN PAN")),
    (`"voyages":[`, `"voyages":7,"other":[`, (:voyages, "")),
    ("2970", "-1", (:records, ",,55.00 s")),
    (`"bunting","best`, `"venus","best`, (:records, ",49.50 s,")),
    (`"records":[`, `"records":7,"other":[`, (:records, ",,")),
    // Nothing can be made of these.
    ("]}}", "", none),
    (whole_save[..], "null", none),
    (whole_save[..], "[]", none),
  ]
  (text, damage, loss) = damages[each(0..damages.size)]
  var expected: List<Text> = [
    "GOLD RINGS CHIMNEYS SWEPT CREAM & BUTTER",
    "Tinker’s Row",
    "false",
    "RUSTY BED | OLD RIG | FUN PAN",
    ",49.50 s,55.00 s",
  ]
  if loss is some((part, left)) { expected[Int(part)] = left } else { expected = first_visit }

  damaged = whole_save.replace(text, damage)
  tab = open_yard(save: damaged)
  expect parts_shown(tab) == expected and tab.is_visible(warning)
  tab.press_in("To the start line", "enter")
  expect text_of(tab, ".yours .reads") == expected[Int(Part.rig)]
  tab.click("Cast off")
  wait(500ms)
  expect text_of(tab, "#clock") == "0.5" and tab.stored(:local, "regatta") == damaged

  tab.click("Sound")
  tab.reload()
  expected[Int(Part.sound)] = if expected[Int(Part.sound)] == "true" { "false" } else { "true" }
  expect parts_shown(tab) == expected and not tab.is_visible(warning)
  kept_under = if loss is none { "regatta.unread" } else { "regatta.replaced" }
  expect tab.stored(:local, kept_under) == damaged
}

test "a damaged rig costs no trophy, best time or past ship, and the player is told" {
  tab = open_yard(save: whole_save.replace(`"dairy"`, `"butcher"`))
  expect tab.texts(css(".honors")) == ["", "49.50 s", "55.00 s"]
  expect tab.count(role(:img, "won")) == 1 and tab.is_visible(warning)
  tab.click("Past ships")
  expect tab.count(css(".voyages li")) == 3
}

test "a saved rig that hangs one sign twice is refused" {
  tab = open_tab("/")
  tab.store(:local, "regatta", `{"rig":{"shops":["jeweler","sweep",null,null,null,null]}}`)
  expect hung(tab) == "jeweler, sweep"
  tab.store(:local, "regatta", `{"rig":{"shops":["jeweler","jeweler",null,null,null,null]}}`)
  tab.reload()
  expect hung(tab) == first_signs
}

test "dabs that are damaged or break the rules are all dropped, with the warning, and nothing else is" {
  damaged = with_dabs(
    each(
      thinned_on_sweep([1, 2, 3, 4, 5, 6, 7, 8, 12]),  // Nine
      thinned_on_sweep([1, 11]),                       // An ornament
      thinned_on_sweep([1, 0]),                        // A margin
      thinned_on_sweep([1, -1]),
      thinned_on_sweep([1, 99]),
      thinned_on_sweep([1, 1]),
      two_dabs.replace("jeweler", "baker"),  // A sign that's not aloft
      two_dabs.replace("varnished", "gilded"),
      Text("7"),
    )
  )
  expect salvage(damaged) == salvage(whole_save)
  tab = open_yard(save: damaged)
  expect tab.is_visible(warning)
  expect text_of(tab, "#trial-name") == "GOLD RINGS CHIMNEYS SWEPT CREAM & BUTTER"
}

fn with_rosettes(save: Str, rosettes: Str) -> Text {
  save.replace(`"records":`, `"rosettes":` + rosettes + `,"records":`)
}

test "nine dabs, a damaged record or another's damaged rosette costs no rosette, then or later" {
  set_time_limit(120s)
  nine = with_dabs(thinned_on_sweep([1, 2, 3, 4, 5, 6, 7, 8, 12]))
  tab = open_yard(
    save: each(
      with_rosettes(nine, `["red_sea","feral_pet"]`),
      with_rosettes(whole_save.replace("2970", "-1"), `["red_sea","feral_pet"]`),
      with_rosettes(whole_save, `["red_sea","blue_moon","feral_pet"]`),
    )
  )
  expect tab.is_visible(warning) and text_of(tab, "#dabs-left") == "8 dabs left"
  expect text_of(tab, "#trial-name") == "GOLD RINGS CHIMNEYS SWEPT CREAM & BUTTER"
  for _ in 0..2 {
    expect prizes_shown(tab).filter(it => it.ends_with("held"))
      == ["RED SEA held", "FERAL PET held"]
    tab.reload()
  }
}

// The sea rig and two rosettes, as they were saved before the pile kept dabs.
const sea_save = `{"rig":{"shops":["tuner","florist","baker","laundry","ironmonger","fishmonger"],`
  + `"dabs":[[{"shop":"baker","place":10},"thinned"],[{"shop":"baker","place":13},"thinned"],`
  + `[{"shop":"baker","place":11},"varnished"],[{"shop":"laundry","place":2},"varnished"],`
  + `[{"shop":"laundry","place":3},"thinned"],[{"shop":"laundry","place":13},"thinned"],`
  + `[{"shop":"laundry","place":15},"thinned"],[{"shop":"fishmonger","place":15},"thinned"]]},`
  + `"course":"lamplighter","log":{"voyages":[],"records":[],"rosettes":["sea_lady","red_sea"]},`
  + `"has_sound":true}`

fn with_pile(save: Str, pile: Str) -> Text { `{"pile":` + pile + "," + save[1..] }

test "an older save loads whole, and a dab on an ornament in the pile costs only the pile's dabs" {
  set_time_limit(120s)
  (save, dabs_in_pile, is_damaged) = each(
    (Text(sea_save), 0, false),
    (with_pile(sea_save, thinned_on_sweep([1, 12])), 2, false),
    (with_pile(sea_save, thinned_on_sweep([1, 11])), 0, true),
  )
  expect outfit_in(save).rig == sea_rig()
  tab = open_yard(save: save)
  expect tab.is_visible(warning) == is_damaged
  for _ in 0..2 {
    expect tab.count(css(".donated:not(.aloft) [data-dab]")) == dabs_in_pile
    expect tab.count(css(".stage [data-dab]")) == 8 and tab.count(css(".stage .tag")) == 6
    expect text_of(tab, ".entry .prizes li") == "SEA LADY held | RED SEA held"
    tab.click("Sound")
    tab.reload()
  }

  expect not tab.is_visible(warning)
}

test "if the pile's dabs are damaged or break the rules, all of them are dropped, and nothing else" {
  damaged = with_pile(
    sea_save,
    each(
      thinned_on_sweep([1, 2, 3, 4, 5, 6, 7, 8, 12]),  // Nine on one sign
      thinned_on_sweep([1, 0]),                        // A margin
      thinned_on_sweep([1, -1]),
      thinned_on_sweep([1, 99]),
      thinned_on_sweep([1, 1]),
      two_dabs.replace("jeweler", "baker"),  // A sign that's aloft
      two_dabs.replace("jeweler", "butcher"),
      two_dabs.replace("varnished", "gilded"),
      Text("7"),
    ),
  )
  expect json.try_decode<Saved>(damaged) is none
  expect salvage(damaged) == json.decode<Saved>(sea_save)
}

test "damage elsewhere costs the pile no dab" {
  save = with_pile(sea_save, two_dabs)
  (text, damage) = each((`"place":10`, `"place":0`), ("lamplighter", "venus"), ("red_sea", "moon"))
  expect json.try_decode<Saved>(save.replace(text, damage)) is none
  expect outfit_in(save.replace(text, damage)).pile == outfit_in(save).pile
    and outfit_in(save).pile.size == 2
}

test "if the saved signs are damaged, the first rig is hung with the dabs that it had in the pile" {
  own = outfit_in(with_pile(sea_save, two_dabs).replace("tuner", "butcher"))
  expect own.rig == first_rig.dabbed(:jeweler, "GOLD", "G", :varnished)
  expect own.pile.keys() == [Letter(:dairy, '&', "&")]
}
