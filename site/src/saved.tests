import test_tabs { BrowserTab, css, open_tab, role, wait }
import ./rules/helpers as rigs { sea_rig }
import ./speaker { Listener, Speaker }
import ./testing/opening { open_yard }
import ./testing/reading { attribute_of, text_of }
import ./yard/helpers as yard { first_signs, hung }

with test_tabs, Speaker = Listener {}

const first_name =
  "DECENT FUNERALS PIANOS TUNED FRESH OYSTERS CRUSTY BREAD GOLD RINGS PRETTY FLOWERS"

const warning = "Some of what this browser had saved couldn’t be read, and has been left out."

// Every part of this differs from what a first visit has.
const whole_save = `{"rig":{"shops":["jeweler",null,null,"sweep",null,"dairy"]},`
  + `"course":"doorstep","has_sound":false,"log":{"voyages":[`
  + `{"course":"bunting","name":"RUSTY BED","ticks":3300,"has_won":false},`
  + `{"course":"lamplighter","name":"OLD RIG","ticks":null,"has_won":false},`
  + `{"course":"doorstep","name":"FUN PAN","ticks":3001,"has_won":true}],"records":[`
  + `{"course":"bunting","best_ticks":3300,"has_won":false},`
  + `{"course":"doorstep","best_ticks":2970,"has_won":true}]}}`

test "the page opens with the rig, the course, the sound and the ships that were saved" {
  tab = open_yard(save: whole_save)
  expect text_of(tab, "#trial-name") == "GOLD RINGS CHIMNEYS SWEPT CREAM & BUTTER"
  expect tab.is_visible("The middle right hook: sweep") and not tab.is_visible(warning)
  expect tab.attribute("Sound", "aria-pressed") == "false"
  expect tab.texts(css(".honors")) == ["", "49.50 s", "55.00 s"]
  expect tab.count(role(:img, "won")) == 1
    and tab.count(css("[aria-selected=true] [aria-label=won]")) == 1
  expect text_of(tab, ".against b") == "Tinker’s Row"
  tab.click("Past ships")
  expect tab.texts(css(".voyages li")) == [
    "RUSTY BED Sailed Bunting Alley in 55.00 s",
    "OLD RIG Sailed Lamplighter’s Round, stopped by the bell",
    "FUN PAN Won The Sun’s Doorstep in 50.02 s",
  ]
}

// What the page shows of each part of a save.
fn parts_shown(tab: BrowserTab) -> List<Text> {
  tab.click("Past ships")
  ships = text_of(tab, ".voyages b")
  tab.click("Close")
  [
    text_of(tab, "#trial-name"),
    text_of(tab, ".against b"),
    attribute_of(tab, "[aria-label=Sound]", "aria-pressed"),
    ships,
    tab.texts(css(".honors")).join(","),
  ]
}

type Part = rig | course | sound | voyages | records

test "damage costs only the damaged part, and the page can race, save, and keep what it couldn't read" {
  set_time_limit(120s)
  first_visit: List<Text> = [first_name, "Coffin Lane", "true", "", ",,"]
  damages: List<(Str, Str, (Part, Str)?)> = [
    (`"dairy"`, `"jeweler"`, (:rig, first_name)),        // A sign twice
    (`"dairy"`, `"dairy","baker"`, (:rig, first_name)),  // Seven hooks
    (`,"dairy"`, "", (:rig, first_name)),                // Five hooks
    (`"dairy"`, `"butcher"`, (:rig, first_name)),
    (`"doorstep","has_sound"`, `"venus","has_sound"`, (:course, "Coffin Lane")),
    (`"has_sound":false`, `"has_sound":7`, (:sound, "true")),
    ("3001", "70000", (:voyages, "RUSTY BED | OLD RIG")),
    (`"RUSTY BED"`, "7", (:voyages, "OLD RIG | FUN PAN")),
    (`"voyages":[`, `"voyages":7,"other":[`, (:voyages, "")),
    ("2970", "-1", (:records, ",,55.00 s")),
    (`"bunting","best`, `"venus","best`, (:records, ",49.50 s,")),
    (`"records":[`, `"records":7,"other":[`, (:records, ",,")),
    // Nothing can be made of these.
    ("]}}", "", none),
    (whole_save[..], "null", none),
    (whole_save[..], "[]", none),
  ]
  (text, damage, loss) = damages[each(0..damages.size)]
  var expected: List<Text> = [
    "GOLD RINGS CHIMNEYS SWEPT CREAM & BUTTER",
    "Tinker’s Row",
    "false",
    "RUSTY BED | OLD RIG | FUN PAN",
    ",49.50 s,55.00 s",
  ]
  if loss is some((part, left)) { expected[Int(part)] = left } else { expected = first_visit }

  damaged = whole_save.replace(text, damage)
  tab = open_yard(save: damaged)
  expect parts_shown(tab) == expected and tab.is_visible(warning)
  tab.press_in("To the start line", "enter")
  expect text_of(tab, ".yours .reads") == expected[Int(Part.rig)]
  tab.click("Cast off")
  wait(500ms)
  expect text_of(tab, "#clock") == "0.5" and tab.stored(:local, "regatta") == damaged

  tab.click("Sound")
  tab.reload()
  expected[Int(Part.sound)] = if expected[Int(Part.sound)] == "true" { "false" } else { "true" }
  expect parts_shown(tab) == expected and not tab.is_visible(warning)
  kept_under = if loss is none { "regatta.unread" } else { "regatta.replaced" }
  expect tab.stored(:local, kept_under) == damaged
}

test "a save that lacks some parts keeps the others" {
  tab = open_yard(save: `{"course":"bunting"}`)
  expect text_of(tab, "#trial-name") == first_name and text_of(tab, ".against b") == "Gilt Parade"
}

test "a race that's on isn't touched by what another tab saves, whole or damaged" {
  tab = open_yard(save: whole_save)
  tab.click("To the start line")
  tab.click("Cast off")
  wait(500ms)
  tab.store(:local, "regatta", each(`{"course":"bunting"}`, `{"rig":{"shops":[]}}`))
  wait(500ms)
  expect text_of(tab, "#clock") == "1.0" and tab.count(css(".yours .sign")) == 3
  expect tab.count(css(".buoy")) == 4 and text_of(tab, ".boat.rival .name") == "Tinker’s Row"
}

test "a damaged rig costs no trophy, best time or past ship, and the player is told" {
  tab = open_yard(save: whole_save.replace(`"dairy"`, `"butcher"`))
  expect tab.texts(css(".honors")) == ["", "49.50 s", "55.00 s"]
  expect tab.count(role(:img, "won")) == 1 and tab.is_visible(warning)
  tab.click("Past ships")
  expect tab.count(css(".voyages li")) == 3
}

// The G of GOLD is varnished, and the ampersand of CREAM & BUTTER is thinned.
const two_dabs =
  `[[{"shop":"jeweler","place":2},"varnished"],[{"shop":"dairy","place":8},"thinned"]]`

fn with_dabs(dabs: Str) -> Text { whole_save.replace(`"dairy"]`, `"dairy"],"dabs":` + dabs) }

fn outfit_in(text: Str) -> Outfit { (salvage(text) else panic("it's unreadable")).outfit.value }

test "saved dabs are read onto the letters that they were saved from" {
  (save, plain) = (outfit_in(with_dabs(two_dabs)), outfit_in(whole_save))
  expect plain.rig.dabs_left() == 8
  expect save.rig
    == plain.rig.dabbed(:jeweler, "GOLD", "G", :varnished).dabbed(:dairy, "&", "&", :thinned)
}

fn thinned_on_sweep(places: [Int]) -> Text {
  "[{places.map(it => json.fill(`[{"shop":"sweep","place":?},"thinned"]`, it)).join(",")}]"
}

test "dabs that are damaged or break the rules are all dropped, with the warning, and nothing else is" {
  damaged = with_dabs(
    each(
      thinned_on_sweep([1, 2, 3, 4, 5, 6, 7, 8, 12]),  // Nine
      thinned_on_sweep([1, 11]),                       // An ornament
      thinned_on_sweep([1, 0]),                        // A margin
      thinned_on_sweep([1, -1]),
      thinned_on_sweep([1, 99]),
      thinned_on_sweep([1, 1]),
      two_dabs.replace("jeweler", "baker"),  // A sign that's not aloft
      two_dabs.replace("varnished", "gilded"),
      Text("7"),
    )
  )
  expect salvage(damaged) == salvage(whole_save)
  tab = open_yard(save: damaged)
  expect tab.is_visible(warning)
  expect text_of(tab, "#trial-name") == "GOLD RINGS CHIMNEYS SWEPT CREAM & BUTTER"
}

test "a save with eight dabs is whole" {
  tab = open_yard(save: with_dabs(thinned_on_sweep([1, 2, 3, 4, 5, 6, 7, 8])))
  expect not tab.is_visible(warning)
}

fn with_rosettes(save: Str, rosettes: Str) -> Text {
  save.replace(`"records":`, `"rosettes":` + rosettes + `,"records":`)
}

// The prize names of every course, as they're shown where it's chosen. The bench has to agree.
fn prizes_shown(tab: BrowserTab) -> List<Text> {
  var shown = List<Text>()
  for course in Course.all {
    tab.click(css("[role=tab]", showing: course.title))
    expect text_of(tab, "#bench .prizes li") == text_of(tab, ".entry .prizes li")
    shown += tab.texts(css(".entry .prizes li"))
  }

  shown
}

test "a save from before there were dabs loads whole, and its past ships earn no rosettes" {
  tab = open_yard(save: whole_save.replace("FUN PAN", "SILVER RAY"))
  expect parts_shown(tab) == [
    "GOLD RINGS CHIMNEYS SWEPT CREAM & BUTTER",
    "Tinker’s Row",
    "false",
    "RUSTY BED | OLD RIG | SILVER RAY",
    ",49.50 s,55.00 s",
  ]
  expect text_of(tab, "#dabs-left") == "8 dabs left" and tab.count(role(:img, "won")) == 1
  expect not tab.is_visible(warning)
  expect prizes_shown(tab) == [
    "SEA LADY to win", "RED SEA to win", "SILVER RAY to win", "FERAL PET to win",
    "DRY OLD RIG to win", "FRESH OYSTERS PIANOS TUNED to win",
  ]
}

test "nine dabs, a damaged record or another's damaged rosette costs no rosette, then or later" {
  set_time_limit(120s)
  nine = with_dabs(thinned_on_sweep([1, 2, 3, 4, 5, 6, 7, 8, 12]))
  tab = open_yard(
    save: each(
      with_rosettes(nine, `["red_sea","feral_pet"]`),
      with_rosettes(whole_save.replace("2970", "-1"), `["red_sea","feral_pet"]`),
      with_rosettes(whole_save, `["red_sea","blue_moon","feral_pet"]`),
    )
  )
  expect tab.is_visible(warning) and text_of(tab, "#dabs-left") == "8 dabs left"
  expect text_of(tab, "#trial-name") == "GOLD RINGS CHIMNEYS SWEPT CREAM & BUTTER"
  for _ in 0..2 {
    expect prizes_shown(tab).filter(it => it.ends_with("held"))
      == ["RED SEA held", "FERAL PET held"]
    tab.reload()
  }
}

// The sea rig and two rosettes, as they were saved before the pile kept dabs.
const sea_save = `{"rig":{"shops":["tuner","florist","baker","laundry","ironmonger","fishmonger"],`
  + `"dabs":[[{"shop":"baker","place":10},"thinned"],[{"shop":"baker","place":13},"thinned"],`
  + `[{"shop":"baker","place":11},"varnished"],[{"shop":"laundry","place":2},"varnished"],`
  + `[{"shop":"laundry","place":3},"thinned"],[{"shop":"laundry","place":13},"thinned"],`
  + `[{"shop":"laundry","place":15},"thinned"],[{"shop":"fishmonger","place":15},"thinned"]]},`
  + `"course":"lamplighter","log":{"voyages":[],"records":[],"rosettes":["sea_lady","red_sea"]},`
  + `"has_sound":true}`

fn with_pile(save: Str, pile: Str) -> Text { `{"pile":` + pile + "," + save[1..] }

test "an older save loads whole, and a dab on an ornament in the pile costs only the pile's dabs" {
  set_time_limit(120s)
  (save, dabs_in_pile, is_damaged) = each(
    (Text(sea_save), 0, false),
    (with_pile(sea_save, thinned_on_sweep([1, 12])), 2, false),
    (with_pile(sea_save, thinned_on_sweep([1, 11])), 0, true),
  )
  expect outfit_in(save).rig == sea_rig()
  tab = open_yard(save: save)
  expect tab.is_visible(warning) == is_damaged
  for _ in 0..2 {
    expect tab.count(css(".donated:not(.aloft) [data-dab]")) == dabs_in_pile
    expect tab.count(css(".stage [data-dab]")) == 8 and tab.count(css(".stage .tag")) == 6
    expect text_of(tab, ".entry .prizes li") == "SEA LADY held | RED SEA held"
    tab.click("Sound")
    tab.reload()
  }

  expect not tab.is_visible(warning)
}

test "if the pile's dabs are damaged or break the rules, all of them are dropped, and nothing else" {
  damaged = with_pile(
    sea_save,
    each(
      thinned_on_sweep([1, 2, 3, 4, 5, 6, 7, 8, 12]),  // Nine on one sign
      thinned_on_sweep([1, 0]),                        // A margin
      thinned_on_sweep([1, -1]),
      thinned_on_sweep([1, 99]),
      thinned_on_sweep([1, 1]),
      two_dabs.replace("jeweler", "baker"),  // A sign that's aloft
      two_dabs.replace("jeweler", "butcher"),
      two_dabs.replace("varnished", "gilded"),
      Text("7"),
    ),
  )
  expect json.try_decode<Saved>(damaged) is none
  expect salvage(damaged) == json.decode<Saved>(sea_save)
}

test "damage elsewhere costs the pile no dab" {
  save = with_pile(sea_save, two_dabs)
  (text, damage) = each((`"place":10`, `"place":0`), ("lamplighter", "venus"), ("red_sea", "moon"))
  expect json.try_decode<Saved>(save.replace(text, damage)) is none
  expect outfit_in(save.replace(text, damage)).pile == outfit_in(save).pile
    and outfit_in(save).pile.size == 2
}

test "if the saved signs are damaged, the first rig is hung with the dabs that it had in the pile" {
  own = outfit_in(with_pile(sea_save, two_dabs).replace("tuner", "butcher"))
  expect own.rig == first_rig.dabbed(:jeweler, "GOLD", "G", :varnished)
  expect own.pile.keys() == [Letter(:dairy, '&', "&")]
}

test "the fullest pile, with eight dabs on each of the twelve signs, is saved and loaded whole" {
  set_time_limit(120s)
  var own = Outfit(Rig.bare())
  for shop in Shop.all {
    own.hang(shop, :top_left)
    for place in 0..30 { _ = own.dab(Letter { shop, place }, :thinned) }
  }

  own.take_down(:vintner)
  tab = open_yard(save: json.encode(Saved { outfit: Flat(own) }))
  expect tab.count(css(".donated [data-dab]")) == 96 and not tab.is_visible(warning)
  expect text_of(tab, "#dabs-left") == "8 dabs left"
}

test "a saved rig that hangs one sign twice is refused" {
  tab = open_tab("/")
  tab.store(:local, "regatta", `{"rig":{"shops":["jeweler","sweep",null,null,null,null]}}`)
  expect hung(tab) == "jeweler, sweep"
  tab.store(:local, "regatta", `{"rig":{"shops":["jeweler","jeweler",null,null,null,null]}}`)
  tab.reload()
  expect hung(tab) == first_signs
}

test "signs can be hung even if the browser won't save them" {
  tab = open_tab("/")
  tab.set_storage_full(true)
  tab.click("The laundry’s sign")
  tab.click("The top left hook: undertaker")
  expect hung(tab).starts_with("laundry")
}
