// Reading and writing a save that's whole. salvage.tests has the damaged ones.
import test_tabs { BrowserTab, css, open_tab, role, wait }
import ./rules/rig { Rig }
import ./speaker { Listener, Speaker }
import ./testing/opening { open_yard }
import ./testing/reading { attribute_of, text_of }
import ./yard/helpers { first_name, hung }

with test_tabs, Speaker = Listener {}

pub const warning = "Some of what this browser had saved couldn’t be read, and has been left out."

// Every part of this differs from what a first visit has.
pub const whole_save = `{"rig":{"shops":["jeweler",null,null,"sweep",null,"dairy"]},`
  + `"course":"doorstep","has_sound":false,"log":{"voyages":[`
  + `{"course":"bunting","name":"RUSTY BED","ticks":3300,"has_won":false},`
  + `{"course":"lamplighter","name":"OLD RIG","ticks":null,"has_won":false},`
  + `{"course":"doorstep","name":"FUN PAN","ticks":3001,"has_won":true}],"records":[`
  + `{"course":"bunting","best_ticks":3300,"has_won":false},`
  + `{"course":"doorstep","best_ticks":2970,"has_won":true}]}}`

test "the page opens with the rig, the course, the sound and the ships that were saved" {
  tab = open_yard(save: whole_save)
  expect text_of(tab, "#trial-name") == "GOLD RINGS CHIMNEYS SWEPT CREAM & BUTTER"
  expect tab.is_visible("The middle right hook: sweep") and not tab.is_visible(warning)
  expect tab.attribute("Sound", "aria-pressed") == "false"
  expect tab.texts(css(".honors")) == ["", "49.50 s", "55.00 s"]
  expect tab.count(role(:img, "won")) == 1
    and tab.count(css("[aria-selected=true] [aria-label=won]")) == 1
  expect text_of(tab, ".against b") == "Tinker’s Row"
  tab.click("Past ships")
  expect tab.texts(css(".voyages li")) == [
    "RUSTY BED Sailed Bunting Alley in 55.00 s",
    "OLD RIG Sailed Lamplighter’s Round, stopped by the bell",
    "FUN PAN Won The Sun’s Doorstep in 50.02 s",
  ]
}

// What the page shows of each part of a save.
pub fn parts_shown(tab: BrowserTab) -> List<Text> {
  tab.click("Past ships")
  ships = text_of(tab, ".voyages b")
  tab.click("Close")
  [
    text_of(tab, "#trial-name"),
    text_of(tab, ".against b"),
    attribute_of(tab, "[aria-label=Sound]", "aria-pressed"),
    ships,
    tab.texts(css(".honors")).join(","),
  ]
}

test "a save that lacks some parts keeps the others" {
  tab = open_yard(save: `{"course":"bunting"}`)
  expect text_of(tab, "#trial-name") == first_name and text_of(tab, ".against b") == "Gilt Parade"
}

test "a race that's on isn't touched by what another tab saves, whole or damaged" {
  tab = open_yard(save: whole_save)
  tab.click("To the start line")
  tab.click("Cast off")
  wait(500ms)
  tab.store(:local, "regatta", each(`{"course":"bunting"}`, `{"rig":{"shops":[]}}`))
  wait(500ms)
  expect text_of(tab, "#clock") == "1.0" and tab.count(css(".yours .sign")) == 3
  expect tab.count(css(".buoy")) == 4 and text_of(tab, ".boat.rival .name") == "Tinker’s Row"
}

// The G of GOLD is varnished, and the ampersand of CREAM & BUTTER is thinned.
pub const two_dabs =
  `[[{"shop":"jeweler","place":2},"varnished"],[{"shop":"dairy","place":8},"thinned"]]`

pub fn with_dabs(dabs: Str) -> Text { whole_save.replace(`"dairy"]`, `"dairy"],"dabs":` + dabs) }

pub fn outfit_in(text: Str) -> Outfit { (salvage(text) else panic("it's unreadable")).outfit.value }

test "saved dabs are read onto the letters that they were saved from" {
  (save, plain) = (outfit_in(with_dabs(two_dabs)), outfit_in(whole_save))
  expect plain.rig.dabs_left() == 8
  expect save.rig
    == plain.rig.dabbed(:jeweler, "GOLD", "G", :varnished).dabbed(:dairy, "&", "&", :thinned)
}

pub fn thinned_on_sweep(places: [Int]) -> Text {
  "[{places.map(it => json.fill(`[{"shop":"sweep","place":?},"thinned"]`, it)).join(",")}]"
}

test "a save with eight dabs is whole" {
  tab = open_yard(save: with_dabs(thinned_on_sweep([1, 2, 3, 4, 5, 6, 7, 8])))
  expect not tab.is_visible(warning)
}

// The prize names of every course, as they're shown where it's chosen. The bench has to agree.
pub fn prizes_shown(tab: BrowserTab) -> List<Text> {
  var shown = List<Text>()
  for course in Course.all {
    tab.click(css("[role=tab]", showing: course.title))
    expect text_of(tab, "#bench .prizes li") == text_of(tab, ".entry .prizes li")
    shown += tab.texts(css(".entry .prizes li"))
  }

  shown
}

test "a save from before there were dabs loads whole, and its past ships earn no rosettes" {
  tab = open_yard(save: whole_save.replace("FUN PAN", "SILVER RAY"))
  expect parts_shown(tab) == [
    "GOLD RINGS CHIMNEYS SWEPT CREAM & BUTTER",
    "Tinker’s Row",
    "false",
    "RUSTY BED | OLD RIG | SILVER RAY",
    ",49.50 s,55.00 s",
  ]
  expect text_of(tab, "#dabs-left") == "8 dabs left" and tab.count(role(:img, "won")) == 1
  expect not tab.is_visible(warning)
  expect prizes_shown(tab) == [
    "SEA LADY to win", "RED SEA to win", "SILVER RAY to win", "FERAL PET to win",
    "DRY OLD RIG to win", "FRESH OYSTERS PIANOS TUNED to win",
  ]
}

test "the fullest pile, with eight dabs on each of the twelve signs, is saved and loaded whole" {
  set_time_limit(120s)
  var own = Outfit(Rig.bare())
  for shop in Shop.all {
    own.hang(shop, :top_left)
    for place in 0..30 { _ = own.dab(Letter { shop, place }, :thinned) }
  }

  own.take_down(:vintner)
  tab = open_yard(save: json.encode(Saved { outfit: Flat(own) }))
  expect tab.count(css(".donated [data-dab]")) == 96 and not tab.is_visible(warning)
  expect text_of(tab, "#dabs-left") == "8 dabs left"
}

test "signs can be hung even if the browser won't save them" {
  tab = open_tab("/")
  tab.set_storage_full(true)
  tab.click("The laundry’s sign")
  tab.click("The top left hook: undertaker")
  expect hung(tab).starts_with("laundry")
}
