import test_tabs { BrowserTab, css, wait }
import ../rules/dabs { words_of }
import ../rules/helpers as rigs { sea_rig }
import ../rules/outfit { first_rig }
import ../rules/shops { Shop }
import ../rules/sign { Sign }
import ../testing/opening { open_yard, save_of }
import ../testing/reading { text_of }
import ./helpers { hang }

with test_tabs

// The lap that's marked on each of a sign's letters, or a dot.
fn laps_marked(tab: BrowserTab, shop: Shop) -> Text {
  words = words_of(shop).map(word => word.map(letter => {
    mark = text_of(tab, "#letter-{shop.name}-{letter.place} .doom")
    if mark.is_empty() { "." } else { mark.replace("lap ", "") }
  }))

  words.map(it => it.join("")).join(" ")
}

test "the forecast marks each doomed letter's lap, gives the name and the time, and records nothing" {
  tab = open_yard(save: save_of(first_rig))
  save = tab.stored(:local, "regatta")
  wait(1s)
  expect laps_marked(tab, :jeweler) == "1... ..3.." and laps_marked(tab, :baker) == "2..... ....."
  expect laps_marked(tab, :fishmonger).starts_with("..... 1")
  expect text_of(tab, "#forecast-name")
    == "DENT FUN PAN TUNE FRESH YES RUSTY BREAD OLD RIGS PET FOE"
  expect text_of(tab, "#forecast-time") == "Home in 52.80 s"
  expect tab.has_text(css(".forecast-panel"), "Other steering burns differently.")
  expect tab.stored(:local, "regatta") == save

  tab.click("The G of GOLD: plain")
  tab.click("Thin")
  tab.click("The L of GOLD: plain")
  tab.click("The B of BREAD: plain")
  wait(1s)
  expect text_of(tab, "#forecast-name").starts_with("DENT FUN PAN TUNE FRESH YES RUSTY READ GOD ")
  expect laps_marked(tab, :jeweler).starts_with("..1. ")
  tab.click("Past ships")
  expect tab.is_visible("Sail a race, and your ship’s name will be entered here.")
}

test "the fresh and the finished sail are both measured uncurled at 100%, whatever the beam" {
  tab = open_yard(save: save_of(first_rig))
  at_first = tab.texts(css(".instruments dd"))
  tab.type("Test beam", "200")
  wait(3s)

  // The six signs give 633 µN in the pile. With the baker in shade they'd give about 515.
  expect at_first[0] == "633 µN"
  expect tab.texts(css("#forecast dd")) == ["633 → 635 µN", "{at_first[3]} → 15° right"]
}

test "the finished sail's push and twist are those of the paint that's left" {
  rig = Rig.of([:glazier, :vintner])
  tab = open_yard(save: save_of(rig))
  wait(1s)

  // This sail has never been in the Sun, and just has the marked letters taken off.
  var signs = [Sign(:glazier, :top_left), Sign(:vintner, :top_right)]
  for edit sign in signs {
    for place in 0..sign.patches.size {
      sign.patches[place].is_blistered = tab.count(css("#doom-{sign.shop.name}-{place}")) == 1
    }
  }

  push = signs.sum(it => it.light(it.pose(0).lit).push())
  twist = 16.0 * (F64(signs.sum(it => it.moment(it.pose(0)))) / -2.5e8).tanh()
  expect tab.texts(css("#forecast dd"))
    == ["224 → {figures.force(push)}", "5° right → {twist.to_fixed(0)}° right"]
  expect twist > 5.0
}

test "a ship that won't finish is forecast by her laps at the bell" {
  tab = open_yard(save: save_of(Rig.of([:sweep])))
  wait(1s)
  expect text_of(tab, "#forecast-time") == "At the bell, 1.8 of 3 laps"
}

test "bare spars have no forecast" {
  tab = open_yard(save: save_of(Rig.of([:sweep])))
  wait(1s)
  tab.press_in("The top left hook: sweep", "enter")
  tab.click("Take it down")
  wait(1s)
  expect text_of(tab, "#forecast") == "Bare spars have nothing to forecast."
}

type Change = dab | sign | course

fn make(tab: BrowserTab, change: Change) {
  match change {
    :dab => tab.click("Wipe all")
    :sign => hang(tab, :glazier, :top_left)
    :course => tab.click("The Sun’s Doorstep")
  }
}

test "after any change the old forecast is gone at once, and only the latest rig's ever shows" {
  set_time_limit(120s)
  (first, second) =
    each((Change.dab, Change.course), (Change.sign, Change.dab), (Change.course, Change.sign))
  tab = open_yard(save: save_of(sea_rig()))
  wait(1s)
  expect text_of(tab, "#forecast-name").contains("RUSTY RED SEA LADY")
    and tab.count(css(".doom")) > 0
  make(tab, first)
  expect text_of(tab, "#forecast") == "Working it out…" and tab.count(css(".doom")) == 0

  // This comes while the forecast for the first change is still under way.
  make(tab, second)
  expect text_of(tab, "#forecast") == "Working it out…"
  var rig = sea_rig()
  if [first, second].has(Change.dab) { rig.wipe_all() }
  if [first, second].has(Change.sign) { rig.hang(:glazier, :top_left) }
  ship =
    Forecast(rig, if [first, second].has(Change.course) { :doorstep } else { :lamplighter }).ship
  expected = "{ship.sail.name()} | Home in {figures.seconds(ship.ticks)} s"
  always(
    () => ["", expected[..]].has(text_of(tab, "#forecast-name, #forecast-time")),
    () => wait(1s),
  )
  expect text_of(tab, "#forecast-name, #forecast-time") == expected
}

test "the forecast says which of this course's prize names are in its name, and awards none" {
  tab = open_yard(save: save_of(sea_rig()))
  wait(1s)
  expect text_of(tab, "#forecast-prizes") == "It has SEA LADY and RED SEA."
  expect text_of(tab, "#bench .prizes li") == "SEA LADY to win | RED SEA to win"
  tab.click("The Sun’s Doorstep")
  wait(1s)
  expect text_of(tab, "#forecast-name").contains("RED SEA LADY")
  expect text_of(tab, "#forecast-prizes") == "No prize name is in it."
}
