// Working in the yard, and reading it back, in a test of the page.
import test_tabs { BrowserTab, css, wait }
import ../rules/helpers { sea_rig }
import ../rules/outfit { Outfit }
import ../rules/rig { Hook, Rig }
import ../rules/shops { Shop }
import ../testing/reading { read_dabs, text_of }

// The sea rig, which uses all eight dabs, with these signs in the pile.
pub fn sea_rig_with_spares(spares: Rig) -> Outfit {
  var own = Outfit(spares)
  own.copy_rig(sea_rig())
  own
}

pub fn dabbed_jeweler() -> Rig {
  Rig.of([:jeweler])
    .dabbed(:jeweler, "GOLD", "G", :varnished)
    .dabbed(:jeweler, "GOLD", "L", :thinned)
}

// These two spell out a sign's dabs, as `read_dabs` does.
pub fn in_beam(tab: BrowserTab, shop: Shop) -> Text {
  read_dabs(tab, ".stage [data-shop={shop.name}]")
}

pub fn in_pile(tab: BrowserTab, shop: Shop) -> Text {
  read_dabs(tab, "[aria-describedby=facts-{shop.name}]")
}

pub fn dabs_left(tab: BrowserTab) -> Text { text_of(tab, "#dabs-left") }

// It goes by the keyboard, so that it doesn't matter where tin has swung.
pub fn hang(tab: BrowserTab, shop: Shop, hook: Hook) {
  tab.press_in("The {shop.label}’s sign", "enter")
  tab.press_in(css("#hook-{hook.name}"), "enter")
}

pub fn take_down(tab: BrowserTab, shop: Shop) {
  tab.press_in("The {shop.label}’s sign", "enter")
  tab.click("Take it down")
}

pub fn expect_forecast(tab: BrowserTab, words: Str, seconds: Str) {
  wait(1s)
  expect text_of(tab, "#forecast-name").contains(words)
  expect text_of(tab, "#forecast-time") == "Home in {seconds} s"
}

// The first rig, as `hung` gives it. It's spelled out so that the constant is checked too.
pub const first_signs = "undertaker, piano tuner, fishmonger, baker, jeweler, florist"

// The shops that are tagged in the picture, in reading order.
pub fn hung(tab: BrowserTab) -> Text {
  tab.texts(css(".tag")).map(it => Text(it.cut_text(" ·").0)).join(", ")
}

// What the first rig reads before anything has burned.
pub const first_name =
  "DECENT FUNERALS PIANOS TUNED FRESH OYSTERS CRUSTY BREAD GOLD RINGS PRETTY FLOWERS"
