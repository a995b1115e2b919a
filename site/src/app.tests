import test_tabs { BrowserTab, css, open_tab, wait }
import ./racing/helpers as racing { sail_by_the_mark }
import ./speaker { Listener }
import ./testing/opening { open_yard }
import ./testing/reading { text_of }
import ./yard/helpers as building { expect_forecast }

with test_tabs

test "the first race in README.md goes as it says" with Speaker = Listener {} {
  set_time_limit(180s)
  tab = open_yard()
  wait(6s)
  expect tab.is_visible("The fishmonger swings over and shades the baker, who gives no push.")
  tab.click("Dab letters")
  expect_forecast(tab, "DENT FUN PAN TUNE FRESH YES RUSTY BREAD OLD RIGS PET FOE", "52.80")
  for button in ["The G of GOLD: plain", "Thin", "The L of GOLD: plain", "The B of BREAD: plain"] {
    tab.click(button)
  }

  wait(1s)
  expect text_of(tab, "#forecast-name").contains("RUSTY READ GOD")
  tab.click("To the start line")
  tab.click("Cast off")
  sail_by_the_mark(tab)
  expect text_of(tab, "#verdict, #rival-result .time") == "Your street wins! | 57.85 s"
  expect Speaker.say.calls.size == 1
}

test "both screens fit a phone, a tablet and a laptop" {
  set_time_limit(120s)
  tab = open_yard()
  tab.resize(each(360, 800, 1280), 800)
  expect not tab.overflows_horizontally(css("html"))
  tab.click("To the start line")
  expect not tab.overflows_horizontally(css("html"))
}

test "the page survives someone who presses everything" {
  set_time_limit(180s)
  tab = open_yard()
  tab.run_random_steps(60)
}

test "the race keeps time at a screen's full frame rate" {
  set_time_limit(120s)
  tab = open_tab("/")
  tab.click("To the start line")
  tab.click("Cast off")
  wait(3s)
  expect tab.texts(css("#clock")) == ["3.0"]
}

const windows = [
  (844, 390), (320, 568), (390, 800), (667, 375), (880, 600), (1280, 800), (1920, 1080),
]

const longest_name =
  `{"rig":{"shops":["glazier","undertaker","ironmonger","sweep","florist","dairy"]}}`

fn fits_within(tab: BrowserTab, inner: Str, outer: Str) -> Bool {
  (part, whole) = (tab.bounding_box(css(inner)), tab.bounding_box(css(outer)))
  whole.y - 1.0 <= part.y and part.y + part.height <= whole.y + whole.height + 1.0
}

test "a long name isn't cut off your card on a phone" {
  set_time_limit(120s)
  tab = open_yard()
  tab.resize(360, 640)
  tab.store(:local, "regatta", longest_name)
  tab.click("To the start line")
  expect fits_within(tab, ".yours .reads span", ".yours .reads")
}

test "the finish shows the verdict, the whole name and its buttons together, in any window" {
  set_time_limit(180s)
  tab = open_yard()
  tab.resize(844, 390)
  tab.store(:local, "regatta", longest_name)
  tab.click("To the start line")
  tab.click("Edge-on")
  tab.click("Cast off")
  wait(62s)
  for (width, height) in windows {
    tab.resize(width, height)
    for part in ["#verdict", "#nameboard", ".choices"] { expect fits_within(tab, part, "dialog") }
    expect not tab.bounding_box(css("#nameboard")).overlaps(tab.bounding_box(css(".choices")))
  }
}

test "both ships' names show whole on their cards, on every course and in any window" {
  set_time_limit(120s)
  tab = open_yard()
  tab.store(:local, "regatta", longest_name)
  tab.click(each("Lamplighter’s Round", "The Sun’s Doorstep", "Bunting Alley"))
  tab.click("To the start line")
  for (width, height) in windows {
    tab.resize(width, height)
    for card in [".ship-card.yours", ".ship-card.rival"] {
      expect fits_within(tab, "{card} .reads span", "{card} .reads")
        and fits_within(tab, "{card} .reads", card)
    }
  }
}
