import test_tabs { becomes_true, css, wait }
import ../rules/helpers as rigs { sea_rig }
import ../testing/opening { open_yard, save_of }
import ../testing/reading { read_dabs, text_of, transform_of }
import ./helpers { open_start_line }

with test_tabs

test "in Mercury's shadow either ship has no push, and keeps her speed" {
  set_time_limit(120s)
  who = each("yours", "rival")
  tab = open_start_line()
  tab.click("Cast off")
  wait(2s)
  expect text_of(tab, ".{who} .push") != "0 µN"
  expect becomes_true(15s, () => transform_of(tab, ".boat.{who}")[1] > -95.0)
  speed = text_of(tab, ".{who} .speed")
  expect speed != "42 knots"
  while transform_of(tab, ".boat.{who}")[1] < 95.0 {
    expect text_of(tab, ".{who} .push") == "0 µN" and text_of(tab, ".{who} .speed") == speed
    wait(250ms)
  }
}

test "the push on the start line is the yard's, in a stronger Sun" {
  // The six signs give 633 µN in the pile, and the light there is (800 / 640.9)² as strong.
  expect text_of(open_start_line(), ".yours .push") == "986 µN"
}

test "a ship that stays edge-on gains nothing and loses no letters, while the rival leads" {
  tab = open_start_line()
  expect text_of(tab, ".ship-card h2") == "Your street | Coffin Lane"
  name = text_of(tab, ".yours .reads")
  tab.click("Edge-on")
  tab.click("Cast off")
  wait(5s)
  expect text_of(tab, ".ship-card h2") == "Your street | Coffin Lane leads"
  expect text_of(tab, ".yours .push") == "0 µN" and text_of(tab, ".yours .reads") == name
}

test "what burned in the test beam is repainted for the race" {
  set_time_limit(120s)
  tab = open_yard()
  name = text_of(tab, "#trial-name")
  tab.type("Test beam", "250")
  wait(5s)
  expect text_of(tab, "#trial-name") != name
  tab.click("To the start line")
  expect text_of(tab, ".yours .reads") == name
}

test "the rival's card is of the rival's ship" {
  tab = open_start_line()
  expect text_of(tab, ".rival .reads").starts_with("CHIMNEYS SWEPT DECENT FUNERALS")

  // Their signs give 561 µN in the pile.
  expect text_of(tab, ".rival .push") == "874 µN"
}

test "on the chart, a shaded sign drops out of the sail" {
  tab = open_start_line()
  bakers_plank = css(".yours .plank[fill='#f6e3b6']")
  expect tab.attribute(bakers_plank, "height") == "26.25"
  tab.click("Cast off")
  wait(5s)
  expect tab.attribute(bakers_plank, "height") == "0"
}

test "your card gives your speed, leans as your sail does, and says when you lead" {
  set_time_limit(120s)
  tab = open_yard()
  tab.store(
    :local,
    "regatta",
    `{"rig":{"shops":["fishmonger","dairy","baker","florist","jeweler","laundry"]}}`,
  )
  tab.click("To the start line")
  expect text_of(tab, ".speed") == "42 knots | 42 knots"
  tab.click("Cast off")
  wait(2s)
  expect text_of(tab, ".ship-card h2") == "Your street leads | Coffin Lane"
  tab.click("Edge-on")
  wait(2s)
  expect transform_of(tab, ".ship-card.yours > svg > g") == [-9.9]
}

test "both cards show their ships' dabs, and starting again keeps this race's own" {
  tab = open_yard(save: save_of(sea_rig()))
  tab.click("Bunting Alley")
  tab.click("To the start line")
  tab.click("Cast off")
  tab.store(:local, "regatta", `{"rig":{"shops":[null,null,"baker","laundry",null,null]}}`)
  tab.click("Pause")
  tab.click("Start again")
  expect read_dabs(tab, ".yours [data-shop=baker]") == "bRa"
    and read_dabs(tab, ".yours [data-shop=laundry]") == "Stnr"
  expect read_dabs(tab, ".rival [data-shop=fishmonger]") == "fresh"
    and read_dabs(tab, ".rival [data-shop=jeweler]") == "GNS"
}
