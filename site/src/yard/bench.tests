import test_tabs { BrowserTab, css, open_tab, wait }

with test_tabs

const fresh_name =
  "DECENT FUNERALS PIANOS TUNED FRESH OYSTERS CRUSTY BREAD GOLD RINGS PRETTY FLOWERS"

fn open_yard() -> BrowserTab {
  tab = open_tab("/")
  tab.set_frame_rate(4)
  tab
}

// The number before "µN" in each of these elements.
fn pushes(tab: BrowserTab, selector: Str) -> List<Int> {
  tab.texts(css(selector)).map(text => {
    (_, number) = text.cut_text(" µN").0.cut_last(' ')
    (number else "").to_int() else panic("there's no push in this text")
  })
}

test "in the beam, the fishmonger swings over and the baker's push falls to nothing" {
  tab = open_yard()
  expect pushes(tab, ".tag")[3] > 90 and tab.count(css(".shade")) == 0
  wait(8s)
  expect pushes(tab, ".tag")[3] == 0
  expect tab.is_visible("The fishmonger swings over and shades the baker, who gives no push.")
  expect tab.attribute(css("[data-shop=baker] .shade"), "width") == "210"

  // The tin began 292 cm left of the mast, and has swung 264.
  place = tab.attribute(css(".stage [data-shop=fishmonger] .board"), "transform") else ""
  expect place.starts_with("translate(-28 ")
}

test "the instruments add up the tags" {
  tab = open_yard()
  (beam, side) = each(("50", "right"), ("100", "left"))
  tab.type("Test beam", beam)
  wait(8s)
  total = pushes(tab, ".instruments dl div:first-child")[0]
  expect (total - pushes(tab, ".tag").sum()).abs() <= 3

  // The hull is 70 kg, and the signs are 3, 4, 5, 4, 7 and 3.
  readings = tab.texts(css(".instruments dd"))
  expect readings[1] == "96 kg" and readings[2] == "{(F64(total) / 96.0).to_fixed(1)} µN/kg"

  // The left side is the stronger, until the beam is hot enough to swing the fishmonger off it.
  expect readings[3].ends_with("° {side}")
}

test "with the beam off, nothing pushes or glares" {
  tab = open_yard()
  expect tab.count(css(".stage .glare")) == 2
  tab.type("Test beam", "0")
  expect pushes(tab, ".tag") == [0, 0, 0, 0, 0, 0] and tab.count(css(".stage .glare")) == 0
  expect tab.texts(css(".instruments dd")) == ["0 µN", "96 kg", "0.0 µN/kg", "None"]
}

test "a fierce beam burns letters off the picture and the name alike, until they're repainted" {
  tab = open_yard()
  wait(8s)
  expect tab.texts(css("#trial-name")) == [fresh_name]
  tab.type("Test beam", "250")
  wait(5s)
  name = tab.texts(css("#trial-name"))[0]
  expect name.contains("FUN PAN TUNE") and name.contains("CRUSTY BREAD OLD")
  expect tab.count(css(".stage .scar")) == fresh_name.size - name.size
  tab.click("Repaint")
  expect tab.texts(css("#trial-name")) == [fresh_name] and tab.count(css(".stage .scar")) == 0
}

test "a partial shade is drawn at the mast, and costs its share of the sign's push" {
  tab = open_yard()
  tab.type("Test beam", "60")
  wait(8s)
  shade = css("[data-shop=baker] .shade")
  width = (tab.attribute(shade, "width") else "").to_int() else 0
  expect tab.attribute(shade, "x") == "0" and 40 < width < 170

  // All 210 cm of it would give 59 µN in this beam.
  expect (pushes(tab, ".tag")[3] - 59 * (210 - width) / 210).abs() <= 2
}
