import test_tabs { BrowserTab, css, wait }
import ../rules/helpers as rigs { shops_on }
import ../rules/rig { Hook, Rig }
import ../testing/opening { open_yard, save_of }
import ../testing/reading { attribute_of, number_of, read_marks, text_of, transform_of }
import ./helpers { first_name }

with test_tabs

// The number before "µN" in each of these elements.
fn pushes(tab: BrowserTab, selector: Str) -> List<Int> {
  tab.texts(css(selector)).map(text => {
    (_, number) = text.cut_text(" µN").0.cut_last(' ')
    (number else "").to_int() else panic("there's no push in this text")
  })
}

test "in the beam, the fishmonger swings over and the baker's push falls to nothing" {
  tab = open_yard()
  expect pushes(tab, ".tag")[3] > 90 and tab.count(css(".shade")) == 0
  wait(8s)
  expect pushes(tab, ".tag")[3] == 0
  expect tab.is_visible("The fishmonger swings over and shades the baker, who gives no push.")
  expect tab.attribute(css("[data-shop=baker] .shade"), "width") == "210"

  // The tin began 292 cm left of the mast, and has swung 264.
  place = tab.attribute(css(".stage [data-shop=fishmonger] .board"), "transform") else ""
  expect place.starts_with("translate(-28 ")
}

test "the instruments add up the tags" {
  tab = open_yard()
  (beam, side) = each(("50", "right"), ("100", "left"))
  tab.type("Test beam", beam)
  wait(8s)
  total = pushes(tab, ".instruments dl div:first-child")[0]
  expect (total - pushes(tab, ".tag").sum()).abs() <= 3

  // The hull is 70 kg, and the signs are 3, 4, 5, 4, 7 and 3.
  readings = tab.texts(css(".instruments dd"))
  expect readings[1] == "96 kg" and readings[2] == "{(F64(total) / 96.0).to_fixed(1)} µN/kg"

  // The left side is the stronger, until the beam is hot enough to swing the fishmonger off it.
  expect readings[3].ends_with("° {side}")
}

test "with the beam off, nothing pushes or glares" {
  tab = open_yard()
  expect tab.count(css(".stage .glare")) == 2
  tab.type("Test beam", "0")
  expect pushes(tab, ".tag") == [0, 0, 0, 0, 0, 0] and tab.count(css(".stage .glare")) == 0
  expect tab.texts(css(".instruments dd")) == ["0 µN", "96 kg", "0.0 µN/kg", "None"]
}

test "a fierce beam burns letters off the picture and the name alike, until they're repainted" {
  tab = open_yard()
  wait(8s)
  expect tab.texts(css("#trial-name")) == [first_name]
  tab.type("Test beam", "250")
  wait(5s)
  name = tab.texts(css("#trial-name"))[0]
  expect name.contains("FUN PAN TUNE") and name.contains("CRUSTY BREAD OLD")
  expect tab.count(css(".stage .scar")) == first_name.size - name.size
  tab.click("Repaint")
  expect tab.texts(css("#trial-name")) == [first_name] and tab.count(css(".stage .scar")) == 0
}

test "a partial shade is drawn at the mast, and costs its share of the sign's push" {
  tab = open_yard()
  tab.type("Test beam", "60")
  wait(8s)
  shade = css("[data-shop=baker] .shade")
  width = (tab.attribute(shade, "width") else "").to_int() else 0
  expect tab.attribute(shade, "x") == "0" and 40 < width < 170

  // All 210 cm of it would give 59 µN in this beam.
  expect (pushes(tab, ".tag")[3] - 59 * (210 - width) / 210).abs() <= 2
}

test "the beam is called blistering only above 120%" {
  tab = open_yard()
  for (beam, words) in [
    ("0", "shadow"), ("90", "far side"), ("100", "Mercury"), ("120", "Mercury"),
    ("130", "blistering!"),
  ] {
    tab.type("Test beam", beam)
    expect text_of(tab, "output") == "{beam}% · {words}"
    expect tab.has_text(css(".notebook"), "Thin paint blisters") == (beam == "130")
  }
}

test "a sign is drawn on its hook, in its own paints, with its two lines in order" {
  set_time_limit(120s)
  tab = open_yard()
  baker = ".stage [data-shop=baker]"
  expect transform_of(tab, "{baker} .board") == [12.0, 180.0]
  expect transform_of(tab, ".stage [data-shop=undertaker] .board") == [-242.0, 20.0]
  expect read_marks(tab, baker, ".painted") == "CRUSTY^BREAD^"

  // It's oxblood on cream.
  expect attribute_of(tab, "{baker} svg > rect:first-child", "fill") == "#f6e3b6"
  expect attribute_of(tab, "{baker} :nth-child(1 of .painted) > g", "style")
    .contains("rgb(109, 23, 32)")

  // The two ears of wheat are equally far from the middle of a board that's 210 wide.
  initial = transform_of(tab, "{baker} :nth-child(1 of .painted) > g")
  left_ear = transform_of(tab, "{baker} :nth-child(7 of .painted) > g")
  right_ear = transform_of(tab, "{baker} :nth-child(13 of .painted) > g")
  expect initial[1] < 50.0 < left_ear[1] and left_ear[0] < 30.0
  expect (left_ear[0] + right_ear[0]).is_near(210.0, 1.0)
}

test "heat, glare and the roll of a tin are drawn on the signs that have them" {
  tab = open_yard()
  wait(8s)
  expect number_of(tab, "[data-shop=undertaker] .heat", "opacity") > 0.2
  expect number_of(tab, "[data-shop=baker] .heat", "opacity") == 0.0

  // The jeweler's is 240 wide, at the bottom left.
  expect transform_of(tab, ":nth-child(2 of .glare)") == [-132.0, 390.0]

  // The fishmonger's outer 40 cm are rolled up, and the rest of the face stays where it was.
  tin = "[data-shop=fishmonger]"
  expect attribute_of(tab, "{tin} svg", "viewBox") == "40 0 240 100"
    and number_of(tab, "{tin} svg", "x") == 40.0
  expect (number_of(tab, "{tin} .roll", "x") + number_of(tab, "{tin} .roll", "width")).is_near(
    40.0,
    1e-6,
  )
}

test "a tag hangs under its own sign, and gives its push and its heat" {
  tab = open_yard()
  tab.store(:local, "regatta", `{"rig":{"shops":[null,null,null,null,"vintner",null]}}`)
  wait(10s)

  // The board is 240 wide, ends 12 short of the mast, and its lower edge is at 440.
  expect transform_of(tab, ".tag") == [-132.0, 450.0]
  expect attribute_of(tab, ".tag rect", "fill") == "#6d1720"
    and attribute_of(tab, ".tag text", "fill") == "#f3c443"

  // A black board of its size would give 72 µN and reach 300°. This one reflects 44% of the light.
  expect text_of(tab, ".tag") == "vintner · 104 µN · 167°C"
}

test "the letters that fly off are those that have left the sign and the name" {
  tab = open_yard()
  tab.type("Test beam", "250")
  wait(5s)
  tuner = ".stage [data-shop=tuner]"
  expect read_marks(tab, tuner, ".painted") == "PAN#TUNE#"
  expect read_marks(tab, tuner, ".scar") == "IOSD" and read_marks(tab, tuner, ".flake") == "IOSD"

  // They start from the sign, wherever it has swung to.
  expect transform_of(tab, "[data-shop=fishmonger]:has(.flake)")
    == transform_of(tab, "[data-shop=fishmonger] .board")
}

// A browser plays an element's animation again if it's moved to another place in the document.
test "the fishmonger's lost letters don't fly off again when the tin swings back" {
  tab = open_yard()
  tab.type("Test beam", "250")
  wait(5s)
  tab.type("Test beam", "0")
  later_flakes = css("[data-shop=fishmonger]:has(.flake) ~ * .flake")
  while_swung = tab.count(later_flakes)
  expect tab.count(css("[data-shop=fishmonger] .flake")) > 1 and tab.count(css(".shade")) == 1
  wait(10s)
  expect tab.count(css(".roll")) == 0 and tab.count(later_flakes) == while_swung
}

test "as tin swings out and back on any hook, all lost letters keep their place in the document" {
  set_time_limit(120s)
  tin_hook = Hook.all[each(0..6)]
  var rig = Rig.of([:undertaker, :dairy, :fishmonger, :baker, :ironmonger, :sweep])
  rig.hang(:fishmonger, tin_hook)
  rig.hang(:undertaker, tin_hook.across())
  signs = shops_on(rig).map(shop => "[data-shop={shop.name}]")
  tab = open_yard()
  tab.store(:local, "regatta", save_of(rig))
  for beam in ["250", "0", "100"] {
    tab.type("Test beam", beam)
    wait(if beam == "0" { 7s } else { 2s })
    flakes = signs.map(it => tab.count(css("{it} .flake")))
    expect flakes[Int(tin_hook)] > 0
    expect (tab.count(css("[data-shop=fishmonger] .roll")) == 0) == (beam == "0")
    for at, selector in signs {
      expect tab.count(css("{selector}:has(.flake) ~ * .flake"))
        == if flakes[at] == 0 { 0 } else { flakes[at + 1..].sum() }
    }
  }
}
