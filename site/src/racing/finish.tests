import test_tabs { BrowserTab, css, role, wait }
import ../rules/helpers as rigs { sea_rig }
import ../rules/rig { Rig }
import ../speaker { Listener, Speaker }
import ../testing/opening { open_yard, save_of }
import ../testing/pressing { Presser, press_spot }
import ../testing/reading { read_marks, text_of, transform_of }
import ./helpers { follow_the_mark, leave_the_finish, open_start_line, sail_by_the_mark }

with test_tabs

test "following the gold mark wins the first race, and what's left of the signs is the ship's name" {
  set_time_limit(180s)
  tab = open_start_line()
  fresh_name = text_of(tab, ".yours .reads")
  tab.click("Cast off")
  var half_seconds = 0.0
  while tab.count(css("#verdict")) == 0 {
    follow_the_mark(tab)
    half_seconds += 1.0
  }

  // She has stopped on the line, which runs up and to the left from Mercury.
  place = transform_of(tab, ".boat.yours")
  expect place[0] < 0.0 and place[0].is_near(place[1], 3.0)
  expect text_of(tab, "#verdict") == "Your street wins!"
  time = text_of(tab, "#your-result .time")
  expect (time.cut(' ').0.to_float() else 0.0).is_near(half_seconds / 2.0, 0.5)

  name = tab.attribute(css("#nameboard .lettering"), "aria-label") else ""
  lost = fresh_name.size - name.size
  expect name.contains("PAN TUNE FRESH YES") and tab.count(css(".yours .scar")) == lost
  expect tab.count(css("#nameboard .mark")) == name.replace(" ", "").size
  expect text_of(tab, "#your-result .damage") == "{lost} letters lost, 0 fouls"
  expect tab.count(css(".jetsam")) == lost
  expect text_of(tab, "#rival-name").contains("WEPT")
  expect read_marks(tab, "#nameboard svg:first-child", "g[style]") == name.cut(' ').0

  // The rival sails home unseen, in the time that they always take.
  expect text_of(tab, "#rival-result .time") == "57.85 s"

  leave_the_finish(tab, "Back to the yard")
  expect text_of(tab, "#trial-name") == fresh_name
  tab.reload()
  expect text_of(tab, "[aria-selected=true] .honors") == time and tab.count(role(:img, "won")) == 1
  tab.click("Past ships")
  expect text_of(tab, ".voyages li") == "{name} Won Lamplighter’s Round in {time}"
}

test "the bell stops a ship that only coasts, and she can race again" {
  set_time_limit(180s)
  tab = open_start_line()
  tab.click("Edge-on")
  tab.click("Cast off")
  wait(59s)
  expect tab.count(css("#verdict")) == 0 and text_of(tab, "#lap") == "Lap 2 of 3"
  wait(3s)

  // A minute at 44 knots is 2,640, on laps of about 1,700.
  expect text_of(tab, "#verdict, #your-result .time") == "Coffin Lane wins | 1.5 of 3 laps"
  expect text_of(tab, "#your-result .damage") == "0 letters lost, 0 fouls"
  expect tab.count(css(".jetsam")) == 0 and text_of(tab, "#rival-result .time").starts_with("57.")
  tab.click("Race again")
  expect text_of(tab, "#clock") == "0.0"
    and tab.value("Tiller") == "0"
    and tab.is_focused("Cast off")
  tab.click("Back to the yard")
  expect text_of(tab, "[aria-selected=true]") == "Lamplighter’s Round"
  tab.click("Past ships")
  expect text_of(tab, ".voyages small") == "Sailed Lamplighter’s Round, stopped by the bell"
}

test "coming second earns a time and no trophy, on the course sailed, whatever another tab does"
    with Speaker = Listener {} {
  set_time_limit(180s)
  tab = open_yard()
  tab.click("The Sun’s Doorstep")
  tab.click("Copy their rig")
  tab.click("To the start line")
  tab.click("Cast off")
  tab.store(
    :local,
    "regatta",
    `{"course":"bunting","log":{"voyages":[{"course":"bunting","name":"OLD RIG","ticks":3300,"has_won":false}]}}`,
  )
  sail_by_the_mark(tab)
  expect text_of(tab, "#verdict, #rival-result .time") == "Tinker’s Row wins | 53.68 s"
  time = text_of(tab, "#your-result .time")

  leave_the_finish(tab, "Back to the yard")
  expect tab.texts(css(".honors")) == ["", time, ""] and tab.count(role(:img, "won")) == 0
  tab.click("Past ships")
  expect tab.texts(css(".voyages small"))
    == ["Sailed The Sun’s Doorstep in {time}", "Sailed Bunting Alley in 55.00 s"]
}

test "neither street is said to win when the ships are level" {
  expect verdict(Race(Rig.bare(), :lamplighter)) == "A dead heat!"
}

fn words_picked_out(tab: BrowserTab) -> Text {
  List
    .filled_by(tab.count(css("#nameboard .picked")), at => {
      read_marks(tab, "#nameboard :nth-child({at + 1} of .picked)", "g[style]")
    })
    .join(" ")
}

test "the sea rig wins both of the first course's rosettes, once, and they're kept"
    with Speaker = Listener {} {
  set_time_limit(240s)
  tab = open_yard(save: save_of(sea_rig()))
  tab.click("To the start line")
  tab.click("Cast off")
  sail_by_the_mark(tab)
  expect text_of(tab, "#verdict") == "Your street wins!"
  expect tab.name_of(css("#nameboard .lettering")).contains("RUSTY RED SEA LADY")
  expect words_picked_out(tab) == "RED SEA LADY"
  expect text_of(tab, "#rosettes li") == "SEA LADY new! | RED SEA new!"
  expect tab.count(css("#rosettes .rosette.won")) == 2

  leave_the_finish(tab, "Race again")
  tab.click("Cast off")
  sail_by_the_mark(tab)
  expect text_of(tab, "#rosettes li") == "SEA LADY already held | RED SEA already held"
  leave_the_finish(tab, "Back to the yard")
  tab.reload()
  expect text_of(tab, ".entry .prizes li") == "SEA LADY held | RED SEA held"
  expect text_of(tab, "#dabs-left") == "0 dabs left"
}

test "with the tiller left square the sea rig has both prize names, but loses, and earns none"
    with Speaker = Listener {} {
  set_time_limit(180s)
  tab = open_yard(save: save_of(sea_rig()))
  tab.click("To the start line")
  tab.click("Cast off")
  wait(61s)
  expect text_of(tab, "#verdict") == "Coffin Lane wins" and words_picked_out(tab) == "RED SEA LADY"
  expect text_of(tab, "#rosettes") == "A prize name earns its rosette only with a win."
  expect tab.count(css(".rosette")) == 0
  leave_the_finish(tab, "Back to the yard")
  expect text_of(tab, ".entry .prizes li") == "SEA LADY to win | RED SEA to win"
}

test "a win with another course's prize names picks out nothing, and earns nothing"
    with Speaker = Listener {} {
  set_time_limit(180s)
  tab = open_yard(save: save_of(sea_rig()))
  tab.click("The Sun’s Doorstep")
  tab.click("To the start line")
  tab.click("Cast off")
  sail_by_the_mark(tab)
  expect text_of(tab, "#verdict") == "Your street wins!"
  expect tab.name_of(css("#nameboard .lettering")).contains("RED SEA LADY")
  expect tab.count(css(".picked, #rosettes")) == 0
  leave_the_finish(tab, "Back to the yard")
  tab.click("Lamplighter’s Round")
  expect text_of(tab, ".entry .prizes li") == "SEA LADY to win | RED SEA to win"
}

test "Gilt Parade comes home with the letters that it varnished, and without those that it thinned"
    with Speaker = Listener {} {
  set_time_limit(180s)
  tab = open_yard(save: save_of(Rig.of([:sweep])))
  tab.click("Bunting Alley")
  tab.click("To the start line")
  tab.click("Cast off")
  wait(61s)
  expect text_of(tab, "#rival-result .time, #rival-name")
    == "50.03 s | YES HAM & NAILS GOLD RINGS TEA LADY PET FOE HE WEPT"
}

test "on a tablet, taps on the tiller that run on past the line leave the finish up"
    with Speaker = Listener {} {
  set_time_limit(180s)
  tab = open_start_line()
  tab.resize(768, 1024)
  tab.click("Cast off")
  tiller = tab.bounding_box("Tiller")
  hushes = Speaker.hush.calls.size
  wait(50s)
  var taps_too_many = 0
  while taps_too_many < 2 {
    wait(700ms)
    if Speaker.say.calls.size > 0 { taps_too_many += 1 }
    press_spot(tab, tiller, by: :finger)
  }

  expect tab.count(css("#verdict")) == 1
  expect Speaker.say.calls.size == 1 and Speaker.hush.calls.size == hushes
  wait(1300ms)
  tab.tap("Race again")
  expect tab.is_visible("Cast off")
  tab.click("Back to the yard")
  tab.click("Past ships")
  expect tab.count(css(".voyages li")) == 1
}

// Coasts to the bell, and returns within 50 ms of the finish's opening.
fn coast_to_the_finish(tab: BrowserTab, at_the_last_second: fn()) {
  tab.click("Edge-on")
  tab.click("Cast off")
  wait(59s)
  at_the_last_second()
  while tab.count(css("#verdict")) == 0 { wait(50ms) }
}

fn expect_untouched(tab: BrowserTab, names_read: Int) {
  expect tab.count(css("#verdict")) == 1 and tab.is_focused("Back to the yard")
  expect Speaker.say.calls.size == names_read
}

test "no press that begins in the finish's first second and a half does anything to it"
    with Speaker = Listener {} {
  set_time_limit(240s)
  presser = each(Presser.mouse, Presser.finger)
  tab = open_start_line()
  coast_to_the_finish(tab, () => {})
  spots = tab.bounding_boxes(css("dialog button, #nameboard"))
  race_again = tab.bounding_box("Race again")
  for pause in [0ms, 1400ms] {
    wait(pause)
    for spot in spots {
      press_spot(tab, spot, by: presser)
      expect_untouched(tab, 1)
    }
  }

  // It's when a press begins that counts, and not when it ends.
  presser.down(tab, race_again)
  wait(150ms)
  presser.up(tab)
  expect_untouched(tab, 1)
  press_spot(tab, race_again, by: presser)
  expect tab.is_visible("Cast off")

  // The next finish has its own second and a half, and this press begins before it opens.
  coast_to_the_finish(tab, () => presser.down(tab, race_again))
  presser.up(tab)
  expect_untouched(tab, 2)
  press_spot(tab, race_again, by: presser)
  expect_untouched(tab, 2)
}

test "keys work on the finish at once, even after a press that did nothing"
    with Speaker = Listener {} {
  set_time_limit(180s)
  (keys, next) = each(
    ("escape", "To the start line"),
    ("enter", "To the start line"),
    ("shift+tab space", "Cast off"),
  )
  tab = open_start_line()
  coast_to_the_finish(tab, () => {})
  tab.click("Read it out")
  expect_untouched(tab, 1)
  for key in keys.words() { tab.press(key) }
  expect tab.count(css("#verdict")) == 0 and tab.is_visible(next)
}
