// Starting a race, pausing it, and abandoning it.
import test_tabs { BrowserTab, css, open_tab, wait }
import ../speaker { Listener }
import ../testing/layout { start_line_windows }
import ../testing/opening { open_yard }
import ../testing/pressing { press_spot }
import ../testing/reading { text_of, transform_of }
import ./helpers { follow_the_mark, leave_the_finish, open_start_line, sail_by_the_mark }

with test_tabs

fn past_ships(tab: BrowserTab) -> List<Text> {
  tab.click("Past ships")
  entries = tab.texts(css(".voyages li"))
  tab.click("Close")
  entries
}

fn outcome(tab: BrowserTab) -> Text { text_of(tab, ".reads, #verdict, .results") }

test "both ships wait on the line until you cast off" {
  tab = open_start_line()
  wait(2s)

  // The start is 225 from Mercury, up and to the left.
  expect transform_of(tab, ".boat.yours") == [-159.1, -159.1]
  expect transform_of(tab, ".boat.rival") == [-159.1, -159.1]
  expect text_of(tab, "#clock, #lap") == "0.0 | Lap 1 of 3"
  tab.press("space")
  wait(2s)
  expect text_of(tab, "#clock") == "2.0" and transform_of(tab, ".boat.yours")[0] > -100.0
}

test "each course has its own buoys and rival" {
  set_time_limit(120s)
  (title, street, buoys) =
    each(("The Sun’s Doorstep", "Tinker’s Row", 4), ("Bunting Alley", "Gilt Parade", 6))
  tab = open_tab("/")
  tab.click(title)
  tab.reload()
  tab.click("To the start line")
  expect tab.count(css(".buoy")) == buoys and text_of(tab, ".boat.rival .name") == street
}

test "a pause stops the clock, and sailing on doesn't make up the time" {
  set_time_limit(120s)
  tab = open_start_line()
  wait(1s)
  tab.click("Cast off")
  wait(2s)
  if each(true, false) { tab.press(each("p", "escape")) } else { tab.click("Pause") }
  wait(5s)
  expect text_of(tab, "#clock") == "2.0"
  tab.click(css(each("nav button", ".placard button"), text: "Sail on"))
  wait(1s)
  expect text_of(tab, "#clock") == "3.0"
}

test "P pauses the race and sails on again, and holding it down does neither twice" {
  set_time_limit(120s)
  tab = open_start_line()
  tab.click("Cast off")
  tab.key_down("p")
  tab.key_repeat("p")
  tab.key_up("p")
  expect tab.is_visible("Sail on")
  tab.press("p")
  expect tab.is_visible("Pause") and not tab.is_visible("Sail on")
}

test "nothing pauses at the start line, Ctrl steers nothing, and Escape pauses but never sails on" {
  set_time_limit(120s)
  tab = open_start_line()
  for key in ["p", "escape"] {
    tab.press(key)
    wait(1s)
    expect tab.is_visible("Cast off") and text_of(tab, "#clock") == "0.0"
  }

  tab.click("Cast off")
  for key in ["ctrl+right", "ctrl+down"] {
    tab.press(key)
    wait(500ms)
    expect tab.value("Tiller") == "0"
  }

  for key in ["escape", "escape", "down"] {
    tab.press(key)
    wait(1s)
    expect tab.is_visible("Sail on") and text_of(tab, "#clock") == "1.0"
  }

  expect tab.value("Tiller") == "-90"
}

test "leaving the window pauses the race, and lets go of a held key" {
  tab = open_start_line()
  tab.click("Cast off")
  tab.key_down("right")
  tab.hide()
  tab.show()
  wait(2s)
  expect tab.is_visible("Sail on") and tab.value("Tiller") == "3"
}

test "pressing where Pause was sails on, and the ways out of a pause record nothing"
    with Speaker = Listener {} {
  set_time_limit(120s)
  (width, height) = each((1366, 800), (768, 1024), (360, 640))
  tab = open_start_line()
  tab.resize(width, height)
  for way_out in ["Start again", "Back to the yard"] {
    tab.click("Cast off")
    wait(1s)
    spot = tab.bounding_box("Pause")
    press_spot(tab, spot)
    wait(2s)
    expect text_of(tab, "nav .ghost:not(.icon), #clock") == "Sail on | 1.0"
    press_spot(tab, spot)
    wait(1s)
    expect text_of(tab, "#clock") == "2.0" and tab.bounding_box("Pause") == spot
    press_spot(tab, spot)
    wait(1s)
    tab.click(way_out)
  }

  expect past_ships(tab).is_empty()
}

test "however a race is paused, every part of the spot where Pause was sails on, in any window"
    with Speaker = Listener {} {
  set_time_limit(180s)
  tab = open_yard(has_touch_screen: each(true, false))
  tab.click("To the start line")
  tab.click("Cast off")
  for (width, height) in start_line_windows {
    tab.resize(width, height)
    spot = tab.bounding_box("Pause")
    for (key, across) in [("p", 0.05), ("escape", 0.95)] {
      tab.press(key)
      expect not tab.is_visible("Pause")
      press_spot(tab, spot, across: across)
      wait(500ms)
      expect tab.is_visible("Pause")
    }
  }

  expect text_of(tab, "#clock") == "{start_line_windows.size}.0"
}

test "a race that's paused and resumed again and again ends just as one that isn't"
    with Speaker = Listener {} {
  set_time_limit(240s)
  tab = open_start_line()
  tab.press("enter")
  sail_by_the_mark(tab)
  unbroken = outcome(tab)
  tab.press_in("Race again", "enter")
  tab.press("enter")
  for turn in 0..120 {
    if tab.count(css("#verdict")) == 1 { break }
    if turn % 10 == 5 {
      tab.click("Pause")
      wait(750ms)
      match turn / 10 % 3 {
        0 => tab.click(css("nav .ghost:not(.icon)"))
        1 => tab.click(css(".placard button", text: "Sail on"))
        else => tab.press("p")
      }
    }

    follow_the_mark(tab)
  }

  expect outcome(tab) == unbroken
}

test "a race that's abandoned leaves nothing behind for the next" {
  set_time_limit(120s)
  tab = open_start_line()
  tab.click("Cast off")
  tab.key_down("right")
  wait(3s)
  tab.click("Pause")
  tab.click("Back to the yard")
  tab.click("To the start line")
  wait(1s)
  expect text_of(tab, "#clock") == "0.0"
  tab.click("Cast off")
  wait(500ms)
  expect transform_of(tab, ".yours .canvas")[0].abs() < 25.0
}

test "a ship that's blown backward can start again, and that race is neither recorded nor named"
    with Speaker = Listener {} {
  set_time_limit(120s)
  tab = open_start_line()
  start_line = tab.screen()
  tab.type("Tiller", "20")
  tab.click("Cast off")
  wait(40s)
  expect not tab.is_visible("Start again")
  wait(8s)
  expect tab.count(css(".yours .scar")) > 0 and tab.count(css(".rival .scar")) > 0
  if each(true, false) { tab.click("Start again") } else { tab.press_in("Start again", "space") }
  wait(15s)
  expect text_of(tab, "#clock") == "0.0" and tab.count(css(".scar, .jetsam")) == 0
  expect tab.screen() == start_line and tab.is_focused("Cast off")
  expect Speaker.say.calls.is_empty()
  tab.click("Back to the yard")
  expect past_ships(tab).is_empty()
  tab.reload()
  expect past_ships(tab).is_empty()
}

test "if the offer to start again is ignored, the race runs on to the bell and is recorded"
    with Speaker = Listener {} {
  set_time_limit(120s)
  tab = open_start_line()
  tab.type("Tiller", "20")
  tab.click("Cast off")
  wait(48s)
  for button in ["Pause", "Sail on"] {
    tab.click(css("nav button", text: button))
    expect tab.count("Start again") == 1
  }

  wait(13s)
  expect text_of(tab, "#clock, #verdict") == "60.0 | Coffin Lane wins"
  expect tab.count(css("button", text: "Start again")) == 0
  leave_the_finish(tab, "Back to the yard")
  expect past_ships(tab).size == 1
}

test "a paused race that's started again by the keyboard ends just as a first race does"
    with Speaker = Listener {} {
  set_time_limit(240s)
  tab = open_start_line()
  tab.press("enter")
  sail_by_the_mark(tab)
  first_result = outcome(tab)
  tab.reload()
  tab.click("To the start line")
  first_save = tab.stored(:local, "regatta")
  tab.press("enter")
  tab.key_down("right")
  wait(10s)
  for key in ["p", "shift+tab", "enter"] { tab.press(key) }
  expect text_of(tab, "#clock") == "0.0" and tab.stored(:local, "regatta") == first_save
  tab.press("enter")
  sail_by_the_mark(tab)
  expect outcome(tab) == first_result
  leave_the_finish(tab, "Back to the yard")
  entries = past_ships(tab)
  expect entries.size == 2 and entries[0] == entries[1]
}

test "starting again keeps this race's rig and course, whatever another tab has saved"
    with Speaker = Listener {} {
  tab = open_start_line()
  start_line = tab.screen()
  tab.click("Cast off")
  wait(2s)
  other = `{"rig":{"shops":["sweep",null,null,null,null,null]},"course":"bunting"}`
  tab.store(:local, "regatta", other)
  tab.click("Pause")
  tab.click("Start again")
  expect tab.screen() == start_line and tab.stored(:local, "regatta") == other
}

test "holding Enter down on Start again doesn't cast off as well" with Speaker = Listener {} {
  tab = open_start_line()
  tab.click("Cast off")
  tab.click("Pause")
  tab.focus("Start again")
  tab.key_down("enter")
  tab.key_repeat("enter")
  tab.key_up("enter")
  expect tab.is_focused("Cast off")
}
