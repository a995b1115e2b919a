import test_tabs { css, open_tab, wait }
import ../testing/reading { text_of, transform_of }
import ./helpers { open_start_line }

with test_tabs

test "both ships wait on the line until you cast off" {
  tab = open_start_line()
  wait(2s)

  // The start is 225 from Mercury, up and to the left.
  expect transform_of(tab, ".boat.yours") == [-159.1, -159.1]
  expect transform_of(tab, ".boat.rival") == [-159.1, -159.1]
  expect text_of(tab, "#clock, #lap") == "0.0 | Lap 1 of 3"
  tab.press("space")
  wait(2s)
  expect text_of(tab, "#clock") == "2.0" and transform_of(tab, ".boat.yours")[0] > -100.0
}

test "a pause stops the clock, and sailing on doesn't make up the time" {
  set_time_limit(120s)
  tab = open_start_line()
  wait(1s)
  tab.click("Cast off")
  wait(2s)
  if each(true, false) { tab.press(each("p", "escape")) } else { tab.click("Pause") }
  wait(5s)
  expect text_of(tab, "#clock") == "2.0"
  tab.click(css(each("nav button", ".placard button"), text: "Sail on"))
  wait(1s)
  expect text_of(tab, "#clock") == "3.0"
}

test "a race that's abandoned leaves nothing behind for the next" {
  set_time_limit(120s)
  tab = open_start_line()
  tab.click("Cast off")
  tab.key_down("right")
  wait(3s)
  tab.click("Pause")
  tab.click("Back to the yard")
  tab.click("To the start line")
  wait(1s)
  expect text_of(tab, "#clock") == "0.0"
  tab.click("Cast off")
  wait(500ms)
  expect transform_of(tab, ".yours .canvas")[0].abs() < 25.0
}

test "each course has its own buoys and rival" {
  set_time_limit(120s)
  (title, street, buoys) =
    each(("The Sun’s Doorstep", "Tinker’s Row", 4), ("Bunting Alley", "Gilt Parade", 6))
  tab = open_tab("/")
  tab.click(title)
  tab.reload()
  tab.click("To the start line")
  expect tab.count(css(".buoy")) == buoys and text_of(tab, ".boat.rival .name") == street
}

test "leaving the window pauses the race, and lets go of a held key" {
  tab = open_start_line()
  tab.click("Cast off")
  tab.key_down("right")
  tab.hide()
  tab.show()
  wait(2s)
  expect tab.is_visible("Sail on") and tab.value("Tiller") == "3"
}

test "P pauses the race and sails on again, and holding it down does neither twice" {
  set_time_limit(120s)
  tab = open_start_line()
  tab.click("Cast off")
  tab.key_down("p")
  tab.key_repeat("p")
  tab.key_up("p")
  expect tab.is_visible("Sail on")
  tab.press("p")
  expect tab.is_visible("Pause") and not tab.is_visible("Sail on")
}

test "nothing pauses at the start line, Ctrl steers nothing, and Escape pauses but never sails on" {
  set_time_limit(120s)
  tab = open_start_line()
  for key in ["p", "escape"] {
    tab.press(key)
    wait(1s)
    expect tab.is_visible("Cast off") and text_of(tab, "#clock") == "0.0"
  }

  tab.click("Cast off")
  for key in ["ctrl+right", "ctrl+down"] {
    tab.press(key)
    wait(500ms)
    expect tab.value("Tiller") == "0"
  }

  for key in ["escape", "escape", "down"] {
    tab.press(key)
    wait(1s)
    expect tab.is_visible("Sail on") and text_of(tab, "#clock") == "1.0"
  }

  expect tab.value("Tiller") == "-90"
}
