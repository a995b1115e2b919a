import test_tabs { BrowserTab, css, wait }
import ../speaker { Listener, Speaker }
import ../testing/layout { is_inside, shows_whole, start_line_windows }
import ../testing/opening { open_yard }
import ../testing/pressing { press_spot }
import ../testing/reading { text_of }
import ./helpers {
  follow_the_mark, leave_the_finish, open_each_start_line, open_start_line, sail_by_the_mark,
}

with test_tabs, Speaker = Listener {}

fn past_ships(tab: BrowserTab) -> List<Text> {
  tab.click("Past ships")
  entries = tab.texts(css(".voyages li"))
  tab.click("Close")
  entries
}

test "a ship that's blown backward can start again, and that race is neither recorded nor named" {
  set_time_limit(120s)
  tab = open_start_line()
  start_line = tab.screen()
  tab.type("Tiller", "20")
  tab.click("Cast off")
  wait(40s)
  expect not tab.is_visible("Start again")
  wait(8s)
  expect tab.count(css(".yours .scar")) > 0 and tab.count(css(".rival .scar")) > 0
  if each(true, false) { tab.click("Start again") } else { tab.press_in("Start again", "space") }
  wait(15s)
  expect text_of(tab, "#clock") == "0.0" and tab.count(css(".scar, .jetsam")) == 0
  expect tab.screen() == start_line and tab.is_focused("Cast off")
  expect Speaker.say.calls.is_empty()
  tab.click("Back to the yard")
  expect past_ships(tab).is_empty()
  tab.reload()
  expect past_ships(tab).is_empty()
}

test "if the offer to start again is ignored, the race runs on to the bell and is recorded" {
  set_time_limit(120s)
  tab = open_start_line()
  tab.type("Tiller", "20")
  tab.click("Cast off")
  wait(48s)
  for button in ["Pause", "Sail on"] {
    tab.click(css("nav button", text: button))
    expect tab.count("Start again") == 1
  }

  wait(13s)
  expect text_of(tab, "#clock, #verdict") == "60.0 | Coffin Lane wins"
  expect tab.count(css("button", text: "Start again")) == 0
  leave_the_finish(tab, "Back to the yard")
  expect past_ships(tab).size == 1
}

fn outcome(tab: BrowserTab) -> Text { text_of(tab, ".reads, #verdict, .results") }

test "a paused race that's started again by the keyboard ends just as a first race does" {
  set_time_limit(240s)
  tab = open_start_line()
  tab.press("enter")
  sail_by_the_mark(tab)
  first_result = outcome(tab)
  tab.reload()
  tab.click("To the start line")
  first_save = tab.stored(:local, "regatta")
  tab.press("enter")
  tab.key_down("right")
  wait(10s)
  for key in ["p", "shift+tab", "enter"] { tab.press(key) }
  expect text_of(tab, "#clock") == "0.0" and tab.stored(:local, "regatta") == first_save
  tab.press("enter")
  sail_by_the_mark(tab)
  expect outcome(tab) == first_result
  leave_the_finish(tab, "Back to the yard")
  entries = past_ships(tab)
  expect entries.size == 2 and entries[0] == entries[1]
}

test "starting again keeps this race's rig and course, whatever another tab has saved" {
  tab = open_start_line()
  start_line = tab.screen()
  tab.click("Cast off")
  wait(2s)
  other = `{"rig":{"shops":["sweep",null,null,null,null,null]},"course":"bunting"}`
  tab.store(:local, "regatta", other)
  tab.click("Pause")
  tab.click("Start again")
  expect tab.screen() == start_line and tab.stored(:local, "regatta") == other
}

test "holding Enter down on Start again doesn't cast off as well" {
  tab = open_start_line()
  tab.click("Cast off")
  tab.click("Pause")
  tab.focus("Start again")
  tab.key_down("enter")
  tab.key_repeat("enter")
  tab.key_up("enter")
  expect tab.is_focused("Cast off")
}

test "on a small phone, Cast off and the tiller show without scrolling" {
  tab = open_start_line()
  tab.resize(360, 640)
  expect shows_whole(tab, "Cast off", 360, 640) and shows_whole(tab, "Tiller", 360, 640)
}

test "the briefing, the pause and the tiller show whole, on every course and in any window" {
  set_time_limit(120s)
  tab = open_each_start_line()
  for button in ["Cast off", "Sail on"] {
    for (width, height) in start_line_windows {
      tab.resize(width, height)
      for part in [".placard", ".tiller"] {
        expect shows_whole(tab, css(part), width, height)
          and not tab.overflows_horizontally(css(part))
      }

      placard = tab.bounding_box(css(".placard"))
      expect tab.bounding_boxes(css(".placard > *")).all(it => is_inside(it, placard))
      expect not placard.overlaps(tab.bounding_box(css(".tiller")))
    }

    tab.click(css(".placard button", text: button))
    tab.click("Pause")
  }
}

test "on a small phone, Start again shows whole, and neither covers nor moves the tiller" {
  set_time_limit(120s)
  tab = open_start_line()
  tab.resize(360, 640)
  tab.type("Tiller", "20")
  tab.click("Cast off")
  steering = tab.bounding_box(css(".tiller"))
  wait(48s)
  (advice, offer) = (tab.bounding_box(css("#advice")), tab.bounding_box("Start again"))
  bar = tab.bounding_box(css(".coaching"))
  expect is_inside(advice, bar) and is_inside(offer, bar) and not offer.overlaps(advice)
  for is_paused in [false, true] {
    if is_paused { tab.click("Pause") }
    expect shows_whole(tab, "Start again", 360, 640)
    expect tab.bounding_box(css(".tiller")) == steering
    expect not tab.bounding_box("Start again").overlaps(steering)
  }
}

test "pressing where Pause was sails on, and the ways out of a pause record nothing" {
  set_time_limit(120s)
  (width, height) = each((1366, 800), (768, 1024), (360, 640))
  tab = open_start_line()
  tab.resize(width, height)
  for way_out in ["Start again", "Back to the yard"] {
    tab.click("Cast off")
    wait(1s)
    spot = tab.bounding_box("Pause")
    press_spot(tab, spot)
    wait(2s)
    expect text_of(tab, "nav .ghost:not(.icon), #clock") == "Sail on | 1.0"
    press_spot(tab, spot)
    wait(1s)
    expect text_of(tab, "#clock") == "2.0" and tab.bounding_box("Pause") == spot
    press_spot(tab, spot)
    wait(1s)
    tab.click(way_out)
  }

  expect past_ships(tab).is_empty()
}

test "however a race is paused, every part of the spot where Pause was sails on, in any window" {
  set_time_limit(180s)
  tab = open_yard(has_touch_screen: each(true, false))
  tab.click("To the start line")
  tab.click("Cast off")
  for (width, height) in start_line_windows {
    tab.resize(width, height)
    spot = tab.bounding_box("Pause")
    for (key, across) in [("p", 0.05), ("escape", 0.95)] {
      tab.press(key)
      expect not tab.is_visible("Pause")
      press_spot(tab, spot, across: across)
      wait(500ms)
      expect tab.is_visible("Pause")
    }
  }

  expect text_of(tab, "#clock") == "{start_line_windows.size}.0"
}

test "a race that's paused and resumed again and again ends just as one that isn't" {
  set_time_limit(240s)
  tab = open_start_line()
  tab.press("enter")
  sail_by_the_mark(tab)
  unbroken = outcome(tab)
  tab.press_in("Race again", "enter")
  tab.press("enter")
  for turn in 0..120 {
    if tab.count(css("#verdict")) == 1 { break }
    if turn % 10 == 5 {
      tab.click("Pause")
      wait(750ms)
      match turn / 10 % 3 {
        0 => tab.click(css("nav .ghost:not(.icon)"))
        1 => tab.click(css(".placard button", text: "Sail on"))
        else => tab.press("p")
      }
    }

    follow_the_mark(tab)
  }

  expect outcome(tab) == unbroken
}
