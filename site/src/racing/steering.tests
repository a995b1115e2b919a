import test_tabs { becomes_true, css, role, wait }
import ../testing/reading { text_of, transform_of }
import ./helpers { follow_the_mark, open_start_line }

with test_tabs

test "an arrow key moves the tiller for as long as it's held, as far as edge-on" {
  set_time_limit(120s)
  tab = open_start_line()
  tab.click("Cast off")
  wait(500ms)
  tab.key_down("right")
  wait(1s)
  tab.key_up("right")
  wait(1s)
  expect tab.value("Tiller") == "78"
  tab.press_in("Tiller", "left")
  expect tab.value("Tiller") == "75"
  tab.key_down("left")
  wait(4s)
  expect tab.value("Tiller") == "-90" and text_of(tab, "#tilt") == "edge-on"
  expect transform_of(tab, ".yours .canvas") == [-90.0]
}

test "the buttons and their keys put the sail edge-on or square" {
  tab = open_start_line()
  by_key = each(true, false)
  if by_key { tab.press("down") } else { tab.click("Edge-on") }
  expect tab.value("Tiller") == "-90"
  if by_key { tab.press("up") } else { tab.click("Square") }
  expect tab.value("Tiller") == "0"
}

test "dragging across the chart moves the tiller, and hovering doesn't" {
  tab = open_start_line()
  chart = role(:img, "The course round Mercury")
  tab.point_at(chart, -300.0, 0.0)
  tab.pointer_down()
  tab.point_at(chart, -202.0, 0.0)
  tab.pointer_up()
  tab.point_at(chart, -100.0, 0.0)
  expect tab.value("Tiller") == "36"
}

test "the last dot is where the ship will be in five seconds" {
  set_time_limit(120s)
  tab = open_start_line()

  // The dots take the sail as it stands, so this uses a rig that has no tin to swing.
  tab.click("Back to the yard")
  tab.click("Copy their rig")
  tab.click("To the start line")
  tab.type("Tiller", each("-60", "70"))
  dot = transform_of(tab, ".dot:nth-last-child(1 of .dot)")
  wait(1s)
  tab.click("Cast off")
  wait(5s)
  ship = transform_of(tab, ".boat.yours")
  expect (ship[0] - dot[0]).hypot(ship[1] - dot[1]) < 4.0
}

test "the advice and the gold mark follow the ship round a lap" {
  set_time_limit(120s)
  tab = open_start_line()
  tab.click("Cast off")
  var heard = List<Text>()
  for _ in 0..50 {
    advice = text_of(tab, "#advice").cut('.').0
    if heard.last() != advice { heard.push(advice) }
    if advice.starts_with("Everyone coasts") {
      ship = transform_of(tab, ".boat.yours")
      expect ship[0] > 0.0 and ship[1].abs() <= 100.0
      expect text_of(tab, "#fastest") == "edge-on" and transform_of(tab, ".diamond") == [-90.0]
    }

    follow_the_mark(tab)
  }

  expect heard == [
    "Ease the sail open",
    "You’re running before the light",
    "Everyone coasts in the shadow",
    "You’re heading into the light",
    "Ease the sail open",
  ]
}

test "someone who never touches the tiller is warned, and then fouls the bunting" {
  set_time_limit(120s)
  tab = open_start_line()
  tab.click("Back to the yard")
  tab.click("Bunting Alley")
  tab.click("To the start line")
  tab.click("Cast off")
  expect becomes_true(55s, () => text_of(tab, "#advice").starts_with("You’re too close in!"))
  expect tab.count(css(".dot.fouled")) > 0 and tab.count(css(".yours .mishap")) == 0
  expect becomes_true(6s, () => tab.count(css(".yours .mishap")) == 1)
}

test "the needle shows the sail and not the tiller, and the gold mark shows the fastest tilt" {
  tab = open_start_line()
  tab.click("Edge-on")
  expect text_of(tab, "#tilt, #fastest") == "square | 14° left"
  expect tab.attribute("Tiller", "aria-valuetext") == "edge-on"
  expect (tab.attribute(css(".needle"), "style") else "").contains(" 50%")
  expect (tab.attribute(css(".gold-mark"), "style") else "").contains(" 42.2%")
}

// A test can't hold the right button down, so a drag with it has to be tried by hand.
test "a move after a right click on the chart leaves the tiller square, and a left drag moves it" {
  tab = open_start_line()
  chart = css(".chart")
  tab.point_at(chart, 300.0, 200.0)
  tab.right_click(chart)
  tab.point_at(chart, 400.0, 200.0)
  expect tab.value("Tiller") == "0"
  tab.point_at(chart, 300.0, 200.0)
  tab.pointer_down()
  tab.point_at(chart, 400.0, 200.0)
  tab.pointer_up()
  expect (tab.value("Tiller").to_int() else 0) > 0
}
