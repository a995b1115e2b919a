import test_tabs { becomes_true, css, wait }
import ../rules/course { Course }
import ../rules/helpers as rigs { shops_on }
import ../rules/outfit { first_rig }
import ../speaker { Listener, Speaker }
import ../testing/layout { is_inside, start_line_windows }
import ../testing/opening { open_yard, save_of }
import ../testing/reading { attribute_of, number_of, read_marks, transform_of }
import ./helpers { follow_the_mark, open_each_start_line, open_start_line }

with test_tabs, Speaker = Listener {}

test "Mercury, its shadow and the blistering line are drawn where the rules have them" {
  tab = open_start_line()
  expect number_of(tab, ".rock", "r") == 100.0
  expect number_of(tab, ".shadow", "y") == -100.0 and number_of(tab, ".shadow", "height") == 200.0
  expect tab.attribute(css(".shadow"), "x") is none

  // The light is 120% as strong at 800 / √1.2 from the Sun, which is 69.7 short of Mercury.
  expect attribute_of(tab, ".blister-line", "d").starts_with("M -69.70")
}

test "the line and the buoys are drawn where the course has them" {
  tab = open_start_line()
  expect tab.is_visible("Beat Coffin Lane over 3 laps. The bell goes at one minute.")
  expect tab.count(css("[transform='rotate(225)'] > .finish-line")) == 1
  for at, (bearing, radius) in [(290.0, 160.0), (70.0, 170.0), (160.0, 170.0)] {
    bunting = ":nth-child({at + 1} of .bunting)"
    expect transform_of(tab, bunting) == [bearing]
      and number_of(tab, "{bunting} .buoy", "cx") == radius
  }
}

test "a boat's planks, her reflection and the dial all follow your own sail" {
  tab = open_start_line()

  // At an eighth of their size, the undertaker's begins 242 cm left of the mast and the tuner's 12
  // right.
  expect number_of(tab, ".yours :nth-child(1 of .plank)", "y") == -30.25
  expect number_of(tab, ".yours :nth-child(2 of .plank)", "y") == 1.5

  tab.click("Edge-on")
  tab.click("Cast off")
  wait(5s)
  expect transform_of(tab, ".dial .pointer")[0].is_near(-90.0, 0.1)
  expect transform_of(tab, ".yours .reflection")[0].is_near(-180.0, 0.1)
  (dial, yours) = (transform_of(tab, ".dial"), transform_of(tab, ".boat.yours"))
  expect dial[0].is_near(yours[0], 0.1) and dial[1].is_near(yours[1], 0.1)
  expect transform_of(tab, ".boat.rival")[0] > yours[0] + 20.0

  // She's clear of everything, so none of her dots is red.
  expect tab.count(css(".dot")) == 25 and tab.count(css(".dot.fouled")) == 0
}

test "a ship is drawn dark in Mercury's shadow, and not before" {
  tab = open_start_line()
  gloom = ".yours [data-shop=jeweler] .gloom"
  expect number_of(tab, gloom, "opacity") == 0.0
  tab.click("Cast off")
  while transform_of(tab, ".boat.yours")[1] <= -100.0 {
    expect tab.count(css(".yours.coasting")) == 0 and number_of(tab, gloom, "opacity") < 0.25
    wait(500ms)
  }

  expect tab.count(css(".yours.coasting")) == 1 and number_of(tab, gloom, "opacity") == 0.7
}

test "the letters that are left on the chart are those that she lost, where she lost them" {
  set_time_limit(120s)
  tab = open_start_line()
  tab.click("Edge-on")
  tab.click("Cast off")
  wait(30s)
  tab.click("Square")
  expect becomes_true(10s, () => tab.count(css(".jetsam")) > 0)
  (letter, ship) = (transform_of(tab, ":nth-child(1 of .jetsam)"), transform_of(tab, ".boat.yours"))
  expect (letter[0] - ship[0]).hypot(letter[1] - ship[1]) < 15.0

  wait(2s)
  left_behind = read_marks(tab, ".space", ".jetsam")
  scars = shops_on(first_rig)
    .map(shop => read_marks(tab, ".yours [data-shop={shop.name}]", ".scar"))
    .join("")
  expect left_behind.size > 2 and left_behind.bytes.sorted() == scars.bytes.sorted()
}

// The box round a line of type is about 1.15 times the type's size.
const eleven_pixel_line = 12.6

test "on a small phone, your ship's label is at least eleven pixels in size" {
  tab = open_start_line()
  tab.resize(360, 640)
  expect tab.bounding_box(css(".yours .name")).height >= eleven_pixel_line
}

test "every word on the chart is eleven pixels or more, whole and clear of the rest, in any window" {
  set_time_limit(120s)
  tab = open_each_start_line()
  for (width, height) in start_line_windows[..] + [(320, 568), (844, 390)] {
    tab.resize(width, height)
    edges = tab.bounding_box(css(".chart"))
    words = tab.bounding_boxes(css(".chart text"))
    expect words.size == 6
    for at, word in words {
      expect word.height >= eleven_pixel_line and is_inside(word, edges)
      expect not words[..at].any(it => it.overlaps(word))
    }
  }
}

test "the chart's words are eleven pixels or more under way too, and so is the cry of a foul" {
  set_time_limit(120s)
  tab = open_start_line()
  tab.resize(360, 640)
  tab.type("Tiller", "20")
  tab.click("Cast off")
  expect becomes_true(48s, () => tab.count(css(".mishap")) == 1)
  words = tab.bounding_boxes(css(".chart text"))
  expect words.size == 7 and words.all(it => it.height >= eleven_pixel_line)
}

test "in a close race, each ship's label keeps off the other ship and her label, and on the chart" {
  set_time_limit(240s)
  tab = open_yard(save: save_of(Course.lamplighter.rival().rig))
  (width, height) = each((360, 640), (1280, 800))
  tab.resize(width, height)
  tab.click("To the start line")
  tab.click("Cast off")
  var close_calls = 0
  for _ in 0..44 {
    follow_the_mark(tab)
    (ships, names) =
      (tab.bounding_boxes(css(".boat .stays")), tab.bounding_boxes(css(".boat .name")))
    expect not names[0].overlaps(ships[1]) and not names[1].overlaps(ships[0])
    expect not names[0].overlaps(names[1])
    edges = tab.bounding_box(css(".chart"))
    expect names.all(it => edges.y <= it.y and it.y + it.height <= edges.y + edges.height)
    if ships[0].overlaps(ships[1]) { close_calls += 1 }
  }

  expect close_calls > 10
}
