// Where the race screen puts its parts. session.tests has what its buttons do.
import test_tabs { css, wait }
import ../speaker { Listener, Speaker }
import ../testing/layout { is_inside, shows_whole, start_line_windows }
import ./helpers { open_each_start_line, open_start_line }

with test_tabs, Speaker = Listener {}

test "on a small phone, Cast off and the tiller show without scrolling" {
  tab = open_start_line()
  tab.resize(360, 640)
  expect shows_whole(tab, "Cast off", 360, 640) and shows_whole(tab, "Tiller", 360, 640)
}

test "the briefing, the pause and the tiller show whole, on every course and in any window" {
  set_time_limit(120s)
  tab = open_each_start_line()
  for button in ["Cast off", "Sail on"] {
    for (width, height) in start_line_windows {
      tab.resize(width, height)
      for part in [".placard", ".tiller"] {
        expect shows_whole(tab, css(part), width, height)
          and not tab.overflows_horizontally(css(part))
      }

      placard = tab.bounding_box(css(".placard"))
      expect tab.bounding_boxes(css(".placard > *")).all(it => is_inside(it, placard))
      expect not placard.overlaps(tab.bounding_box(css(".tiller")))
    }

    tab.click(css(".placard button", text: button))
    tab.click("Pause")
  }
}

test "on a small phone, Start again shows whole, and neither covers nor moves the tiller" {
  set_time_limit(120s)
  tab = open_start_line()
  tab.resize(360, 640)
  tab.type("Tiller", "20")
  tab.click("Cast off")
  steering = tab.bounding_box(css(".tiller"))
  wait(48s)
  (advice, offer) = (tab.bounding_box(css("#advice")), tab.bounding_box("Start again"))
  bar = tab.bounding_box(css(".coaching"))
  expect is_inside(advice, bar) and is_inside(offer, bar) and not offer.overlaps(advice)
  for is_paused in [false, true] {
    if is_paused { tab.click("Pause") }
    expect shows_whole(tab, "Start again", 360, 640)
    expect tab.bounding_box(css(".tiller")) == steering
    expect not tab.bounding_box("Start again").overlaps(steering)
  }
}
