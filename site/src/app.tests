import test_tabs { css, open_tab, wait }

with test_tabs

test "both screens fit a phone, a tablet and a laptop" {
  set_time_limit(120s)
  tab = open_tab("/")
  tab.set_frame_rate(4)
  tab.resize(each(360, 800, 1280), 800)
  expect not tab.overflows_horizontally(css("html"))
  tab.click("To the start line")
  expect not tab.overflows_horizontally(css("html"))
}

test "the page survives someone who presses everything" {
  set_time_limit(180s)
  tab = open_tab("/")
  tab.set_frame_rate(4)
  tab.run_random_steps(60)
}

test "the race keeps time at a screen's full frame rate" {
  set_time_limit(120s)
  tab = open_tab("/")
  tab.click("To the start line")
  tab.click("Cast off")
  wait(3s)
  expect tab.texts(css("#clock")) == ["3.0"]
}
