import test_tabs { css, wait }
import ./racing/helpers { open_start_line }
import ./speaker { Listener }
import ./testing/reading { text_of }

test "each lost letter is heard, and the name is read out once at the finish"
    with test_tabs, Speaker = Listener {} {
  set_time_limit(180s)
  tab = open_start_line()
  tab.click("Cast off")
  wait(62s)
  pops = Speaker.chime.calls.count(call => call.args.hertz > 500.0)
  expect pops > 10 and pops == tab.count(css(".yours .scar"))
  expect Speaker.say.calls.size == 1
  expect Speaker.say.calls[0].args.words
    == "I name this ship: {text_of(tab, ".yours .reads").lower_ascii()}"
}

test "with the sound off, nothing is heard until it's asked for"
    with test_tabs, Speaker = Listener {} {
  set_time_limit(180s)
  tab = open_start_line()
  tab.click("Sound")
  tab.click("Cast off")
  wait(62s)
  expect Speaker.chime.calls.is_empty() and Speaker.say.calls.is_empty()
  tab.click("Read it out")
  expect Speaker.say.calls.size == 1
  expect Speaker.say.calls[0].args.words
    == "I name this ship: {text_of(tab, ".yours .reads").lower_ascii()}"
}

test "each foul is heard as a thud, and counted at the finish"
    with test_tabs, Speaker = Listener {} {
  set_time_limit(180s)
  tab = open_start_line()
  tab.click("Back to the yard")
  tab.click("Bunting Alley")
  tab.click("To the start line")
  tab.click("Cast off")
  wait(62s)
  thuds = Speaker.chime.calls.count(call => call.args.hertz < 100.0)
  expect thuds > 1 and text_of(tab, "#your-result .damage").ends_with(", {thuds} fouls")
  expect text_of(tab, "#rival-result .damage").ends_with(", 0 fouls")
}
