import test_tabs { open_tab }
import ../speaker { Listener, Speaker }
import ../testing/reading { text_of }
import ./helpers { hang }

with test_tabs, Speaker = Listener {}

test "the beam and the brush last through a hang, and start afresh when you come back to the yard" {
  set_time_limit(120s)
  tab = open_tab("/")
  brush = ".tools [aria-pressed=true]"
  tab.type("Test beam", "250")
  tab.click("Thin")
  hang(tab, :laundry, :top_left)
  expect tab.value("Test beam") == "250" and text_of(tab, brush) == "Thin"
  tab.click("To the start line")
  tab.click("Back to the yard")
  expect tab.value("Test beam") == "100" and text_of(tab, brush) == "Varnish"
  expect tab.is_visible("The top left hook: laundry") and tab.is_focused("To the start line")
}
