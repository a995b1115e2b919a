import test_tabs { open_tab }

with test_tabs

test "the register says what it's for before any race" {
  tab = open_tab("/")
  tab.click("Past ships")
  expect tab.is_visible("Sail a race, and your ship’s name will be entered here.")
}
