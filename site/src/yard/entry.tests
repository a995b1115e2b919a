import test_tabs { css, open_tab }
import ../testing/reading { read_dabs, text_of }

with test_tabs

test "Gilt Parade's dabs are drawn on its signs, and put in words" {
  tab = open_tab("/")
  expect text_of(tab, ".rival-dabs") == "They use no dabs."
  expect tab.count(css(".rival-rig [data-dab]")) == 0
  tab.click("Bunting Alley")
  expect read_dabs(tab, ".rival-rig > :nth-child(1)") == "fresh"
  expect read_dabs(tab, ".rival-rig > :nth-child(3)") == "GNS"
  expect text_of(tab, ".rival-dabs")
    == "Thinned: all of FRESH. Varnished: G of GOLD, N and S of RINGS."
}

test "bare spars can't be entered" {
  tab = open_tab("/")
  tab.store(:local, "regatta", `{"rig":{"shops":[null,null,null,null,null,null]}}`)
  expect tab.is_disabled("Hang a sign first") and tab.is_visible("Bare spars catch no light.")
}
