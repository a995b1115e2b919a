// What the pile and the hooks show, and the dabs that a sign takes to the pile and back.
import test_tabs { css, open_tab, wait }
import ../rules/helpers as rigs { first_rig_dabbed, sea_rig }
import ../speaker { Listener, Speaker }
import ../testing/opening { open_yard, save_of, saved_text }
import ../testing/reading { read_dabs, read_marks, text_of }
import ./helpers { dabs_left, expect_forecast, hang, in_beam, in_pile, take_down }

with test_tabs, Speaker = Listener {}

test "the pile shows which signs gain push as they burn, and which lose it" {
  tab = open_tab("/")

  // With no letters, the glazier's is 2.4 m² of silver at 59.4 µN each, and the vintner's is 2.4 m²
  // of oxblood at 34.2.
  expect tab.texts(css("#facts-glazier")) == ["glazier, glass 120 → 143 µN · 10 kg"]
  expect tab.texts(css("#facts-vintner")) == ["vintner, oak 104 → 82 µN · 5 kg"]
}

test "the pictures in the pile and of the rival's rig are of the signs that they name" {
  tab = open_tab("/")
  expect read_marks(tab, "[aria-describedby=facts-dairy]", ".painted") == "~CREAM&~*BUTTER*"
  expect read_marks(tab, ".rival-rig > :nth-child(1)", ".painted") == "CHIMNEYS~SWEPT~"
  expect read_marks(tab, ".rival-rig > :nth-child(3)", ".painted") == "BRANDY&WINES"
}

test "each hook's button lies over the sign that hangs there" {
  set_time_limit(120s)
  tab = open_tab("/")
  for (hook, shop) in [
    ("top_left", "undertaker"), ("middle_right", "baker"), ("bottom_left", "jeweler"),
  ] {
    button = tab.bounding_box(css("#hook-{hook}"))
    board = tab.bounding_box(css("[data-shop={shop}] .gloom"))
    expect button.x < board.x + board.width / 2.0 < button.x + button.width
    expect button.y < board.y + board.height / 2.0 < button.y + button.height
  }
}

test "the baker keeps his three dabs in the pile, and they're no part of the forecast until he's back" {
  set_time_limit(120s)
  tab = open_yard(save: save_of(sea_rig()))
  take_down(tab, :baker)
  expect dabs_left(tab) == "3 dabs left" and in_pile(tab, :baker) == "bRa"
  expect tab.count(css(".donated:not(.aloft) [data-dab]")) == 3
  expect_forecast(tab, "SEA LADY", "51.00")
  expect text_of(tab, "#forecast-name") == "PAN TUNE PET FOE SEA LADY HAM & NAILS FRESH YES"
  hang(tab, :baker, :middle_left)
  expect dabs_left(tab) == "0 dabs left" and in_beam(tab, :baker) == "bRa"
  expect_forecast(tab, "RUSTY RED SEA LADY", "48.40")
}

test "the laundry's dabs last through a race and a reload, and show while it's dragged back" {
  set_time_limit(240s)
  tab = open_yard(save: save_of(sea_rig()))
  hang(tab, :jeweler, :middle_right)
  expect dabs_left(tab) == "4 dabs left"
  expect_forecast(tab, "RUSTY RED OLD RIGS", "51.20")
  tab.click("To the start line")
  expect tab.count(css(".yours [data-dab]")) == 4
  tab.click("Cast off")
  wait(61s)
  tab.reload()
  tab.click("Past ships")
  expect tab.count(css(".voyages li")) == 1
  tab.click("Close")

  tab.point_at("The laundry’s sign", 60.0, 40.0)
  tab.pointer_down()
  tab.point_at("The middle right hook: jeweler", 20.0, 20.0)
  expect read_dabs(tab, ".carried") == "Stnr"
  tab.pointer_up()
  expect in_beam(tab, :laundry) == "Stnr" and dabs_left(tab) == "0 dabs left"
  expect tab.is_visible("The S of STEAM: varnished") and tab.is_visible("The R of LAUNDRY: thinned")
  expect_forecast(tab, "SEA LADY", "48.40")
}

test "a finger takes a sign down and hangs it on another hook, dabs and all" {
  set_time_limit(120s)
  tab = open_yard(save: save_of(sea_rig()))
  tab.tap("The middle left hook: baker")
  tab.tap("Take it down")
  if each(true, false) {
    tab.tap("The baker’s sign")
    tab.tap("The top left hook: piano tuner")
  } else {
    tab.finger_down("The baker’s sign", 30.0, 30.0)
    wait(600ms)
    tab.finger_move("The top left hook: piano tuner", 20.0, 20.0)
    expect read_dabs(tab, ".carried") == "bRa"
    tab.finger_up()
  }

  expect tab.is_visible("The top left hook: baker") and in_beam(tab, :baker) == "bRa"
}

test "Wipe all leaves the pile alone, and a sign keeps just the dabs that it last left with" {
  set_time_limit(120s)
  tab = open_yard(save: save_of(first_rig_dabbed()))
  take_down(tab, :jeweler)
  tab.click("Wipe all")
  expect dabs_left(tab) == "8 dabs left" and in_pile(tab, :jeweler) == "Gl"
  expect not tab.is_visible("The L of GOLD: thinned")
  hang(tab, :jeweler, :bottom_left)
  expect dabs_left(tab) == "6 dabs left"
  tab.click("Wipe")
  tab.click("The L of GOLD: thinned")
  take_down(tab, :jeweler)
  hang(tab, :jeweler, :bottom_left)
  expect dabs_left(tab) == "7 dabs left" and in_beam(tab, :jeweler) == "G"
}

test "a screen reader is told how many dabs a sign has" {
  tab = open_yard(save: save_of(first_rig_dabbed()))
  take_down(tab, :jeweler)
  take_down(tab, :baker)
  expect text_of(tab, "#facts-jeweler").ends_with("7 kg · 2 dabs")
  expect text_of(tab, "#facts-baker").ends_with("4 kg · 1 dab")
  expect text_of(tab, "#facts-laundry").ends_with("6 kg")
}

test "two tabs that each take a sign down keep the dabs of both" {
  set_time_limit(120s)
  one = open_yard(save: save_of(sea_rig()))
  two = open_tab("/")
  one.press_in("The baker’s sign", "enter")
  take_down(two, :laundry)
  one.click("Take it down")
  expect in_pile(two, :baker) == "bRa" and in_pile(one, :laundry) == "Stnr"
  expect dabs_left(one) == "7 dabs left"
}

test "a change to the pile alone doesn't repaint the beam or disturb the forecast" {
  set_time_limit(120s)
  tab = open_yard(save: save_of(sea_rig()))
  tab.type("Test beam", "250")
  wait(3s)
  (scars, forecast) = (tab.count(css(".stage .scar")), text_of(tab, "#forecast"))
  save = saved_text(tab)
  pile = `{"pile":[[{"shop":"jeweler","place":2},"varnished"]],"rig"`
  tab.store(:local, "regatta", save.replace(`{"rig"`, pile))
  expect in_pile(tab, :jeweler) == "G" and dabs_left(tab) == "0 dabs left"
  expect tab.count(css(".stage .scar")) >= scars > 0
  expect text_of(tab, "#forecast") == forecast and forecast.contains("SEA LADY")
}
