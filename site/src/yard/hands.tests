// Picking signs up and putting them down, by mouse, finger and keyboard.
import test_tabs { BrowserTab, css, open_tab, wait }
import ../art/rigging { sign_y }
import ../rules/rig { Hook, Rig }
import ../testing/opening { open_yard, save_of }
import ../testing/reading { number_of, transform_of }
import ./helpers { first_signs, hung }
import ./stage

with test_tabs

test "picking a sign and then a hook hangs it, and it's still there after a reload" {
  tab = open_tab("/")
  expect hung(tab) == first_signs
  tab.click("The laundry’s sign")
  expect tab.is_visible("Choose a hook for the laundry’s sign.")
    and not tab.is_visible("Take it down")
  tab.click("The top left hook: undertaker")
  tab.reload()
  expect hung(tab) == "laundry, piano tuner, fishmonger, baker, jeweler, florist"
  expect tab.has_text(css("#facts-laundry"), "aloft")
  expect not tab.has_text(css("#facts-undertaker"), "aloft")
}

test "two hung signs change places, by the keyboard too" {
  tab = open_tab("/")
  tab.press_in("The top left hook: undertaker", "enter")
  tab.press_in("The bottom right hook: florist", "enter")
  expect hung(tab) == "florist, piano tuner, fishmonger, baker, jeweler, undertaker"
}

test "a sign that's picked from the pile while it's aloft is moved, and not copied" {
  tab = open_tab("/")
  tab.click("The jeweler’s sign")
  tab.click("The top right hook: piano tuner")
  expect hung(tab) == "undertaker, jeweler, fishmonger, baker, piano tuner, florist"
}

test "a sign can be taken down, and an empty hook has nothing to pick up" {
  tab = open_tab("/")
  tab.click("The middle right hook: baker")
  tab.click("Take it down")
  tab.click("The middle right hook: empty")
  expect hung(tab) == "undertaker, piano tuner, fishmonger, jeweler, florist"
  expect tab.is_visible("Drag a sign to a hook, or pick the sign and then the hook.")
}

test "Escape or a second pick puts a sign back" {
  tab = open_tab("/")
  tab.click("The sweep’s sign")
  if each(true, false) { tab.press("escape") } else { tab.click("The sweep’s sign") }
  tab.click("The top left hook: undertaker")
  expect hung(tab) == first_signs
}

test "dragging hangs, swaps and takes down, and leaves nothing in hand" {
  tab = open_tab("/")
  tab.drag("The sweep’s sign", "The top left hook: undertaker")
  tab.drag("The top left hook: sweep", "The middle right hook: baker")
  tab.drag("The bottom left hook: jeweler", "The dairy’s sign")
  tab.drag("The bottom right hook: florist", css("h1"))
  expect hung(tab) == "baker, piano tuner, fishmonger, sweep, florist"
  expect tab.count(css(".donated[aria-pressed=true], .carried")) == 0
}

test "a drag that comes back to its own hook leaves nothing in hand" {
  tab = open_tab("/")
  tab.point_at("The top left hook: undertaker", 20.0, 20.0)
  tab.pointer_down()
  tab.point_at("The top left hook: undertaker", 90.0, 40.0)
  expect tab.count(css(".carried")) == 1
  if each(false, true) { tab.press("escape") }
  tab.pointer_up()
  expect hung(tab) == first_signs and tab.count(css(".donated[aria-pressed=true], .carried")) == 0
}

test "a finger's drag that's interrupted changes nothing" {
  tab = open_tab("/")
  tab.finger_down("The top left hook: undertaker", 20.0, 20.0)
  wait(600ms)
  tab.finger_move("The top right hook: piano tuner", 20.0, 20.0)
  expect tab.count(css(".carried")) == 1
  tab.cancel_touch()
  expect hung(tab) == first_signs and tab.count(css(".donated[aria-pressed=true], .carried")) == 0
}

test "two tabs work on one rig, and a sign that's in hand in both is still hung only once" {
  set_time_limit(120s)
  (one, two) = (open_tab("/"), open_tab("/"))
  one.click("The sweep’s sign")
  two.click("The sweep’s sign")
  one.click("The top left hook: undertaker")
  two.click("The bottom right hook: florist")
  expect hung(one) == "florist, piano tuner, fishmonger, baker, jeweler, sweep"
  expect hung(two) == hung(one)
}

test "a shaky click or a slow tap on a sign in the pile doesn't take it off the sail" {
  tab = open_tab("/")
  if each(true, false) {
    tab.point_at("The jeweler’s sign", 30.0, 30.0)
    tab.pointer_down()
    tab.point_at("The jeweler’s sign", 40.0, 30.0)
    tab.pointer_up()
  } else {
    tab.finger_down("The jeweler’s sign", 30.0, 30.0)
    wait(600ms)
    tab.finger_up()
  }

  expect hung(tab) == first_signs
}

const two_signs = `{"rig":{"shops":["jeweler","baker",null,null,null,null]}}`

test "a drag from each kind of place to each changes the rig only as it should" {
  set_time_limit(120s)
  (jewelers_hook, bakers_hook) = ("The top left hook: jeweler", "The top right hook: baker")
  (aloft, spare) = ("The jeweler’s sign", "The sweep’s sign")
  (from, on_jeweler, on_baker, on_empty_hook, on_pile) = each(
    (jewelers_hook, "jeweler, baker", "baker, jeweler", "baker, jeweler", "baker"),
    (aloft, "jeweler, baker", "baker, jeweler", "baker, jeweler", "jeweler, baker"),
    (spare, "sweep, baker", "jeweler, sweep", "jeweler, baker, sweep", "jeweler, baker"),
  )
  tab = open_yard()
  for (to, expected) in [
    (jewelers_hook, on_jeweler),
    (bakers_hook, on_baker),
    ("The bottom left hook: empty", on_empty_hook),
    (aloft, on_pile),
    (spare, on_pile),
    ("Repaint", "jeweler, baker"),
  ] {
    tab.store(:local, "regatta", two_signs)
    tab.point_at(from, 60.0, 40.0)
    tab.pointer_down()
    tab.point_at(to, 20.0, 20.0)
    tab.pointer_up()
    expect hung(tab) == expected and tab.count(css(".donated[aria-pressed=true], .carried")) == 0
  }
}

test "after a drag, a sign that's picked by the keyboard can be clicked onto an empty hook" {
  tab = open_tab("/")
  tab.drag("The bottom left hook: jeweler", "The dairy’s sign")
  tab.press_in("The sweep’s sign", "enter")
  tab.click("The bottom left hook: empty")
  expect hung(tab) == "undertaker, piano tuner, fishmonger, baker, sweep, florist"
}

fn choose(tab: BrowserTab, target: Str, by_key: Bool) {
  if by_key { tab.press_in(target, "enter") } else { tab.click(target) }
}

test "a drag leaves nothing behind that upsets any mix of clicks and keys" {
  set_time_limit(120s)
  (picks_by_key, puts_by_key) = (each(true, false), each(true, false))
  tab = open_yard()
  for from in ["The jeweler’s sign", "The top left hook: jeweler"] {
    for (hook, occupant) in [("top right", "baker"), ("bottom left", "empty")] {
      tab.store(:local, "regatta", two_signs)
      tab.drag("The sweep’s sign", css("h1"))
      choose(tab, from, picks_by_key)
      choose(tab, "The {hook} hook: {occupant}", puts_by_key)
      expect hung(tab) == "baker, jeweler" and tab.is_visible("The {hook} hook: jeweler")
    }
  }
}

// The first rig, once the fishmonger has swung over the baker.
fn open_swung_yard() -> BrowserTab {
  tab = open_yard()
  wait(6s)
  tab
}

// A spot on the sail, as shares of the way across and down something that's drawn there.
fn spot_on(tab: BrowserTab, selector: Str, across: F64 = 0.5, down: F64 = 0.5) -> (F64, F64) {
  (part, whole) = (tab.bounding_box(css(selector)), tab.bounding_box(css(".stage")))
  (part.x + part.width * across - whole.x, part.y + part.height * down - whole.y)
}

fn point_at(tab: BrowserTab, spot: (F64, F64)) { tab.point_at(css(".stage"), spot.0, spot.1) }

fn drag(tab: BrowserTab, from: (F64, F64), to: (F64, F64)) {
  point_at(tab, from)
  tab.pointer_down()
  point_at(tab, to)
  tab.pointer_up()
}

const oysters = "[data-shop=fishmonger] .gloom"

test "dragging FRESH OYSTERS, once it has swung over the baker, carries off the fishmonger" {
  tab = open_swung_yard()
  drag(tab, spot_on(tab, oysters), spot_on(tab, "#hook-top_right"))
  expect hung(tab) == "undertaker, fishmonger, piano tuner, baker, jeweler, florist"
}

test "dragging the strip of BREAD that shows below the tin carries off the baker" {
  tab = open_swung_yard()
  drag(tab, spot_on(tab, "[data-shop=baker] .shade", down: 0.88), spot_on(tab, "#hook-top_right"))
  expect hung(tab) == "undertaker, baker, fishmonger, piano tuner, jeweler, florist"
}

test "a sign that's put down on a swung tin goes to the hook that's behind it" {
  tab = open_swung_yard()
  is_dragged = each(true, false)
  tab.point_at("The laundry’s sign", 60.0, 40.0)
  tab.pointer_down()
  if not is_dragged { tab.pointer_up() }
  point_at(tab, spot_on(tab, oysters))
  if not is_dragged { tab.pointer_down() }
  tab.pointer_up()
  expect hung(tab) == "undertaker, piano tuner, fishmonger, laundry, jeweler, florist"
}

// The spot that's this many centimeters right of the mast and below the top spar.
fn spot_at(tab: BrowserTab, x: F64, y: F64) -> (F64, F64) {
  dip = x * transform_of(tab, ".stage [transform^=skewY]")[0].to_radians().tan()
  scale = tab.bounding_box(css(".stage")).width / F64(stage.width)
  ((x - F64(stage.left)) * scale, (y + dip - F64(stage.top)) * scale)
}

fn in_hand(tab: BrowserTab) -> Text { tab.texts(css(".donated[aria-pressed=true] b")).join(", ") }

type Grasp = click | tap | drag

// Tries to pick something up, says what came, and puts it back.
fn grasp(tab: BrowserTab, spot: (F64, F64), how: Grasp) -> Text {
  if how == :tap {
    tab.finger_down(css(".stage"), spot.0, spot.1)
    tab.finger_up()
  } else {
    point_at(tab, spot)
    tab.pointer_down()
    if how == :drag { point_at(tab, (spot.0, spot.1 + 40.0)) } else { tab.pointer_up() }
  }

  taken = in_hand(tab)
  tab.press("escape")
  if how == :drag { tab.pointer_up() }
  taken
}

test "a click, a tap or a drag takes the sign in front, however far tin has swung from either side" {
  set_time_limit(120s)
  how = each(Grasp.click, Grasp.tap, Grasp.drag)
  (hook, beam, width) = each(
    (Hook.middle_left, "100", 1280),
    (Hook.top_right, "250", 360),
    (Hook.bottom_left, "60", 360),
    (Hook.middle_right, "50", 1280),
  )
  var rig = Rig.bare()
  rig.hang(:fishmonger, hook)
  rig.hang(:baker, hook.across())
  rig.hang(:undertaker, Hook.all[if hook.spar == 0 { Int(hook) + 2 } else { Int(hook) - 2 }])
  tab = open_yard()
  tab.resize(width, 800)
  tab.store(:local, "regatta", save_of(rig))
  tab.type("Test beam", beam)
  wait(7s)

  corner = transform_of(tab, "[data-shop=fishmonger] .board")
  (left, top) = (corner[0] + number_of(tab, oysters, "x"), corner[1])
  right = left + number_of(tab, oysters, "width")
  (onward, front, back) = if hook.side == :left { (1.0, right, left) } else { (-1.0, left, right) }
  rest = F64(sign_y(hook))
  expect front * onward > 40.0
  for (x, y, expected) in [
    // The tin's corners, of which the upper ones are above any hook, then its roll and the mast.
    (left + 2.0, top, "fishmonger"),
    (right - 2.0, top, "fishmonger"),
    (left + 2.0, top + 98.0, "fishmonger"),
    (right - 2.0, top + 98.0, "fishmonger"),
    (back - 8.0 * onward, top + 2.0, "fishmonger"),
    (0.0, top + 50.0, "fishmonger"),

    // The baker's lower edge, and his far end until the tin's 4 cm frame reaches it.
    (30.0 * onward, rest + 100.0, "baker"),
    (
      215.0 * onward,
      rest + 50.0,
      if front * onward + 4.0 > 215.0 { "fishmonger" } else { "baker" },
    ),

    // Where no sign is drawn: on each of the two hooks, and in the undertaker's glow.
    (-270.0 * onward, rest + 50.0, "fishmonger"),
    (270.0 * onward, rest + 50.0, "baker"),
    (-240.0 * onward, transform_of(tab, "[data-shop=undertaker] .board")[1] - 22.0, ""),
  ] {
    // A browser nudges a finger that just misses a button onto it.
    if how == :tap and expected == "" { continue }
    expect "{x}, {y}: {grasp(tab, spot_at(tab, x, y), how)}" == "{x}, {y}: {expected}"
  }

  expect tab.is_visible("The {hook.label} hook: fishmonger")
}

test "the sign that was pressed is picked up, even if tin swings across before the button is let go" {
  tab = open_yard()
  for (beam, expected) in [("100", "baker"), ("0", "fishmonger")] {
    point_at(tab, spot_on(tab, "#hook-middle_right"))
    tab.type("Test beam", beam)
    tab.pointer_down()
    wait(6s)
    tab.pointer_up()
    expect in_hand(tab) == expected
    tab.press("escape")
  }
}

test "a shaky click or a slow tap doesn't move a swung tin to the hook behind it, but a drag does" {
  tab = open_swung_yard()
  (x, y) = spot_on(tab, oysters)
  drag(tab, (x, y), (x + 10.0, y))
  expect hung(tab) == first_signs
  tab.finger_down(css(".stage"), x, y)
  wait(600ms)
  tab.finger_up()
  expect hung(tab) == first_signs
  drag(tab, (x, y), (x + 20.0, y))
  expect hung(tab) == "undertaker, piano tuner, baker, fishmonger, jeweler, florist"
}

test "the keyboard takes a hook's own sign, whatever is in front and was last pressed" {
  tab = open_swung_yard()
  _ = grasp(tab, spot_on(tab, oysters), :click)
  tab.press_in("The middle right hook: baker", each("enter", "space"))
  expect in_hand(tab) == "baker"
}

fn lit(tab: BrowserTab) -> List<Hook> {
  Hook.all.filter(hook => tab.count(css("#hook-{hook.name}.chosen")) == 1)
}

test "the light follows the hook that the wheel brings under a dragged sign" {
  set_time_limit(120s)
  tab = open_tab("/")
  tab.resize(1366, 650)
  tab.point_at("The laundry’s sign", 60.0, 40.0)
  tab.pointer_down()
  point_at(tab, spot_on(tab, "#hook-top_left"))
  expect lit(tab) == [Hook.top_left]
  tab.scroll_by(css("#hook-top_left"), 0.0, 100.0)
  wait(50ms)
  expect lit(tab) == [Hook.middle_left]
  tab.pointer_up()
  expect hung(tab) == "undertaker, piano tuner, laundry, baker, jeweler, florist"
}

type Upset = nothing | wheel | wheel_past_the_hooks | resize | escape | over_the_pile

fn hook_under(tab: BrowserTab, x: F64, y: F64) -> List<Hook> {
  Hook.all.filter(hook => {
    box = tab.bounding_box(css("#hook-{hook.name}"))
    box.x <= x <= box.x + box.width and box.y <= y <= box.y + box.height
  })
}

fn hooks_with(tab: BrowserTab, shop: Str) -> List<Hook> {
  Hook.all.filter(hook => tab.name_of(css("#hook-{hook.name}")).ends_with(shop))
}

test "whatever happens during a drag, just the hook under the sign is lit, and it gets the sign" {
  set_time_limit(180s)
  (from, shop) = each(("The laundry’s sign", "laundry"), ("The top right hook: baker", "baker"))
  tab = open_yard()
  for upset in Upset.all {
    tab.store(:local, "regatta", two_signs)
    tab.resize(1366, 650)
    tab.focus("Sound")
    before = hooks_with(tab, shop)
    target = tab.bounding_box(css("#hook-top_left"))
    tab.point_at(from, 60.0, 40.0)
    tab.pointer_down()
    point_at(tab, spot_on(tab, "#hook-top_left"))
    match upset {
      :nothing => {}
      :wheel => tab.scroll_by(css("#hook-top_left"), 0.0, 200.0)
      :wheel_past_the_hooks => tab.scroll_by(css("#hook-top_left"), 0.0, 400.0)
      :resize => tab.resize(1000, 650)
      :escape => {
        tab.press("escape")
        point_at(tab, spot_on(tab, "#hook-top_left", across: 0.6))
      }
      :over_the_pile => tab.point_at("The dairy’s sign", 20.0, 20.0)
    }

    wait(250ms)
    under = if upset is :escape | :over_the_pile {
      List<Hook>()
    } else {
      hook_under(tab, target.x + target.width / 2.0, target.y + target.height / 2.0)
    }

    expect (upset, lit(tab)) == (upset, under)
    tab.pointer_up()
    stays = under.is_empty() and upset != :over_the_pile
    expect hooks_with(tab, shop) == if stays { before } else { under }
  }
}

test "a drag too short to move a sign lights no hook, until the wheel carries it further" {
  set_time_limit(120s)
  tab = open_swung_yard()
  tab.resize(1366, 650)
  is_scrolled = each(false, true)
  (x, y) = spot_on(tab, "#hook-middle_right")
  point_at(tab, (x - 10.0, y))
  tab.pointer_down()
  point_at(tab, (x, y))
  expect in_hand(tab) == "fishmonger" and lit(tab).is_empty()
  if is_scrolled { tab.scroll_by(css("#hook-middle_right"), 0.0, 100.0) }
  wait(250ms)
  expect lit(tab).size == if is_scrolled { 1 } else { 0 }
  tab.pointer_up()
  expect hooks_with(tab, "fishmonger")
    == [if is_scrolled { Hook.bottom_right } else { Hook.middle_left }]
}

test "a second finger doesn't stop the lit hook from getting the sign" {
  set_time_limit(120s)
  tab = open_yard()
  tab.finger_down("The laundry’s sign", 30.0, 30.0)
  wait(600ms)
  tab.finger_move("The top left hook: undertaker", 40.0, 40.0)
  tab.finger_down(each("The bottom right hook: florist", "The dairy’s sign"), 40.0, 40.0, finger: 2)
  tab.finger_up(finger: 2)
  expect lit(tab) == [Hook.top_left]
  tab.finger_up()
  expect hung(tab) == "laundry, piano tuner, fishmonger, baker, jeweler, florist"
}

test "a picked sign that's aloft has its hook lit and can be taken down, and a spare has neither" {
  tab = open_tab("/")
  tab.click("The jeweler’s sign")
  expect lit(tab) == [Hook.bottom_left] and tab.is_visible("Take it down")
  tab.click("The laundry’s sign")
  expect lit(tab).is_empty() and not tab.is_visible("Take it down")
  expect tab.is_visible("Choose a hook for the laundry’s sign.")
  tab.press("escape")
  expect in_hand(tab) == "" and hung(tab) == first_signs
}
