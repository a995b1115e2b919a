// Carrying a sign from the street to a hook, by dragging it or by picking it up and putting it
// down.
import page
import extra/sortable/dragging
import ../rules/rig { Hook }
import ../rules/shops { Shop }
import ../saved
import ./undo

// A pointer that stays within this many pixels of its press is only a shaky click or a slow tap.
const widest_shake = 12.0

// Measured from the top of the page, so that scrolling counts as moving.
fn place_in_page(x: F64, y: F64) -> dragging.Point {
  whole = page.rect("html") else panic("there's no page")
  dragging.Point { x: x - whole.x, y: y - whole.y }
}

pub helper hands() {
  pub var held: Shop? = none

  // The hook that's lit during a drag, which gets the sign when it's let go.
  var aim: Hook? = none

  // The sign is chosen as the pointer goes down, since tin may swing before it comes up.
  var pressed: Shop? = none
  var pressed_at = dragging.Point { x: 0.0, y: 0.0 }
  var has_dragged = false
  var has_strayed = false
  var is_from_pile = false

  live drag = dragging.drag<Shop>(
    on.lift: lift(value),
    on.follow: follow(),
    on.drop: drop(),
    on.cancel: let_go(),
  )

  pub live is_dragging = @drag.is_lifted
  pub live pointer = @drag.pointer

  pub fn press(sign: Shop?, event: PointerEvent, in_pile: Bool = false) {
    // A second finger mustn't upset the first one's drag.
    if @is_dragging { return }
    @pressed = sign
    @pressed_at = place_in_page(event.client_x, event.client_y)
    @has_dragged = false
    @has_strayed = false
    @is_from_pile = in_pile
    if sign is some(shop) { @drag.begin(shop, event.handle) }
  }

  // A drag that ends on the button where it began also clicks it. A key's click has no count.
  pub fn is_choice(click: PointerEvent) -> Bool { click.click_count == 0 or not @has_dragged }

  fn lift(shop: Shop) {
    @held = shop
    @has_dragged = true
    follow()
  }

  fn follow() {
    now = place_in_page(@drag.pointer.x, @drag.pointer.y)
    if (now.x - @pressed_at.x).hypot(now.y - @pressed_at.y) > widest_shake { @has_strayed = true }

    // Tin that has swung is over another hook already, and mustn't be hung there by accident.
    @aim = if @has_strayed and @held is not none { hook_under_pointer() } else { none }
  }

  // The hooks move under a still pointer too, as the page scrolls or the spars dip.
  task follow_the_hooks {
    run while @is_dragging

    loop {
      _ = await Window.next_frame()
      follow()
    }
  }

  // A sign that's picked, and not dragged, has its own hook lit.
  pub fn is_lit(hook: Hook) -> Bool {
    if @is_dragging { @aim == hook } else { @held is not none and @held == saved.own_rig.at(hook) }
  }

  pub fn pick(shop: Shop) {
    @held = if @held == shop { none } else { shop }
  }

  // A pointer picks up the sign that it pressed. Putting down goes by the hook, and so do the keys.
  pub fn click_sail(clicked: Hook?, click: PointerEvent) {
    if not is_choice(click) { return }
    if @held is none and click.click_count > 0 {
      @held = @pressed
    } else if clicked is some(hook) {
      choose_hook(hook)
    }
  }

  fn choose_hook(hook: Hook) {
    if @held is some(shop) {
      undo.hang_sign(shop, hook)
      let_go()
    } else {
      @held = saved.own_rig.at(hook)
    }
  }

  pub fn take_down() {
    if @held is some(shop) { saved.take_down(shop) }
    let_go()
  }

  pub fn let_go() {
    @held = none
    @aim = none
  }

  fn drop() {
    if @aim is some(hook) {
      choose_hook(hook)
    } else if @has_strayed and is_pointer_over("#street") and not @is_from_pile {
      take_down()
    } else {
      let_go()
    }
  }

  fn hook_under_pointer() -> Hook? {
    Hook.all.first_where(hook => is_pointer_over("#hook-{hook.name}"))
  }

  fn is_pointer_over(selector: Str) -> Bool {
    box = page.rect(selector) else return false
    0.0 <= @drag.pointer.x - box.x <= box.width and 0.0 <= @drag.pointer.y - box.y <= box.height
  }
}
