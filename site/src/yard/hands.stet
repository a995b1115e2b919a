// Carrying a sign from the street to a hook, by dragging it or by picking it up and putting it
// down.
import page
import extra/sortable/dragging
import ../rules/rig { Hook }
import ../rules/shops { Shop }
import ../saved
import ./undo

// A pointer that stays within this many pixels of its press is only a shaky click or a slow tap.
const widest_shake = 12.0

pub helper hands() {
  pub var held: Shop? = none

  // The hook that a dragged sign is over.
  pub var aim: Hook? = none

  // The sign is chosen as the pointer goes down, since tin may swing before it comes up.
  var pressed: Shop? = none
  var pressed_at = dragging.Point { x: 0.0, y: 0.0 }
  var has_dragged = false
  var has_strayed = false
  var is_from_pile = false

  live drag = dragging.drag<Shop>(
    on.lift: lift(value),
    on.follow: follow(),
    on.drop: drop(),
    on.cancel: let_go(),
  )

  pub live is_dragging = @drag.is_lifted
  pub live pointer = @drag.pointer

  pub fn press(sign: Shop?, event: PointerEvent, in_pile: Bool = false) {
    @pressed = sign
    @pressed_at = dragging.Point { x: event.client_x, y: event.client_y }
    @has_dragged = false
    @has_strayed = false
    @is_from_pile = in_pile
    if sign is some(shop) { @drag.begin(shop, event.handle) }
  }

  // A drag that ends on the button where it began also clicks it. A key's click has no count.
  pub fn is_choice(click: PointerEvent) -> Bool { click.click_count == 0 or not @has_dragged }

  fn lift(shop: Shop) {
    @held = shop
    @has_dragged = true
    follow()
  }

  fn follow() {
    @aim = hook_under_pointer()
    distance = (@drag.pointer.x - @pressed_at.x).hypot(@drag.pointer.y - @pressed_at.y)
    if distance > widest_shake { @has_strayed = true }
  }

  pub fn pick(shop: Shop) {
    @held = if @held == shop { none } else { shop }
  }

  // A pointer picks up the sign that it pressed. Putting down goes by the hook, and so do the keys.
  pub fn click_sail(clicked: Hook?, click: PointerEvent) {
    if not is_choice(click) { return }
    if @held is none and click.click_count > 0 {
      @held = @pressed
    } else if clicked is some(hook) {
      choose_hook(hook)
    }
  }

  fn choose_hook(hook: Hook) {
    if @held is some(shop) {
      undo.hang_sign(shop, hook)
      let_go()
    } else {
      @held = saved.own_rig.at(hook)
    }
  }

  pub fn take_down() {
    if @held is some(shop) { saved.take_down(shop) }
    let_go()
  }

  pub fn let_go() {
    @held = none
    @aim = none
  }

  fn drop() {
    if @held is none { return }
    if not @has_strayed {
      // Tin that has swung is over another hook already, and mustn't be hung there by accident.
      let_go()
    } else if hook_under_pointer() is some(hook) {
      choose_hook(hook)
    } else if is_pointer_over("#street") and not @is_from_pile {
      take_down()
    } else {
      let_go()
    }
  }

  fn hook_under_pointer() -> Hook? {
    Hook.all.first_where(hook => is_pointer_over("#hook-{hook.name}"))
  }

  fn is_pointer_over(selector: Str) -> Bool {
    box = page.rect(selector) else return false
    0.0 <= @drag.pointer.x - box.x <= box.width and 0.0 <= @drag.pointer.y - box.y <= box.height
  }
}
