// Carrying a sign from the street to a hook, by dragging it or by picking it up and putting it
// down.
import page
import extra/sortable/dragging
import ../rules/rig { Hook }
import ../rules/shops { Shop }
import ../saved

pub helper hands() {
  pub var held: Shop? = none

  // The hook that a dragged sign is over.
  pub var aim: Hook? = none
  var has_dragged = false
  var is_from_pile = false

  live drag = dragging.drag<Shop>(
    on.lift: lift(value),
    on.follow: @aim = hook_under_pointer(),
    on.drop: drop(),
    on.cancel: let_go(),
  )

  pub live is_dragging = @drag.is_lifted
  pub live pointer = @drag.pointer

  pub fn press(pressed: Shop?, event: PointerEvent, in_pile: Bool = false) {
    @has_dragged = false
    @is_from_pile = in_pile
    if pressed is some(shop) { @drag.begin(shop, event.handle) }
  }

  // A drag that ends on the button where it began also clicks it. A key's click has no count.
  pub fn is_choice(click: PointerEvent) -> Bool { click.click_count == 0 or not @has_dragged }

  fn lift(shop: Shop) {
    @held = shop
    @has_dragged = true
  }

  pub fn pick(shop: Shop) {
    @held = if @held == shop { none } else { shop }
  }

  pub fn choose_hook(hook: Hook) {
    if @held is some(shop) {
      saved.hang(shop, hook)
      let_go()
    } else {
      @held = saved.own_rig.at(hook)
    }
  }

  pub fn take_down() {
    if @held is some(shop) { saved.take_down(shop) }
    let_go()
  }

  pub fn let_go() {
    @held = none
    @aim = none
  }

  fn drop() {
    if @held is none { return }
    if hook_under_pointer() is some(hook) {
      choose_hook(hook)
    } else if is_pointer_over("#street") and not @is_from_pile {
      take_down()
    } else {
      let_go()
    }
  }

  fn hook_under_pointer() -> Hook? {
    Hook.all.first_where(hook => is_pointer_over("#hook-{hook.name}"))
  }

  fn is_pointer_over(selector: Str) -> Bool {
    box = page.rect(selector) else return false
    0.0 <= @drag.pointer.x - box.x <= box.width and 0.0 <= @drag.pointer.y - box.y <= box.height
  }
}
