// Carrying a sign from the street to a hook, by dragging it or by picking it up and putting it
// down.
import page
import extra/sortable/dragging
import ../rules/rig { Hook }
import ../rules/shops { Shop }
import ../saved
import ./undo

// A pointer that stays within this many pixels of its press is only a shaky click or a slow tap.
const widest_shake = 12.0

// Where a pointer went down. The sign is chosen then, since tin may swing before it comes up.
data Press {
  sign: Shop? = none,
  place: dragging.Point = dragging.Point { x: 0.0, y: 0.0 },
  is_in_pile: Bool = false,
}

// What a press has turned into. It starts at the top of this list, and only moves down.
type Gesture =
  // Nothing has been lifted, so the click that follows will count.
  | still
  // The sign has been lifted, but no further than a shake. Tin that has swung is over another hook
  // already, and mustn't be hung there by accident, so this has no aim.
  | shake
  // The sign has been carried off. `aim` is the hook that it's over.
  | carry(aim: Hook?)

// A drag that ends on the button where it began also clicks it, though that chooses nothing.
type ClickSource = key | pointer | end_of_drag

// Measured from the top of the page, so that scrolling counts as moving.
fn place_in_page(x: F64, y: F64) -> dragging.Point {
  whole = page.rect("html") else panic("there's no page")
  dragging.Point { x: x - whole.x, y: y - whole.y }
}

pub helper hands() {
  // The sign that's picked or dragged. It can go with any gesture, since keys work during a drag:
  // Escape empties the hand while the pointer is still down.
  pub var held: Shop? = none

  // These two last until the next press, since the click comes after the pointer has been let go.
  var latest_press = Press {}
  var gesture = Gesture.still

  live drag = dragging.drag<Shop>(
    on.lift: lift(value),
    on.follow: follow(),
    on.drop: drop(),
    on.cancel: let_go(),
  )

  // Whether a shake or a carry is still going on.
  pub live is_dragging = @drag.is_lifted
  pub live pointer = @drag.pointer

  // A dragged sign lights the hook that will get it, and a picked one lights its own.
  pub fn is_lit(hook: Hook) -> Bool {
    shop = @held else return false
    if @is_dragging { @gesture == :carry(some(hook)) } else { saved.own_rig.at(hook) == shop }
  }

  pub fn press(sign: Shop?, event: PointerEvent, in_pile: Bool = false) {
    // A second finger mustn't upset the first one's drag.
    if @is_dragging { return }
    place = place_in_page(event.client_x, event.client_y)
    @latest_press = Press { sign, place, is_in_pile: in_pile }
    @gesture = :still
    if sign is some(shop) { @drag.begin(shop, event.handle) }
  }

  // A second click on a sign puts it back.
  pub fn click_pile(shop: Shop, click: PointerEvent) {
    if source_of(click) == :end_of_drag { return }
    @held = if @held == shop { none } else { shop }
  }

  // A pointer picks up the sign that it pressed. Putting down goes by the hook, and so do the keys.
  pub fn click_sail(clicked: Hook?, click: PointerEvent) {
    match source_of(click) {
      :end_of_drag => {}
      :pointer if @held is none => @held = @latest_press.sign
      :key if @held is none => @held = saved.own_rig.at(clicked else return)
      else => put_down(clicked else return)
    }
  }

  // A key's click has no count.
  fn source_of(click: PointerEvent) -> ClickSource {
    if click.click_count == 0 { return :key }
    if @gesture == :still { :pointer } else { :end_of_drag }
  }

  fn lift(shop: Shop) {
    @held = shop
    @gesture = :shake
    follow()
  }

  fn follow() {
    (from, now) = (@latest_press.place, place_in_page(@drag.pointer.x, @drag.pointer.y))
    if @gesture is :carry(_) or (now.x - from.x).hypot(now.y - from.y) > widest_shake {
      @gesture = :carry(hook_under_pointer())
    }
  }

  // The hooks move under a still pointer too, as the page scrolls or the spars dip.
  task follow_the_hooks {
    run while @is_dragging

    loop {
      _ = await Window.next_frame()
      follow()
    }
  }

  fn drop() {
    match @gesture {
      :carry(some(hook)) => put_down(hook)
      :carry(none) if is_pointer_over("#street") and not @latest_press.is_in_pile => take_down()
      else => let_go()
    }
  }

  fn put_down(hook: Hook) {
    if @held is some(shop) { undo.hang_sign(shop, hook) }
    let_go()
  }

  pub fn take_down() {
    if @held is some(shop) { saved.take_down(shop) }
    let_go()
  }

  pub fn let_go() { @held = none }

  fn hook_under_pointer() -> Hook? {
    Hook.all.first_where(hook => is_pointer_over("#hook-{hook.name}"))
  }

  fn is_pointer_over(selector: Str) -> Bool {
    box = page.rect(selector) else return false
    0.0 <= @drag.pointer.x - box.x <= box.width and 0.0 <= @drag.pointer.y - box.y <= box.height
  }
}
