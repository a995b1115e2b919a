// The controls for hanging signs: the street's pile, the hooks, and the sign that's being carried.
import ../art/rigging { shop_drawn_at, sign_y }
import ../art/signboard { Thumbnail }
import ../figures
import ../rules/patch { sign_height }
import ../rules/rig { Hook }
import ../rules/shops { Shop }
import ../rules/sign { push_fresh_and_burnt }
import ../saved
import ./hands { hands }
import ./stage

pub view DonatedSigns(carrier: hands) {
  <section id="street" class="panel street" aria-label="Donated signs">
    <h2 class="eyebrow">"Donated by your street"</h2>
    <p class="key">"Push when fresh → with every letter burnt"</p>
    <div class="pile">
      for shop in Shop.all { <DonatedSign shop={shop} carrier={carrier}/> }
    </div>
  </section>
}

view DonatedSign(shop: Shop, carrier: hands) {
  live pushes = push_fresh_and_burnt(shop)
  live is_aloft = saved.own_rig.has(shop)
  live dabs = saved.own_outfit.dabs_on(shop)

  <button
    class="plain donated"
    class.aloft={@is_aloft}
    aria-label="The {shop.label}’s sign"
    aria-describedby="facts-{shop.name}"
    aria-pressed={carrier.held == shop}
    on.pointerdown={carrier.press(shop, event, in_pile: true)}
    on.click={carrier.click_pile(shop, event)}
  >
    <span class="picture"><Thumbnail shop={shop} dabs={@dabs}/></span>
    <span id="facts-{shop.name}" class="facts">
      <span><b>{shop.label}</b>", {shop.material.name} "</span>
      <span>
        "{figures.micronewtons(@pushes.0)} → {figures.force(@pushes.1)} · {shop.kilos} kg"
      </span>
      if not @dabs.is_empty() {
        <span class="sr-only">" · {@dabs.size.with_noun("dab", "dabs")}"</span>
      }
      if @is_aloft { <span class="stamp">" aloft"</span> }
    </span>
  </button>
}

// A hook's button, in the stage's units.
const hook_width = 276
const hook_margin = 3

// These lie over the stage's picture.
pub view Hooks(carrier: hands) {
  // Tin reaches past the hooks' buttons: above them, beyond them and across the mast. This takes
  // the focus when it's pressed, so that the yard hears Escape.
  <div
    class="between-hooks"
    role="presentation"
    tabindex="-1"
    on.pointerdown={carrier.press(shop_drawn_at(event), event)}
    on.click={carrier.click_sail(none, event)}
  ></div>
  for hook in Hook.all {
    left = if hook.side == :left { -hook_width - 3 } else { 3 }
    shop = saved.own_rig.at(hook)
    <button
      id="hook-{hook.name}"
      class="plain hook"
      class.open={carrier.held is not none or shop is none}
      class.chosen={carrier.is_lit(hook)}
      style.left="{percent(left - stage.left, stage.width)}%"
      style.top="{percent(sign_y(hook) - hook_margin - stage.top, stage.height)}%"
      style.width="{percent(hook_width, stage.width)}%"
      style.height="{percent(sign_height + 2 * hook_margin, stage.height)}%"
      aria-label="The {hook.label} hook: {shop?.label else "empty"}"
      on.pointerdown={carrier.press(shop_drawn_at(event) else shop, event)}
      on.click={carrier.click_sail(hook, event)}
    >
      if shop is none { "Room for a sign" }
    </button>
  }
}

fn percent(part: Int, whole: Int) -> F64 { F64(part) * 100.0 / F64(whole) }

pub view Prompt(carrier: hands) {
  <div class="prompt" tabindex="-1">
    <p role="status">
      if carrier.held is some(shop) {
        "Choose a hook for the {shop.label}’s sign."
      } else {
        "Drag a sign to a hook, or pick the sign and then the hook."
      }
    </p>
    if carrier.held is some(shop) and saved.own_rig.has(shop) and not carrier.is_dragging {
      <button class="small" on.click={carrier.take_down()}>"Take it down"</button>
    }
  </div>
}

pub view CarriedSign(carrier: hands) {
  if carrier.is_dragging and carrier.held is some(shop) {
    <div class="carried" style.left="{carrier.pointer.x}px" style.top="{carrier.pointer.y}px">
      <Thumbnail shop={shop} dabs={saved.own_outfit.dabs_on(shop)}/>
    </div>
  }
}
