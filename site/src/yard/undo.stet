// The two moves that can cost a player dabs, and the notice that offers to undo the latest.
import widgets/toasts
import ../racing/session
import ../rules/course { Rival }
import ../rules/dabs { Dab, Letter, describe }
import ../rules/outfit { Outfit }
import ../rules/rig { Hook }
import ../rules/shops { Shop }
import ../saved

type Move = copied(street: Text) | hung(shop: Shop, lost: Map<Letter, Dab>)

data Offer { move: Move, before: Outfit, after: Outfit }

var offer: Offer? = none

pub fn hang_sign(shop: Shop, hook: Hook) {
  (before, lost) = saved.hang(shop, hook)
  if lost.is_empty() { return }
  @offer = Offer { move: :hung(shop, lost), before, after: saved.own_outfit }
}

// The player's own outfit is kept through several copies in a row.
pub fn copy_rig(rival: Rival) {
  before = if @offer is some(last) and last.move is :copied(_) {
    last.before
  } else {
    saved.own_outfit
  }

  var after = saved.own_outfit
  after.copy_rig(rival.rig)
  @offer = Offer { move: :copied(rival.street), before, after }
  saved.replace_outfit(saved.own_outfit, after)
}

task offer_undo {
  restart on @offer, saved.own_outfit, session.phase

  Offer { move, before, after } = @offer else return
  if session.phase == :building and saved.own_outfit == after and await wants_to_undo(move) {
    saved.replace_outfit(after, before)
  }

  @offer = none
}

fn wants_to_undo(move: Move) -> Bool {
  match move {
    :copied(street) =>
      await toasts.show_with_button("You’ve hung the same signs as {street}.", "Undo")

    // This one doesn't run out, so that there's time to read the forecast.
    :hung(shop, lost) => await toasts.show_with_button(
      "All eight dabs are in use, so these came off the {shop.label}’s sign. {describe(lost, [shop])}",
      "Undo",
      kind: :warning,
      duration: 0s,
    )
  }
}
