// The player's twelve signs: those on the sail, and the dabs that the rest have kept in the pile.
// The beam, the forecast and a race are given only the rig, so the pile can't reach them.
import json { Json }
import ./dabs { Dab, Letter }
import ./rig { Hook, Rig }
import ./shops { Shop }

// The first rig has a fault to find: the undertaker curls the fishmonger over the baker.
pub const first_rig = Rig.of([:undertaker, :tuner, :fishmonger, :baker, :jeweler, :florist])

pub type Outfit { pub readonly rig: Rig = first_rig, pub readonly pile: Map<Letter, Dab> = Map() }
  // Each dab in the pile is on a letter of a sign that's not aloft.
  claim every letter, _ in @pile { letter.exists() and not @rig.has(letter.shop) }
  // No sign has more there than it could have left the sail with.
  claim every shop in Shop.all { @pile.count((letter, _) => letter.shop == shop) <= 8 }

pub Outfit is Json

pub fn Outfit.new(take rig: Rig) -> Outfit { Outfit { rig } }

// A sign's dabs, whether it's aloft or in the pile.
pub fn Outfit.dabs_on(self, shop: Shop) -> Map<Letter, Dab> {
  (if @rig.has(shop) { @rig.dabs } else { @pile }).filter((letter, _) => letter.shop == shop)
}

pub fn Outfit.take_down(edit self, shop: Shop) {
  for letter, kind in @rig.dabs {
    if letter.shop == shop { @pile[letter] = kind }
  }

  @rig.take_down(shop)
}

// A sign from the pile has its dabs again, in reading order, until the sail has eight. Returns
// those that there was no room for, which are gone.
pub fn Outfit.hang(edit self, shop: Shop, hook: Hook) -> ignorable Map<Letter, Dab> {
  if not @rig.has(shop) and @rig.at(hook) is some(leaving) { @take_down(leaving) }
  @rig.hang(shop, hook)

  var lost = Map<Letter, Dab>()
  for place in 0..shop.marks().size {
    letter = Letter { shop, place }
    kind = @pile.swap_remove(letter) else continue
    if not @rig.dab(letter, kind) { lost[letter] = kind }
  }

  lost
}

// The bench works only on hung signs.
pub fn Outfit.dab(edit self, letter: Letter, kind: Dab) -> Bool { @rig.dab(letter, kind) }
pub fn Outfit.wipe(edit self, letter: Letter) { @rig.wipe(letter) }
pub fn Outfit.wipe_all(edit self) { @rig.wipe_all() }

// Hangs a rival's signs with just the rival's dabs. The other signs keep their own.
pub fn Outfit.copy_rig(edit self, rivals: Rig) {
  for shop in Shop.all { @take_down(shop) }
  @pile.retain((letter, _) => not rivals.has(letter.shop))
  @rig = rivals
}
