// The player's twelve signs: those on the sail, and the dabs that the rest have kept in the pile.
// A Rig forgets the dabs of a sign that leaves it, so each move here puts those in the pile first.
// The beam, the forecast and a race are given only the rig, so the pile can't reach them.
import json { Json }
import ./dabs { Dab, Letter }
import ./rig { Hook, Rig }
import ./shops { Shop }

// The first rig has a fault to find: the undertaker curls the fishmonger over the baker.
pub const first_rig = Rig.of([:undertaker, :tuner, :fishmonger, :baker, :jeweler, :florist])

pub type Outfit { pub readonly rig: Rig = first_rig, pub readonly pile: Map<Letter, Dab> = Map() }
  // Each dab in the pile is on a letter of a sign that's not aloft.
  claim every letter, _ in @pile { letter.exists() and not @rig.has(letter.shop) }
  // No sign has more there than it could have left the sail with.
  claim every shop in Shop.all { @pile.count((letter, _) => letter.shop == shop) <= 8 }

pub Outfit is Json

pub fn Outfit.new(take rig: Rig) -> Outfit { Outfit { rig } }

// The dab that's on a letter, wherever its sign is.
spec fn Outfit.dab_on(self, letter: Letter) -> Dab? {
  if @rig.has(letter.shop) { @rig.dabs.get(letter) } else { @pile.get(letter) }
}

spec fn count_on(dabs: Map<Letter, Dab>, shop: Shop) -> Int {
  dabs.count((letter, _) => letter.shop == shop)
}

// A sign's dabs, whether it's aloft or in the pile.
pub fn Outfit.dabs_on(self, shop: Shop) -> Map<Letter, Dab> {
  claim every letter: Letter {
    result.get(letter) == if letter.shop == shop { @dab_on(letter) } else { none }
  }

  (if @rig.has(shop) { @rig.dabs } else { @pile }).filter((letter, _) => letter.shop == shop)
}

pub fn Outfit.take_down(edit self, shop: Shop) {
  claim every hook: Hook {
    @rig.at(hook) == if old @rig.at(hook) == shop { none } else { old @rig.at(hook) }
  }

  // No dab is lost, gained or changed.
  claim every letter: Letter { @dab_on(letter) == old @dab_on(letter) }

  // The sail gets back as many as the sign takes with it.
  claim @rig.dabs.size + count_on(@pile, shop) == old @rig.dabs.size + count_on(old @pile, shop)
  claim @rig.dabs.size <= old @rig.dabs.size
  claim every other: Shop {
    other == shop or count_on(@pile, other) == count_on(old @pile, other)
  }

  for letter, kind in @rig.dabs {
    // So far the pile has gained just those of this sign's dabs that the loop has passed.
    invariant identical(@rig, old @rig)
    invariant every other: Letter {
      @pile.get(other)
        == if other.shop == shop and @rig.dabs.has(other) and not _rest.has(other) {
          @rig.dabs.get(other)
        } else {
          old @pile.get(other)
        }
    }

    invariant every other: Shop {
      other == shop or count_on(@pile, other) == count_on(old @pile, other)
    }

    invariant count_on(@pile, shop) + _rest.entry_list().count(it => it.key.shop == shop)
      == count_on(old @pile, shop) + count_on(@rig.dabs, shop)

    if letter.shop == shop { @pile[letter] = kind }
  }

  @rig.take_down(shop)
}

// A sign from the pile has its dabs again, in reading order, until the sail has eight. Returns
// those that there was no room for, which are gone.
pub fn Outfit.hang(edit self, shop: Shop, hook: Hook) -> ignorable Map<Letter, Dab> {
  // The sign is always hung, just as on a rig that has no pile.
  claim @rig.at(hook) == shop
  claim every other: Hook {
    if other != hook {
      @rig.at(other)
        == if old @rig.at(other) == shop { old @rig.at(hook) } else { old @rig.at(other) }
    }
  }

  // Every dab stays on its letter or is reported, and no other sign pays for this one's.
  claim every letter: Letter {
    if result.has(letter) {
      letter.shop == shop
        and result.get(letter) == old @pile.get(letter)
        and @dab_on(letter) is none
    } else {
      @dab_on(letter) == old @dab_on(letter)
    }
  }

  // A dab is lost only to a full sail, and only after those that come before it on the sign.
  claim result.is_empty() or @rig.dabs.size == 8
  claim every gone, _ in result {
    every kept, _ in @rig.dabs { kept.shop != shop or kept.place < gone.place }
  }

  // None is lost if there's room for them all.
  claim if old @rig.dabs.size + count_on(old @pile, shop) <= 8 { result.is_empty() }

  // The sign that's sent back goes first, so that it keeps its dabs, and makes room for this one's.
  if not @rig.has(shop) and @rig.at(hook) is some(leaving) { @take_down(leaving) }
  @rig.hang(shop, hook)
  bring_aloft(shop, edit @pile, edit @rig)
}

// Moves a sign's dabs from the pile to the rig that it has just been hung on, and returns those
// that didn't fit. It isn't given an Outfit, since that can't have a hung sign's dabs in its pile.
// The claims of `Outfit.hang` are proved from these.
fn bring_aloft(shop: Shop, edit pile: Map<Letter, Dab>, edit rig: Rig) -> Map<Letter, Dab> {
  // The sign is aloft, and each dab in the pile is on a real letter that has none on the rig.
  proved require rig.has(shop)
  proved require every letter, _ in pile { letter.exists() and not rig.dabs.has(letter) }

  // No sign moves.
  claim every hook: Hook { rig.at(hook) == old rig.at(hook) }
  claim every other: Shop { rig.has(other) == old rig.has(other) }

  // Each of this sign's dabs leaves the pile, and is then either on the rig or in the result, as
  // the same kind. No other dab is touched.
  claim every it: Letter {
    if it.shop == shop and old pile.has(it) {
      not pile.has(it)
        and result.has(it) != rig.dabs.has(it)
        and (if result.has(it) { result } else { rig.dabs }).get(it) == old pile.get(it)
    } else {
      not result.has(it)
        and pile.get(it) == old pile.get(it)
        and rig.dabs.get(it) == old rig.dabs.get(it)
    }
  }

  // No dab comes from nowhere, in the pile, on the rig or in the result.
  claim every other: Shop { count_on(pile, other) <= count_on(old pile, other) }
  claim rig.dabs.size + result.size <= old rig.dabs.size + count_on(old pile, shop)

  // A dab is lost only if the rig is full, and comes later on the sign than any that was brought.
  claim result.is_empty() or rig.dabs.size == 8
  claim every gone, _ in result {
    every kept, _ in rig.dabs { old rig.dabs.has(kept) or kept.place < gone.place }
  }

  var lost = Map<Letter, Dab>()
  for place in 0..shop.marks().size {
    // The dabs before `place` have moved as is claimed above, and the rest are where they were.
    invariant every it: Letter {
      if it.shop == shop and it.place < place and old pile.has(it) {
        not pile.has(it)
          and lost.has(it) != rig.dabs.has(it)
          and (if lost.has(it) { lost } else { rig.dabs }).get(it) == old pile.get(it)
      } else {
        not lost.has(it)
          and pile.get(it) == old pile.get(it)
          and rig.dabs.get(it) == old rig.dabs.get(it)
      }
    }

    // Each dab is counted once, wherever it is.
    invariant rig.dabs.size + lost.size + count_on(pile, shop)
      == old rig.dabs.size + count_on(old pile, shop)

    // Once one has been lost the rig is full, so no later one is kept.
    invariant lost.is_empty() or rig.dabs.size == 8
    invariant every gone, _ in lost {
      every kept, _ in rig.dabs { old rig.dabs.has(kept) or kept.place < gone.place }
    }

    letter = Letter { shop, place }
    kind = pile.swap_remove(letter) else continue
    if not rig.dab(letter, kind) { lost[letter] = kind }
  }

  lost
}

// The bench works only on hung signs.
pub fn Outfit.dab(edit self, letter: Letter, kind: Dab) -> Bool {
  claim identical(@pile, old @pile)

  @rig.dab(letter, kind)
}

pub fn Outfit.wipe(edit self, letter: Letter) {
  claim identical(@pile, old @pile)

  @rig.wipe(letter)
}

pub fn Outfit.wipe_all(edit self) {
  claim identical(@pile, old @pile)

  @rig.wipe_all()
}

// Hangs a rival's signs with just the rival's dabs. The other signs keep their own.
pub fn Outfit.copy_rig(edit self, rivals: Rig) {
  claim identical(@rig, rivals)
  claim every letter: Letter {
    rivals.has(letter.shop) or @dab_on(letter) == old @dab_on(letter)
  }

  for at, shop in Shop.all {
    invariant every letter: Letter { @dab_on(letter) == old @dab_on(letter) }
    invariant every done in Shop.all[..at] { not @rig.has(done) }

    @take_down(shop)
  }

  @pile.retain((letter, _) => not rivals.has(letter.shop))
  @rig = rivals
}

// This isn't one of the player's moves, and nothing calls it. It's here so that a claim can speak
// of two moves in a row.
pub fn hanging_straight_back_changes_nothing(edit own: Outfit, hook: Hook) {
  // The sail is just as it was, however many dabs it has, and so is the pile.
  claim own.rig == old own.rig and own.pile == old own.pile

  shop = own.rig.at(hook) else return
  prove count_on(own.pile, shop) == 0
  own.take_down(shop)
  own.hang(shop, hook)
}
