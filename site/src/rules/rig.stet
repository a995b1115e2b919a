// Which sign hangs where, and which letters are dabbed. Both streets' sails are made from a Rig, so
// its rules bind them both. A Rig has no pile, so the player's is changed only through an Outfit,
// which adds one.
import json { Json }
import ./dabs { Dab, Letter }
import ./shops { Shop }

pub type Side = left | right

// Three spars cross the mast, and each has a hook on either side. They're listed in reading order.
pub table Hook | label: Str     | spar: u8 | side: Side {
  top_left     | "top left"     | 0        | :left
  top_right    | "top right"    | 0        | :right
  middle_left  | "middle left"  | 1        | :left
  middle_right | "middle right" | 1        | :right
  bottom_left  | "bottom left"  | 2        | :left
  bottom_right | "bottom right" | 2        | :right
}

pub const hook_count = 6

claim hook_count == 6 and Hook.all.size == 6

// The other hook on the same spar.
pub fn Hook.across(self) -> Hook {
  claim every other: Hook { (other == result) == (other != self and other.spar == @spar) }
  claim result.side != @side

  Hook.all[Int(self) + if @side == :left { 1 } else { -1 }]
}

// A hook's neighbors are the one across the mast, and those straight above and below.
pub fn Hook.is_beside(self, other: Hook) -> Bool {
  if @side == other.side { (Int(@spar) - other.spar).abs() == 1 } else { @spar == other.spar }
}

pub const most_dabs = 8

pub type Rig { shops: List<Shop?>, pub readonly dabs: Map<Letter, Dab> = Map() }
  // Each shop has just one sign to give.
  claim @shops.size == hook_count
  claim every a in 0..hook_count {
    every b in 0..hook_count { a == b or @shops[a] is none or @shops[a] != @shops[b] }
  }
  // There are eight dabs at most, and each is on a letter of a sign that's aloft.
  claim @dabs.size <= 8
  // allow(slow-guard): there are six hooks and eight dabs.
  claim every letter, _ in @dabs { letter.exists() and @shops.has(some(letter.shop)) }

pub Rig is Json

pub fn Rig.bare() -> Rig { Rig { shops: [none, none, none, none, none, none] } }

// Hangs these signs in reading order, just as a player would.
pub fn Rig.of(shops: [Shop]) -> Rig {
  require shops.size <= hook_count

  var rig = Rig.bare()
  for at, shop in shops { rig.hang(shop, Hook.all[at]) }
  rig
}

pub fn Rig.at(self, hook: Hook) -> Shop? { @shops[Int(hook)] }

pub fn Rig.has(self, shop: Shop) -> Bool { @shops.has(some(shop)) }

pub fn Rig.is_bare(self) -> Bool { @shops.all(shop => shop is none) }

// A sign that's already aloft changes places with whatever is on the hook. One that isn't aloft
// sends that back to the street, and the rig forgets its dabs. The player doesn't lose them, since
// `Outfit.hang` has moved them to the pile first.
pub fn Rig.hang(edit self, shop: Shop, hook: Hook) {
  claim @at(hook) == shop
  claim every other: Hook {
    if other != hook {
      @at(other) == if old @at(other) == shop { old @at(hook) } else { old @at(other) }
    }
  }

  // Every dab stays on its letter, unless that sign has left the sail.
  claim every letter: Letter {
    @dabs.get(letter) == if @has(letter.shop) { old @dabs.get(letter) } else { none }
  }

  if @shops.find(some(shop)) is some(from) {
    @shops[from] = @shops[Int(hook)]
  } else if @shops[Int(hook)] is some(leaving) {
    @dabs.retain((letter, _) => letter.shop != leaving)
  }

  @shops[Int(hook)] = shop
}

// The rig forgets the sign's dabs, so `Outfit.take_down` copies them to the pile first.
pub fn Rig.take_down(edit self, shop: Shop) {
  claim every hook: Hook {
    @at(hook) == if old @at(hook) == shop { none } else { old @at(hook) }
  }

  claim every letter: Letter {
    @dabs.get(letter) == if letter.shop == shop { none } else { old @dabs.get(letter) }
  }

  @dabs.retain((letter, _) => letter.shop != shop)
  if @shops.find(some(shop)) is some(from) { @shops[from] = none }
}

pub fn Rig.dabs_left(self) -> Int {
  claim result == 8 - @dabs.size and result >= 0

  most_dabs - @dabs.size
}

// Returns false if it's refused. A letter that has a dab already can always take the other kind.
pub fn Rig.dab(edit self, letter: Letter, kind: Dab) -> Bool {
  spec has_room = old @dabs.has(letter) or old @dabs.size < 8
  claim result == (letter.exists() and old @has(letter.shop) and has_room)
  claim if result { @dabs.get(letter) == kind } else { identical(self, old self) }
  claim every other: Letter { other == letter or @dabs.get(other) == old @dabs.get(other) }
  claim @dabs.size == old @dabs.size + if result and not old @dabs.has(letter) { 1 } else { 0 }
  claim @shops == old @shops

  if not letter.exists() or not @has(letter.shop) { return false }
  if @dabs_left() == 0 and not @dabs.has(letter) { return false }
  @dabs[letter] = kind
  true
}

pub fn Rig.wipe(edit self, letter: Letter) {
  claim every other: Letter {
    @dabs.get(other) == if other == letter { none } else { old @dabs.get(other) }
  }

  claim @shops == old @shops

  _ = @dabs.swap_remove(letter)
}

pub fn Rig.wipe_all(edit self) {
  claim @dabs.is_empty() and @shops == old @shops

  @dabs.clear()
}

// The rig with these letters of one word dabbed, just as a player would do it.
pub fn Rig.dabbed(take self, shop: Shop, word: Str, marks: Str, kind: Dab) -> Rig {
  for mark in marks.bytes {
    if not @dab(Letter(shop, mark, word), kind) { panic("that dab is against the rules") }
  }

  self
}
