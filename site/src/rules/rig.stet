// Which sign hangs where. Both streets' sails are made from a Rig, so its rules bind them both.
import json { Json }
import ./shops { Shop }

pub type Side = left | right

// Three spars cross the mast, and each has a hook on either side. They're listed in reading order.
pub table Hook | label: Str     | spar: u8 | side: Side {
  top_left     | "top left"     | 0        | :left
  top_right    | "top right"    | 0        | :right
  middle_left  | "middle left"  | 1        | :left
  middle_right | "middle right" | 1        | :right
  bottom_left  | "bottom left"  | 2        | :left
  bottom_right | "bottom right" | 2        | :right
}

pub const hook_count = 6

claim hook_count == 6 and Hook.all.size == 6

// The other hook on the same spar.
pub fn Hook.across(self) -> Hook {
  claim every other: Hook { (other == result) == (other != self and other.spar == @spar) }
  claim result.side != @side

  Hook.all[Int(self) + if @side == :left { 1 } else { -1 }]
}

// A hook's neighbors are the one across the mast, and those straight above and below.
pub fn Hook.is_beside(self, other: Hook) -> Bool {
  if @side == other.side { (Int(@spar) - other.spar).abs() == 1 } else { @spar == other.spar }
}

pub type Rig { shops: List<Shop?> }
  // Each shop has just one sign to give.
  claim @shops.size == hook_count
  claim every a in 0..hook_count {
    every b in 0..hook_count { a == b or @shops[a] is none or @shops[a] != @shops[b] }
  }

pub Rig is Json

pub fn Rig.bare() -> Rig { Rig { shops: [none, none, none, none, none, none] } }

// Hangs these signs in reading order, just as a player would.
pub fn Rig.of(shops: [Shop]) -> Rig {
  require shops.size <= hook_count

  var rig = Rig.bare()
  for at, shop in shops { rig.hang(shop, Hook.all[at]) }
  rig
}

pub fn Rig.at(self, hook: Hook) -> Shop? { @shops[Int(hook)] }

pub fn Rig.hook_of(self, shop: Shop) -> Hook? { @shops.find(some(shop)).map(at => Hook.all[at]) }

pub fn Rig.is_bare(self) -> Bool { @shops.all(shop => shop is none) }

// A sign that's already aloft changes places with whatever is on the hook. One that isn't aloft
// sends that back to the street.
pub fn Rig.hang(edit self, shop: Shop, hook: Hook) {
  claim @at(hook) == shop
  claim every other: Hook {
    if other != hook {
      @at(other) == if old @at(other) == shop { old @at(hook) } else { old @at(other) }
    }
  }

  if @shops.find(some(shop)) is some(from) { @shops[from] = @shops[Int(hook)] }
  @shops[Int(hook)] = shop
}

pub fn Rig.take_down(edit self, shop: Shop) {
  claim every hook: Hook {
    @at(hook) == if old @at(hook) == shop { none } else { old @at(hook) }
  }

  if @shops.find(some(shop)) is some(from) { @shops[from] = none }
}
