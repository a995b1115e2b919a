// A rig in the sunlight. Its signs warm up, glare at each other, curl and lose their letters.
import ./dabs { Dab, Letter }
import ./paint { Light, push_of }
import ./patch { sign_height }
import ./rig { Hook, Rig }
import ./shops { Shop }
import ./sign {
  Curl, Pose, Sign, covers, full_curl, is_lit_at, lit_area, painted_moment, painted_push,
}

// The rules move in fixed steps, so a race goes the same way on every screen.
pub const ticks_a_second = 60
pub const tick_seconds = 1.0 / F64(ticks_a_second)

const hull_kilos = 70

// In Mercury's daylight, a perfectly black sign would settle at `black_heat` degrees, and a
// perfect mirror would add `glare_heat` to each of its neighbors.
const black_heat = 300.0
const glare_heat = 70.0
const seconds_to_warm = 1.2

// Tin curls when it's heated unevenly, by a neighbor that's this many degrees hotter than it is.
const curl_begins = 25.0
const curl_ends = 72.0
const ticks_to_curl = 40

// Paint only blisters where the Sun is stronger than this, and sooner on a hot sign.
pub const blistering_strength = 1.2
const scorch_a_degree_second = 0.014
const ticks_between_blisters = 10

// `strength` is 1 at Mercury's distance from the Sun. `facing` is the share of that which the sail
// catches, from 1 when it's square to the light down to 0 when it's edge-on.
pub data Sunlight { strength: F64, facing: F64 = 1.0 }

pub type Sail { pub readonly signs: List<Sign>, ticks_to_next_blister: Int = 0 }
  // The signs are in reading order, and each has a hook to itself.
  claim every later in 0..@signs.size {
    every earlier in 0..later { Int(@signs[earlier].hook) < Int(@signs[later].hook) }
  }
  // A varnished letter never blisters.
  claim every hung in @signs {
    every piece in hung.patches { not (piece.dab == Dab.varnished and piece.is_blistered) }
  }

// A letter that has come off.
pub data Flake { shop: Shop, place: Int, mark: Char }

// The sail has all of the rig's signs, on the same hooks, and no others.
pub spec fn Sail.is_hung_as(self, rig: Rig) -> Bool {
  every hung in @signs { rig.at(hung.hook) == hung.shop } and every hook: Hook {
    rig.at(hook) is none or any hung in @signs { hung.hook == hook }
  }
}

// Each letter has the dab that the rig gives it, and no other.
pub spec fn Sail.is_dabbed_as(self, rig: Rig) -> Bool {
  every hung in @signs {
    every place, piece in hung.patches {
      piece.dab == rig.dabs.get(Letter { shop: hung.shop, place })
    }
  }
}

pub fn Sail.new(rig: Rig) -> Sail {
  claim result.is_hung_as(rig) and result.is_dabbed_as(rig)

  Sail {
    signs: Hook.all.filter_map(hook => rig.at(hook).map(shop => Sign(shop, hook, dabs: rig.dabs))),
  }
}

pub fn Sail.at(self, hook: Hook) -> read Sign? { @signs.first_where(it => it.hook == hook) }

pub fn Sail.pose(self, hung: Sign) -> Pose { hung.pose(@at(hung.hook.across())?.curl else 0) }

// On a whole sail, a sign is lit wherever no other on its spar has swung in front of it.
pub proof fn shade_falls_along_a_spar(sail: Sail, at: Int, x: Int) {
  require 0 <= at < sail.signs.size

  spec hung = sail.signs[at]
  spec is_behind = any other in sail.signs {
    other.hook != hung.hook
      and other.hook.spar == hung.hook.spar
      and sail.pose(other).swing > 0
      and covers(sail.pose(other), x)
  }

  claim is_lit_at(sail.pose(hung), x) == (covers(sail.pose(hung), x) and not is_behind)
}

pub fn Sail.light_on(self, hung: Sign) -> Light { hung.light(@pose(hung).lit) }

// The push and the area together settle how much is absorbed and how much is reflected.
pub spec fn Sail.catches(self, light: Light) -> Bool {
  push_of(light) == @signs.sum(it => painted_push(it, @pose(it).lit))
    and light.absorbed + light.reflected == @signs.sum(it => lit_area(it, @pose(it).lit)) * 100
}

pub spec fn Sail.showing_moment(self) -> Int { @signs.sum(it => painted_moment(it, @pose(it))) }

// All that the sail catches. The spars and the hull catch nothing.
pub fn Sail.light(self) -> Light {
  claim @catches(result)

  var total = Light {}
  for hung in @signs { total = total.plus(@light_on(hung)) }

  total
}

pub fn Sail.kilos(self) -> Int {
  claim result >= hull_kilos

  hull_kilos + @signs.sum(it => Int(it.shop.kilos))
}

// It's positive when the right side is pushed harder than the left.
pub fn Sail.moment(self) -> Int {
  claim result == @showing_moment()

  @signs.sum(it => it.moment(@pose(it)))
}

// How much of the light on a whole sign comes off it as glare, from 0 to 1.
pub fn Sail.glare_from(self, hung: Sign) -> F64 { share_of(hung, @light_on(hung).glare) }

pub fn Sail.hottest_beside(self, hook: Hook) -> read Sign? {
  hottest = try @signs.max_by(it => if it.hook.is_beside(hook) { it.heat } else { -1.0 })
  if hottest.hook.is_beside(hook) { hottest } else { none }
}

pub spec fn Sail.letter_count(self) -> Int { @signs.sum(it => it.letter_count()) }

// The same signs are on the same hooks, though they may have lost letters.
pub spec fn Sail.is_painted_as(self, other: Sail) -> Bool {
  @signs.size == other.signs.size
    and every at, hung in @signs { hung.is_painted_as(other.signs[at]) }
}

spec fn Sail.reads_as(self, other: Sail) -> Bool {
  @signs.size == other.signs.size and every at, hung in @signs { hung.reads_as(other.signs[at]) }
}

// The same paint, with all of the tin rolled flat again.
pub fn Sail.uncurled(take self) -> Sail {
  for edit hung in @signs { hung.curl = 0 }
  self
}

// The ship's name is whatever her signs still say.
pub fn Sail.name(self) -> Text {
  words = @signs.flat_map(it => it.words())
  if words.is_empty() { "NAMELESS" } else { words.join(" ") }
}

// Leaves the sail in this light for one tick, and returns the letter that came off, if one did.
pub fn Sail.bask(edit self, sunlight: Sunlight) -> ignorable Flake? {
  // Letters go one at a time, and only in more than 120% of Mercury's daylight.
  claim @letter_count() == old @letter_count() - if result is none { 0 } else { 1 }
  claim if sunlight.strength <= 1.2 { result is none }

  // The only paint that changes is the letter that's returned, and that was in the light. So shade
  // saves a letter, and a lost one never comes back.
  claim @is_painted_as(old self)
  claim every s, hung in @signs {
    every p, piece in hung.patches {
      if piece.is_blistered != (old self).signs[s].patches[p].is_blistered {
        (old self).signs[s].patches[p].is_exposed(@pose(hung).lit)
          and result == Flake { shop: hung.shop, place: p, mark: piece.mark }
      }
    }
  }

  // After each, ten ticks are counted off before the next.
  claim if result is none {
    @ticks_to_next_blister >= old @ticks_to_next_blister - 1
  } else {
    old @ticks_to_next_blister <= 1 and @ticks_to_next_blister == 10
  }

  @warm(sunlight.strength * sunlight.facing)
  @curl_tin()
  @ticks_to_next_blister = max(1, @ticks_to_next_blister) - 1
  if sunlight.strength <= blistering_strength { return none }

  @scorch((sunlight.strength - blistering_strength) * sunlight.facing)
  if @ticks_to_next_blister > 0 { return none }
  (sign_at, patch_at) = try @ripest_letter()
  @ticks_to_next_blister = ticks_between_blisters
  @signs[sign_at].patches[patch_at].is_blistered = true
  Flake {
    shop: @signs[sign_at].shop,
    place: patch_at,
    mark: @signs[sign_at].patches[patch_at].mark,
  }
}

// `bask`, in a form that a claim can call.
pub fn Sail.basked(take self, sunlight: Sunlight) -> Sail {
  @bask(sunlight)
  self
}

// A player never sees several letters go at once: any ten ticks in a row take one at most, whatever
// the light does. Nothing calls this. It's code only because a claim can't call `bask`.
pub fn letters_go_singly(edit sail: Sail, lights: [Sunlight; 10]) {
  claim sail.letter_count() >= old sail.letter_count() - 1

  for tick, sunlight in lights {
    invariant sail.letter_count() == old sail.letter_count()
      or (sail.letter_count() == old sail.letter_count() - 1
        and sail.ticks_to_next_blister > 10 - tick)

    sail.bask(sunlight)
  }
}

fn Sail.warm(edit self, brightness: F64) {
  claim @letter_count() == old @letter_count() and @reads_as(old self)

  lights = @signs.map(it => @light_on(it))
  for at in 0..@signs.size {
    var settled = share_of(@signs[at], lights[at].absorbed) * black_heat
    for other, neighbor in @signs {
      if neighbor.hook.is_beside(@signs[at].hook) {
        settled += share_of(neighbor, lights[other].glare) * glare_heat
      }
    }

    @signs[at].heat += (settled * brightness - @signs[at].heat) * tick_seconds / seconds_to_warm
  }
}

fn share_of(hung: Sign, light: Int) -> F64 {
  F64(light) / F64(Int(hung.shop.width) * sign_height * 100)
}

fn Sail.curl_tin(edit self) {
  claim @letter_count() == old @letter_count() and @reads_as(old self)

  for at in 0..@signs.size {
    if @signs[at].shop.material != :tin { continue }
    excess = (@hottest_beside(@signs[at].hook)?.heat else 0.0) - @signs[at].heat
    share = (excess - curl_begins) / (curl_ends - curl_begins)
    @signs[at].curl = eased(@signs[at].curl, (share * F64(full_curl)).to_int_clamped(0, full_curl))
  }
}

fn eased(from: Curl, to: Curl) -> Curl {
  step = (to - from).abs().ceil_div(ticks_to_curl)
  if to > from { from + step } else { from - step }
}

fn Sail.scorch(edit self, fierceness: F64) {
  claim @letter_count() == old @letter_count() and @reads_as(old self)

  for at in 0..@signs.size {
    lit = @pose(@signs[at]).lit
    dose = fierceness * @signs[at].heat * scorch_a_degree_second * tick_seconds
    @signs[at].scorch(lit, dose)
  }
}

// The positions of the sign and the patch with the most worn letter that's ready to blister.
fn Sail.ripest_letter(self) -> (Int, Int)? {
  claim if result is some((s, p)) {
    0 <= s < @signs.size
      and 0 <= p < @signs[s].patches.size
      and @signs[s].patches[p].is_exposed(@pose(@signs[s]).lit)
      and @signs[s].patches[p].dab != Dab.varnished
  }

  var ripest: (Int, Int)? = none
  var most_wear = 1.0
  for sign_at, hung in @signs {
    invariant most_wear >= 1.0

    lit = @pose(hung).lit
    for patch_at, piece in hung.patches {
      if piece.is_exposed(lit) and piece.wear() > most_wear {
        ripest = (sign_at, patch_at)
        most_wear = piece.wear()
      }
    }
  }

  ripest
}
