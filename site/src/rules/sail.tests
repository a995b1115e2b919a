import ./helpers { first_rig_dabbed, sea_rig }
import ./outfit { first_rig }
import ./shops { Shop }

fn basked(shops: [Shop], strength: F64, seconds: Int) -> Sail {
  var sail = Sail(Rig.of(shops))
  leave(edit sail, strength, seconds)
  sail
}

fn leave(edit sail: Sail, strength: F64, seconds: Int) {
  for _ in 0..seconds * ticks_a_second { sail.bask(Sunlight { strength }) }
}

test "bare spars catch no light" {
  sail = basked([], 1.0, 1)
  expect sail.light() == Light {} and sail.moment() == 0 and sail.kilos() == 70
}

test "a sail weighs as much as its hull and its signs" {
  expect Sail(Rig.of([:glazier, :sweep])).kilos() == 70 + 10 + 1
}

test "the undertaker's board curls the fishmonger's tin, which shades the baker" {
  var sail = basked([:undertaker, :laundry, :fishmonger, :baker], 1.0, 8)
  expect sail.signs[0].heat > 200.0
  expect sail.signs[2].curl == full_curl
  expect sail.light_on(sail.signs[3]).push() == 0

  // In the dark it all cools down and swings back.
  leave(edit sail, 0.0, 8)
  expect sail.signs[2].curl == 0
  expect sail.light_on(sail.signs[3]).push() > 0
}

test "tin stays flat among cool neighbors, or with a hot one on the diagonal" {
  expect basked([:laundry, :undertaker, :fishmonger, :baker], 1.0, 8).signs[2].curl == 0
  expect basked([:fishmonger], 1.0, 8).signs[0].curl == 0
}

test "gold leaf's glare heats its neighbors, and no one else" {
  plain = basked([:laundry, :baker, :florist, :sweep], 1.0, 8)
  gilded = basked([:jeweler, :baker, :florist, :sweep], 1.0, 8)
  expect gilded.signs[1].heat > plain.signs[1].heat + 40.0
  expect gilded.signs[2].heat > plain.signs[2].heat + 40.0
  expect gilded.signs[3].heat == plain.signs[3].heat
}

test "the brighter side is pushed harder" {
  expect Sail(Rig.of([:undertaker, :jeweler])).moment() > 0
  expect Sail(Rig.of([:jeweler, :undertaker])).moment() < 0
}

// Every name that the sail has in turn, in a minute of fierce light.
fn names_while_burning(take sail: Sail) -> List<Text> {
  var names: List<Text> = [sail.name()]
  for _ in 0..60 * ticks_a_second {
    if sail.bask(Sunlight { strength: 2.4 }) is not none { names.push(sail.name()) }
  }

  names
}

test "a ship is named by her signs in reading order, without their flourishes" {
  expect Sail(Rig.of([:fishmonger, :tuner])).name() == "FRESH OYSTERS PIANOS TUNED"
  expect Sail(Rig.of([:ironmonger, :dairy])).name() == "HAMMERS & NAILS CREAM & BUTTER"
  expect Sail(Rig.bare()).name() == "NAMELESS"
}

test "letters blister one at a time, thinnest coat first" {
  names = names_while_burning(Sail(Rig.of([:baker])))
  expect names[..5] == ["CRUSTY BREAD", "RUSTY BREAD", "RUSTY BEAD", "RUSTY BED", "RUST BED"]
  expect names.size == 12 and names.last() == "NAMELESS"
}

test "nothing blisters in Mercury's ordinary daylight, or on a sail that's edge-on" {
  expect basked([:undertaker, :jeweler], 1.0, 30).name() == "DECENT FUNERALS GOLD RINGS"

  var sail = Sail(Rig.of([:undertaker]))
  for _ in 0..600 { sail.bask(Sunlight { strength: 2.5, facing: 0.0 }) }
  expect sail.name() == "DECENT FUNERALS"
}

test "nothing blisters at 120% of Mercury's daylight, and the thinnest coat does at 121%" {
  expect basked([:undertaker], 1.2, 60).name() == "DECENT FUNERALS"
  expect basked([:undertaker], 1.21, 60).name() == "DECENT FUNERAL"
}

test "letters that are ready together go a sixth of a second apart" {
  var sail = Sail(Rig.of([:undertaker, :sweep, :tuner, :vintner]))
  var losses = List<Int>()
  for tick in 0..300 {
    if sail.bask(Sunlight { strength: 3.0 }) is not none { losses.push(tick) }
  }

  expect losses.size > 20
  expect List.filled_by(losses.size - 1, at => losses[at + 1] - losses[at]).min() == 10
}

test "shade saves a sign's letters" {
  shaded = basked([:undertaker, :laundry, :fishmonger, :baker], 1.0, 8)
  expect names_while_burning(shaded).last() == "CRUSTY BREAD"
}

test "losing dark letters adds push, and losing bright ones costs it" {
  var sail = Sail(Rig.of([:tuner, :laundry]))
  fresh = sail
  leave(edit sail, 2.4, 20)
  expect sail.light_on(sail.signs[0]).push() < fresh.light_on(fresh.signs[0]).push()
  expect sail.light_on(sail.signs[1]).push() > fresh.light_on(fresh.signs[1]).push()
  expect sail.moment() > fresh.moment()
}

test "a shaded sign doesn't warm up, glare, or store up scorching for later" {
  var sail = Sail(Rig.of([:fishmonger, :tuner]))
  expect sail.glare_from(sail.signs[1]) > 0.1
  sail.signs[0].curl = full_curl
  sail.signs[1].heat = 100.0
  sail.bask(Sunlight { strength: 2.4 })
  expect sail.glare_from(sail.signs[1]) == 0.0 and sail.signs[1].heat < 100.0
  expect sail.signs[1].patches.all(it => it.wear() == 0.0)
  expect sail.signs[0].patches.any(it => it.wear() > 0.0)
}

test "a sail that catches half the light gets half as hot" {
  var tilted = Sail(Rig.of([:undertaker]))
  for _ in 0..120 { tilted.bask(Sunlight { strength: 1.0, facing: 0.5 }) }
  expect tilted.signs[0].heat.is_near(basked([:undertaker], 1.0, 2).signs[0].heat / 2.0, 1e-9)
}

test "turning edge-on saves the letters of a sign that's already hot" {
  var sail = basked([:undertaker], 1.2, 8)
  for _ in 0..600 { sail.bask(Sunlight { strength: 3.0, facing: 0.0 }) }
  expect sail.name() == "DECENT FUNERALS"
}

fn seconds_until_baker_blisters(neighbor: Shop) -> F64 {
  var sail = Sail(Rig.of([:baker, neighbor])), ticks = 1
  while sail.bask(Sunlight { strength: 1.4 })?.shop != Shop.baker { ticks += 1 }
  F64(ticks) / 60.0
}

test "a sign that's heated by glare loses its letters sooner" {
  // The baker's is warming toward 186°, or toward 258° beside gold leaf.
  expect seconds_until_baker_blisters(:laundry).is_near(3.0, 0.1)
  expect seconds_until_baker_blisters(:jeweler).is_near(2.4, 0.1)
}

test "a varnished G outlasts its sign, a thinned L goes early, and a thinned B in shade stays" {
  var sail = Sail(first_rig_dabbed())
  leave(edit sail, 1.0, 6)
  leave(edit sail, 1.2, 10)
  expect sail.name() == Sail(first_rig).name()
  leave(edit sail, 2.5, 20)
  expect sail.name() == "CRUSTY BREAD GOD RIG"
  leave(edit sail, 2.5, 25)
  expect sail.name() == "CRUSTY BREAD G"
}

test "a thinned letter wears just as the G of GOLD does, and thinning that G changes nothing" {
  var sail = Sail(Rig.of([:jeweler]).dabbed(:jeweler, "GOLD", "D", :thinned))
  leave(edit sail, 1.3, 2)
  gold = sail.signs[0].patches[2..6]
  expect gold[0].wear() > 0.0 and gold[3].wear() == gold[0].wear()
  expect names_while_burning(Sail(Rig.of([:jeweler]).dabbed(:jeweler, "GOLD", "G", :thinned)))
    == names_while_burning(Sail(Rig.of([:jeweler])))
}

test "until a letter goes, dabs change no push, heat, weight or balance" {
  var plain_rig = sea_rig()
  plain_rig.wipe_all()
  var dabbed = Sail(sea_rig()), plain = Sail(plain_rig)
  leave(edit dabbed, 1.2, 5)
  leave(edit plain, 1.2, 5)
  expect (dabbed.light(), dabbed.kilos(), dabbed.moment())
    == (plain.light(), plain.kilos(), plain.moment())
  expect dabbed.signs.map(it => it.heat) == plain.signs.map(it => it.heat)
}
