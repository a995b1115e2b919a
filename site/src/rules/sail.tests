import ./shops { Shop }

fn basked(shops: [Shop], strength: F64, seconds: Int) -> Sail {
  var sail = Sail(Rig.of(shops))
  leave(edit sail, strength, seconds)
  sail
}

fn leave(edit sail: Sail, strength: F64, seconds: Int) {
  for _ in 0..seconds * ticks_a_second { sail.bask(Sunlight { strength }) }
}

test "bare spars catch no light" {
  sail = basked([], 1.0, 1)
  expect sail.light() == Light {} and sail.moment() == 0 and sail.kilos() == 24
}

test "a sail weighs as much as its hull and its signs" {
  expect Sail(Rig.of([:glazier, :sweep])).kilos() == 24 + 10 + 1
}

test "the undertaker's board curls the fishmonger's tin, which shades the baker" {
  var sail = basked([:undertaker, :laundry, :fishmonger, :baker], 1.0, 8)
  expect sail.signs[0].heat > 200.0
  expect sail.signs[2].curl == full_curl
  expect sail.light_on(sail.signs[3]).push() == 0

  // In the dark it all cools down and swings back.
  leave(edit sail, 0.0, 8)
  expect sail.signs[2].curl == 0
  expect sail.light_on(sail.signs[3]).push() > 0
}

test "tin stays flat among cool neighbors, or with a hot one on the diagonal" {
  expect basked([:laundry, :undertaker, :fishmonger, :baker], 1.0, 8).signs[2].curl == 0
  expect basked([:fishmonger], 1.0, 8).signs[0].curl == 0
}

test "gold leaf's glare heats its neighbors, and no one else" {
  plain = basked([:laundry, :baker, :florist, :sweep], 1.0, 8)
  gilded = basked([:jeweler, :baker, :florist, :sweep], 1.0, 8)
  expect gilded.signs[1].heat > plain.signs[1].heat + 40.0
  expect gilded.signs[2].heat > plain.signs[2].heat + 40.0
  expect gilded.signs[3].heat == plain.signs[3].heat
}

test "the brighter side is pushed harder" {
  expect Sail(Rig.of([:undertaker, :jeweler])).moment() > 0
  expect Sail(Rig.of([:jeweler, :undertaker])).moment() < 0
}
