import ../rules/helpers { shops_on }
import ../rules/outfit { first_rig }
import ../rules/rig { Hook, Rig }
import ../rules/shops { Shop }
import ./test_beam { BeamPercent }

fn said_of(shops: [Shop], strength: F64, ticks: Int = 600) -> List<Text> {
  var sail = Sail(Rig.of(shops))
  for _ in 0..ticks { sail.bask(Sunlight { strength }) }
  remarks(sail, Sunlight { strength }).map(it => it.text)
}

test "the remarks tell the story from cause to effect" {
  expect said_of(shops_on(first_rig), 1.0) == [
    "The undertaker’s heat curls the fishmonger’s tin.",
    "The fishmonger swings over and shades the baker, who gives no push.",
    "Glare off the jeweler’s gold leaf heats the neighbors.",
    "The right side pushes harder, so she twists left of the tiller.",
  ]
}

test "a sign that's partly lit isn't said to give no push" {
  said = said_of([:undertaker, :tuner, :fishmonger, :baker], 1.0, ticks: 70)
  expect said[1] == "The fishmonger swings over and shades part of the baker’s sign."
}

test "there's something to say about a quiet rig too" {
  expect said_of([], 1.0) == ["Bare spars catch no light."]
  expect said_of([:baker, :florist], 1.0) == ["She’s well balanced, and will answer the tiller."]
  expect said_of([:jeweler], 1.0)
    == ["The left side pushes harder, so she twists right of the tiller."]
  expect said_of([:jeweler], 0.0)[0].starts_with("No light, no push.")
  expect said_of([:jeweler], 1.3)[0].starts_with("Thin paint blisters")
}

test "a sail that's all on one side isn't called well balanced in a dim beam" {
  expect said_of([:jeweler], 0.2)
    == ["The left side pushes harder, so she twists right of the tiller."]
}

test "a sail is called well balanced just when she is, both in the beam and at Mercury" (
  hung: [(Shop, Hook); 8],
  percent: BeamPercent,
) {
  var rig = Rig.bare()
  for (shop, hook) in hung { rig.hang(shop, hook) }
  sail = Sail(rig)
  beam = Sunlight { strength: F64(percent) / 100.0 }
  is_balanced =
    [beam, Sunlight { strength: 1.0 }].all(it => Handling.of(sail).twist(it).abs() < 4.0)
  expect remarks(sail, beam).any(it => it.text.contains("well balanced"))
    == (is_balanced and percent > 0)
}
