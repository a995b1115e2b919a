import ../rules/race { Race }
import ../rules/rig { Rig }

test "a skipper who stays square into the light is told when she's blown backward, and not before" {
  var race = Race(Rig.of([:fishmonger, :dairy, :baker, :florist, :jeweler, :laundry]), :lamplighter)
  while race.yours.flight.motion.bearing() < 360.0 { race.tick(-90.0) }
  while not race.is_over()
      and advise(race.yours.flight, race.yours.flight.motion, -90.0) != :backward {
    race.tick(0.0)
  }

  // She has come out of the shadow, which is 135° from the start, and now loses ground.
  furthest = race.yours.flight.motion.rounded
  race.tick(0.0)
  expect 135.0 < race.yours.flight.motion.rounded < furthest
}
