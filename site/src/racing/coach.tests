import test_tabs { wait }
import ../rules/course { Course }
import ../rules/race { Race }
import ../rules/rig { Rig }
import ../rules/ship { Ship }
import ../speaker { Listener, Speaker }
import ../testing/reading { text_of }
import ./helpers { open_start_line }

test "a skipper who stays square into the light is told when she's blown backward, and not before" {
  var race = Race(Rig.of([:fishmonger, :dairy, :baker, :florist, :jeweler, :laundry]), :lamplighter)
  while race.yours.flight.motion.bearing() < 360.0 { race.tick(-90.0) }
  while not race.is_over()
      and advise(race.yours.flight, race.yours.flight.motion, -90.0) != :backward {
    race.tick(0.0)
  }

  // She has come out of the shadow, which is 135° from the start, and now loses ground.
  furthest = race.yours.flight.motion.rounded
  race.tick(0.0)
  expect 135.0 < race.yours.flight.motion.rounded < furthest
}

test "with the tiller left at 20° right, she's told why she's going backward, and promised nothing"
    with test_tabs, Speaker = Listener {} {
  set_time_limit(120s)
  tab = open_start_line()
  tab.type("Tiller", "20")
  tab.click("Cast off")
  wait(48s)
  expect text_of(tab, "#advice")
    == "Blown backward! Next time, go edge-on when heading into the light."
}

test "whenever a ship loses ground, the advice says so, and gives a remedy that would have worked" (
  course: Course,
  helms: [Tilt; 3],
) {
  set_time_limit(120s)
  ship = Ship(course.rival().rig, course)
  handling = ship.handling()
  var careless = copy ship.flight, heedful = copy ship.flight
  for step in 0..600 {
    helm = helms[step / 200]
    now = careless.motion
    advice = advise(careless, now, helm).text
    is_losing_ground = now.coasted(course, 0.01).rounded < now.rounded
    expect advice.contains("backward") == is_losing_ground
    if is_losing_ground {
      expect advice.ends_with("go edge-on when heading into the light.")
    }

    careless.step(handling, helm, course, 0.1)

    // The light comes from the left.
    before = heedful.motion
    heedful.step(handling, if before.velocity.x < 0.0 { -edge_on } else { helm }, course, 0.1)
    expect heedful.motion.rounded > before.rounded
  }
}
