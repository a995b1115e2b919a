import ./skipper

const mirror = Handling { light: Light { reflected: 10_000_000 }, kilos: 50, moment: 0 }

fn fly(edit flight: Flight, handling: Handling, helm: Tilt, steps: Int) {
  for _ in 0..steps { flight.step(handling, helm, :lamplighter, 0.02) }
}

// A ship that has coasted from the start to this bearing.
fn flight_at(bearing: F64) -> Flight {
  var motion = Motion(:lamplighter)
  while motion.bearing() < bearing { motion = motion.coasted(:lamplighter, 0.02) }
  Flight { motion }
}

fn speed_gained(bearing: F64, handling: Handling, helm: Tilt) -> F64 {
  var flight = Flight { ..flight_at(bearing), tilt: helm }
  before = flight.motion.velocity.length()
  fly(edit flight, handling, helm, 10)
  flight.motion.velocity.length() - before
}

test "a square sail gains speed going away from the Sun, and loses it coming back" {
  // In a fifth of a second, a push of 20 million on 50 kilos adds 1.72.
  expect speed_gained(269.0, mirror, 0.0).is_near(1.72, 0.01)
  expect speed_gained(449.0, mirror, 0.0).is_near(-1.72, 0.01)
  expect speed_gained(449.0, mirror, -90.0).is_near(0.0, 1e-9)
}

test "twice the weight gains half the speed" {
  expect speed_gained(269.0, Handling { ..mirror, kilos: 100 }, 0.0).is_near(0.86, 0.01)
}

test "no tilt changes a ship's speed in Mercury's shadow" (helm: Tilt) {
  expect speed_gained(355.0, mirror, helm).is_near(0.0, 1e-9)
}

test "a balanced sail follows the helm, and one that's stronger on the right twists left" {
  var flight = flight_at(265.0)
  fly(edit flight, mirror, 30.0, 50)
  expect flight.tilt.is_near(30.0, 0.1)

  flight = flight_at(260.0)
  fly(edit flight, Handling { ..mirror, moment: 100_000_000 }, 0.0, 50)
  expect flight.tilt.is_near(-6.0, 0.3)
}

test "the dots are where the ship goes" {
  var flight = flight_at(230.0)
  dots = flight.dots_ahead(mirror, 35.0, :lamplighter)
  fly(edit flight, mirror, 35.0, 250)
  expect (dots[24].position - flight.motion.position).length() < 2.0
}

test "the fastest tilt is square on the run, 35 degrees across the light, and edge-on against it" {
  expect skipper.fastest_tilt(flight_at(270.0), mirror.light) == 0.0
  expect skipper.fastest_tilt(flight_at(540.0), mirror.light).is_near(-35.0, 1.5)
  expect skipper.fastest_tilt(flight_at(each(360.0, 420.0, 460.0)), mirror.light) == -90.0
}
