// How a race will go for a ship that's sailed with the needle on the gold mark.
import ./course { Course }
import ./dabs { Letter }
import ./race { Race, bell_ticks }
import ./rig { Rig }
import ./ship { Ship }
import ./skipper
import ./sky { Tilt }

// `ship` is as she'll be at the finish, or at the bell.
pub type Forecast { pub readonly rig: Rig, pub readonly course: Course, pub readonly ship: Ship }

// The ships pass through each other, so the rival needn't be sailed too.
pub fn Forecast.new(rig: Rig, course: Course) -> Forecast {
  var ship = Ship(rig, course)
  while not ship.has_finished and ship.ticks < bell_ticks {
    helm = helm_on_the_mark(ship)
    ship = ship.sailed(helm, course)
  }

  Forecast { rig, course, ship }
}

fn helm_on_the_mark(ship: Ship) -> Tilt { skipper.helm_for_mark(ship.flight, ship.handling()) }

// A real race, steered as the forecast is. Only claims and tests use it.
pub fn race_on_the_mark(rig: Rig, course: Course) -> Race {
  var race = Race(rig, course)
  while not race.is_over() { race.tick(helm_on_the_mark(race.yours)) }
  race
}

pub fn Forecast.is_for(self, rig: Rig, course: Course) -> Bool { @rig == rig and @course == course }

// It's none for a letter that will last.
pub fn Forecast.lap_of_loss(self, letter: Letter) -> Int? {
  @ship.jetsam.first_where(
    it => it.flake.shop == letter.shop and it.flake.place == letter.place
  )?.lap
}
