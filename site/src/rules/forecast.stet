// How a race will go for a ship that's sailed with the needle on the gold mark.
import ./course { Course }
import ./dabs { Letter }
import ./race { Race, bell_ticks }
import ./rig { Rig }
import ./ship { Ship }
import ./skipper
import ./sky { Tilt }

// `ship` is as she'll be at the finish, or at the bell.
pub type Forecast { pub readonly rig: Rig, pub readonly course: Course, pub readonly ship: Ship }

// A ship that has been steered that way for this many ticks.
spec fn sailed_on_the_mark(rig: Rig, course: Course, ticks: Int) -> Ship? {
  if ticks <= 0 { return on_the_line(rig, course) }
  before = try sailed_on_the_mark(rig, course, ticks - 1)
  if before.has_finished { before } else { a_tick_later(before, course) }
}

// These are optional only so that a proof needn't show that they can't panic.
fn on_the_line(rig: Rig, course: Course) -> Ship? { Ship(rig, course) }
fn a_tick_later(ship: Ship, course: Course) -> Ship? { ship.sailed(helm_on_the_mark(ship), course) }

proof fn she_stays_finished(rig: Rig, course: Course, ticks: Int, later: Int) {
  require 0 <= ticks <= later
  require ticks == later or sailed_on_the_mark(rig, course, ticks)?.has_finished == true
  claim identical(sailed_on_the_mark(rig, course, later), sailed_on_the_mark(rig, course, ticks))

  if later > ticks { she_stays_finished(rig, course, ticks, later - 1) }
}

// The ships pass through each other, so the rival needn't be sailed too.
pub fn Forecast.new(rig: Rig, course: Course) -> Forecast {
  claim identical(result.rig, rig) and result.course == course
  claim identical(some(result.ship), sailed_on_the_mark(rig, course, 3600))

  var ship = Ship(rig, course)
  while not ship.has_finished and ship.ticks < bell_ticks {
    invariant 0 <= ship.ticks <= 3600
      and identical(some(ship), sailed_on_the_mark(rig, course, ship.ticks))

    helm = helm_on_the_mark(ship)
    ship = ship.sailed(helm, course)
  }

  proof she_stays_finished(rig, course, ship.ticks, 3600)
  Forecast { rig, course, ship }
}

fn helm_on_the_mark(ship: Ship) -> Tilt { skipper.helm_for_mark(ship.flight, ship.handling()) }

// A real race, steered as the forecast is. The page doesn't call this.
pub fn race_on_the_mark(rig: Rig, course: Course) -> Race {
  // The forecast is exactly what the race gives: her time, her paint, and each letter's lap.
  claim result.is_over()
  claim if Forecast(rig, course) returns forecast { identical(result.yours, forecast.ship) }

  var race = Race(rig, course)
  while not race.is_over() {
    invariant race.course == course
      and identical(some(race.yours), sailed_on_the_mark(rig, course, race.ticks))

    race.tick(helm_on_the_mark(race.yours))
  }

  proof she_stays_finished(rig, course, race.ticks, 3600)
  race
}

pub fn Forecast.is_for(self, rig: Rig, course: Course) -> Bool { @rig == rig and @course == course }

// It's none for a letter that will last.
pub fn Forecast.lap_of_loss(self, letter: Letter) -> Int? {
  @ship.jetsam.first_where(
    it => it.flake.shop == letter.shop and it.flake.place == letter.place
  )?.lap
}
