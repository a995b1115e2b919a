// Two ships, one course, and one minute.
import ./course { Course }
import ./motion { Motion }
import ./rig { Rig }
import ./sail { ticks_a_second }
import ./ship { Ship }
import ./skipper
import ./sky { Tilt }

pub const bell_ticks = 60 * ticks_a_second

// The rival's skipper is only human, and moves the helm about three times a second.
const ticks_between_thoughts = 20

pub type Standing = ahead | behind | level

// `rig` is the one that you entered.
pub type Race {
  pub readonly rig: Rig,
  pub readonly course: Course,
  pub readonly yours: Ship,
  pub readonly rivals: Ship,
  pub readonly ticks: Int = 0,
  rival_helm: Tilt = 0.0,
}
  // No race runs past the minute. The claims spell out their numbers, so that a slip in a constant
  // can't move the rule along with the code.
  claim 0 <= @ticks <= 3600
  // Both ships are timed by the race's clock.
  claim is_timed_by(@yours, @ticks) and is_timed_by(@rivals, @ticks)
  // From start to finish, your sail has just the dabs that you entered.
  claim @yours.sail.is_dabbed_as(@rig)

spec fn is_timed_by(ship: Ship, ticks: Int) -> Bool {
  if ship.has_finished { 0 < ship.ticks <= ticks } else { ship.ticks == ticks }
}

pub fn Race.new(rig: Rig, course: Course) -> Race {
  // Neither ship gets a head start.
  claim identical(result.yours.flight, result.rivals.flight)
  claim identical(result.yours.flight.motion, Motion(course))
  claim result.ticks == 0 and result.course == course and identical(result.rig, rig)

  // You sail the rig that you hung, and the rival sails the one that the course lists.
  claim result.yours.sail.is_hung_as(rig) and result.rivals.sail.is_hung_as(course.rival().rig)
  claim result.rivals.sail.is_dabbed_as(course.rival().rig)
  claim identical(result.yours, Ship(rig, course))

  Race { rig, course, yours: Ship(rig, course), rivals: Ship(course.rival().rig, course) }
}

pub fn Race.is_over(self) -> Bool {
  // Nobody is stopped before the minute is up.
  claim result == (@ticks >= 3600 or (@yours.has_finished and @rivals.has_finished))

  @ticks == bell_ticks or (@yours.has_finished and @rivals.has_finished)
}

pub fn Race.tick(edit self, helm: Tilt) {
  // One rule moves both ships, and all that either side chooses is a helm.
  claim if not old @is_over() {
    identical(@yours, (old @yours).sailed(helm, @course))
      and identical(@rivals, (old @rivals).sailed(@rival_helm, @course))
  }

  claim if old @is_over() { identical(self, old self) } else { @ticks == old @ticks + 1 }
  claim @course == old @course and identical(@rig, old @rig)

  if @is_over() { return }
  if @ticks % ticks_between_thoughts == 0 {
    @rival_helm = skipper.helm_for_lane(@rivals.flight, @rivals.handling(), @course.rival().lane)
  }

  @yours = @yours.sailed(helm, @course)
  @rivals = @rivals.sailed(@rival_helm, @course)
  @ticks += 1
}

pub fn Race.standing(self) -> Standing {
  claim (result == :ahead) == @yours.is_ahead_of(@rivals)
  claim (result == :behind) == @rivals.is_ahead_of(@yours)

  if @yours.is_ahead_of(@rivals) { return :ahead }
  if @rivals.is_ahead_of(@yours) { :behind } else { :level }
}
