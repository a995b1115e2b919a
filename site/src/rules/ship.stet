// One street's ship. Nothing outside this file can change her, except by giving her a helm.
import ./course { Course }
import ./flight { Flight, Handling }
import ./motion { Motion }
import ./rig { Rig }
import ./sail { Flake, Sail, tick_seconds }
import ./sky { Tilt }
import ./vector { Vector }

// A letter that's been left behind in space, and the lap on which it went.
pub data Jetsam { flake: Flake, position: Vector, lap: Int }

// `ticks` is how long she has sailed, so it stops at the finish.
pub type Ship {
  pub readonly sail: Sail,
  pub readonly flight: Flight,
  pub readonly ticks: Int = 0,
  pub readonly has_finished: Bool = false,
  pub readonly jetsam: List<Jetsam> = [],
}

pub fn Ship.new(rig: Rig, course: Course) -> Ship {
  Ship { sail: Sail(rig), flight: Flight { motion: Motion(course) } }
}

pub fn Ship.handling(self) -> Handling {
  claim result.is_true_to(@sail)

  Handling.of(@sail)
}

// The ship one tick later.
pub fn Ship.sailed(take self, helm: Tilt, course: Course) -> Ship {
  // She finishes as soon as all of her laps are behind her, and nothing changes after that.
  claim if old @has_finished {
    identical(result, old self)
  } else {
    result.ticks == old @ticks + 1
      and result.has_finished == (result.flight.motion.rounded >= 360.0 * F64(course.laps))
  }

  // Her sail has one tick of the light that's where she is.
  claim if not old @has_finished {
    identical(result.sail, (old @sail).basked(old @flight.sunlight()))
  }

  // She loses letters only near the Sun, and each one is left behind her.
  claim result.sail.letter_count() + result.jetsam.size
    == old @sail.letter_count() + old @jetsam.size
  claim if sky.strength_at(old @flight.motion.position) <= 1.2 {
    result.jetsam.size == old @jetsam.size
  }

  // She's driven and twisted by the paint that's then showing, and by nothing that's shaded or
  // burnt.
  claim if not old @has_finished {
    identical(result.flight, (old @flight).stepped(result.handling(), helm, course, tick_seconds))
  }

  claim if not old @has_finished and sky.is_shadowed(old @flight.motion.position) {
    identical(result.flight.motion, (old @flight.motion).coasted(course, tick_seconds))
  }

  if @has_finished { return self }
  if @sail.bask(@flight.sunlight()) is some(flake) {
    @jetsam.push(Jetsam { flake, position: @flight.motion.position, lap: @lap(course) })
  }

  handling = @handling()
  @flight.step(handling, helm, course, tick_seconds)
  @ticks += 1
  @has_finished = @flight.motion.rounded >= 360.0 * F64(course.laps)
  self
}

// Which lap she's on, counting from 1.
pub fn Ship.lap(self, course: Course) -> Int {
  (@flight.motion.rounded / 360.0 + 1.0).floor().to_int_clamped(1, course.laps)
}

// Whoever crosses the line first is ahead. Until then, it's whoever is further round.
pub fn Ship.is_ahead_of(self, other: Ship) -> Bool {
  if @has_finished and other.has_finished { return @ticks < other.ticks }
  if @has_finished or other.has_finished { return @has_finished }
  @flight.motion.rounded > other.flight.motion.rounded
}

pub proof fn the_judges_are_fair(a: Ship, b: Ship) {
  claim not (a.is_ahead_of(b) and b.is_ahead_of(a))
  claim if a.has_finished and (not b.has_finished or a.ticks < b.ticks) { a.is_ahead_of(b) }
  claim if a.has_finished and b.has_finished and a.ticks == b.ticks { not a.is_ahead_of(b) }
  claim if not a.has_finished and not b.has_finished {
    a.is_ahead_of(b) == (a.flight.motion.rounded > b.flight.motion.rounded)
  }
}
