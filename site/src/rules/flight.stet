// A sail under way: the helm tilts it, its balance twists it, and the light drives it on.
import ./course { Course }
import ./motion { Motion }
import ./paint { Light }
import ./sail { Sail, Sunlight }
import ./sky { Tilt }
import ./vector { Vector }

const acceleration_a_push = 2.15e-5

// No sail comes near this. It lets a proof rule out an infinite thrust.
const strongest_thrust = 1e30

// The sail closes this share of its distance from the helm in a second, up to a top rate of turn.
const helm_stiffness = 8.0
const fastest_turn = 170.0

// However lopsided a sail is, Mercury's daylight twists it by no more than this many degrees.
pub const widest_twist = 16.0
const lopsided_moment = 2.5e8

// The time that one step of a flight covers.
type Seconds = F64 where 0.0 <= it <= 0.1

// All that flying needs to know about a sail.
pub data Handling { light: Light, kilos: Int, moment: Int } where kilos > 0

// The push and the balance come from the paint that's showing, and every sign weighs, lit or not.
pub spec fn Handling.is_true_to(self, sail: Sail) -> Bool {
  sail.catches(@light) and @moment == sail.showing_moment() and @kilos == sail.kilos()
}

pub fn Handling.of(sail: Sail) -> Handling {
  claim result.light == sail.light()
  claim result.is_true_to(sail)

  Handling { light: sail.light(), kilos: sail.kilos(), moment: sail.moment() }
}

// How many degrees clockwise of the helm the sail settles. As in a rowing boat, the side that's
// pushed harder turns the ship toward the other one.
pub fn Handling.twist(self, sunlight: Sunlight) -> F64 {
  -(F64(@moment) / lopsided_moment).tanh() * widest_twist * sunlight.strength * sunlight.facing
}

pub data Flight { motion: Motion, tilt: Tilt = 0.0 }

pub fn Flight.sunlight(self) -> Sunlight {
  Sunlight { strength: sky.strength_at(@motion.position), facing: sky.facing(@tilt) }
}

pub fn Flight.thrust(self, handling: Handling) -> Vector {
  claim 0.0 <= result.x <= strongest_thrust
  claim if handling.light == Light {} { result == Vector {} }

  sky.thrust(handling.light, @tilt) * sky.strength_at(@motion.position)
}

pub fn Flight.step(edit self, handling: Handling, helm: Tilt, course: Course, seconds: Seconds) {
  // In Mercury's shadow a ship coasts, whatever her signs and her helm.
  claim if sky.is_shadowed(old @motion.position) {
    identical(@motion, (old @motion).coasted(course, seconds))
  }

  // In sunlight, all that's added is the thrust of the light that she catches, at her new tilt.
  spec strength = sky.strength_at(old @motion.position)
  claim if strength > 0.0 {
    identical(
      @motion,
      (old @motion).pushed(kick(sky.thrust(handling.light, @tilt) * strength, handling, seconds))
        .coasted(course, seconds),
    )
  }

  sunlight = @sunlight()
  rate = (helm + handling.twist(sunlight) - @tilt) * helm_stiffness
  @tilt = sky.nearest_tilt(@tilt + rate.clamp(-fastest_turn, fastest_turn) * seconds)
  if sunlight.strength > 0.0 {
    @motion = @motion.pushed(kick(@thrust(handling), handling, seconds))
  }

  @motion = @motion.coasted(course, seconds)
}

// `step`, in a form that a claim can call.
pub fn Flight.stepped(
  take self,
  handling: Handling,
  helm: Tilt,
  course: Course,
  seconds: Seconds,
) -> Flight {
  @step(handling, helm, course, seconds)
  self
}

// What a thrust adds to a ship's velocity.
fn kick(thrust: Vector, handling: Handling, seconds: Seconds) -> Vector {
  claim if 0.0 <= thrust.x <= strongest_thrust { result.x >= 0.0 }
  claim if thrust == Vector {} { result == Vector {} }

  thrust * (acceleration_a_push * seconds / F64(handling.kilos))
}

const dot_count = 25
const steps_a_dot = 4
const dot_step_seconds = 0.05

// Where the ship will be, five times a second for the next five, if the helm and paint stay as
// they are.
pub fn Flight.dots_ahead(self, handling: Handling, helm: Tilt, course: Course) -> List<Motion> {
  var ahead = copy self
  var dots = List<Motion>()
  for _ in 0..dot_count {
    for _ in 0..steps_a_dot { ahead.step(handling, helm, course, dot_step_seconds) }
    dots.push(ahead.motion)
  }

  dots
}
