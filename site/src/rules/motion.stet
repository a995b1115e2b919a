// How a hull moves round Mercury.
//
// This isn't Newton's gravity, under which a harder push makes for a slower lap. Mercury acts as a
// keel would: it bends a ship's path into a circle, and leaves her speed alone.
import ./course { Buoy, Course, start_bearing }
import ./sky { mercury_radius }
import ./vector { Vector }

const launch_speed = 42.0

// Left alone, a ship straightens out over a few seconds and eases toward the resting lane. She
// heads for it by this many degrees for each unit that she's off it.
const seconds_to_straighten = 3.0
const resting_lane = 320.0
const slip_from_inside = 0.034
const slip_from_outside = 0.25

const lowest_lane = mercury_radius + 14.0

// A mishap costs a share of a ship's speed, but never leaves her stranded.
const speed_kept_in_mishap = 0.7
const speed_safe_from_mishaps = 30.0

// `rounded` is how many degrees of the course are behind the ship.
pub type Motion {
  pub readonly position: Vector,
  pub readonly velocity: Vector,
  pub readonly rounded: F64 = 0.0,
  pub readonly snags: Int = 0,
  pub readonly scrapes: Int = 0,
}

pub fn Motion.new(course: Course) -> Motion {
  Motion {
    position: Vector.polar(course.start_radius, start_bearing),
    velocity: Vector.polar(launch_speed, start_bearing + 90.0),
  }
}

pub fn Motion.bearing(self) -> F64 { start_bearing + @rounded }
pub fn Motion.mishaps(self) -> Int { @snags + @scrapes }

// This is the only way for light to move a ship, and its callers have to prove that it's no pull.
pub fn Motion.pushed(self, change: Vector) -> Motion {
  proved require change.x >= 0.0
  claim not (result.velocity.x < @velocity.x)

  // A push changes nothing but her velocity, and a push of nothing doesn't change that.
  claim identical(result, Motion { ..self, velocity: result.velocity })
  claim if change == Vector {} and @velocity.x.is_finite() and @velocity.y.is_finite() {
    result.velocity == @velocity
  }

  Motion { ..self, velocity: @velocity + change }
}

// Where the ship is after this long with no push at all.
pub fn Motion.coasted(self, course: Course, seconds: F64) -> Motion {
  position = @position + @velocity * seconds
  turn = centered(position.degrees() - @position.degrees(), 360.0)
  var next = Motion { ..self, position, rounded: @rounded + turn }
  next.bend(turn, seconds)
  if course.buoys().any(buoy => next.has_cut_inside(buoy, @bearing())) {
    next.snags += 1
    next.lose_speed(next.velocity.degrees())
  }

  if position.length() < lowest_lane { next.glance_off_mercury() }
  next
}

// The angle nearest to zero that differs from this one by whole periods.
fn centered(degrees: F64, period: F64) -> F64 { degrees - (degrees / period).round() * period }

fn Motion.bend(edit self, turn: F64, seconds: F64) {
  heading = @velocity.degrees() + turn
  room = resting_lane - @position.length()
  slip = room * if room > 0.0 { slip_from_inside } else { slip_from_outside }
  astray = centered(heading - @heading_outward_by(slip), 360.0)
  @velocity = Vector.polar(@velocity.length(), heading - astray * seconds / seconds_to_straighten)
}

pub fn Motion.is_going_backward(self) -> Bool {
  @velocity.dot(Vector.polar(1.0, @bearing() + 90.0)) < 0.0
}

// The heading round Mercury in the way that the ship is going, but this many degrees outward.
fn Motion.heading_outward_by(self, degrees: F64) -> F64 {
  @bearing() + if @is_going_backward() { degrees - 90.0 } else { 90.0 - degrees }
}

fn Motion.has_cut_inside(self, buoy: Buoy, last_bearing: F64) -> Bool {
  passes_before = ((last_bearing - buoy.bearing) / 360.0).floor()
  passes_now = ((@bearing() - buoy.bearing) / 360.0).floor()
  passes_now != passes_before and @position.length() < buoy.radius
}

fn Motion.glance_off_mercury(edit self) {
  @scrapes += 1
  @position = Vector.polar(lowest_lane + 1.0, @bearing())
  @lose_speed(@heading_outward_by(20.0))
}

fn Motion.lose_speed(edit self, heading: F64) {
  speed = @velocity.length()
  kept = max(speed * speed_kept_in_mishap, min(speed, speed_safe_from_mishaps))
  @velocity = Vector.polar(kept, heading)
}
