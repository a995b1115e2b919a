// Choosing a tilt. The rival steers by this, and the player is shown its advice on speed.
import ./flight { Flight, Handling }
import ./paint { Light }
import ./sky { Tilt, edge_on }
import ./vector { Vector }

// A tilt that gives less than this share of the sail's full push isn't worth holding.
const least_useful_drive = 0.02

// The skipper looks this many seconds ahead, and steers hardest when this far out of lane.
const lookahead = 2.0
const lane_width = 40.0

// The tilt that adds the most speed along the course.
pub fn fastest_tilt(flight: Flight, light: Light) -> Tilt { best_tilt(flight, light, 0.0) }

// The helm that keeps the needle on the gold mark. The needle shows the sail, and not the tiller,
// so this allows for her twist.
pub fn helm_for_mark(flight: Flight, handling: Handling) -> Tilt {
  sky.nearest_tilt(fastest_tilt(flight, handling.light) - handling.twist(flight.sunlight()))
}

// The helm that drives a ship on while holding her near a lane, allowing for her twist.
pub fn helm_for_lane(flight: Flight, handling: Handling, lane: F64) -> Tilt {
  motion = flight.motion
  drift = motion.velocity.dot(Vector.polar(1.0, motion.bearing()))
  outward = (lane - motion.position.length() - drift * lookahead) / lane_width
  tilt = best_tilt(flight, handling.light, outward.clamp(-1.0, 1.0))
  sky.nearest_tilt(tilt - handling.twist(flight.sunlight()))
}

// `outward` is what a push away from Mercury is worth, beside the same push along the course.
fn best_tilt(flight: Flight, light: Light, outward: F64) -> Tilt {
  // From the shadow on, the course turns toward the Sun and there's little to gain. The next
  // useful tilt is to the left, and swinging over to it costs nothing in the dark.
  position = flight.motion.position
  if position.x > 0.0 and position.y > -sky.mercury_radius { return -edge_on }

  bearing = flight.motion.bearing()
  wish = Vector.polar(1.0, bearing + 90.0) + Vector.polar(outward, bearing)
  var best: Tilt = -edge_on
  var most_drive = F64(light.push()) * least_useful_drive
  for degrees in -88..=88 by 2 {
    tilt = sky.nearest_tilt(F64(degrees))
    drive = sky.thrust(light, tilt).dot(wish)
    if drive > most_drive {
      best = tilt
      most_drive = drive
    }
  }

  best
}
