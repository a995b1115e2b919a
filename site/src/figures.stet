// How the rules' numbers are put to the player.
import ./rules/course { Course }
import ./rules/flight { Handling }
import ./rules/sail { Sunlight, tick_seconds }
import ./rules/ship { Ship }
import ./rules/sky { Tilt, edge_on }

// Mercury's daylight presses on a black square meter with about 30 micronewtons.
const micronewtons_a_push = 30.0 / 1e6

// A push, as it is in light of this strength.
pub fn force(push: Int, strength: F64 = 1.0) -> Text { "{micronewtons(push, strength)} µN" }

pub fn micronewtons(push: Int, strength: F64 = 1.0) -> Text {
  (F64(push) * strength * micronewtons_a_push).to_fixed(0)
}

// The push on each kilo, which is what makes a ship quick.
pub fn pace(handling: Handling, strength: F64) -> Text {
  micronewtons = F64(handling.light.push()) * strength * micronewtons_a_push
  "{(micronewtons / F64(handling.kilos)).to_fixed(1)} µN/kg"
}

pub fn twist(handling: Handling, sunlight: Sunlight) -> Text {
  angle(handling.twist(sunlight), "None")
}

pub fn tilt(degrees: Tilt) -> Text {
  if degrees.abs() > edge_on - 0.5 { "edge-on" } else { angle(degrees, "square") }
}

// Two places are enough to tell any two ticks apart.
pub fn seconds(ticks: Int, places: u8 = 2) -> Text { (F64(ticks) * tick_seconds).to_fixed(places) }

// A ship's time, or how far she had come at the bell.
pub fn time_or_laps(ship: Ship, course: Course) -> Text {
  if ship.has_finished { return "{seconds(ship.ticks)} s" }

  // It's rounded down, so that a ship that didn't finish is never shown with all of her laps.
  laps = (max(0.0, ship.flight.motion.rounded) / 36.0).floor() / 10.0
  "{laps.to_fixed(1)} of {course.laps} laps"
}

fn angle(degrees: F64, zero: Str) -> Text {
  if degrees.abs() < 0.5 { return zero }
  side = if degrees < 0.0 { "left" } else { "right" }
  "{degrees.abs().to_fixed(0)}° {side}"
}

expect force(1_000_000) == "30 µN" and force(1_000_000, strength: 2.5) == "75 µN"
expect angle(-3.6, "None") == "4° left" and angle(0.4, "None") == "None"
expect seconds(3001) == "50.02" and seconds(90, places: 1) == "1.5"
