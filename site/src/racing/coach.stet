// What to tell the player about the stretch of the course that they're on.
import ../rules/flight { Flight }
import ../rules/motion { Motion }
import ../rules/sail { blistering_strength }
import ../rules/sky { Tilt, edge_on }

pub table Advice | is_urgent: Bool | text: Str {
  backward       | true            | "Blown backward! Next time, go edge-on when heading into the light."
  foul_ahead     | true            | "You’re too close in! Tilt left of the gold mark to swing wider."
  coasting       | false           | "Everyone coasts in the shadow. Swing edge-on now, while it’s free."
  beating        | false           | "You’re heading into the light. Stay edge-on, or it will push you back."
  burning        | false           | "Ease the sail open. Going right of the mark cuts inside."
  running        | false           | "You’re running before the light. Follow the mark to the right."
}

// `ahead` is the last of the ship's dots.
pub fn advise(flight: Flight, ahead: Motion, fastest: Tilt) -> Advice {
  now = flight.motion
  strength = flight.sunlight().strength
  if now.is_going_backward() { return :backward }
  if strength == 0.0 { return :coasting }
  if fastest == -edge_on { return :beating }
  if ahead.mishaps() > now.mishaps() { return :foul_ahead }
  if strength > blistering_strength { :burning } else { :running }
}
