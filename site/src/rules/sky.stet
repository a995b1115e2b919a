// The Sun and Mercury. Mercury is at the origin, and the light comes from the left, along x.
import ./paint { Light }
import ./vector { Vector }

pub const mercury_radius = 100.0

// The Sun is brought absurdly close, so that it's much fiercer on one side of the course.
const sun_distance = 800.0
pub const fiercest_sun = 3.0

// Degrees clockwise from square to the light. At either limit the sail is edge-on.
pub const edge_on = 90.0
pub type Tilt = F64 where -edge_on <= it <= edge_on

pub fn nearest_tilt(degrees: F64) -> Tilt {
  if degrees >= edge_on { edge_on } else if degrees > -edge_on { degrees } else { -edge_on }
}

pub fn is_shadowed(position: Vector) -> Bool {
  position.x > 0.0 and position.y.abs() < mercury_radius
}

// How strong the light is, where 1 is its strength at Mercury's own distance.
pub fn strength_at(position: Vector) -> F64 {
  claim 0.0 <= result <= fiercest_sun
  claim if position.x > 0.0 and -mercury_radius < position.y < mercury_radius { result == 0.0 }

  if is_shadowed(position) { return 0.0 }
  nearness = sun_distance / max(1.0, sun_distance + position.x)
  strength = nearness * nearness
  if 0.0 <= strength < fiercest_sun { strength } else { fiercest_sun }
}

// The x at which the light has this strength.
pub fn x_with_strength(strength: F64) -> F64 { sun_distance / strength.sqrt() - sun_distance }

// The share of the light that a tilted sail catches.
pub fn facing(tilt: Tilt) -> F64 {
  claim 0.0 <= result <= 1.0
  claim if tilt.abs() == edge_on { result == 0.0 }

  cosine = tilt.to_radians().cos()
  if tilt.abs() < edge_on and 0.0 <= cosine <= 1.0 { cosine } else { 0.0 }
}

// The push on a tilted sail that would catch `light` if it were square. Light that's absorbed
// pushes straight away from the Sun. Light that's reflected pushes out of the back of the sail, so
// only bright paint can steer.
pub fn thrust(light: Light, tilt: Tilt) -> Vector {
  // Sunlight never pulls.
  claim result.x >= 0.0
  claim if light == Light {} or tilt.abs() == edge_on { result == Vector {} }

  caught = facing(tilt)
  soak = F64(light.absorbed) * caught
  bounce = 2.0 * F64(light.reflected) * caught * caught

  // With nothing reflected, there's no sideways push.
  if bounce == 0.0 { return Vector { x: soak } }
  Vector { x: soak + bounce * caught, y: bounce * tilt.to_radians().sin() }
}
