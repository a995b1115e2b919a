// Backdrops, which play no part in the rules.
import random

data Star { x: Int, y: Int, radius: F64 }

const stars = scatter_stars()

fn scatter_stars() -> List<Star> {
  var rng = random.new(7)
  List.filled_by(170, _ => Star {
    x: rng.between(-750, 750),
    y: rng.between(-450, 450),
    radius: 0.5 + rng.float(),
  })
}

pub view Stars() {
  <g fill="#dfe4ff" opacity="0.55">
    for at, star in stars key at { <circle cx={star.x} cy={star.y} r={star.radius}/> }
  </g>
}

// The street at night, with a lamp on the pavement that throws a beam of this strength.
pub view Street(beam: F64) {
  <radialGradient id="lamplight" gradientUnits="userSpaceOnUse" cx="-252" cy="484" r="800">
    <stop offset="0" stop-color="#fff0b8"/>
    <stop offset="0.3" stop-color="#ffb25e" stop-opacity="0.5"/>
    <stop offset="1" stop-color="#d9628a" stop-opacity="0"/>
  </radialGradient>
  <Stars/>
  for house in -6..6 { <House number={house}/> }
  <g opacity={min(1.0, beam.sqrt() * 0.63)}>
    <path d="M -262 478 L -590 -700 H 1000 V 263 L -240 494 Z" fill="url(#lamplight)"/>
  </g>
  <path d="M -262 494 l -18 26 M -262 494 l 18 26" stroke="#8d93b8" stroke-width="4"/>
  <g transform="translate(-262 494) rotate(-48)">
    <path d="M -16 -10 L 16 -16 V 16 L -16 10 Z" fill="#d8a93c"/>
    <ellipse cx="16" rx="5" ry="16" fill={if beam > 0.0 { "#fffbe8" } else { "#4a4f70" }}/>
  </g>
}

// Each shop has a bare bracket where its sign used to be.
view House(number: Int) {
  live height = 62 + (number * 17).floor_mod(4) * 9

  <g transform="translate({number * 112} 520)">
    <path d="M 0 0 V -{@height} l 22 -14 v -18 h 12 v 10 l 22 -14 l 56 36 V 0 Z" fill="#090c1d"/>
    <rect x="18" y={8 - @height} width="13" height="17" fill="#f0c352" opacity="0.7"/>
    <rect
      x="76"
      y={8 - @height}
      width="13"
      height="17"
      fill="#f0c352"
      opacity={if number % 2 == 0 { 0.15 } else { 0.6 }}
    />
    <rect x="14" y="-22" width="56" height="18" fill="#f0c352" opacity="0.22"/>
    <path d="M 16 -31 h 80 M 26 -31 v 5 M 86 -31 v 5" stroke="#4a4f70" stroke-width="2"/>
  </g>
}
