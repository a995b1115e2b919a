// The parts of the chart that stay still: the Sun, Mercury, its shadow and the course.
import ../art/scenery { Stars }
import ../rules/course { Buoy, Course, start_bearing }
import ../rules/sail { blistering_strength }
import ../rules/sky { mercury_radius, x_with_strength }

// Each is an x, a y and a radius.
const craters = [
  (-62, -38, 15), (-74, 18, 9), (-38, 62, 17), (-22, -74, 10), (24, -66, 14), (30, 70, 9),
  (70, 24, 13),
]

pub view Heavens(course: Course) {
  <Gradients/>
  <rect x="-800" y="-600" width="1600" height="1200" fill="url(#daylight)"/>
  <Stars/>
  for ray in -7..=7 {
    <path class="ray" d="M {ray * ray * 37 % 90 - 620} {ray * 54} H 800"/>
  }
  <Sun/>
  <rect class="shadow" y={-mercury_radius} width="800" height={2.0 * mercury_radius}/>
  <text class="legend" x="440" y="6">"Mercury’s shadow"</text>
  <Marks course={course}/>
  <Mercury/>
}

view Gradients() {
  <linearGradient id="daylight">
    <stop offset="0.2" stop-color="#b5432a"/>
    <stop offset="0.33" stop-color="#5f2c4c"/>
    <stop offset="0.5" stop-color="#272a63"/>
    <stop offset="0.8" stop-color="#171f4d"/>
  </linearGradient>
  <radialGradient id="sun">
    <stop offset="0.72" stop-color="#fff7cf"/>
    <stop offset="1" stop-color="#ffc23d"/>
  </radialGradient>
  <linearGradient id="dusk">
    <stop offset="0" stop-color="#ffcf8a" stop-opacity="0.55"/>
    <stop offset="0.22" stop-color="#2c2233" stop-opacity="0.45"/>
    <stop offset="0.6" stop-color="#10122a" stop-opacity="0.92"/>
  </linearGradient>
}

view Sun() {
  live blister_x = x_with_strength(blistering_strength)

  <path class="blister-line" d="M {@blister_x} -600 V 600"/>
  <text class="legend hot" x={@blister_x - 10.0} y="350">"← paint blisters"</text>
  <g transform="translate(-800 0)">
    for flame in -12..=12 {
      <path
        class="flame"
        d={
          if flame % 2 == 0 {
            "M 355 -22 L 425 0 L 355 22"
          } else {
            "M 355 -20 Q 380 -24 386 -8 T 410 4 Q 390 18 378 10 T 355 20"
          }
        }
        transform="rotate({flame * 7})"
      />
    }
    <circle r="362" fill="url(#sun)"/>
  </g>
}

view Mercury() {
  <circle class="rock" r={mercury_radius}/>
  for at, (x, y, radius) in craters key at { <circle class="crater" cx={x} cy={y} r={radius}/> }
  <circle r={mercury_radius} fill="url(#dusk)"/>
}

view Marks(course: Course) {
  <g transform="rotate({start_bearing})">
    <path class="finish-line" d="M {mercury_radius} -3 H 370 M {mercury_radius + 6.0} 3 H 370"/>
  </g>
  for bearing in 30..360 by 60 {
    <path class="chevron" d="M 326 -6 l 8 10 l 8 -10" transform="rotate({bearing})"/>
  }
  for at, buoy in course.buoys() key at { <Bunting buoy={buoy}/> }
}

const flag_spacing = 13.0

view Bunting(buoy: Buoy) {
  live flag_count = ((buoy.radius - mercury_radius - 6.0) / flag_spacing).to_int_clamped()

  <g class="bunting" transform="rotate({buoy.bearing})">
    <path class="string" d="M {mercury_radius} 0 H {buoy.radius}"/>
    for flag in 0..@flag_count {
      <path
        class="flag-{flag % 3}"
        d="M {mercury_radius + F64(flag) * flag_spacing + 2.0} 0 l 5 12 l 5 -12 Z"
      />
    }
    <circle class="buoy" cx={buoy.radius} r="6"/>
  </g>
}
