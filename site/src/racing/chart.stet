// The race from above, in the rules' own coordinates.
import ../art/lettering { Mark }
import ../art/signboard { color }
import ../figures
import ../rules/motion { Motion }
import ../rules/race { Race }
import ../rules/ship { Jetsam, Ship }
import ../rules/sky { Tilt }
import ../rules/vector { Vector }
import ./heavens { Heavens }
import ./labels
import ./steering { Dial, Dots }
import ./tiller

// A drag across the whole chart would move the tiller this many degrees.
const degrees_across_chart = 360.0

pub view Chart(race: Race, dots: [Motion], fastest: Tilt) {
  var is_dragging = false

  <div class="chart">
    <svg
      viewBox="-520 -370 980 740"
      role="img"
      aria-label="The course round Mercury"
      on.pointerdown={@is_dragging = event.button == 0}
      on.pointermove={
        if @is_dragging { tiller.nudge(event.dx / event.width * degrees_across_chart) }
      }
      on.pointerup={@is_dragging = false}
      on.pointercancel={@is_dragging = false}
    >
      <Heavens course={race.course}/>
      <text id="clock" y="2">{figures.seconds(race.yours.ticks, places: 1)}</text>
      <text id="lap" y="18" dy="1em">
        "Lap {race.yours.lap(race.course)} of {race.course.laps}"
      </text>
      for at, lost in race.yours.jetsam key at { <LostLetter lost={lost} number={at}/> }
      <Boat ship={race.rivals} other={race.yours} name={race.course.rival().street} is_rival/>
      <Dots now={race.yours.flight.motion} dots={dots}/>
      <Dial flight={race.yours.flight} fastest={fastest}/>
      <Boat ship={race.yours} other={race.rivals} name="You"/>
    </svg>
  </div>
}

view Boat(ship: Ship, other: Ship, name: Str, is_rival: Bool = false) {
  live position = ship.flight.motion.position
  live sunlight = ship.flight.sunlight()
  live mishaps = ship.flight.motion.mishaps()
  live berth = berth_of(@position, other.flight.motion.position, is_rival)

  <g
    class="boat"
    class.rival={is_rival}
    class.yours={not is_rival}
    class.coasting={@sunlight.strength == 0.0}
    transform="translate({@position.x.to_fixed(1)} {@position.y.to_fixed(1)})"
  >
    // The light that bounces off a sail turns twice as far as the sail does.
    <ellipse
      class="reflection"
      cx="-48"
      rx="64"
      ry="36"
      transform="rotate({2.0 * ship.flight.tilt}) scale(1 {@sunlight.facing})"
      opacity={min(0.7, @sunlight.strength * 0.35)}
    />
    <g class="canvas" transform="rotate({ship.flight.tilt.to_fixed(1)})">
      <path class="stays" d="M 0 -35 L 22 0 L 0 35 Z"/>
      <rect class="tub" x="16" y="-6" width="17" height="12" rx="6"/>
      for hung in ship.sail.signs {
        pose = ship.sail.pose(hung)
        <rect
          class="plank"
          x={Int(hung.hook.spar) * 6 - 9}
          y={F64(pose.left + pose.lit.from) / 8.0}
          width="6"
          height={F64(pose.lit.width()) / 8.0}
          fill={color(hung.shop.ground)}
        />
      }
    </g>
    <g class="label-{@berth.name}" transform="translate({@berth.x} {@berth.y})">
      <text class="name">{name}</text>
      if @mishaps > 0 { <text key={@mishaps} class="mishap">"Fouled!"</text> }
    </g>
  </g>
}

// It's the gap that's rounded, and not each place, or level ships' labels would flicker.
fn berth_of(own: Vector, other: Vector, is_rival: Bool) -> labels.Berth {
  gap = other - own
  offset = labels.Offset { x: gap.x.round().to_int_clamped(), y: gap.y.round().to_int_clamped() }
  labels.berth(own.y.to_int_clamped(), offset, is_rival)
}

// Lost letters are scattered a little, so that they don't lie in a heap.
view LostLetter(lost: Jetsam, number: Int) {
  <g
    class="jetsam"
    transform="translate({lost.position.x} {lost.position.y}) rotate({number * 137}) translate({8 + number * 7 % 20} 0) scale(0.17 0.11)"
  >
    <Mark mark={lost.flake.mark} hand={lost.flake.shop.hand}/>
  </g>
}
