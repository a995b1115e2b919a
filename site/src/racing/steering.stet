// The tiller, and the aids to steering that are drawn on the chart.
import ../figures
import ../rules/flight { Flight }
import ../rules/motion { Motion }
import ../rules/sky { Tilt, edge_on }
import ./tiller

pub view TillerPanel(tilt: Tilt, fastest: Tilt) {
  <section class="panel tiller" aria-label="Steering">
    <button on.click={tiller.put_to(-edge_on)} aria-label="Edge-on">
      "Edge-on " <kbd>"↓"</kbd>
    </button>
    <div class="track">
      <div class="marks" aria-hidden="true">
        <span class="gold-mark" style.left="{along_track(fastest)}%"></span>
        <span class="needle" style.left="{along_track(tilt)}%"></span>
      </div>
      <input
        type="range"
        aria-label="Tiller"
        aria-valuetext={figures.tilt(tiller.helm)}
        min={-edge_on}
        max={edge_on}
        value={tiller.helm.round()}
        on.input={tiller.put_to(value)}
      />
      <p>
        <span>"Sail: " <b id="tilt">{figures.tilt(tilt)}</b></span>
        <span class="gold">"◆ Fastest: " <b id="fastest">{figures.tilt(fastest)}</b></span>
      </p>
    </div>
    <button on.click={tiller.put_to(0.0)} aria-label="Square">"Square " <kbd>"↑"</kbd></button>
  </section>
}

fn along_track(tilt: Tilt) -> F64 { ((tilt + edge_on) / (2.0 * edge_on) * 100.0).round_to(1) }

// The tiller's needle and gold mark again, round the ship, where the player is looking.
pub view Dial(flight: Flight, fastest: Tilt) {
  <g class="dial" transform="translate({flight.motion.position.x} {flight.motion.position.y})">
    <path class="arc" d="M 0 -54 A 54 54 0 0 1 0 54"/>
    <path class="diamond" d="M 55 0 l 9 -7 l 9 7 l -9 7 Z" transform="rotate({fastest})"/>
    <path class="pointer" d="M 36 0 H 56" transform="rotate({flight.tilt})"/>
  </g>
}

// The dots turn red from the point where the ship would foul something.
pub view Dots(now: Motion, dots: [Motion]) {
  for at, dot in dots key at {
    <circle
      class="dot"
      class.fouled={dot.mishaps() > now.mishaps()}
      transform="translate({dot.position.x.to_fixed(1)} {dot.position.y.to_fixed(1)})"
      r={3.2 - F64(at) * 0.06}
    />
  }
}
