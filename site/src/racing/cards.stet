// Both sails close up during a race, so that the player can watch their letters go.
import ../art/rigging { Rigging }
import ../figures
import ../rules/race { Race }
import ../rules/ship { Ship }

pub view Cards(race: Race) {
  <div class="cards">
    <Card ship={race.yours} street="Your street" is_leading={race.standing() == :ahead}/>
    <Card
      ship={race.rivals}
      street={race.course.rival().street}
      is_leading={race.standing() == :behind}
      is_rival
    />
  </div>
}

view Card(ship: Ship, street: Str, is_leading: Bool, is_rival: Bool = false) {
  live sunlight = ship.flight.sunlight()
  live push = ship.flight.thrust(ship.handling()).length().to_int_clamped()

  // The picture turns less than the sail does, so that it can be read even when it's edge-on.
  live squash = (0.55 + 0.45 * @sunlight.facing).round_to(3)
  live skew = (ship.flight.tilt * 0.11).round_to(1)

  <section
    class="panel ship-card"
    class.rival={is_rival}
    class.yours={not is_rival}
    aria-label={street}
  >
    <h2>
      {street} if is_leading { <span class="lead">" leads"</span> }
    </h2>
    <svg viewBox="-320 -86 640 618" aria-hidden="true">
      <g transform="skewY({@skew}) scale({@squash} 1)">
        <Rigging
          sail={ship.sail}
          brightness={@sunlight.strength * @sunlight.facing}
          is_rival={is_rival}
        />
      </g>
    </svg>
    <dl>
      <div><dt class="eyebrow">"Push"</dt><dd class="push">{figures.force(@push)}</dd></div>
      <div>
        <dt class="eyebrow">"Speed"</dt>
        <dd class="speed">"{ship.flight.motion.velocity.length().to_fixed(0)} knots"</dd>
      </div>
    </dl>
    <p class="reads"><span>{ship.sail.name()}</span></p>
  </section>
}
