// The result, and the naming of the ships.
import widgets/dialog
import ../art/lettering { Lettering }
import ../figures
import ../rules/course { Course }
import ../rules/race { Race }
import ../rules/ship { Ship }
import ../sounds
import ./session

pub view Finish(race: Race) {
  <dialog.AlertDialog class="finish" aria-labelledby="verdict" on.close={session.go_to_yard()}>
    <div class="sheet">
      <h2 id="verdict">{verdict(race)}</h2>
      <p class="eyebrow">"The Sun names your ship"</p>
      <div id="nameboard"><Lettering text={race.yours.sail.name()} hand={:casual} is_wet/></div>
      <div class="results">
        <section id="your-result">
          <h3>"Your street"</h3>
          <Score ship={race.yours} course={race.course}/>
        </section>
        <section id="rival-result">
          <h3>{race.course.rival().street}</h3>
          <Score ship={race.rivals} course={race.course}/>
        </section>
      </div>
      <p class="aside">
        "Your rival is now the " <span id="rival-name">{race.rivals.sail.name()}</span>
      </p>
      <div class="choices">
        <button on.click={sounds.read_out(race.yours.sail.name())}>"Read it out"</button>
        <button on.click={session.go_to_start()}>"Race again"</button>
        <button class="primary" autofocus on.click={session.go_to_yard()}>
          "Back to the yard"
        </button>
      </div>
    </div>
  </dialog.AlertDialog>
}

fn verdict(race: Race) -> Text {
  match race.standing() {
    :ahead => "Your street wins!"
    :behind => "{race.course.rival().street} wins"
    :level => "A dead heat!"
  }
}

view Score(ship: Ship, course: Course) {
  live letters = ship.jetsam.size.with_noun("letter", "letters")
  live fouls = ship.flight.motion.mishaps().with_noun("foul", "fouls")

  <p class="time">{figures.time_or_laps(ship, course)}</p>
  <p class="damage">"{@letters} lost, {@fouls}"</p>
}
