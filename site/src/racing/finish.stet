// The result, and the naming of the ships.
import browser
import widgets/dialog
import ../art/lettering { Lettering }
import ../art/rosette { Rosette }
import ../figures
import ../rules/course { Course }
import ../rules/prizes { prize_words, prizes_in }
import ../rules/race { Race }
import ../rules/ship { Ship }
import ../sounds
import ./session

// A player steers right up to the line, so a press that begins this soon may be meant for the
// tiller.
const settling_time = 1.5s

pub view Finish(race: Race) {
  var is_settled = false
  var began_early = false
  live is_too_soon = @began_early or not @is_settled

  task settle {
    await sleep(settling_time)
    @is_settled = true
  }

  // Such a press doesn't move the focus, scroll or click. A key's click has no count.
  fn ignore_early_presses(finish: HTMLElement) {
    finish.on_pointerdown(_ => @began_early = not @is_settled)
    finish.on_mousedown(press => if @is_too_soon { press.prevent_default() })
    finish.on_touchmove(slide => if @is_too_soon { slide.prevent_default() })
    finish.on_click(click => {
      if click.detail > 0 and @is_too_soon { click.stop_propagation() }
      @began_early = false
    }, capture: true)
  }

  <dialog.AlertDialog
    class="finish"
    aria-labelledby="verdict"
    on.mount={ignore_early_presses(element)}
    on.close={session.go_to_yard()}
  >
    <div class="sheet">
      <h2 id="verdict">{verdict(race)}</h2>
      <p class="eyebrow">"The Sun names your ship"</p>
      <NameBoard
        name={race.yours.sail.name()}
        course={race.course}
        has_won={race.standing() == :ahead}
      />
      <div class="results">
        <section id="your-result">
          <h3>"Your street"</h3>
          <Score ship={race.yours} course={race.course}/>
        </section>
        <section id="rival-result">
          <h3>{race.course.rival().street}</h3>
          <Score ship={race.rivals} course={race.course}/>
        </section>
      </div>
      <p class="aside">
        "Your rival is now the " <span id="rival-name">{race.rivals.sail.name()}</span>
      </p>
      <div class="choices">
        <button on.click={sounds.read_out(race.yours.sail.name())}>"Read it out"</button>
        <button on.click={session.go_to_start()}>"Race again"</button>
        <button class="primary" autofocus on.click={session.go_to_yard()}>
          "Back to the yard"
        </button>
      </div>
    </div>
  </dialog.AlertDialog>
}

view NameBoard(name: Str, course: Course, has_won: Bool) {
  live prizes = prizes_in(name, course)

  <div id="nameboard">
    <Lettering text={name} hand={:casual} picked={prize_words(name, course)} is_wet/>
  </div>
  if not @prizes.is_empty() {
    <ul id="rosettes" aria-label="Rosettes">
      if has_won {
        for prize in @prizes {
          <li>
            <span class="ribbon"><Rosette is_won/></span>
            <b>"{prize.words} "</b>
            <small>
              if session.new_rosettes.has(prize) { "new!" } else { "already held" }
            </small>
          </li>
        }
      } else {
        <li>"A prize name earns its rosette only with a win."</li>
      }
    </ul>
  }
}

fn verdict(race: Race) -> Text {
  match race.standing() {
    :ahead => "Your street wins!"
    :behind => "{race.course.rival().street} wins"
    :level => "A dead heat!"
  }
}

view Score(ship: Ship, course: Course) {
  live letters = ship.jetsam.size.with_noun("letter", "letters")
  live fouls = ship.flight.motion.mishaps().with_noun("foul", "fouls")

  <p class="time">{figures.time_or_laps(ship, course)}</p>
  <p class="damage">"{@letters} lost, {@fouls}"</p>
}
