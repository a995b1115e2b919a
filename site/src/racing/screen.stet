// The screen on which a race is sailed.
import ../art/lettering { Lettering }
import ../rules/skipper
import ./cards { Cards }
import ./chart { Chart }
import ./coach
import ./finish { Finish }
import ./session
import ./steering { TillerPanel }
import ./tiller

pub view RaceScreen() {
  live flight = session.contest.yours.flight
  live handling = session.contest.yours.handling()
  live fastest = skipper.fastest_tilt(@flight, @handling.light)
  live dots = @flight.dots_ahead(@handling, tiller.helm, session.contest.course)
  live advice = coach.advise(@flight, @dots[@dots.size - 1], @fastest)

  <main class="race">
    <div class="bridge">
      <div class="space">
        <div class="coaching" class.urgent={@advice.is_urgent}>
          <p id="advice" role="status">{@advice.text}</p>
          if session.phase == :sailing and @advice == :backward {
            <button class="primary" on.click={session.start_again()}>"Start again"</button>
          }
        </div>
        <Chart race={session.contest} dots={@dots} fastest={@fastest}/>
      </div>
      if session.phase == :ready { <Briefing/> }
      if session.phase == :paused { <Paused/> }
      <TillerPanel tilt={@flight.tilt} fastest={@fastest}/>
    </div>
    <Cards race={session.contest}/>
    if session.phase == :finished { <Finish race={session.contest}/> }
  </main>
}

view Briefing() {
  live course = session.contest.course

  <section class="panel placard">
    <h2>{@course.title}</h2>
    <ul>
      <li>
        "Beat {@course.rival().street} over {@course.laps} laps. The bell goes at one minute."
      </li>
      <li>"Tilt the sail with " <kbd>"←"</kbd> " " <kbd>"→"</kbd> ", or drag the tiller."</li>
      <li>"For speed, keep the white needle on the " <b>"gold ◆"</b> "."</li>
      <li>"The inside lane is shorter, but pass outside the buoys."</li>
    </ul>

    // Enter may still be held down from the button that led here.
    <button
      class="primary grand"
      autofocus
      on.keydown.enter={if event.repeat { event.prevent_default() }}
      on.click={session.sail_on()}
    >
      "Cast off"
    </button>
  </section>
}

view Paused() {
  <section class="panel placard">
    <h2><Lettering text="BACK SOON" hand={:casual}/></h2>
    <div class="ways-out">
      <button on.click={session.go_to_yard()}>"Back to the yard"</button>
      <button on.click={session.start_again()}>"Start again"</button>
    </div>
    <button class="primary grand" autofocus on.click={session.sail_on()}>"Sail on"</button>
  </section>
}
