// The bench's forecast, which is worked out on another core so that no press has to wait for it.
import worker
import ../figures
import ../rules/course { Course }
import ../rules/flight { Handling }
import ../rules/forecast { Forecast }
import ../rules/prizes { prizes_in }
import ../rules/rig { Rig }
import ../rules/sail { Sail, Sunlight }
import ./prize_list { PrizeList }

pub helper forecaster(rig: Rig, course: Course) {
  var latest: Forecast? = none

  // It's none from the moment that the rig or the course changes, until their own is ready.
  pub live current = if @latest is some(latest) and latest.is_for(rig, course) {
    latest
  } else {
    none
  }

  // A forecast that's under way is let finish. Stopping it would end its worker, and a new one is
  // slower to start than this is to wait for.
  task catch_up {
    run while @current is none and not rig.is_bare() and not work_out.running

    work_out(rig, course)
  }

  action work_out(entered: Rig, chosen: Course) {
    skip if running

    // A forecast records nothing.
    claim never uses Storage.set

    // If no worker can be loaded, a short hold-up is better than no forecast.
    @latest = await worker.run(() => Forecast(entered, chosen)) else Forecast(entered, chosen)
  }
}

pub view ForecastPanel(rig: Rig, course: Course, forecast: Forecast?) {
  <section class="forecast-panel" aria-labelledby="forecast-title">
    <h3 id="forecast-title">"Forecast for {course.title}"</h3>
    <p class="small-print">
      "It’s sailed with the needle kept on the gold ◆. Other steering burns differently. A doomed letter is marked with the lap on which it goes."
    </p>
    <div id="forecast" aria-busy={forecast is none and not rig.is_bare()}>
      if forecast is some(ready) {
        <Findings forecast={ready}/>
      } else if rig.is_bare() {
        <p class="waiting">"Bare spars have nothing to forecast."</p>
      } else {
        <p class="waiting">"Working it out…"</p>
      }
    </div>
    <h3>"Prize names"</h3>
    <p class="small-print">"Win with one in your ship’s name, and its rosette is yours."</p>
    <PrizeList course={course}/>
  </section>
}

view Findings(forecast: Forecast) {
  live fresh = Handling.of(Sail(forecast.rig))
  live finished = Handling.of(forecast.ship.sail.uncurled())
  live prizes = prizes_in(forecast.ship.sail.name(), forecast.course).map(it => Text(it.words))

  daylight = Sunlight { strength: 1.0 }

  <p id="forecast-name">{forecast.ship.sail.name()}</p>
  <p id="forecast-prizes">
    if @prizes.is_empty() {
      "No prize name is in it."
    } else {
      "It has " <b>{@prizes.join(" and ")}</b> "."
    }
  </p>
  <p id="forecast-time">
    if forecast.ship.has_finished { "Home in " } else { "At the bell, " }
    <b>{figures.time_or_laps(forecast.ship, forecast.course)}</b>
  </p>
  <dl>
    <div>
      <dt class="eyebrow">"Push"</dt>
      <dd>
        "{figures.micronewtons(@fresh.light.push())} → {figures.force(@finished.light.push())}"
      </dd>
    </div>
    <div>
      <dt class="eyebrow">"Twist"</dt>
      <dd>"{figures.twist(@fresh, daylight)} → {figures.twist(@finished, daylight)}"</dd>
    </div>
  </dl>
  <p class="small-print key">"Fresh → finished, both uncurled and square at 100%"</p>
}
