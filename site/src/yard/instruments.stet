// The beam's control, and what it measures.
import icons { Icon }
import ../figures
import ../rules/flight { Handling }
import ../rules/sail { blistering_strength }
import ./test_beam { strongest_beam, test_beam }

pub view Instruments(trial: test_beam) {
  live handling = Handling.of(trial.sail)
  live strength = trial.sunlight.strength

  <section class="panel instruments" aria-label="Instruments">
    <div class="beam">
      <label for="beam" class="eyebrow">"Test beam"</label>
      <input
        id="beam"
        type="range"
        min="0"
        max={strongest_beam}
        step="10"
        value={trial.percent}
        on.input={trial.set_beam(value)}
      />
      <output for="beam">"{trial.percent}% · {describe_beam(@strength)}"</output>
      <button class="small" on.click={trial.repaint()}>"Repaint"</button>
      <button class="small" on.click={go_to_bench()}>
        "Dab letters" <Icon name={icons.arrow_down}/>
      </button>
    </div>
    <dl>
      <Reading name="Push" amount={figures.force(@handling.light.push(), strength: @strength)}/>
      <Reading name="Weight" amount="{@handling.kilos} kg"/>
      <Reading name="Pace" amount={figures.pace(@handling, @strength)}/>
      <Reading name="Twist" amount={figures.twist(@handling, trial.sunlight)}/>
    </dl>
    <p class="name">
      <span class="eyebrow">"She reads "</span><span id="trial-name">{trial.sail.name()}</span>
    </p>
  </section>
}

fn go_to_bench() {
  Window.focus("bench")
  Window.scroll_to("bench")
}

view Reading(name: Str, amount: Str) {
  <div><dt class="eyebrow">{name}</dt><dd>{amount}</dd></div>
}

fn describe_beam(strength: F64) -> Str {
  if strength == 0.0 { return "shadow" }
  if strength < 1.0 { return "far side" }
  if strength <= blistering_strength { "Mercury" } else { "blistering!" }
}
