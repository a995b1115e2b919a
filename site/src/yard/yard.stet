// The screen on which a sail is built and tested.
import ../rules/flight { Handling }
import ../saved
import ./entry { Entry }
import ./hands { hands }
import ./hanging { CarriedSign, DonatedSigns, Hooks, Prompt }
import ./instruments { Instruments }
import ./notebook { Notebook }
import ./signwriter { SignwritersBench }
import ./stage { Stage }
import ./test_beam { test_beam }

pub view Yard() {
  live trial = test_beam(saved.own_rig)
  live carrier = hands()

  // The spars dip to show the twist, and the hooks' buttons dip with them.
  live skew = (Handling.of(@trial.sail).twist(@trial.sunlight) * 0.14).round_to(2)

  <main
    class="yard"
    on.keydown.escape={@carrier.let_go()}
    on.touchmove={if @carrier.is_dragging { event.prevent_default() }}
  >
    <DonatedSigns carrier={@carrier}/>
    <div class="workshop">
      <div class="night">
        <Prompt carrier={@carrier}/>
        <div class="stage">
          <Stage sail={@trial.sail} beam={@trial.sunlight.strength} skew={@skew}/>
          <div class="hooks" style.transform="skewY({@skew}deg)"><Hooks carrier={@carrier}/></div>
        </div>
      </div>
      <Instruments trial={@trial}/>
    </div>
    <div class="office">
      <Notebook trial={@trial}/>
      <Entry/>
    </div>
    <SignwritersBench/>
    <CarriedSign carrier={@carrier}/>
  </main>
}
