// The screen on which a sail is built and tested.
import ../art/signboard { Thumbnail }
import ../rules/flight { Handling }
import ../rules/rig { Rig }
import ../rules/shops { Shop }
import ./bench { bench }
import ./instruments { Instruments }
import ./stage { Stage }

pub view Yard() {
  live trial = bench(Rig.of([:undertaker, :tuner, :fishmonger, :baker, :jeweler, :florist]))
  live twist = Handling.of(@trial.sail).twist(@trial.sunlight)

  <main class="yard">
    <section class="panel">
      for shop in Shop.all { <Thumbnail shop={shop}/> }
    </section>
    <div class="workshop">
      <div class="night">
        <div class="stage">
          <Stage sail={@trial.sail} beam={@trial.sunlight.strength} twist={@twist}/>
        </div>
      </div>
      <Instruments trial={@trial}/>
    </div>
  </main>
}
