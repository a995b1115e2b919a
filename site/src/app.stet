import widgets/toasts
import ./art/lettering { Lettering }
import ./art/signboard { Varnishes }
import ./racing/screen { RaceScreen }
import ./racing/session
import ./racing/tiller
import ./register { Register }
import ./yard/yard { Yard }

view Page() {
  <div class="regatta dark" on.keydown={session.key_down(event)} on.keyup={tiller.key_up(event)}>
    <Varnishes/>
    <header>
      <h1><Lettering text="SHOP SIGN REGATTA" hand={:casual}/></h1>
      <p class="motto">
        "Hang your street’s signs. Race round Mercury. The paint does the sailing."
      </p>
      <nav>
        if session.phase == :building { <Register/> }
        if session.phase == :sailing {
          <button class="ghost" on.click={session.pause()}>"Pause"</button>
        }
        if session.phase is :ready | :paused {
          <button class="ghost" on.click={session.go_to_yard()}>"Back to the yard"</button>
        }
      </nav>
    </header>
    if session.phase == :building { <Yard/> } else { <RaceScreen/> }
    <toasts.ToastList/>
  </div>
}
