import icons { Icon }
import ./art/lettering { Lettering }
import ./art/signboard { SignGradients }
import ./notices { Notices }
import ./racing/screen { RaceScreen }
import ./racing/session
import ./racing/tiller
import ./register { Register }
import ./saved
import ./sounds
import ./speaker { BrowserSpeaker, Speaker }
import ./yard/yard { Yard }

with Speaker = BrowserSpeaker {}

view Page() {
  <div class="regatta dark" on.keydown={session.key_down(event)} on.keyup={tiller.key_up(event)}>
    <SignGradients/>
    <header>
      <h1><Lettering text="SHOP SIGN REGATTA" hand={:casual}/></h1>
      <p class="motto">
        "Hang your street’s signs. Race round Mercury. The paint does the sailing."
      </p>
      <nav>
        if session.phase == :building { <Register/> }
        if session.phase == :sailing {
          <button class="ghost pause" on.click={session.pause()}>"Pause"</button>
        }
        if session.phase == :paused {
          <button class="ghost pause" on.click={session.sail_on()}>"Sail on"</button>
        }
        if session.phase == :ready {
          <button class="ghost" on.click={session.go_to_yard()}>"Back to the yard"</button>
        }
        <button
          class="ghost icon"
          aria-label="Sound"
          aria-pressed={saved.has_sound}
          on.click={sounds.toggle()}
        >
          <Icon name={if saved.has_sound { icons.volume_2 } else { icons.volume_x }}/>
        </button>
      </nav>
    </header>
    if session.phase == :building { <Yard/> } else { <RaceScreen/> }
    <Notices/>
  </div>
}
