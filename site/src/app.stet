import ./art/lettering { Lettering }
import ./art/signboard { Varnishes }
import ./yard/yard { Yard }

view Page() {
  <div class="regatta dark">
    <Varnishes/>
    <header>
      <h1><Lettering text="SHOP SIGN REGATTA" hand={:casual}/></h1>
      <p class="motto">
        "Hang your street’s signs. Race round Mercury. The paint does the sailing."
      </p>
    </header>
    <Yard/>
  </div>
}
