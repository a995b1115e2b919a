import ./art/lettering { Lettering }
import ./art/signboard { Thumbnail, Varnishes }
import ./rules/shops { Shop }

view Page() {
  <div class="regatta dark">
    <Varnishes/>
    <header>
      <h1><Lettering text="SHOP SIGN REGATTA" hand={:casual}/></h1>
    </header>
    <main class="columns">
      for shop in Shop.all { <Thumbnail shop={shop}/> }
    </main>
  </div>
}
