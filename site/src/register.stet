// The register of ships, which lists the names from past races.
import widgets/dialog
import ./figures
import ./rules/logbook { Voyage }
import ./saved

pub view Register() {
  var is_open = false

  <button class="ghost" on.click={@is_open = true}>"Past ships"</button>
  if @is_open {
    <dialog.Dialog aria-labelledby="register-title" on.close={@is_open = false}>
      <div class="heading">
        <h2 id="register-title">"The register of ships"</h2>
        <button on.click={@is_open = false}>"Close"</button>
      </div>
      if saved.log.voyages.is_empty() {
        <p>"Sail a race, and your ship’s name will be entered here."</p>
      }
      <ol class="voyages">
        for at, voyage in saved.log.voyages key at {
          <li><b>"{voyage.name} "</b><small>{summary(voyage)}</small></li>
        }
      </ol>
    </dialog.Dialog>
  }
}

fn summary(voyage: Voyage) -> Text {
  outcome = if voyage.has_won { "Won" } else { "Sailed" }
  ticks = voyage.ticks else return "{outcome} {voyage.course.title}, stopped by the bell"
  "{outcome} {voyage.course.title} in {figures.seconds(ticks)} s"
}
