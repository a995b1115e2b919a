// Choosing a course, sizing up its rival, and going to the start.
import icons { Icon }
import widgets/tabs
import ../art/signboard { Thumbnail }
import ../figures
import ../racing/session
import ../rules/course { Course, Rival }
import ../rules/dabs { describe }
import ../rules/logbook { Record }
import ../rules/rig { Hook, Rig }
import ../saved
import ./prize_list { PrizeList }
import ./undo

pub view Entry() {
  <section class="panel entry" aria-labelledby="entry-title">
    <h2 id="entry-title" class="eyebrow">"Choose a race"</h2>
    <tabs.Tabs
      id="courses"
      aria-label="Courses"
      is_vertical
      items={Course.all}
      selected={saved.chosen_course}
      on.select={saved.choose_course(value)}
    >
      view label(choice) {
        <span>{choice.title}</span><Honors record={saved.log.record_on(choice)}/>
      }
    </tabs.Tabs>
    <tabs.Panel id="courses" class="details">
      <p class="blurb">{saved.chosen_course.blurb}</p>
      <PrizeList course={saved.chosen_course}/>
      <RivalRig rival={saved.chosen_course.rival()}/>
    </tabs.Panel>
    <button
      id="enter"
      class="primary grand"
      disabled={saved.own_rig.is_bare()}
      on.click={session.go_to_start()}
    >
      if saved.own_rig.is_bare() { "Hang a sign first" } else { "To the start line" }
    </button>
  </section>
}

view Honors(record: Record) {
  <small class="honors">
    if record.has_won {
      <span role="img" aria-label="won"><Icon name={icons.trophy}/></span>
    }
    if record.best_ticks is some(ticks) { " {figures.seconds(ticks)} s" }
  </small>
}

view RivalRig(rival: Rival) {
  <div class="against">
    <p>"Against " <b>{rival.street}</b></p>
    <button class="link" disabled={saved.own_rig == rival.rig} on.click={undo.copy_rig(rival)}>
      "Copy their rig"
    </button>
  </div>
  <div class="rival-rig">
    for hook in Hook.all {
      shop = rival.rig.at(hook) else continue
      <span role="img" aria-label="{hook.label}: {shop.label}">
        <Thumbnail shop={shop} dabs={rival.rig.dabs}/>
      </span>
    }
  </div>
  <p class="rival-dabs">{describe_dabs(rival.rig)}</p>
}

// The pictures are small, so the dabs are put in words too.
fn describe_dabs(rig: Rig) -> Text {
  if rig.dabs.is_empty() { return "They use no dabs." }
  describe(rig.dabs, Hook.all.filter_map(hook => rig.at(hook)))
}
