// Choosing a course, sizing up its rival, and going to the start.
import widgets/tabs
import widgets/toasts
import ../art/signboard { Thumbnail }
import ../racing/session
import ../rules/course { Course, Rival }
import ../rules/rig { Hook }
import ../saved

pub view Entry() {
  <section class="panel entry" aria-labelledby="entry-title">
    <h2 id="entry-title" class="eyebrow">"Choose a race"</h2>
    <tabs.Tabs
      id="courses"
      aria-label="Courses"
      is_vertical
      items={Course.all}
      selected={saved.chosen_course}
      on.select={saved.choose_course(value)}
    >
      view label(choice) { {choice.title} }
    </tabs.Tabs>
    <tabs.Panel id="courses" class="details">
      <p class="blurb">{saved.chosen_course.blurb}</p>
      <RivalRig rival={saved.chosen_course.rival()}/>
    </tabs.Panel>
    <button
      id="enter"
      class="primary grand"
      disabled={saved.own_rig.is_bare()}
      on.click={session.go_to_start()}
    >
      if saved.own_rig.is_bare() { "Hang a sign first" } else { "To the start line" }
    </button>
  </section>
}

view RivalRig(rival: Rival) {
  action borrow() {
    restart if running

    before = copy saved.own_rig
    saved.set_rig(rival.rig)
    if await toasts.show_with_button("You’ve hung the same signs as {rival.street}.", "Undo") {
      saved.set_rig(before)
    }
  }

  <div class="against">
    <p>"Against " <b>{rival.street}</b></p>
    <button class="link" disabled={saved.own_rig == rival.rig} on.click={borrow()}>
      "Copy their rig"
    </button>
  </div>
  <div class="rival-rig">
    for hook in Hook.all {
      shop = rival.rig.at(hook) else continue
      <span role="img" aria-label="{hook.label}: {shop.label}"><Thumbnail shop={shop}/></span>
    }
  </div>
}
