// The page's notices: the warning of a damaged save, and where they all go, so that they don't
// cover what's wanted next. yard/undo.stet shows those that offer Undo.
import page
import widgets/toasts
import ./racing/session
import ./saved

task warn_of_damage {
  run while saved.is_damaged

  toasts.show(
    "Some of what this browser had saved couldn’t be read, and has been left out.",
    kind: :warning,
    duration: 15s,
  )
}

// In a wider window, style.css keeps them out of the start button's column.
const narrow = "(max-width: 1080px)"

pub view Notices() {
  var is_raised = false

  task keep_out_of_the_way {
    restart on session.phase

    await next_draw()
    loop {
      @is_raised = Window.matches_media(narrow) and is_foot_of_window_needed()
      await Window.wait_for(["scroll", "resize"])
    }
  }

  <toasts.ToastList class.raised={@is_raised}/>
}

// A race has its tiller there. The yard needs it while "To the start line" is in the window's lower
// half, or about to come into it.
fn is_foot_of_window_needed() -> Bool {
  if session.phase != :building { return true }
  button = page.rect("#enter") else return false
  0.5 < button.y / F64(Window.size().1) < 1.25
}
