// The player's one control in a race, and the keys that move it.
import ../rules/sail { tick_seconds }
import ../rules/sky { Tilt, edge_on, nearest_tilt }

// A tap moves the helm a little, and a held key goes on moving it.
const degrees_a_tap = 3.0
const degrees_a_second = 75.0

pub var helm: Tilt = 0.0
var is_left_held = false
var is_right_held = false

pub fn put_to(degrees: F64) { @helm = nearest_tilt(degrees) }
pub fn nudge(degrees: F64) { put_to(@helm + degrees) }

pub fn follow_held_keys() {
  if @is_left_held { nudge(-degrees_a_second * tick_seconds) }
  if @is_right_held { nudge(degrees_a_second * tick_seconds) }
}

pub fn key_down(event: KeyEvent) {
  match event.key {
    "ArrowLeft" => {
      if not @is_left_held { nudge(-degrees_a_tap) }
      @is_left_held = true
    }
    "ArrowRight" => {
      if not @is_right_held { nudge(degrees_a_tap) }
      @is_right_held = true
    }
    "ArrowUp" => put_to(0.0)
    "ArrowDown" => put_to(-edge_on)
    else => return
  }

  event.prevent_default()
}

pub fn key_up(event: KeyEvent) {
  if event.key == "ArrowLeft" { @is_left_held = false }
  if event.key == "ArrowRight" { @is_right_held = false }
}

pub fn release_keys() {
  @is_left_held = false
  @is_right_held = false
}
