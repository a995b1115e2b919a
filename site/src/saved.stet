// What the browser remembers from one visit to the next.
import json { Json }
import storage
import ./rules/course { Course }
import ./rules/logbook { Logbook, Voyage }
import ./rules/rig { Hook, Rig }
import ./rules/shops { Shop }

// The first rig has a fault to find: the undertaker curls the fishmonger over the baker.
const first_rig = Rig.of([:undertaker, :tuner, :fishmonger, :baker, :jeweler, :florist])

data Saved {
  rig: Rig = first_rig,
  course: Course = :lamplighter,
  log: Logbook = Logbook(),
  has_sound: Bool = true,
}

Saved is Json

live slot = storage.slot("regatta", Saved {})

pub live own_rig = @slot.value.rig
pub live chosen_course = @slot.value.course
pub live log = @slot.value.log
pub live has_sound = @slot.value.has_sound

pub fn hang(shop: Shop, hook: Hook) { @slot.change(it => it.rig.hang(shop, hook)) }
pub fn take_down(shop: Shop) { @slot.change(it => it.rig.take_down(shop)) }
pub fn choose_course(to: Course) { @slot.change(it => it.course = to) }
pub fn log_voyage(voyage: Voyage) { @slot.change(it => it.log.enter(voyage)) }
pub fn set_sound(is_on: Bool) { @slot.change(it => it.has_sound = is_on) }

// This does nothing if the rig is no longer `seen`, so that it can't erase another tab's work.
pub fn replace_rig(seen: Rig, to: Rig) {
  @slot.change(it => if it.rig == seen { it.rig = to })
}
