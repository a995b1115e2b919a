// What the browser remembers from one visit to the next. Every change to it is made here, on the
// newest save, so that it builds on what another tab has done.
import format { Flat }
import json { Json }
import storage
import ./rules/course { Course }
import ./rules/dabs { Dab, Letter }
import ./rules/logbook { Logbook, Voyage }
import ./rules/outfit { Outfit, first_rig }
import ./rules/prizes { Prize }
import ./rules/rig { Hook }
import ./rules/shops { Shop }
import ./salvage { salvage }

// The outfit's rig and pile are written beside the other parts, where the rig has always been.
pub data Saved {
  outfit: Flat<Outfit> = Flat(Outfit(first_rig)),
  course: Course = :lamplighter,
  log: Logbook = Logbook(),
  has_sound: Bool = true,
}

Saved is Json

live slot = storage.slot("regatta", Saved {}, from_text: salvage)

// This reads the same text all or nothing, and so knows whether any of it is damaged.
live whole = storage.slot("regatta", Saved {})
pub live is_damaged = @whole.is_unreadable

pub live own_outfit = @slot.value.outfit.value
pub live own_rig = @own_outfit.rig
pub live chosen_course = @slot.value.course
pub live log = @slot.value.log
pub live has_sound = @slot.value.has_sound

pub fn take_down(shop: Shop) { @slot.change(it => it.outfit.value.take_down(shop)) }
pub fn wipe(letter: Letter) { @slot.change(it => it.outfit.value.wipe(letter)) }
pub fn wipe_all() { @slot.change(it => it.outfit.value.wipe_all()) }
pub fn choose_course(to: Course) { @slot.change(it => it.course = to) }
pub fn set_sound(is_on: Bool) { @slot.change(it => it.has_sound = is_on) }

// Returns the rosettes that it earned.
pub fn log_voyage(voyage: Voyage) -> List<Prize> { @slot.change(it => it.log.enter(voyage)) }

// Returns the outfit as it was just before, with any change that another tab had made, and the
// sign's dabs that the sail had no room for.
pub fn hang(shop: Shop, hook: Hook) -> (Outfit, Map<Letter, Dab>) {
  @slot.change(it => {
    before = copy it.outfit.value
    (before, it.outfit.value.hang(shop, hook))
  })
}

// Returns false if it's refused.
pub fn dab(letter: Letter, kind: Dab) -> Bool {
  @slot.change(it => it.outfit.value.dab(letter, kind))
}

// This does nothing if the outfit is no longer `seen`, so that it can't erase another tab's work.
pub fn replace_outfit(seen: Outfit, to: Outfit) {
  @slot.change(it => if it.outfit.value == seen { it.outfit = Flat(to) })
}
