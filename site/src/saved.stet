// What the browser remembers from one visit to the next.
import json { Json }
import storage
import widgets/toasts
import ./rules/course { Course }
import ./rules/dabs { Dab, Letter }
import ./rules/logbook { Logbook, Record, Voyage }
import ./rules/prizes { Prize }
import ./rules/rig { Hook, Rig }
import ./rules/shops { Shop }

// The first rig has a fault to find: the undertaker curls the fishmonger over the baker.
const first_rig = Rig.of([:undertaker, :tuner, :fishmonger, :baker, :jeweler, :florist])

data Saved {
  rig: Rig = first_rig,
  course: Course = :lamplighter,
  log: Logbook = Logbook(),
  has_sound: Bool = true,
}

Saved is Json

// Reads each part by itself, so that damage to one doesn't cost the others.
fn salvage(text: Str) -> Saved? {
  document = json.parse(text) catch _ { return none }
  _ = try document.root().as_object()
  fresh = Saved {}
  book = document.at("log")
  Saved {
    rig: salvage_rig(document.at("rig")) else fresh.rig,
    course: Course.from_name(document.at("course").as_text() else "") else fresh.course,
    log: Logbook.restored(
      readable_items<Voyage>(book.at("voyages")),
      readable_items<Record>(book.at("records")),
      readable_items<Prize>(book.at("rosettes")),
    ),
    has_sound: readable<Bool>(document.at("has_sound")) else fresh.has_sound,
  }
}

// Dabs that are damaged or break the rules are all dropped, and the signs are kept.
fn salvage_rig(part: json.Node) -> Rig? {
  if readable<Rig>(part) is some(rig) { return rig }
  json.try_decode<Rig>(`{"shops":` + part.at("shops").json() + "}")
}

fn readable<T: Json + Owned>(part: json.Node) -> T? { json.try_decode<T>(part.json()) }

fn readable_items<T: Json + Owned>(list: json.Node) -> List<T> {
  var kept = List<T>()
  for item in list.as_list() else return kept {
    if readable<T>(item) is some(value) { kept.push(value) }
  }

  kept
}

live slot = storage.slot("regatta", Saved {}, from_text: salvage)

// This reads the same text all or nothing, and so knows whether any of it is damaged.
live whole = storage.slot("regatta", Saved {})

task report_damage {
  run while @whole.is_unreadable

  toasts.show(
    "Some of what this browser had saved couldn’t be read, and has been left out.",
    kind: :warning,
    duration: 15s,
  )
}

pub live own_rig = @slot.value.rig
pub live chosen_course = @slot.value.course
pub live log = @slot.value.log
pub live has_sound = @slot.value.has_sound

pub fn hang(shop: Shop, hook: Hook) { @slot.change(it => it.rig.hang(shop, hook)) }
pub fn take_down(shop: Shop) { @slot.change(it => it.rig.take_down(shop)) }
pub fn wipe(letter: Letter) { @slot.change(it => it.rig.wipe(letter)) }
pub fn wipe_all() { @slot.change(it => it.rig.wipe_all()) }
pub fn choose_course(to: Course) { @slot.change(it => it.course = to) }
pub fn set_sound(is_on: Bool) { @slot.change(it => it.has_sound = is_on) }

// Returns the rosettes that it earned.
pub fn log_voyage(voyage: Voyage) -> List<Prize> { @slot.change(it => it.log.enter(voyage)) }

// Returns false if it's refused.
pub fn dab(letter: Letter, kind: Dab) -> Bool { @slot.change(it => it.rig.dab(letter, kind)) }

// This does nothing if the rig is no longer `seen`, so that it can't erase another tab's work.
pub fn replace_rig(seen: Rig, to: Rig) {
  @slot.change(it => if it.rig == seen { it.rig = to })
}

test "nothing is left out of a save that's whole" (save: Saved) {
  expect salvage(json.encode(save)) == save
}
