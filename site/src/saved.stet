// What the browser remembers from one visit to the next.
import format { Flat }
import json { Json }
import storage
import widgets/toasts
import ./rules/course { Course }
import ./rules/dabs { Dab, Letter }
import ./rules/logbook { Logbook, Record, Voyage }
import ./rules/outfit { Outfit, first_rig }
import ./rules/prizes { Prize }
import ./rules/rig { Hook, Rig }
import ./rules/shops { Shop }

// The outfit's rig and pile are written beside the other parts, where the rig has always been.
data Saved {
  outfit: Flat<Outfit> = Flat(Outfit(first_rig)),
  course: Course = :lamplighter,
  log: Logbook = Logbook(),
  has_sound: Bool = true,
}

Saved is Json

// Reads each part by itself, so that damage to one doesn't cost the others.
fn salvage(text: Str) -> Saved? {
  document = json.parse(text) catch _ { return none }
  _ = try document.root().as_object()
  fresh = Saved {}
  book = document.at("log")
  Saved {
    outfit: Flat(salvage_outfit(document.at("rig"), document.at("pile"))),
    course: Course.from_name(document.at("course").as_text() else "") else fresh.course,
    log: Logbook.restored(
      readable_items<Voyage>(book.at("voyages")),
      readable_items<Record>(book.at("records")),
      readable_items<Prize>(book.at("rosettes")),
    ),
    has_sound: readable<Bool>(document.at("has_sound")) else fresh.has_sound,
  }
}

// If the rig is lost, the first one is hung from the pile, so that its signs have their dabs too.
fn salvage_outfit(rig: json.Node, pile: json.Node) -> Outfit {
  if salvage_rig(rig) is some(kept) { return salvage_pile(kept, pile) }
  var own = salvage_pile(Rig.bare(), pile)
  for hook in Hook.all { own.hang(first_rig.at(hook) else continue, hook) }
  own
}

// If any of the pile's dabs is damaged or breaks the rules, they're all dropped.
fn salvage_pile(rig: Rig, pile: json.Node) -> Outfit {
  json.try_decode<Outfit>(`{"rig":` + json.encode(rig) + `,"pile":` + pile.json() + "}")
    else Outfit(rig)
}

// Dabs that are damaged or break the rules are all dropped, and the signs are kept.
fn salvage_rig(part: json.Node) -> Rig? {
  if readable<Rig>(part) is some(rig) { return rig }
  json.try_decode<Rig>(`{"shops":` + part.at("shops").json() + "}")
}

fn readable<T: Json + Owned>(part: json.Node) -> T? { json.try_decode<T>(part.json()) }

fn readable_items<T: Json + Owned>(list: json.Node) -> List<T> {
  var kept = List<T>()
  for item in list.as_list() else return kept {
    if readable<T>(item) is some(value) { kept.push(value) }
  }

  kept
}

live slot = storage.slot("regatta", Saved {}, from_text: salvage)

// This reads the same text all or nothing, and so knows whether any of it is damaged.
live whole = storage.slot("regatta", Saved {})

task report_damage {
  run while @whole.is_unreadable

  toasts.show(
    "Some of what this browser had saved couldn’t be read, and has been left out.",
    kind: :warning,
    duration: 15s,
  )
}

pub live own_outfit = @slot.value.outfit.value
pub live own_rig = @own_outfit.rig
pub live chosen_course = @slot.value.course
pub live log = @slot.value.log
pub live has_sound = @slot.value.has_sound

pub fn take_down(shop: Shop) { @slot.change(it => it.outfit.value.take_down(shop)) }
pub fn wipe(letter: Letter) { @slot.change(it => it.outfit.value.wipe(letter)) }
pub fn wipe_all() { @slot.change(it => it.outfit.value.wipe_all()) }
pub fn choose_course(to: Course) { @slot.change(it => it.course = to) }
pub fn set_sound(is_on: Bool) { @slot.change(it => it.has_sound = is_on) }

// Returns the rosettes that it earned.
pub fn log_voyage(voyage: Voyage) -> List<Prize> { @slot.change(it => it.log.enter(voyage)) }

// Returns the outfit as it was just before, with any change that another tab had made, and the
// sign's dabs that the sail had no room for.
pub fn hang(shop: Shop, hook: Hook) -> (Outfit, Map<Letter, Dab>) {
  @slot.change(it => {
    before = copy it.outfit.value
    (before, it.outfit.value.hang(shop, hook))
  })
}

// Returns false if it's refused.
pub fn dab(letter: Letter, kind: Dab) -> Bool {
  @slot.change(it => it.outfit.value.dab(letter, kind))
}

// This does nothing if the outfit is no longer `seen`, so that it can't erase another tab's work.
pub fn replace_outfit(seen: Outfit, to: Outfit) {
  @slot.change(it => if it.outfit.value == seen { it.outfit = Flat(to) })
}

// A random outfit would hardly ever keep its rules, so this one is built as a player would.
test "nothing is left out of a save that's whole" (
  hangings: List<(Shop, Hook?, List<(u8, Dab)>)>,
  course: Course,
  book: Logbook,
  is_loud: Bool,
) {
  var own = Outfit(Rig.bare())
  for (shop, hook, dabs) in hangings {
    if hook is some(chosen) { own.hang(shop, chosen) } else { own.take_down(shop) }
    for (place, kind) in dabs { _ = own.dab(Letter { shop, place: place % 24 }, kind) }
  }

  save = Saved { outfit: Flat(own), course, log: book, has_sound: is_loud }
  expect salvage(json.encode(save)) == save
}
