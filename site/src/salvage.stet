// Reads a save one part at a time, so that damage to one doesn't cost the others.
import format { Flat }
import json { Json }
import ./rules/course { Course }
import ./rules/dabs { Dab, Letter }
import ./rules/logbook { Logbook, Record, Voyage }
import ./rules/outfit { Outfit, first_rig }
import ./rules/prizes { Prize }
import ./rules/rig { Hook, Rig }
import ./rules/shops { Shop }
import ./saved { Saved }

// It's none if the text isn't a JSON object.
pub fn salvage(text: Str) -> Saved? {
  document = json.parse(text) catch _ { return none }
  _ = try document.root().as_object()
  fresh = Saved {}
  book = document.at("log")
  Saved {
    outfit: Flat(salvage_outfit(document.at("rig"), document.at("pile"))),
    course: Course.from_name(document.at("course").as_text() else "") else fresh.course,
    log: Logbook.restored(
      readable_items<Voyage>(book.at("voyages")),
      readable_items<Record>(book.at("records")),
      readable_items<Prize>(book.at("rosettes")),
    ),
    has_sound: readable<Bool>(document.at("has_sound")) else fresh.has_sound,
  }
}

// If the rig is lost, the first one is hung from the pile, so that its signs have their dabs too.
fn salvage_outfit(rig: json.Node, pile: json.Node) -> Outfit {
  if salvage_rig(rig) is some(kept) { return salvage_pile(kept, pile) }
  var own = salvage_pile(Rig.bare(), pile)
  for hook in Hook.all { own.hang(first_rig.at(hook) else continue, hook) }
  own
}

// These two write the parts that they want to try as JSON again, and decode that. No other file can
// build a Rig or an Outfit from its fields, and decoding checks all of the type's claims, so their
// rules needn't be repeated here.

// If any of the pile's dabs is damaged or breaks the rules, they're all dropped.
fn salvage_pile(rig: Rig, pile: json.Node) -> Outfit {
  json.try_decode<Outfit>(`{"rig":` + json.encode(rig) + `,"pile":` + pile.json() + "}")
    else Outfit(rig)
}

// Dabs that are damaged or break the rules are all dropped, and the signs are kept.
fn salvage_rig(part: json.Node) -> Rig? {
  if readable<Rig>(part) is some(rig) { return rig }
  json.try_decode<Rig>(`{"shops":` + part.at("shops").json() + "}")
}

fn readable<T: Json + Owned>(part: json.Node) -> T? { json.try_decode<T>(part.json()) }

fn readable_items<T: Json + Owned>(list: json.Node) -> List<T> {
  var kept = List<T>()
  for item in list.as_list() else return kept {
    if readable<T>(item) is some(value) { kept.push(value) }
  }

  kept
}

// A random outfit would hardly ever keep its rules, so this one is built as a player would.
test "nothing is left out of a save that's whole" (
  hangings: List<(Shop, Hook?, List<(u8, Dab)>)>,
  course: Course,
  book: Logbook,
  is_loud: Bool,
) {
  var own = Outfit(Rig.bare())
  for (shop, hook, dabs) in hangings {
    if hook is some(chosen) { own.hang(shop, chosen) } else { own.take_down(shop) }
    for (place, kind) in dabs { _ = own.dab(Letter { shop, place: place % 24 }, kind) }
  }

  save = Saved { outfit: Flat(own), course, log: book, has_sound: is_loud }
  expect salvage(json.encode(save)) == save
}
