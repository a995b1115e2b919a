import ./course { Course }
import ./dabs { spell, words_of }
import ./helpers { first_rig_dabbed, sea_rig }

fn letters_of(shop: Shop) -> List<Letter> { words_of(shop).flat_map(word => word) }

// In reading order. Varnished letters are in capitals, and thinned ones in lower case.
fn spelled(dabs: Map<Letter, Dab>) -> Text {
  dabs.keys()
    .sorted_by(it => it.place)
    .map(it => if dabs[it] == :thinned { spell([it]).lower_ascii() } else { spell([it]) })
    .join("")
}

test "a sign that leaves the sail gives back its share of the eight, and has its dabs on any hook" {
  var own = Outfit(sea_rig())
  if each(true, false) { own.hang(:jeweler, :middle_right) } else { own.take_down(:laundry) }
  expect own.rig.dabs_left() == 4 and spelled(own.pile) == "Stnr"
  expect own.hang(:laundry, Hook.all[each(0..6)]).is_empty()
  expect spelled(own.dabs_on(:laundry)) == "Stnr" and own.rig.has(:laundry)
}

test "a sign that comes back to too few dabs has the first of its own, and no other loses any" {
  (spent, kept, lost) = each(("", "Stnr", ""), ("G", "Stn", "r"), ("GOLD", "", "Stnr"))
  var own = Outfit(sea_rig())
  own.take_down(:laundry)
  own.hang(:jeweler, :top_left)
  for mark in spent.bytes { expect own.dab(Letter(:jeweler, mark, "GOLD"), :varnished) }
  expect spelled(own.hang(:laundry, :middle_right)) == lost
  expect spelled(own.dabs_on(:laundry)) == kept and own.rig.dabs_left() == 0
  expect [Shop.jeweler, Shop.baker, Shop.fishmonger].map(it => spelled(own.dabs_on(it)))
    == [spent, "bRa", "r"]

  // What it lost doesn't come back when there's room again.
  own.take_down(:laundry)
  own.wipe_all()
  own.hang(:laundry, :middle_right)
  expect spelled(own.rig.dabs) == kept
}

test "the sign that's sent back makes room for the dabs of the one that takes its hook" {
  var own = Outfit(sea_rig())
  own.hang(:jeweler, :middle_right)
  for mark in "GOLD".bytes { expect own.dab(Letter(:jeweler, mark, "GOLD"), :thinned) }
  expect own.hang(:laundry, :middle_right).is_empty()
  expect own.rig == sea_rig() and spelled(own.pile) == "gold"
}

test "a copied rig's dabs replace those that its signs had in the pile, for good" {
  var own = Outfit(first_rig_dabbed())
  own.take_down(:jeweler)
  own.copy_rig(Course.bunting.rival().rig)
  expect own.rig == Course.bunting.rival().rig and spelled(own.pile) == "b"
  own.take_down(:jeweler)
  expect spelled(own.dabs_on(:jeweler)) == "GNS"
}

type Pick = Int where 0 <= it < 9

type Step =
  | hang(Shop, Hook)
  | take_down(Shop)
  | dab(Shop, Pick, Dab)
  | dab_until_refused(Hook, Dab)
  | wipe(Shop, Pick)
  | wipe_all
  | copy_rig(Course)

// A slow model, from the rules in README.md. A dab stays on its letter wherever the sign goes, and
// only those on hung signs count.
data Model { hooks: List<Shop?>, dabs: Map<Letter, Dab> }

fn Model.is_aloft(self, shop: Shop) -> Bool { @hooks.has(some(shop)) }
fn Model.in_use(self) -> Int { @dabs.count((letter, _) => @is_aloft(letter.shop)) }

fn Model.dab(edit self, letter: Letter, kind: Dab) {
  if @is_aloft(letter.shop) and (@dabs.has(letter) or @in_use() < 8) { @dabs[letter] = kind }
}

fn Model.hang(edit self, shop: Shop, hook: Hook) -> Map<Letter, Dab> {
  if @hooks.find(some(shop)) is some(from) { @hooks[from] = @hooks[Int(hook)] }
  @hooks[Int(hook)] = shop
  var lost = Map<Letter, Dab>()
  for letter in letters_of(shop).reversed() {
    if @in_use() > 8 and @dabs.swap_remove(letter) is some(kind) { lost[letter] = kind }
  }

  lost
}

test "any run of changes leaves the sail and the pile as the model does" (steps: List<Step>) {
  set_time_limit(120s)
  var own = Outfit(sea_rig())
  var model = Model { hooks: Hook.all.map(it => own.rig.at(it)), dabs: own.rig.dabs }
  for step in steps {
    match step {
      :hang(shop, hook) => expect own.hang(shop, hook) == model.hang(shop, hook)
      :take_down(shop) => {
        own.take_down(shop)
        model.hooks = model.hooks.map(it => if it == shop { none } else { it })
      }
      :dab(shop, at, kind) => {
        _ = own.dab(letters_of(shop)[at], kind)
        model.dab(letters_of(shop)[at], kind)
      }
      :dab_until_refused(hook, kind) => for letter in letters_of(own.rig.at(hook) else continue) {
        _ = own.dab(letter, kind)
        model.dab(letter, kind)
      }
      :wipe(shop, at) => {
        own.wipe(letters_of(shop)[at])
        if model.is_aloft(shop) { model.dabs.swap_remove(letters_of(shop)[at]) }
      }
      :wipe_all => {
        own.wipe_all()
        model.dabs = model.dabs.filter((letter, _) => not model.is_aloft(letter.shop))
      }
      :copy_rig(course) => {
        rivals = course.rival().rig
        own.copy_rig(rivals)
        model.hooks = Hook.all.map(it => rivals.at(it))
        model.dabs.retain((letter, _) => not rivals.has(letter.shop))
        for letter, kind in rivals.dabs { model.dabs[letter] = kind }
      }
    }

    expect Hook.all.map(it => own.rig.at(it)) == model.hooks
    expect own.rig.dabs == model.dabs.filter((letter, _) => model.is_aloft(letter.shop))
    expect own.pile == model.dabs.filter((letter, _) => not model.is_aloft(letter.shop))
  }

  for shop in Shop.all {
    expect own.dabs_on(shop) == model.dabs.filter((letter, _) => letter.shop == shop)
  }
}
