import ./helpers { first_rig_dabbed, sea_rig }
import ./outfit { first_rig }

test "a new sign takes the place of the one on its hook" {
  var rig = Rig.of([:jeweler, :baker])
  rig.hang(:sweep, :top_left)
  expect rig == Rig.of([:sweep, :baker])
  expect not rig.has(:jeweler)
}

test "a sign that's aloft changes places, and is never hung twice" {
  var rig = Rig.of([:jeweler, :baker])
  rig.hang(:jeweler, :top_right)
  expect rig == Rig.of([:baker, :jeweler])
  rig.hang(:jeweler, :top_right)
  expect rig == Rig.of([:baker, :jeweler])
  rig.hang(:baker, :bottom_right)
  expect rig.at(:top_left) is none and rig.at(:bottom_right) == Shop.baker
}

test "taking down the last sign leaves the spars bare" {
  var rig = Rig.of([:jeweler])
  rig.take_down(:baker)
  expect not rig.is_bare()
  rig.take_down(:jeweler)
  expect rig.is_bare()
}

test "neighbors are across, above and below, but not on the diagonal" {
  expect Hook.all.filter(it => it.is_beside(:middle_left))
    == [:top_left, :middle_right, :bottom_left]
  expect Hook.all.filter(it => it.is_beside(:top_right)) == [:top_left, :middle_right]
  for hook in Hook.all {
    expect hook.across().spar == hook.spar and hook.across().side != hook.side
  }
}

test "dabs go with their sign from hook to hook, and come back when it leaves the sail" {
  var rig = first_rig_dabbed()
  rig.hang(:jeweler, :bottom_right)
  expect rig.dabs == first_rig_dabbed().dabs and rig.dabs_left() == 5
  if each(true, false) { rig.hang(:laundry, :bottom_right) } else { rig.take_down(:jeweler) }
  expect rig.dabs_left() == 7
  rig.hang(:jeweler, :bottom_right)
  expect rig.dabs.keys() == [Letter(:baker, 'B', "BREAD")]
}

test "a ninth dab is refused, but changing a dab's kind is free, and wiping one gives it back" {
  var rig = sea_rig()
  (of_fresh, of_bread) = (Letter(:fishmonger, 'F', "FRESH"), Letter(:baker, 'B', "BREAD"))
  expect not rig.dab(of_fresh, :varnished) and rig == sea_rig()
  expect rig.dab(of_bread, :varnished) and rig.dabs_left() == 0
  rig.wipe(of_bread)
  expect rig.dab(of_fresh, :varnished) and rig.dabs_left() == 0
  rig.wipe_all()
  expect rig.dabs_left() == 8 and rig.at(:top_left) == Shop.tuner
}

test "an ampersand takes a dab, but no ornament or space does, nor a sign that's not aloft" {
  var rig = Rig.of([:ironmonger])
  var taken = ""
  for place in -1..30 {
    if rig.dab(Letter { shop: :ironmonger, place }, :thinned) {
      taken.push(Shop.ironmonger.marks()[place])
    }

    rig.wipe_all()
  }

  expect taken == "HAMMERS&NAILS"
  expect not rig.dab(Letter(:baker, 'B', "BREAD"), :thinned)
}

test "two rigs are the same whatever order they were dabbed in" {
  expect first_rig.dabbed(:baker, "BREAD", "BA", :thinned)
    == first_rig.dabbed(:baker, "BREAD", "AB", :thinned)
}
