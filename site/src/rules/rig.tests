test "a new sign takes the place of the one on its hook" {
  var rig = Rig.of([:jeweler, :baker])
  rig.hang(:sweep, :top_left)
  expect rig == Rig.of([:sweep, :baker])
  expect rig.hook_of(:jeweler) is none
}

test "a sign that's aloft changes places, and is never hung twice" {
  var rig = Rig.of([:jeweler, :baker])
  rig.hang(:jeweler, :top_right)
  expect rig == Rig.of([:baker, :jeweler])
  rig.hang(:jeweler, :top_right)
  expect rig == Rig.of([:baker, :jeweler])
  rig.hang(:baker, :bottom_right)
  expect rig.at(:top_left) is none and rig.hook_of(:baker) == Hook.bottom_right
}

test "taking down the last sign leaves the spars bare" {
  var rig = Rig.of([:jeweler])
  rig.take_down(:baker)
  expect not rig.is_bare()
  rig.take_down(:jeweler)
  expect rig.is_bare()
}

test "neighbors are across, above and below, but not on the diagonal" {
  expect Hook.all.filter(it => it.is_beside(:middle_left))
    == [:top_left, :middle_right, :bottom_left]
  expect Hook.all.filter(it => it.is_beside(:top_right)) == [:top_left, :middle_right]
  for hook in Hook.all {
    expect hook.across().spar == hook.spar and hook.across().side != hook.side
  }
}
