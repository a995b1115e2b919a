fn curled(shop: Shop, hook: Hook, curl: Curl) -> Sign { Sign { ..Sign(shop, hook), curl } }

test "signs at rest hang on either side of the mast, wholly lit" {
  whole = Span { from: 0, to: 210 }
  expect Sign(:baker, :top_left).pose(0) == Pose { left: -222, swing: 0, face: whole, lit: whole }
  expect Sign(:baker, :top_right).pose(0) == Pose { left: 12, swing: 0, face: whole, lit: whole }
}

test "half-curled tin shades the end of its neighbor that's nearest the mast" {
  // It swings 132 cm, of which 24 cross the gap at the mast.
  expect Sign(:baker, :top_right).pose(500).lit == Span { from: 108, to: 210 }
  expect Sign(:baker, :top_left).pose(500).lit == Span { from: 0, to: 102 }
}

test "tin rolls up from its outer end" {
  expect curled(:dairy, :top_left, 500).pose(0).lit == Span { from: 20, to: 280 }
  expect curled(:dairy, :top_right, 500).pose(0).lit == Span { from: 0, to: 260 }
}

test "fully curled tin leaves any wooden, canvas or glass sign with no push" {
  for shop in Shop.all.filter(it => it.material != :tin) {
    sign = Sign(shop, :middle_right)
    expect sign.light(sign.pose(0).lit).push() > 0
    expect sign.light(sign.pose(full_curl).lit).push() == 0
    expect sign.moment(sign.pose(full_curl)) == 0
  }
}

test "two tins that curl alike hold each other still" {
  pose = curled(:dairy, :top_left, 700).pose(700)
  expect pose.swing == 0 and pose.lit == pose.face
}

test "gold leaf pushes half as hard again as a black board" {
  (gold, black) = (Sign(:jeweler, :top_left), Sign(:undertaker, :top_left))
  ratio = F64(gold.light(gold.pose(0).lit).push()) / F64(black.light(black.pose(0).lit).push())
  expect 1.4 < ratio < 1.6
}

test "a sign turns the sail as if it pushed at about its middle" {
  for (hook, middle) in [(Hook.top_left, -117), (Hook.top_right, 117)] {
    sign = Sign(:baker, hook)
    pose = sign.pose(0)
    expect (sign.moment(pose) / sign.light(pose.lit).push() - middle).abs() <= 2
  }
}
