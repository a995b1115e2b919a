const mirror = Light { reflected: 1000 }
const soot = Light { absorbed: 1000 }

test "the light falls off with the square of the distance from the Sun" {
  expect strength_at(Vector { x: 0.0, y: -200.0 }) == 1.0
  expect strength_at(Vector { x: -300.0 }).is_near(2.56, 1e-9)
  expect strength_at(Vector { x: 800.0, y: 200.0 }) == 0.25
  expect x_with_strength(2.56).is_near(-300.0, 1e-9)
}

test "Mercury's shadow is as wide as Mercury, and lies only behind it" {
  expect strength_at(Vector { x: 300.0, y: 99.0 }) == 0.0
  expect strength_at(Vector { x: 300.0, y: -101.0 }) > 0.0
  expect strength_at(Vector { x: -150.0, y: 0.0 }) > 0.0
}

test "square to the light, a mirror is pushed twice as hard as soot" {
  expect thrust(mirror, 0.0) == Vector { x: 2000.0 }
  expect thrust(soot, 0.0) == Vector { x: 1000.0 }
}

test "a tilted mirror is pushed sideways, and soot never is" {
  expect thrust(mirror, 60.0).x.is_near(250.0, 1e-6) and thrust(mirror, 60.0).y.is_near(433.0, 0.1)
  expect thrust(mirror, -60.0).y.is_near(-433.0, 0.1)
  expect thrust(soot, 60.0).x.is_near(500.0, 1e-6) and thrust(soot, 60.0).y == 0.0
  expect thrust(mirror, each(90.0, -90.0)) == Vector {}
}
