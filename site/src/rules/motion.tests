fn circling(bearing: F64, radius: F64, speed: F64) -> Motion {
  Motion {
    position: Vector.polar(radius, bearing),
    velocity: Vector.polar(speed, bearing + 90.0),
    rounded: bearing - start_bearing,
  }
}

fn after(take motion: Motion, seconds: Int) -> Motion {
  for _ in 0..seconds * 50 { motion = motion.coasted(:lamplighter, 0.02) }
  motion
}

test "a coasting ship goes round Mercury clockwise, and keeps her speed" {
  motion = after(circling(start_bearing, resting_lane, 100.0), 30)
  expect motion.velocity.length().is_near(100.0, 1e-6)
  expect motion.position.length().is_near(resting_lane, 3.0)

  // It has gone 3,000 round a circle of 2,011.
  expect motion.rounded.is_near(537.1, 5.0)
  expect motion.snags == 0 and not motion.is_going_backward()
}

test "a ship that's blown backward gives up the ground that she made" {
  motion = after(circling(start_bearing, resting_lane, -100.0), 3)
  expect motion.is_going_backward() and motion.rounded.is_near(-53.7, 1.0)
}

test "cutting inside a buoy snags its bunting once, on any lap" {
  bearing = 280.0 + 360.0 * each(0.0, 1.0, 2.0)
  inside = after(circling(bearing, 150.0, 100.0), 1)
  expect inside.snags == 1 and inside.velocity.length().is_near(70.0, 1e-6)
  expect after(circling(bearing, 165.0, 100.0), 1).snags == 0
}

test "bunting snags a ship that's blown backward through it too" {
  expect after(circling(300.0, 150.0, -100.0), 1).snags == 1
}

test "a snag never speeds up a slow ship, or stops her" {
  motion = after(circling(288.0, 150.0, 10.0), 1)
  expect motion.snags == 1 and motion.velocity.length().is_near(10.0, 1e-6)
}

test "a ship that dives at Mercury glances off it" {
  diving = Motion { ..circling(200.0, 130.0, 0.0), velocity: Vector.polar(80.0, 350.0) }
  motion = after(diving, 1)
  expect motion.scrapes == 1 and motion.mishaps() == 1 and motion.position.length() > lowest_lane
  expect motion.velocity.length().is_near(56.0, 1e-6)
}
