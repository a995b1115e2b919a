// Compares a racing ship with a slow model, which follows the light a centimeter at a time. It
// takes only each sign's patches and curl from the ship, and calls none of the code that shades or
// adds up.
import ./outfit { first_rig }
import ./rig { Hook }
import ./shops { Shop }
import ./sign { Sign }

// Each is in square centimeters of light. `turn` is the push times its distance right of the mast.
data Caught { absorbed: F64 = 0.0, reflected: F64 = 0.0, turn: F64 = 0.0 }

fn cast_rays(signs: [Sign]) -> Caught {
  var caught = Caught {}
  for spar in 0..3 {
    // The sign that's curled more is in front.
    pair = signs.filter(it => it.hook.spar == spar).sorted_by(it => -it.curl)
    for x in -300..300 {
      for at, hung in pair {
        lean = if at == 0 { hung.curl - (pair.get(1)?.curl else 0) } else { 0 }
        column = column_under(hung, lean, x) else continue
        reflected = reflected_by(hung, column)
        caught.reflected += reflected
        caught.absorbed += 100.0 - reflected
        caught.turn += (100.0 + reflected) * (F64(x) + 0.5)
        break
      }
    }
  }

  caught
}

// Which centimeter of a sign's face is this far right of the mast, if any is.
fn column_under(hung: Sign, lean: Int, x: Int) -> Int? {
  is_right = hung.hook.side == :right
  from_inner_end = (if is_right { x } else { -x - 1 }) - 12 + lean * 264 / 1000
  width = Int(hung.shop.width)
  if from_inner_end < 0 or from_inner_end >= width - hung.curl * 40 / 1000 { return none }
  if is_right { from_inner_end } else { width - 1 - from_inner_end }
}

fn reflected_by(hung: Sign, column: Int) -> F64 {
  var lettered = 0
  for piece in hung.patches {
    if piece.span.from <= column < piece.span.to and not piece.is_blistered {
      lettered += piece.ink
    }
  }

  F64(lettered * hung.shop.lettering.shine + (100 - lettered) * hung.shop.ground.shine) / 100.0
}

fn expect_tick_as_modeled(before: Ship, helm: Tilt, after: Ship) {
  (from, to) = (before.flight.motion, after.flight.motion)
  is_dark = from.position.x > 0.0 and from.position.y.abs() < 100.0
  strength = if is_dark { 0.0 } else { (800.0 / (800.0 + from.position.x)).pow(2.0) }
  caught = cast_rays(after.sail.signs)

  twist = -16.0 * (caught.turn / 2.5e6).tanh() * strength * before.flight.tilt.to_radians().cos()
  swing = (8.0 * (helm + twist - before.flight.tilt)).clamp(-170.0, 170.0) / 60.0
  expect after.flight.tilt.is_near((before.flight.tilt + swing).clamp(-90.0, 90.0), 1e-7)

  // A ship that scrapes Mercury is lifted clear, so her place no longer shows how she was pushed.
  if to.scrapes > from.scrapes { return }
  back = Vector.polar(1.0, after.flight.tilt)
  thrust = (Vector { x: caught.absorbed } + back * (2.0 * caught.reflected * back.x)) * back.x
  kilos = 70 + after.sail.signs.sum(it => Int(it.shop.kilos))
  gained = (to.position - from.position) * 60.0 - from.velocity
  expect (gained - thrust * (strength * 2.15e-3 / 60.0 / F64(kilos))).length() < 1e-9
}

// Sails for this long, and compares one tick in each `stride` with the model.
fn sail_beside_model(edit ship: Ship, helm: Tilt, course: Course, ticks: Int, stride: Int) {
  for tick in 1..=ticks {
    after = ship.sailed(helm, course)
    if tick % stride == 0 { expect_tick_as_modeled(ship, helm, after) }
    ship = after
  }
}

test "as her baker is shaded and her letters burn, a ship is pushed and twisted by what still shows" {
  var ship = Ship(first_rig, :doorstep)
  sail_beside_model(edit ship, 0.0, :doorstep, 180, 1)
  expect ship.sail.signs[2].curl > 900

  // She goes on through Mercury's shadow, and round into the heat.
  sail_beside_model(edit ship, 20.0, :doorstep, 300, 10)
  while ship.flight.motion.bearing() < 500.0 {
    sail_beside_model(edit ship, -90.0, :doorstep, 20, 20)
  }

  sail_beside_model(edit ship, -30.0, :doorstep, 300, 1)
  expect ship.jetsam.size > 5
}

test "any rig, under any helm, sails as the model does" (
  hung: [(Shop, Hook); 8],
  helms: [Tilt; 4],
  course: Course,
) {
  set_time_limit(120s)
  var rig = Rig.of([:undertaker, :dairy, :fishmonger, :ironmonger])
  for (shop, hook) in hung { rig.hang(shop, hook) }
  var ship = Ship(rig, course)
  sail_beside_model(edit ship, 0.0, course, 90, 30)
  for helm in helms { sail_beside_model(edit ship, helm, course, 30, 30) }
}
