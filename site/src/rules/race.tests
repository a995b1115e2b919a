import ./outfit { first_rig }
import ./rig { Hook }
import ./shops { Shop }
import ./sky

fn race_in_lane(rig: Rig, course: Course, lane: F64) -> Race {
  var race = Race(rig, course)
  var helm: Tilt = 0.0
  while not race.is_over() {
    if race.ticks % ticks_between_thoughts == 0 {
      helm = skipper.helm_for_lane(race.yours.flight, race.yours.handling(), lane)
    }

    race.tick(helm)
  }

  race
}

test "hanging and dabbing the rival's signs and steering as they do is a dead heat, with the same name" {
  course = each(Course.lamplighter, Course.doorstep, Course.bunting)
  var rig = Rig.bare()
  for hook in Hook.all {
    if course.rival().rig.at(hook) is some(shop) { rig.hang(shop, hook) }
  }

  for letter, kind in course.rival().rig.dabs { expect rig.dab(letter, kind) }
  race = race_in_lane(rig, course, course.rival().lane)
  expect race.standing() == :level and race.yours == race.rivals

  // Each rival sails a clean race of most of a minute, and loses some letters on the way.
  expect race.rivals.has_finished and race.rivals.ticks > 45 * ticks_a_second
  expect race.rivals.flight.motion.snags == 0 and race.rivals.jetsam.size > 15
}

test "every rival can be beaten with a good rig and a tight lane" {
  rig = Rig.of([:fishmonger, :ironmonger, :baker, :florist, :jeweler, :laundry])
  (course, lane) =
    each((Course.lamplighter, 230.0), (Course.doorstep, 245.0), (Course.bunting, 215.0))
  expect race_in_lane(rig, course, lane).standing() == :ahead
}

test "hugging Mercury through the bunting doesn't pay" {
  race = race_in_lane(Course.doorstep.rival().rig, :doorstep, 120.0)
  expect race.yours.flight.motion.snags > 3 and race.standing() == :behind
}

test "bare spars coast until the bell, and then nothing moves" {
  var race = race_in_lane(Rig.bare(), :lamplighter, 200.0)
  expect race.ticks == 3600 and not race.yours.has_finished and race.standing() == :behind
  expect race.yours.flight.motion.velocity.length().is_near(42.0, 1e-6)
  at_the_bell = race
  race.tick(0.0)
  expect race == at_the_bell
}

test "whatever the rig and the helm, a ship stays on the chart, isn't pulled, and coasts in shadow" (
  hung: [(Shop, Hook)],
  helms: [Tilt; 8],
  course: Course,
) {
  set_time_limit(120s)
  var rig = Rig.of([:undertaker, :jeweler, :fishmonger])
  for (shop, hook) in hung { rig.hang(shop, hook) }
  var flight = Ship(rig, course).flight
  handling = Ship(rig, course).handling()
  for step in 0..600 {
    before = flight.motion
    flight.step(handling, helms[step / 75], course, 0.1)
    after = flight.motion
    expect sky.mercury_radius < after.position.length() < 400.0
    if (after.snags, after.scrapes) != (before.snags, before.scrapes) { continue }
    expect after.position.x >= before.position.x + before.velocity.x * 0.1
    if sky.is_shadowed(before.position) {
      expect after.velocity.length().is_near(before.velocity.length(), 1e-9)
    }
  }
}

// Players' best times are only worth keeping while these stay as they are.
test "the first rig, steered for one lane, comes home in the same time and with the same name" {
  (course, ticks, rival_ticks, rival_name) = each(
    (Course.lamplighter, 3231, 3471, "HIMES WEPT DECENT FUN BAD WINE PAN TUNE PET FOE RUSTY BEAD"),
    (Course.doorstep, 3225, 3221, "HAM & NAILS RAM BUTTER PET FOE RUSTY BED BAD WINE TEA LADY"),
    (Course.bunting, 3225, 3002, "YES HAM & NAILS GOLD RINGS TEA LADY PET FOE HE WEPT"),
  )
  race = race_in_lane(first_rig, course, 240.0)
  expect race.yours.ticks == ticks and race.rivals.ticks == rival_ticks
  expect race.yours.sail.name() == "DENT FUN PAN TUNE FRESH YES CRUSTY BREAD OLD RIGS PET FOE"
  expect race.rivals.sail.name() == rival_name
}

test "without its dabs, Gilt Parade's rig comes home as it did before there were any" {
  var rig = Course.bunting.rival().rig
  rig.wipe_all()
  ship = race_in_lane(rig, :bunting, Course.bunting.rival().lane).yours
  expect ship.ticks == 3015
  expect ship.sail.name() == "FRESH YES HAM & NAILS OLD RIGS TEA LADY PET FOE HE WEPT"
}

test "only Gilt Parade uses dabs" {
  expect Course.all.map(it => it.rival().rig.dabs.size) == [0, 0, 8]
}
