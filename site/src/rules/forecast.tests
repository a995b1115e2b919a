import ./helpers { first_rig_dabbed, sea_rig }
import ./outfit { first_rig }
import ./rig { Hook }
import ./shops { Shop }

test "the first rig loses the G of GOLD on lap 1, the C of CRUSTY on lap 2, and none of FRESH" {
  forecast = Forecast(first_rig, :lamplighter)
  expect forecast.lap_of_loss(Letter(:jeweler, 'G', "GOLD")) == 1
  expect forecast.lap_of_loss(Letter(:baker, 'C', "CRUSTY")) == 2
  for mark in "FRESH".bytes {
    expect forecast.lap_of_loss(Letter(:fishmonger, mark, "FRESH")) is none
  }

  expect forecast.ship.sail.name().starts_with("DENT FUN PAN TUNE FRESH YES RUSTY BREAD OLD ")
  expect forecast.ship.has_finished and 52 * 60 < forecast.ship.ticks < 55 * 60
  expect Forecast(first_rig_dabbed(), :lamplighter).ship.sail
    .name()
    .starts_with("DENT FUN PAN TUNE FRESH YES RUSTY READ GOD ")
}

// These were pinned before there were any dabs.
test "a ship without dabs sails and burns as she did" {
  var rig = sea_rig()
  rig.wipe_all()
  (course, ticks, words) = each(
    (Course.lamplighter, 2908, "LADRY HAM & NAILS FRESH YERS"),
    (Course.doorstep, 2953, "LADY HAM & NAILS FRESH YES"),
    (Course.bunting, 2921, "LADRY HAM & NAILS FRESH YES"),
  )
  ship = Forecast(rig, course).ship
  expect ship.ticks == ticks and ship.sail.name() == "PAN TUNE PET FOE RUSTY BED TEA {words}"
}

test "the forecast's steering holds the needle on the mark, where a tiller on the mark would miss" {
  var ship = Ship(first_rig, :lamplighter)
  for _ in 0..180 { ship = ship.sailed(helm_on_the_mark(ship), :lamplighter) }
  expect ship.handling().twist(ship.flight.sunlight()).abs() > 10.0
  expect ship.flight.tilt.is_near(skipper.fastest_tilt(ship.flight, ship.handling().light), 3.0)
}

test "a ship that's too slow is forecast as she is at the bell" {
  ship = Forecast(Rig.of([:sweep]), :doorstep).ship
  expect not ship.has_finished and ship.ticks == 3600
}

test "each letter that a race takes is forecast for its lap, and no other is, nor any varnished one" (
  hung: [(Shop, Hook); 4],
  dabs: [(Hook, u8, Bool); 12],
  course: Course,
) {
  set_time_limit(120s)
  var rig = first_rig
  for (shop, hook) in hung { rig.hang(shop, hook) }
  for (hook, number, is_varnish) in dabs {
    letter = Letter { shop: rig.at(hook) else continue, place: number % 20 }
    _ = rig.dab(letter, if is_varnish { :varnished } else { :thinned })
  }

  // The race's sail is looked at whenever the lap changes.
  var race = Race(rig, course), laps = Map<Letter, Int>()
  while not race.is_over() {
    lap = race.yours.lap(course)
    race.tick(helm_on_the_mark(race.yours))
    if race.yours.lap(course) == lap and not race.is_over() { continue }
    for sign in race.yours.sail.signs {
      for place, piece in sign.patches {
        if piece.is_blistered {
          _ = laps.get_or_insert(Letter { shop: sign.shop, place }, lap)
        }
      }
    }
  }

  forecast = Forecast(rig, course)
  expect forecast.ship == race.yours and forecast.ship.jetsam.size == laps.size
  for letter, lap in laps {
    expect forecast.lap_of_loss(letter) == lap and rig.dabs.get(letter) != some(:varnished)
  }
}
