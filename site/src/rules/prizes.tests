import ./forecast { race_on_the_mark }
import ./helpers { sea_rig }
import ./rig { Rig }

test "a prize name counts only as whole words, together and in order, on its own course" {
  expect prizes_in("RUSTY RED SEA LADY HAM", :lamplighter) == [:sea_lady, :red_sea]
  expect prizes_in("SEA LADY", :lamplighter) == [:sea_lady]
  for name in ["LADY SEA RED", "SEA & LADY", "BRED SEA", "RED SEAM", "REDSEA", "NAMELESS"] {
    expect prizes_in(name, :lamplighter).is_empty()
  }

  expect prizes_in("RED SEA LADY", :doorstep).is_empty()
  expect prizes_in("TEA DRY OLD RIGS", :bunting).is_empty()
}

test "the words that are picked out are those of a whole prize name, and no others like them" {
  expect Set.of(prize_words("RED RUSTY RED SEA LADY LADY", :lamplighter)) == Set.of([2, 3, 4])
  expect prize_words("DRY OLD RIG", :bunting) == [0, 1, 2]
  expect prize_words("DRY OLD RIGS", :bunting).is_empty()
  expect prize_words("SEA LADY", :bunting).is_empty()
}

test "words are picked out of just those names that have a prize name in them" (picks: [u8; 6]) {
  words = ["RED", "SEA", "LADY", "BRED", "SEAM"]
  name = picks.map(it => words[it % 5]).join(" ")
  expect prize_words(name, :lamplighter).is_empty() == prizes_in(name, :lamplighter).is_empty()
}

fn winning_rig(prize: Prize) -> Rig {
  match prize {
    :sea_lady | :red_sea => sea_rig()
    :silver_ray => Rig.of([:jeweler, :fishmonger, :ironmonger, :glazier, :vintner, :dairy])
      .dabbed(:vintner, "BRANDY", "BD", :thinned)
      .dabbed(:vintner, "BRANDY", "RY", :varnished)
    :feral_pet => Rig.of([:ironmonger, :dairy, :tuner, :fishmonger, :undertaker, :florist])
      .dabbed(:undertaker, "FUNERALS", "UN", :thinned)
      .dabbed(:undertaker, "FUNERALS", "ERAL", :varnished)
    :dry_old_rig => Rig.of([:dairy, :laundry, :jeweler, :ironmonger, :fishmonger, :glazier])
      .dabbed(:laundry, "LAUNDRY", "LA", :thinned)
      .dabbed(:jeweler, "RINGS", "NS", :thinned)
    :oysters_tuned => Rig.of([:ironmonger, :baker, :dairy, :laundry, :fishmonger, :tuner])
      .dabbed(:fishmonger, "OYSTERS", "OSTR", :varnished)
      .dabbed(:tuner, "PIANOS", "IOS", :varnished)
      .dabbed(:tuner, "TUNED", "D", :varnished)
  }
}

test "every rosette can be won, with the needle on the gold mark" {
  prize = Prize.all[each(0..6)]
  race = race_on_the_mark(winning_rig(prize), prize.course)
  expect race.standing() == :ahead and prize.is_in(race.yours.sail.name())
}

test "on The Sun's Doorstep the sea rig wins with another course's prize names" {
  race = race_on_the_mark(sea_rig(), :doorstep)
  expect race.standing() == :ahead and race.yours.sail.name().contains("RED SEA LADY")
  expect prizes_in(race.yours.sail.name(), :doorstep).is_empty()
}
