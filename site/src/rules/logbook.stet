// The player's record on each course, and the ships that they've brought home.
import json { Json }
import ./course { Course }
import ./prizes { Prize, prizes_in }

const most_voyages = 30

// `ticks` is none if the bell went first.
pub data Voyage { course: Course, name: Text, ticks: u16?, has_won: Bool }
pub Voyage is Json

pub data Record { course: Course, best_ticks: u16? = none, has_won: Bool = false }
pub Record is Json

// The newest voyage is first. Old ones are dropped, but their records and rosettes are kept.
pub type Logbook {
  pub readonly voyages: List<Voyage> = [],
  records: List<Record> = [],
  rosettes: List<Prize> = [],
}

pub Logbook is Json

pub fn Logbook.new() -> Logbook { Logbook {} }

// A logbook made of the entries that could be read from a save.
pub fn Logbook.restored(
  take voyages: List<Voyage>,
  take records: List<Record>,
  take rosettes: List<Prize>,
) -> Logbook {
  Logbook { voyages, records, rosettes }
}

pub fn Logbook.holds(self, prize: Prize) -> Bool { @rosettes.has(prize) }

pub fn Logbook.record_on(self, course: Course) -> Record {
  claim result.course == course

  @records.first_where(it => it.course == course) else Record { course }
}

// Returns the rosettes that the voyage has earned.
pub fn Logbook.enter(edit self, take voyage: Voyage) -> ignorable List<Prize> {
  // The last thirty are kept.
  claim @voyages == [old voyage] + (old @voyages)[..min(29, old @voyages.size)]

  // A trophy comes only from a win, and is never lost. A best time gives way only to a better one.
  spec before = old @record_on(voyage.course)
  claim @record_on(old voyage.course).has_won == (before.has_won or old voyage.has_won)
  claim @record_on(old voyage.course).best_ticks == match (before.best_ticks, old voyage.ticks) {
    (some(best), some(ticks)) => some(min(best, ticks))
    (none, ticks) => ticks
    (best, none) => best
  }

  claim every course: Course {
    course == old voyage.course or @record_on(course) == old @record_on(course)
  }

  // A rosette comes only from this voyage, as a win on its own course, and is never lost.
  claim every prize: Prize {
    @holds(prize)
      == (old @holds(prize)
        or (old voyage.has_won
          and prize.course == old voyage.course
          and prize.is_in(old voyage.name)))
  }

  // None is earned twice.
  claim every prize: Prize {
    result.has(prize) == (@holds(prize) and not old @holds(prize))
  }

  earned = prizes_in(voyage.name, voyage.course).filter(it => voyage.has_won and not @holds(it))
  @rosettes += earned

  var record = @record_on(voyage.course)
  record.has_won = record.has_won or voyage.has_won
  if voyage.ticks is some(ticks) { record.best_ticks = min(ticks, record.best_ticks else ticks) }
  @records.retain(it => it.course != voyage.course)
  @records.push(record)

  @voyages.insert(0, voyage)
  @voyages.truncate(most_voyages)
  earned
}

test "a record is the best of every voyage on its course, however old" (
  voyages: [Voyage],
  course: Course,
) {
  var book = Logbook()
  for voyage in voyages { book.enter(voyage) }
  for number in 1..=31 {
    book.enter(Voyage { course, name: "{number}", ticks: none, has_won: false })
  }

  sailed = voyages.filter(it => it.course == course)
  expect book.record_on(course).best_ticks == sailed.filter_map(it => it.ticks).min()
  expect book.record_on(course).has_won == sailed.any(it => it.has_won)
  expect book.voyages.size == 30 and book.voyages[0].name == "31"
}

test "a win earns each of its own course's rosettes once, and they outlast thirty more voyages" {
  var book = Logbook()
  name = "RUSTY RED SEA LADY DRY OLD RIGS"
  book.enter(Voyage { course: :lamplighter, name, ticks: none, has_won: false })
  book.enter(Voyage { course: :doorstep, name, ticks: 3000, has_won: true })
  book.enter(Voyage { course: :bunting, name, ticks: 3000, has_won: true })
  expect book.rosettes.is_empty()
  for _ in 0..2 {
    book.enter(Voyage { course: :lamplighter, name, ticks: 3000, has_won: true })
  }

  for _ in 0..30 {
    book.enter(Voyage { course: :lamplighter, name: "OLD RIG", ticks: none, has_won: false })
  }

  expect book.rosettes == [:sea_lady, :red_sea]
}

test "a past ship earns no rosette in hindsight, even when another is entered" {
  past = Voyage { course: :lamplighter, name: "SEA LADY", ticks: 3000, has_won: true }
  var book = Logbook.restored([past], [], [])
  book.enter(Voyage { ..past, name: "TEA LADY" })
  expect book.rosettes.is_empty()
}
