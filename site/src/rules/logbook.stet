// The player's record on each course, and the ships that they've brought home.
import json { Json }
import ./course { Course }

const most_voyages = 30

// `ticks` is none if the bell went first.
pub data Voyage { course: Course, name: Text, ticks: u16?, has_won: Bool }
pub Voyage is Json

pub data Record { course: Course, best_ticks: u16? = none, has_won: Bool = false }
pub Record is Json

// The newest voyage is first. Old ones are dropped, but the records that they set are kept.
pub type Logbook { pub readonly voyages: List<Voyage> = [], records: List<Record> = [] }
pub Logbook is Json

pub fn Logbook.new() -> Logbook { Logbook {} }

// A logbook made of the entries that could be read from a save.
pub fn Logbook.restored(take voyages: List<Voyage>, take records: List<Record>) -> Logbook {
  Logbook { voyages, records }
}

pub fn Logbook.record_on(self, course: Course) -> Record {
  claim result.course == course

  @records.first_where(it => it.course == course) else Record { course }
}

pub fn Logbook.enter(edit self, take voyage: Voyage) {
  // The last thirty are kept.
  claim @voyages == [old voyage] + (old @voyages)[..min(29, old @voyages.size)]

  // A trophy comes only from a win, and is never lost. A best time gives way only to a better one.
  spec before = old @record_on(voyage.course)
  claim @record_on(old voyage.course).has_won == (before.has_won or old voyage.has_won)
  claim @record_on(old voyage.course).best_ticks == match (before.best_ticks, old voyage.ticks) {
    (some(best), some(ticks)) => some(min(best, ticks))
    (none, ticks) => ticks
    (best, none) => best
  }

  claim every course: Course {
    course == old voyage.course or @record_on(course) == old @record_on(course)
  }

  var record = @record_on(voyage.course)
  record.has_won = record.has_won or voyage.has_won
  if voyage.ticks is some(ticks) { record.best_ticks = min(ticks, record.best_ticks else ticks) }
  @records.retain(it => it.course != voyage.course)
  @records.push(record)

  @voyages.insert(0, voyage)
  @voyages.truncate(most_voyages)
}

test "a record is the best of every voyage on its course, however old" (
  voyages: [Voyage],
  course: Course,
) {
  var book = Logbook()
  for voyage in voyages { book.enter(voyage) }
  for number in 1..=31 {
    book.enter(Voyage { course, name: "{number}", ticks: none, has_won: false })
  }

  sailed = voyages.filter(it => it.course == course)
  expect book.record_on(course).best_ticks == sailed.filter_map(it => it.ticks).min()
  expect book.record_on(course).has_won == sailed.any(it => it.has_won)
  expect book.voyages.size == 30 and book.voyages[0].name == "31"
}
