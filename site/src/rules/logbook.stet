// The player's record on each course, and the ships that they've brought home.
import json { Json }
import ./course { Course }

const most_voyages = 30

// `ticks` is none if the bell went first.
pub data Voyage { course: Course, name: Text, ticks: u16?, has_won: Bool }

pub data Record { course: Course, best_ticks: u16? = none, has_won: Bool = false }

// The newest voyage is first. Old ones are dropped, but the records that they set are kept.
pub type Logbook { pub readonly voyages: List<Voyage> = [], records: List<Record> = [] }
pub Logbook is Json

pub fn Logbook.new() -> Logbook { Logbook {} }

pub fn Logbook.record_on(self, course: Course) -> Record {
  @records.first_where(it => it.course == course) else Record { course }
}

pub fn Logbook.enter(edit self, take voyage: Voyage) {
  var record = @record_on(voyage.course)
  record.has_won = record.has_won or voyage.has_won
  if voyage.ticks is some(ticks) { record.best_ticks = min(ticks, record.best_ticks else ticks) }
  @records.retain(it => it.course != voyage.course)
  @records.push(record)

  @voyages.insert(0, voyage)
  @voyages.truncate(most_voyages)
}

test "a record is the best of every voyage on its course, however old" (
  voyages: [Voyage],
  course: Course,
) {
  var book = Logbook()
  for voyage in voyages { book.enter(voyage) }
  for number in 1..=31 {
    book.enter(Voyage { course, name: "{number}", ticks: none, has_won: false })
  }

  sailed = voyages.filter(it => it.course == course)
  expect book.record_on(course).best_ticks == sailed.filter_map(it => it.ticks).min()
  expect book.record_on(course).has_won == sailed.any(it => it.has_won)
  expect book.voyages.size == 30 and book.voyages[0].name == "31"
}
