// The names that each course gives a rosette for.
import json { Json }
import ./course { Course }

pub table Prize | course: Course | words: Str {
  sea_lady      | :lamplighter   | "SEA LADY"
  red_sea       | :lamplighter   | "RED SEA"
  silver_ray    | :doorstep      | "SILVER RAY"
  feral_pet     | :doorstep      | "FERAL PET"
  dry_old_rig   | :bunting       | "DRY OLD RIG"
  oysters_tuned | :bunting       | "FRESH OYSTERS PIANOS TUNED"
}

pub Prize is Json

pub fn prizes_on(course: Course) -> List<Prize> { Prize.all.filter(it => it.course == course) }

// The spaces see to it that only whole words count.
pub fn Prize.is_in(self, name: Str) -> Bool { " {name} ".contains(" {@words} ") }

// The prize names of this course that are in a ship's name.
pub fn prizes_in(name: Str, course: Course) -> List<Prize> {
  claim every prize: Prize {
    result.has(prize) == (prize.course == course and prize.is_in(name))
  }

  Prize.all.filter(it => it.course == course and it.is_in(name))
}

// Which words of a ship's name, counting from 0, are part of one of this course's prize names.
pub fn prize_words(name: Str, course: Course) -> List<Int> {
  words = name.split(' ').list()
  var places = List<Int>()
  for prize in prizes_on(course) {
    wanted = prize.words.split(' ').list()
    for end in wanted.size..=words.size {
      if words[end - wanted.size..end] != wanted { continue }
      for place in end - wanted.size..end { places.push(place) }
    }
  }

  places
}
