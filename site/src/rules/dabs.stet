// What the signwriter can do to a letter, and how one letter is told from another.
import json { Json }
import ./alphabet
import ./shops { Shop }

pub type Dab = varnished | thinned

// `place` is a position in the shop's marks, and so in its sign's patches.
pub data Letter { shop: Shop, place: Int }
pub Letter is Json

// The first such letter in this word of the shop's sign, as in "the N of RINGS".
pub fn Letter.new(shop: Shop, mark: u8, word: Str) -> Letter {
  start = shop.marks().find_bytes(word) else panic("the sign has no such word")
  Letter { shop, place: start + (word.find(mark) else panic("the word has no such letter")) }
}

// It's false for an ornament, a space, or a place that's off the sign.
pub fn Letter.exists(self) -> Bool {
  mark = @shop.marks().bytes.get(@place) else return false
  alphabet.is_letter(Char(mark))
}

pub fn Letter.mark(self) -> Char { Char(@shop.marks()[@place]) }

pub fn spell(letters: [Letter]) -> Text { letters.map(it => "{it.mark()}").join("") }

// The letters of each word on a shop's sign, in reading order.
pub fn words_of(shop: Shop) -> List<List<Letter>> {
  var words = List<List<Letter>>()
  for place in 0..shop.marks().size {
    letter = Letter { shop, place }
    if not letter.exists() { continue }
    if not (Letter { shop, place: place - 1 }).exists() { words.push([]) }
    words[words.size - 1].push(letter)
  }

  words
}

expect words_of(:dairy).map(spell) == ["CREAM", "&", "BUTTER"]

// The dabs on these signs, as in "Thinned: all of FRESH. Varnished: G of GOLD."
pub fn describe(dabs: Map<Letter, Dab>, shops: [Shop]) -> Text {
  sentences = [Dab.thinned, Dab.varnished].filter_map(kind => {
    var phrases = List<Text>()
    for shop in shops {
      for letters in words_of(shop) {
        word = spell(letters)
        dabbed = spell(letters.filter(it => dabs.get(it) == kind))
        if dabbed.is_empty() { continue }
        marks = dabbed.bytes.map(it => "{Char(it)}").join(" and ")
        phrases.push(if dabbed == word { "all of {word}" } else { "{marks} of {word}" })
      }
    }

    if phrases.is_empty() {
      none
    } else {
      "{if kind == :thinned { "Thinned" } else { "Varnished" }}: {phrases.join(", ")}."
    }
  })

  sentences.join(" ")
}
