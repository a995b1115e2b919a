// What the signwriter can do to a letter, and how one letter is told from another.
import json { Json }
import ./alphabet
import ./shops { Shop }

pub type Dab = varnished | thinned

// `place` is a position in the shop's marks, and so in its sign's patches.
pub data Letter { shop: Shop, place: Int }
pub Letter is Json

// The first such letter in this word of the shop's sign, as in "the N of RINGS".
pub fn Letter.new(shop: Shop, mark: u8, word: Str) -> Letter {
  start = shop.marks().find_bytes(word) else panic("the sign has no such word")
  Letter { shop, place: start + (word.find(mark) else panic("the word has no such letter")) }
}

// It's false for an ornament, a space, or a place that's off the sign.
pub fn Letter.exists(self) -> Bool {
  mark = @shop.marks().bytes.get(@place) else return false
  alphabet.is_letter(Char(mark))
}
