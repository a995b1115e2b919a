// What's heard at each moment of a race, unless the player has turned the sound off.
import ./saved
import ./speaker { Speaker }

// Each letter has a note of this pentatonic scale, so a run of them makes a tune.
const letter_notes = [523.3, 587.3, 659.3, 784.0, 880.0, 1046.5, 1174.7]

pub fn letter_pops(mark: Char) { chime(letter_notes[Int(mark) % letter_notes.size], 0.25) }
pub fn thud() { chime(98.0, 0.6) }
pub fn bell() { chime(392.0, 1.8) }

fn chime(hertz: F64, seconds: F64) {
  if saved.has_sound { Speaker.chime(hertz, seconds) }
}

// A voice would spell out words that are in capitals.
pub fn read_out(name: Str) { Speaker.say("I name this ship: {name.lower_ascii()}") }

pub fn hush() { Speaker.hush() }

pub fn toggle() {
  saved.set_sound(not saved.has_sound)
  hush()
}
