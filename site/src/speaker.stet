// The page's voice and its bells. They're behind a port so that a test can listen.
import browser

pub port Speaker {
  say(words: Str)
  hush()
  chime(hertz: F64, seconds: F64)
}

pub data BrowserSpeaker {}

// A browser allows sound only after a click or a key press, so this is made for the first chime.
var audio: AudioContext? = none

pub BrowserSpeaker is Speaker {
  fn say(self, words: Str) {
    if not window.supports("speechSynthesis") { return }
    utterance = SpeechSynthesisUtterance(words)
    utterance.lang = "en-GB"
    utterance.rate = 0.85
    window.speech_synthesis.cancel()
    window.speech_synthesis.speak(utterance)
  }

  fn hush(self) {
    if window.supports("speechSynthesis") { window.speech_synthesis.cancel() }
  }

  fn chime(self, hertz: F64, seconds: F64) { ring(hertz, seconds) }
}

fn ring(hertz: F64, seconds: F64) {
  if @audio is none and window.supports("AudioContext") { @audio = AudioContext() }
  context = @audio else return
  now = context.current_time
  tone = OscillatorNode(context, frequency: hertz, type: :triangle)
  volume = GainNode(context)
  volume.gain.set_value_at_time(0.1, now)
  volume.gain.exponential_ramp_to_value_at_time(0.001, now + seconds)
  tone.connect(volume)
  volume.connect(context.destination)
  tone.start(now)
  tone.stop(now + seconds)
}
