// The real speaker needs Chromium, so a test that has this in its place is much quicker.
pub data Listener {}

pub Listener is Speaker {
  fn say(self, _words: Str) {}
  fn hush(self) {}
  fn chime(self, _hertz: F64, _seconds: F64) {}
}
