// Turns the browser's uneven frames into the rules' even ticks.
import ./rules/sail { tick_seconds }

const tick_ms = tick_seconds * 1000.0

// A hidden tab gets no frames, so a long gap counts as a short one.
const longest_gap_ms = 250.0

// It starts half a tick in, so that jitter in a 60 Hz screen's frames doesn't skip or double one.
pub type FrameClock { last_ms: F64, spare_ms: F64 = tick_ms / 2.0 }

pub fn FrameClock.new(now_ms: F64) -> FrameClock { FrameClock { last_ms: now_ms } }

// How many ticks are due by this frame.
pub fn FrameClock.advance(edit self, now_ms: F64) -> Int {
  @spare_ms += min(now_ms - @last_ms, longest_gap_ms)
  @last_ms = now_ms
  due = (@spare_ms / tick_ms).floor()
  @spare_ms -= due * tick_ms
  due.to_int_clamped()
}

test "a second is sixty ticks at any frame rate" {
  rate = each(4, 30, 60, 144)
  var clock = FrameClock(0.0), ticks = 0
  for frame in 1..=rate { ticks += clock.advance(F64(frame) * 1000.0 / F64(rate)) }
  expect ticks == 60
  expect clock.advance(90_000.0) == 15
}

test "uneven frames never put the race more than half a tick from the time" (gaps: [u8]) {
  var clock = FrameClock(5000.0), ticks = 0, now = 5000, shown_ms = 0
  for gap in gaps {
    now += gap
    shown_ms += min(gap, 250)
    ticks += clock.advance(F64(now))
    expect (ticks * 1000 - shown_ms * 60).abs() <= 500
  }
}
