import ./alphabet { glyph }

test "a letter's ink is the length of its strokes times the width of the pen" {
  expect Hand.block.ink('I') == 120.0 * 21.0
  expect Hand.casual.ink('H') == (120.0 + 120.0 + 39.0) * 19.0
  expect Hand.roman.ink(' ') == 0.0
}

test "a curve is measured along its bend" {
  // An O is longer than the diamond inside it, and shorter than the box around it.
  around = Hand.block.ink('O') / 21.0
  expect 4.0 * 21.0.hypot(60.0) + 15.0 < around < 2.0 * (42.0 + 120.0) - 15.0
}

test "only the roman hand has serifs, and they take paint" {
  expect Hand.block.serifs(glyph('H')).is_empty()
  expect Hand.roman.serifs(glyph('H')).size == 4
  expect Hand.roman.serifs(glyph('O')).is_empty()
  expect Hand.roman.ink('I') == 120.0 * 16.0 + 24.0 * 9.0
}

test "every letter and flourish can be painted" {
  for mark in "ABCDEFGHIJKLMNOPQRSTUVWXYZ&~*>+#@^".chars {
    for hand in Hand.all { expect hand.ink(mark) > 0.0 }
  }
}
