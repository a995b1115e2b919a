// The signwriter's alphabet. The page draws these strokes and the rules measure them, so a letter
// counts for as much paint as it's seen to have.

// Every glyph is this tall, in the alphabet's own units.
pub const cap_height = 120.0

// `path` is an SVG path that uses only M, L and Q, with a space between all of its parts.
pub data Glyph { width: F64, path: Text }

// A mark that the signwriter doesn't know is left as a space.
pub fn glyph(mark: Char) -> Glyph {
  (width, path) = strokes(mark)
  Glyph { width: F64(width), path }
}

// Letters can blister and are read out. Every other mark is a space or a flourish.
pub fn is_letter(mark: Char) -> Bool { mark is 'A'..='Z' | '&' }

table strokes(mark: Char) -> (Int, Str) {
  'A'  => (44, "M 0 120 L 22 2 L 44 120 M 8 84 L 36 84")
  'B'  => (39, "M 0 0 L 0 120 M 0 0 L 14 0 Q 35 0 35 28 Q 35 56 14 56 L 0 56 M 14 56 Q 39 56 39 88 Q 39 120 14 120 L 0 120")
  'C'  => (39, "M 39 22 Q 35 0 21 0 Q 0 0 0 60 Q 0 120 21 120 Q 35 120 39 96")
  'D'  => (40, "M 0 0 L 0 120 M 0 0 L 12 0 Q 40 0 40 60 Q 40 120 12 120 L 0 120")
  'E'  => (34, "M 0 0 L 0 120 M 0 0 L 34 0 M 0 58 L 24 58 M 0 120 L 34 120")
  'F'  => (32, "M 0 0 L 0 120 M 0 0 L 34 0 M 0 60 L 24 60")
  'G'  => (41, "M 39 22 Q 35 0 21 0 Q 0 0 0 60 Q 0 120 21 120 Q 41 120 41 68 L 25 68")
  'H'  => (39, "M 0 0 L 0 120 M 39 0 L 39 120 M 0 58 L 39 58")
  'I'  => (6, "M 3 0 L 3 120")
  'J'  => (30, "M 30 0 L 30 84 Q 30 120 14 120 Q 2 120 0 98")
  'K'  => (39, "M 0 0 L 0 120 M 37 0 L 2 70 M 14 50 L 39 120")
  'L'  => (31, "M 0 0 L 0 120 M 0 120 L 33 120")
  'M'  => (56, "M 0 120 L 3 1 L 28 96 L 53 1 L 56 120")
  'N'  => (40, "M 0 120 L 0 1 L 40 119 L 40 0")
  'O'  => (42, "M 0 60 Q 0 0 21 0 Q 42 0 42 60 Q 42 120 21 120 Q 0 120 0 60")
  'P'  => (37, "M 0 0 L 0 120 M 0 0 L 14 0 Q 38 0 38 34 Q 38 68 14 68 L 0 68")
  'Q'  => (44, "M 0 60 Q 0 0 21 0 Q 42 0 42 60 Q 42 120 21 120 Q 0 120 0 60 M 22 92 Q 32 132 48 132")
  'R'  => (40, "M 0 0 L 0 120 M 0 0 L 14 0 Q 37 0 37 32 Q 37 64 14 64 L 0 64 M 18 64 L 40 120")
  'S'  => (37, "M 35 20 Q 31 0 18 0 Q 1 0 1 28 Q 1 48 18 58 Q 37 68 37 92 Q 37 120 18 120 Q 4 120 0 98")
  'T'  => (42, "M 0 0 L 42 0 M 21 1 L 21 120")
  'U'  => (39, "M 0 0 L 0 78 Q 0 120 19 120 Q 39 120 39 78 L 39 0")
  'V'  => (42, "M 0 0 L 21 118 L 42 0")
  'W'  => (64, "M 0 0 L 14 118 L 32 22 L 50 118 L 64 0")
  'X'  => (40, "M 0 0 L 40 120 M 40 0 L 0 120")
  'Y'  => (42, "M 0 0 L 21 68 L 42 0 M 21 68 L 21 120")
  'Z'  => (37, "M 1 0 L 37 0 L 0 120 L 37 120")
  '&'  => (48, "M 48 119 L 14 46 Q 0 0 20 0 Q 42 8 16 58 Q 0 78 0 96 Q 0 120 18 120 Q 38 120 46 68")
  // The flourishes are a swash, a diamond, a fish, a cross, two quavers, a tulip and an ear of
  // wheat.
  '~'  => (60, "M 0 76 Q 12 30 30 60 Q 48 90 60 44")
  '*'  => (44, "M 22 22 L 44 60 L 22 98 L 0 60 L 22 22")
  '>'  => (96, "M 0 26 Q 52 150 96 60 Q 52 -30 0 94 L 0 26 M 72 54 L 73 54")
  '+'  => (36, "M 18 14 L 18 108 M 0 44 L 36 44")
  '#'  => (46, "M 14 98 Q -2 88 0 106 Q 12 118 14 98 L 14 22 L 46 8 L 46 84 Q 30 74 32 92 Q 44 104 46 84")
  '@'  => (40, "M 20 116 L 20 68 Q 0 66 2 10 L 20 34 L 38 10 Q 40 66 20 68 M 20 114 L 38 90")
  '^'  => (36, "M 18 116 L 18 6 M 0 22 L 18 48 L 36 22 M 0 60 L 18 86 L 36 60")
  else => (6, "")
}
