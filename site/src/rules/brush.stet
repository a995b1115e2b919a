// The hands that a sign can be lettered in, and how much paint a glyph takes in each.
import ./alphabet { Glyph, cap_height }
import ./vector { Vector }

// `pen` is a stroke's width and `spacing` is the room between two glyphs. `slant` is in degrees.
pub table Hand | pen: F64 | spacing: F64 | slant: F64 | has_serifs: Bool {
  roman        | 16.0     | 30.0         | 0.0        | true
  block        | 21.0     | 28.0         | 0.0        | false
  casual       | 19.0     | 25.0         | 11.0       | false
}

pub const serif_pen = 9.0

const flourish_pen = 10.0
const serif_reach = 12.0
const beak_length = 24.0
const pieces_per_curve = 8

// The points that the brush passes through between touching the board and lifting off it.
type Stroke = List<Vector>

pub data Serif { from: Vector, to: Vector }

// How far the brush moves along the line for this mark.
pub fn Hand.advance(self, mark: Char) -> F64 { alphabet.glyph(mark).width + @spacing }

pub fn Hand.line_width(self, line: Str) -> F64 {
  var width = 0.0
  for mark in line.chars { width += @advance(mark) }
  width
}

// Flourishes are done with a finer brush than letters are.
pub fn Hand.pen_for(self, mark: Char) -> F64 {
  if alphabet.is_letter(mark) { @pen } else { flourish_pen }
}

// The area that a mark covers. Where two strokes cross, both count.
pub fn Hand.ink(self, mark: Char) -> F64 {
  glyph = alphabet.glyph(mark)
  var area = 0.0
  for stroke in follow(glyph.path) { area += length(stroke) * @pen_for(mark) }

  // About half of a serif lies over the stroke that it finishes.
  for serif in @serifs(glyph) { area += (serif.to - serif.from).length() * serif_pen / 2.0 }
  area
}

pub fn Hand.serifs(self, glyph: Glyph) -> List<Serif> {
  var serifs = List<Serif>()
  if not @has_serifs { return serifs }
  for stroke in follow(glyph.path) {
    last = stroke.size - 1
    if serif_at(stroke[0], stroke[1]) is some(serif) { serifs.push(serif) }
    if serif_at(stroke[last], stroke[last - 1]) is some(serif) { serifs.push(serif) }
  }

  serifs
}

// A stroke that ends on the top or bottom line gets a foot, or a beak if it runs along that line.
fn serif_at(end: Vector, before: Vector) -> Serif? {
  if end.y != 0.0 and end.y != cap_height { return none }
  inward = Vector { y: if end.y == 0.0 { 1.0 } else { -1.0 } }
  edge = end - inward * (serif_pen / 2.0)
  if before.y == end.y { return Serif { from: edge, to: edge + inward * beak_length } }
  Serif { from: edge - Vector { x: serif_reach }, to: edge + Vector { x: serif_reach } }
}

fn length(stroke: [Vector]) -> F64 {
  var total = 0.0
  for i in 1..stroke.size { total += (stroke[i] - stroke[i - 1]).length() }
  total
}

fn follow(path: Str) -> List<Stroke> {
  parts = path.split(' ').list()
  var strokes = List<Stroke>()
  for at, part in parts {
    last = strokes.size - 1
    match part {
      "M" => strokes.push([point(parts, at + 1)])
      "L" => strokes[last].push(point(parts, at + 1))
      "Q" => add_curve(edit strokes[last], point(parts, at + 1), point(parts, at + 3))
      else => continue
    }
  }

  strokes
}

fn point(parts: [Str], at: Int) -> Vector {
  x = parts[at].to_float() else panic("a glyph has a bad x")
  y = parts[at + 1].to_float() else panic("a glyph has a bad y")
  Vector { x, y }
}

fn add_curve(edit stroke: Stroke, control: Vector, end: Vector) {
  start = stroke[stroke.size - 1]
  for piece in 1..=pieces_per_curve {
    share = F64(piece) / F64(pieces_per_curve)
    stroke.push(start.toward(control, share).toward(control.toward(end, share), share))
  }
}
