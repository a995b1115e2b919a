// A sign's face is two rows of patches, which cover it exactly. Each patch holds one mark at most.
import ./alphabet
import ./paint { Light }
import ./shops { Line, Shop }

pub const row_height = 50
pub const sign_height = 2 * row_height

// Centimeters to one unit of the alphabet. A long line is squeezed sideways to fit its board.
pub const letter_scale = 0.265
const widest_scale = 0.52
const least_margin = 8

// A stretch along a sign, in centimeters from its left edge.
pub data Span { from: Int, to: Int }

pub fn Span.width(self) -> Int { max(0, @to - @from) }

pub fn Span.overlap(self, other: Span) -> Span {
  claim every x: Int {
    (result.from <= x < result.to) == (@from <= x < @to and other.from <= x < other.to)
  }

  Span { from: max(@from, other.from), to: min(@to, other.to) }
}

pub type Row = upper | lower

// How tall a mark's paint would stand if it were spread evenly across its patch.
type Ink = Int where 0 <= it <= row_height

pub data Patch {
  row: Row,
  span: Span,
  mark: Char = ' ',
  ink: Ink = 0,
  coats: Int = 0,
  is_blistered: Bool = false,
}

// The light that this patch catches when only the `lit` part of its sign is in the Sun. Where a
// letter has blistered off, the ground shows through.
pub fn Patch.light(self, shop: Shop, lit: Span) -> Light {
  spec showing = max(0, min(@span.to, lit.to) - max(@span.from, lit.from))
  spec lettered = if @is_blistered { 0 } else { showing * @ink }
  claim result.push()
    == lettered * (100 + shop.lettering.shine)
      + (showing * row_height - lettered) * (100 + shop.ground.shine)
  claim if showing == 0 { result == Light {} }

  width = @span.overlap(lit).width()
  ink = if @is_blistered { 0 } else { @ink }
  shop.lettering.lit(width * ink).plus(shop.ground.lit(width * (row_height - ink)))
}

// A shop's freshly painted patches, in reading order.
pub fn lay_out(shop: Shop) -> List<Patch> {
  (upper, lower) = shop.lines()
  lay_out_line(shop, upper, :upper) + lay_out_line(shop, lower, :lower)
}

fn lay_out_line(shop: Shop, line: Line, row: Row) -> List<Patch> {
  natural_width = shop.hand.line_width(line.text)
  scale = min(widest_scale, F64(shop.width - 2 * least_margin) / natural_width)
  var x = (F64(shop.width) - natural_width * scale) / 2.0
  var patches: List<Patch> = [Patch { row, span: rounded(0.0, x) }]
  for at, byte in line.text.bytes {
    mark = Char(byte)
    advance = shop.hand.advance(mark)
    ink = shop.hand.ink(alphabet.glyph(mark)) / advance * letter_scale
    patches.push(Patch {
      row,
      span: rounded(x, x + advance * scale),
      mark,
      ink: ink.round().to_int_clamped(0, row_height),
      coats: line.coats[at].to_digit(10) else 0,
    })

    x += advance * scale
  }

  patches.push(Patch { row, span: rounded(x, F64(shop.width)) })
  patches
}

fn rounded(from: F64, to: F64) -> Span {
  Span { from: from.round().to_int_clamped(), to: to.round().to_int_clamped() }
}
