// A sign's face is two rows of patches, which cover it exactly. Each patch holds one mark at most.
import ./alphabet
import ./dabs { Dab, Letter }
import ./paint { Light, push_of }
import ./shops { Line, Shop }

pub const row_height = 50
pub const sign_height = 2 * row_height

// Centimeters to one unit of the alphabet. A long line is squeezed sideways to fit its board.
pub const letter_scale = 0.265
const widest_scale = 0.52
const least_margin = 8

// A stretch along a sign, in centimeters from its left edge.
pub data Span { from: Int, to: Int }

pub fn Span.width(self) -> Int { max(0, @to - @from) }

pub fn Span.overlap(self, other: Span) -> Span {
  claim every x: Int {
    (result.from <= x < result.to) == (@from <= x < @to and other.from <= x < other.to)
  }

  Span { from: max(@from, other.from), to: min(@to, other.to) }
}

pub type Row = upper | lower

// How tall a mark's paint would stand if it were spread evenly across its patch.
type Ink = Int where 0 <= it <= row_height

pub data Patch {
  row: Row,
  span: Span,
  mark: Char = ' ',
  ink: Ink = 0,
  coats: Int = 0,
  dab: Dab? = none,
  scorch: F64 = 0.0,
  is_blistered: Bool = false,
}

pub fn Patch.has_letter(self) -> Bool { alphabet.is_letter(@mark) and not @is_blistered }

// Only a letter whose middle is in the light can scorch or blister.
pub fn Patch.is_exposed(self, lit: Span) -> Bool {
  claim if result {
    @has_letter() and 2 * lit.from - 1 <= @span.from + @span.to < 2 * lit.to
  }

  claim if lit.to <= lit.from { not result }

  @has_letter() and lit.from <= (@span.from + @span.to) / 2 < lit.to
}

// The same mark is in the same place, whatever the Sun has done to it.
pub spec fn Patch.is_painted_as(self, other: Patch) -> Bool {
  @row == other.row
    and @span == other.span
    and @mark == other.mark
    and @ink == other.ink
    and @coats == other.coats
    and @dab == other.dab
}

// A letter is ready to blister when this reaches 1. Twice the coats last four times as long.
pub fn Patch.wear(self) -> F64 {
  claim if @dab == Dab.varnished { result == 0.0 }

  match @dab {
    some(:varnished) => 0.0
    some(:thinned) => @scorch  // It has a single coat.
    none => if @coats == 0 { 0.0 } else { @scorch / F64(@coats * @coats) }
  }
}

// How much of a patch's width is in the light.
pub spec fn showing_width(piece: Patch, lit: Span) -> Int {
  max(0, min(piece.span.to, lit.to) - max(piece.span.from, lit.from))
}

// The rule for a patch: each square centimeter in the light pushes by the paint that shows there.
pub spec fn showing_push(piece: Patch, shop: Shop, lit: Span) -> Int {
  showing = showing_width(piece, lit)
  lettered = if piece.is_blistered { 0 } else { showing * piece.ink }
  bare = showing * row_height - lettered
  lettered * (100 + shop.lettering.shine) + bare * (100 + shop.ground.shine)
}

// The light that this patch catches when only the `lit` part of its sign is in the Sun. Where a
// letter has blistered off, the ground shows through.
pub fn Patch.light(self, shop: Shop, lit: Span) -> Light {
  claim push_of(result) == showing_push(self, shop, lit)
  claim result.absorbed + result.reflected == showing_width(self, lit) * row_height * 100
  claim if lit.to <= lit.from { result == Light {} }

  width = @span.overlap(lit).width()
  ink = if @is_blistered { 0 } else { @ink }
  shop.lettering.lit(width * ink).plus(shop.ground.lit(width * (row_height - ink)))
}

// The rule for balance: a patch pushes at the middle of the part of it that's showing. `left` is
// how far right of the mast its sign begins. The answer is doubled, to keep it whole.
pub spec fn showing_turn(piece: Patch, shop: Shop, lit: Span, left: Int) -> Int {
  showing_push(piece, shop, lit)
    * (2 * left + max(piece.span.from, lit.from) + min(piece.span.to, lit.to))
}

pub fn Patch.doubled_moment(self, shop: Shop, lit: Span, left: Int) -> Int {
  claim result == showing_turn(self, shop, lit, left)

  showing = @span.overlap(lit)
  @light(shop, lit).push() * (2 * left + showing.from + showing.to)
}

// A shop's freshly painted patches, in reading order.
pub fn lay_out(shop: Shop) -> List<Patch> {
  (upper, lower) = shop.lines()
  lay_out_line(shop, upper, :upper) + lay_out_line(shop, lower, :lower)
}

// The same, with those of a rig's dabs that are on this shop's sign.
pub fn lay_out_dabbed(shop: Shop, dabs: Map<Letter, Dab>) -> List<Patch> {
  claim every place, piece in result {
    piece.dab == dabs.get(Letter { shop, place }) and not piece.is_blistered
  }

  plain = lay_out(shop)
  List.filled_by(plain.size, place => Patch {
    ..plain[place],
    dab: dabs.get(Letter { shop, place }),
  })
}

fn lay_out_line(shop: Shop, line: Line, row: Row) -> List<Patch> {
  claim every piece in result { not piece.is_blistered }

  natural_width = shop.hand.line_width(line.text)
  scale = min(widest_scale, F64(shop.width - 2 * least_margin) / natural_width)
  var x = (F64(shop.width) - natural_width * scale) / 2.0
  var patches: List<Patch> = [Patch { row, span: rounded(0.0, x) }]
  for at, byte in line.text.bytes {
    mark = Char(byte)
    advance = shop.hand.advance(mark)
    ink = shop.hand.ink(mark) / advance * letter_scale
    patches.push(Patch {
      row,
      span: rounded(x, x + advance * scale),
      mark,
      ink: ink.round().to_int() else panic("a mark has no width"),
      coats: line.coats[at].to_digit(10) else 0,
    })

    x += advance * scale
  }

  patches.push(Patch { row, span: rounded(x, F64(shop.width)) })
  patches
}

fn rounded(from: F64, to: F64) -> Span {
  Span { from: from.round().to_int_clamped(), to: to.round().to_int_clamped() }
}
