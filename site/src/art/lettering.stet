// Draws the brush alphabet. Everything here is painted in the current color.
import ../rules/alphabet { cap_height }
import ../rules/brush { Hand, serif_pen }
import ../rules/dabs { Dab }

// One mark in the alphabet's own units, centered on the origin. Where it's thinned, the style
// sheet's --ground shows through.
pub view Mark(mark: Char, hand: Hand, dab: Dab? = none) {
  live glyph = alphabet.glyph(mark)
  live is_letter = alphabet.is_letter(mark)
  live serifs = hand.serifs(@glyph).map(it => "M {it.from.x} {it.from.y} L {it.to.x} {it.to.y}")

  <g
    class="mark"
    data-dab={dab?.name}
    class.square={@is_letter and hand == :block}
    class.butt={@is_letter and hand == :roman}
    transform="skewX({-hand.slant}) translate({-@glyph.width / 2.0} {-cap_height / 2.0})"
  >
    if dab == Dab.varnished { <Varnish width={@glyph.width}/> }
    <path class="strokes" d={@glyph.path} stroke-width={hand.pen_for(mark)} pathLength="1"/>
    if not @serifs.is_empty() {
      <path d={@serifs.join(" ")} stroke-width={serif_pen} pathLength="1"/>
    }
    if dab == Dab.varnished { <Glint width={@glyph.width}/> }
    if dab == Dab.thinned { <Thinner glyph={@glyph} pen={hand.pen}/> }
  </g>
}

// One broad swipe. It's drawn behind the letter, which would be dulled by it otherwise.
view Varnish(width: F64) {
  <path
    class="varnish"
    d="M -13 6 Q -13 -11 0 -10 L {width} -12 Q {width + 14.0} -12 {width + 13.0} 8 V 114 Q {width + 13.0} 131 {width} 130 L 0 132 Q -14 132 -13 112 Z"
  />
}

view Glint(width: F64) {
  <path
    class="glint"
    d="M 0 -27 Q 2 -3 17 0 Q 2 3 0 27 Q -2 3 -17 0 Q -2 -3 0 -27 Z"
    transform="translate({width + 2.0} 14)"
  />
}

// The brush has left only the edges of its strokes, and the paint has run.
view Thinner(glyph: alphabet.Glyph, pen: F64) {
  <path class="streak" d={glyph.path} stroke-width={pen * 0.5}/>
  <path class="runs" d="M 3 118 v 19 M {glyph.width / 2.0} 124 v 7 M {glyph.width - 3.0} 120 v 15"/>
}

// Words as tall as the font size, which wrap like text. With `is_wet`, they're brushed on a letter
// at a time. The words at the positions in `picked` are picked out.
pub view Lettering(text: Str, hand: Hand, is_wet: Bool = false, picked: [Int] = []) {
  live words = text.split(' ').list().map(word => Text(word))

  <span class="lettering" class.wet={is_wet} role="img" aria-label={text}>
    for at, word in @words key at {
      <Word
        word={word}
        hand={hand}
        letters_before={@words[..at].sum(it => it.size)}
        is_picked={picked.has(at)}
      />
    }
  </span>
}

view Word(word: Str, hand: Hand, letters_before: Int, is_picked: Bool) {
  // The alphabet is drawn narrow and then stretched, which thickens its uprights as a flat brush
  // would.
  live width = hand.line_width(word)

  <svg
    class.picked={is_picked}
    viewBox="0 -80 {@width} 160"
    preserveAspectRatio="none"
    style.width="{@width / 105.0}em"
  >
    for at, byte in word.bytes key at {
      middle = hand.line_width(word.first_bytes(at)) + hand.advance(Char(byte)) / 2.0
      <g transform="translate({middle} 0)" style.--turn={letters_before + at}>
        <Mark mark={Char(byte)} hand={hand}/>
      </g>
    }
    if is_picked {
      <path class="underline" d="M 4 94 Q {@width / 2.0} 82 {@width - 14.0} 92"/>
    }
  </svg>
}
