// Draws the brush alphabet. Everything here is painted in the current color.
import ../rules/alphabet { cap_height }
import ../rules/brush { Hand, serif_pen }

// One mark in the alphabet's own units, centered on the origin.
pub view Mark(mark: Char, hand: Hand) {
  live glyph = alphabet.glyph(mark)
  live is_letter = alphabet.is_letter(mark)
  live serifs = hand.serifs(@glyph).map(it => "M {it.from.x} {it.from.y} L {it.to.x} {it.to.y}")

  <g
    class="mark"
    class.square={@is_letter and hand == :block}
    class.butt={@is_letter and hand == :roman}
    transform="skewX({-hand.slant}) translate({-@glyph.width / 2.0} {-cap_height / 2.0})"
  >
    <path d={@glyph.path} stroke-width={hand.pen_for(mark)} pathLength="1"/>
    if not @serifs.is_empty() {
      <path d={@serifs.join(" ")} stroke-width={serif_pen} pathLength="1"/>
    }
  </g>
}

// Words as tall as the font size, which wrap like text. With `is_wet`, they're brushed on a letter
// at a time.
pub view Lettering(text: Str, hand: Hand, is_wet: Bool = false) {
  live words = text.split(' ').list().map(word => Text(word))

  <span class="lettering" class.wet={is_wet} role="img" aria-label={text}>
    for at, word in @words key at {
      <Word word={word} hand={hand} letters_before={@words[..at].sum(it => it.size)}/>
    }
  </span>
}

view Word(word: Str, hand: Hand, letters_before: Int) {
  // The alphabet is drawn narrow and then stretched, which thickens its uprights as a flat brush
  // would.
  live width = hand.line_width(word)

  <svg viewBox="0 -80 {@width} 160" preserveAspectRatio="none" style.width="{@width / 105.0}em">
    for at, byte in word.bytes key at {
      middle = hand.line_width(word.first_bytes(at)) + hand.advance(Char(byte)) / 2.0
      <g transform="translate({middle} 0)" style.--turn={letters_before + at}>
        <Mark mark={Char(byte)} hand={hand}/>
      </g>
    }
  </svg>
}
