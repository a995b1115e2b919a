// Draws one sign from the same patches that the rules add up.
import ../rules/dabs { Dab, Letter }
import ../rules/paint { Paint }
import ../rules/patch { Patch, Span, lay_out_dabbed, letter_scale, sign_height }
import ../rules/shops { Material, Shop }
import ./lettering { Mark }

pub table color(paint: Paint) -> Literal {
  :silver  => "#dfe9f2"
  :gold    => "#f3c443"
  :white   => "#fbfaf4"
  :cream   => "#f6e3b6"
  :tin     => "#b3c2c6"
  :yellow  => "#f7dc5c"
  :sky     => "#92cbe8"
  :rose    => "#f2a9b4"
  :scarlet => "#cf3a28"
  :green   => "#14523b"
  :navy    => "#183271"
  :oxblood => "#6d1720"
  :black   => "#141317"
}

table frame_color(material: Material) -> Literal {
  :oak    => "#86562a"
  :pine   => "#a88456"
  :canvas => "#cdbf9f"
  :glass  => "#5e8f8c"
  :tin    => "#6b787f"
}

// The gradients that signs are drawn with. The page needs them once.
pub view SignGradients() {
  <svg class="sign-gradients" aria-hidden="true">
    <linearGradient id="leaf" x1="0" y1="0" x2="1" y2="0.45">
      <stop offset="0" stop-color="#5b3a00" stop-opacity="0.3"/>
      <stop offset="0.3" stop-color="#fff" stop-opacity="0.65"/>
      <stop offset="0.5" stop-color="#5b3a00" stop-opacity="0.12"/>
      <stop offset="0.72" stop-color="#fff" stop-opacity="0.45"/>
      <stop offset="1" stop-color="#5b3a00" stop-opacity="0.3"/>
    </linearGradient>
    <linearGradient id="weathering" x2="0" y2="1">
      <stop offset="0" stop-color="#fff" stop-opacity="0.12"/>
      <stop offset="1" stop-color="#000" stop-opacity="0.14"/>
    </linearGradient>
    <linearGradient id="roll">
      <stop offset="0" stop-color="#39444a"/>
      <stop offset="0.4" stop-color="#a9b6bb"/>
      <stop offset="1" stop-color="#2c353a"/>
    </linearGradient>
    <radialGradient id="glare">
      <stop offset="0" stop-color="#ffefad" stop-opacity="0.9"/>
      <stop offset="1" stop-color="#ffc23d" stop-opacity="0"/>
    </radialGradient>
    <radialGradient id="dazzle">
      <stop offset="0.15" stop-color="#ffefad" stop-opacity="0"/>
      <stop offset="0.38" stop-color="#ffe48a" stop-opacity="0.8"/>
      <stop offset="1" stop-color="#ffc23d" stop-opacity="0"/>
    </radialGradient>
    <radialGradient id="embers">
      <stop offset="0.55" stop-color="#ff5a1f"/>
      <stop offset="1" stop-color="#ff5a1f" stop-opacity="0"/>
    </radialGradient>
  </svg>
}

// A freshly painted sign by itself. All are drawn to one scale, so a narrow sign looks narrow.
pub view Thumbnail(shop: Shop, dabs: Map<Letter, Dab>) {
  <svg class="thumbnail" viewBox="{Int(shop.width) / 2 - 146} -6 292 112" aria-hidden="true">
    <Board
      shop={shop}
      patches={lay_out_dabbed(shop, dabs)}
      face={Span { from: 0, to: shop.width }}
    />
  </svg>
}

// The `face` of a sign, whose top left corner is at the origin.
pub view Board(shop: Shop, patches: [Patch], face: Span) {
  <rect
    x={face.from - 4}
    y="-4"
    width={face.width() + 8}
    height={sign_height + 8}
    rx={if shop.material == :tin { 7 } else { 2 }}
    fill={frame_color(shop.material)}
  />
  <svg
    x={face.from}
    width={face.width()}
    height={sign_height}
    viewBox="{face.from} 0 {face.width()} {sign_height}"
  >
    <rect width={shop.width} height={sign_height} fill={color(shop.ground)}/>
    <rect class="finish" class.leaf={shop.ground.glares} width={shop.width} height={sign_height}/>
    for at, piece in patches key at {
      if piece.mark == ' ' { continue }
      <g class={if piece.is_blistered { "scar" } else { "painted" }}>
        <PlacedMark
          shop={shop}
          mark={piece.mark}
          span={piece.span}
          row={piece.row}
          dab={piece.dab}
        />
      </g>
    }
  </svg>
}

pub view PlacedMark(shop: Shop, mark: Char, span: Span, row: patch.Row, dab: Dab?) {
  live x = F64(span.from + span.to) / 2.0
  live y = if row == :upper { 28 } else { 73 }
  live stretch = F64(span.width()) / shop.hand.advance(mark)

  <g
    style.color={color(shop.lettering)}
    style.--ground={color(shop.ground)}
    transform="translate({@x} {@y}) scale({@stretch} {letter_scale})"
  >
    <Mark mark={mark} hand={shop.hand} dab={dab}/>
  </g>
}
