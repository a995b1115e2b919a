// A prize ribbon, as tall as the font size. One that's still to be won is only an outline.
pub view Rosette(is_won: Bool) {
  <svg class="rosette" class.won={is_won} viewBox="-22 -22 44 58" aria-hidden="true">
    <path class="tails" d="M -12 10 L -17 33 L -9 29 L -4 35 L 0 14 L 4 35 L 9 29 L 17 33 L 12 10"/>
    <path class="frill" d={frill}/>
    <circle r="10"/>
  </svg>
}

const frill = "M 18 0 " + List.filled_by(12, pleat).join(" ")

fn pleat(number: Int) -> Text {
  angle = F64(30 * number + 30).to_radians()
  "A 6 6 0 0 1 {(18.0 * angle.cos()).to_fixed(1)} {(18.0 * angle.sin()).to_fixed(1)}"
}
