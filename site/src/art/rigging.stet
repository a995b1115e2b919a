// Draws a whole sail as the Sun sees it. The mast is at x = 0, and a unit is a centimeter.
import browser
import ../rules/patch { Span, sign_height }
import ../rules/rig { Hook }
import ../rules/sail { Sail }
import ../rules/shops { Shop }
import ../rules/sign { Pose, Sign }
import ./signboard { Board, PlacedMark }

// Between two signs there's room for two tags, even when the lower one is tin that has risen.
const spar_spacing = 160
const rope_length = 20
const spar_reach = 306

fn spar_y(hook: Hook) -> Int { Int(hook.spar) * spar_spacing }
pub fn sign_y(hook: Hook) -> Int { spar_y(hook) + rope_length }

// `brightness` is how much light is falling on the sail, where 1 is Mercury's daylight.
pub view Rigging(sail: Sail, brightness: F64, is_rival: Bool = false) {
  <g class.rival={is_rival}>
    <Hull/>
    for hung in sail.signs {
      if sail.pose(hung).swing == 0 {
        <HungSign hung={hung} pose={sail.pose(hung)} brightness={brightness}/>
      }
    }
    for hung in sail.signs {
      <Glare hook={hung.hook} pose={sail.pose(hung)} power={sail.glare_from(hung) * brightness}/>
    }

    // A sign that has swung is in front of the others.
    for hung in sail.signs {
      if sail.pose(hung).swing > 0 {
        <HungSign hung={hung} pose={sail.pose(hung)} brightness={brightness}/>
      }
    }

    // These have a layer of their own, or they'd fly again whenever their sign changed layers.
    for hung in sail.signs { <Flakes hung={hung} pose={sail.pose(hung)}/> }
  </g>
}

// Whose sign is in front, under the pointer. The browser is asked, so this can't disagree with the
// picture, however that's skewed or scaled.
pub fn shop_drawn_at(pointer: PointerEvent) -> Shop? {
  parts = document.elements_from_point(pointer.client_x, pointer.client_y)
  front = try parts.first_where(part => part.closest(".board") is not none)
  Shop.from_name(try front.closest(".sign")?.get_attribute("data-shop"))
}

// The mast is a lamppost, and the hull is somebody's bath.
view Hull() {
  <path
    class="stay"
    d="M 0 -52 L -{spar_reach} 0 V 320 L -70 480 M 0 -52 L {spar_reach} 0 V 320 L 70 480"
  />
  <path class="pennant" d="M 3 -66 Q 30 -74 52 -62 T 104 -60 Q 78 -44 54 -48 T 3 -44 Z"/>
  <path class="mast" d="M 0 -64 V 480"/>
  <circle class="brass" cy="-70" r="7"/>
  for spar in 0..3 {
    y = spar * spar_spacing
    <path class="spar" d="M -{spar_reach} {y} H {spar_reach}"/>
    for x in [-spar_reach, 0, spar_reach] { <circle class="brass" cx={x} cy={y} r="6"/> }
  }
  <g transform="translate(0 28)">
    <circle class="face" cx="-36" cy="443" r="10"/>
    <path class="hat" d="M -51 438 h 30 v -4 h -6 v -15 h -18 v 15 h -6 Z"/>
    <circle class="face" cx="36" cy="443" r="10"/>
    <path
      class="enamel"
      d="M 27 437 v -7 a 7 7 0 0 1 2 -11 a 9 9 0 0 1 14 0 a 7 7 0 0 1 2 11 v 7 Z"
    />
    <path class="foot" d="M -46 484 q -2 10 -12 12 M 46 484 q 2 10 12 12"/>
    <path class="tub" d="M -72 454 H 72 Q 70 488 38 488 H -38 Q -70 488 -72 454 Z"/>
    <rect class="enamel" x="-80" y="449" width="160" height="9" rx="4.5"/>
  </g>
}

// A sign rises as it swings, which lets us see a little of what it's shading.
pub const rise_a_thousand = 85

fn top_of(hook: Hook, pose: Pose) -> F64 {
  F64(sign_y(hook)) - F64(pose.swing * rise_a_thousand) / 1000.0
}

view HungSign(hung: Sign, pose: Pose, brightness: F64) {
  live top = top_of(hung.hook, pose)
  live glow = ((hung.heat - 170.0) / 260.0).clamp(0.0, 0.9).round_to(2)
  live gloom = (0.7 * (1.0 - min(1.0, brightness).sqrt())).round_to(2)

  <g class="sign" data-shop={hung.shop.name}>
    <Ropes hook={hung.hook} pose={pose} top={@top}/>
    <g class="board" transform="translate({pose.left} {@top})">
      <rect
        class="heat"
        x={pose.face.from - 50}
        y="-42"
        width={pose.face.width() + 100}
        height="184"
        opacity={@glow}
      />
      <Board shop={hung.shop} patches={hung.patches} face={pose.face}/>
      <Dimming face={pose.face} lit={pose.lit} gloom={@gloom}/>
      if hung.curl > 0 {
        <Roll hook={hung.hook} face={pose.face} curl={hung.curl}/>
      }
    </g>
  </g>
}

view Flakes(hung: Sign, pose: Pose) {
  <g data-shop={hung.shop.name} transform="translate({pose.left} {top_of(hung.hook, pose)})">
    for at, piece in hung.patches key at {
      if not piece.is_blistered { continue }
      <g class="flake" style.--drift="{(at * 37) % 90 - 45}px">
        <PlacedMark
          shop={hung.shop}
          mark={piece.mark}
          span={piece.span}
          row={piece.row}
          dab={piece.dab}
        />
      </g>
    }
  </g>
}

view Ropes(hook: Hook, pose: Pose, top: F64) {
  live lean = if hook.side == :left { pose.swing / 12 } else { -pose.swing / 12 }

  for at, x in [pose.left + pose.face.from + 26, pose.left + pose.face.to - 26] key at {
    <path class="rope" d="M {x - @lean} {spar_y(hook)} L {x} {top}"/>
  }
}

view Dimming(face: Span, lit: Span, gloom: F64) {
  live shade_x = if lit.from > face.from { face.from } else { lit.to }

  <rect class="gloom" x={lit.from} width={lit.width()} height={sign_height} opacity={gloom}/>
  if lit != face {
    <rect class="shade" x={@shade_x} width={face.width() - lit.width()} height={sign_height}/>
  }
}

view Roll(hook: Hook, face: Span, curl: Int) {
  live width = F64(curl).sqrt() * 0.75
  live x = if hook.side == :left { F64(face.from) - @width } else { F64(face.to) }

  <rect
    class="roll"
    x={@x}
    y="-6"
    width={@width}
    height={sign_height + 12}
    rx={@width / 2.0}
    ry="5"
  />
  <ellipse class="roll-end" cx={@x + @width / 2.0} cy="-2" rx={@width / 2.4} ry="3"/>
}

view Glare(hook: Hook, pose: Pose, power: F64) {
  live x = pose.left + (pose.lit.from + pose.lit.to) / 2

  if power > 0.05 {
    <g
      class="glare"
      transform="translate({@x} {sign_y(hook) + sign_height / 2})"
      opacity={min(1.0, power).round_to(2)}
    >
      <ellipse rx="330" ry="215"/>
      <path d="M 0 0 L -90 -190 L -50 -200 Z L 10 -215 L 60 -205 Z L 320 -50 L 330 0 Z L 290 70 L 260 105 Z L 70 200 L 20 215 Z L -60 200 L -100 190 Z L -320 50 L -330 0 Z L -290 -70 L -260 -105 Z"/>
    </g>
  }
}
