// Where a ship's label goes on the chart. It's always on her far side from the other ship, so it's
// clear of that one however long its words are, and however large they're drawn.

// Further up or down than this, a small chart's edge would cut off a label that's further still.
const last_roomy_y = 275

// A label begins at `x` and `y` from its ship, and lies wholly to that side of them.
pub table Berth | x: Int | y: Int {
  above         | -22    | -42
  below         | -22    | 42
  left          | -42    | 0
  right         | 76     | 0  // This leaves room for the dial.
}

// How far something is to the right of a ship, and below her.
pub data Offset { x: Int, y: Int }

// `own_y` is how far this ship is below Mercury.
pub fn berth(own_y: Int, other: Offset, is_rival: Bool) -> Berth {
  if other.y > 0 or (other.y == 0 and not is_rival) {
    if own_y >= -last_roomy_y { return :above }
  } else if own_y <= last_roomy_y {
    return :below
  }

  if other.x >= 0 { :left } else { :right }
}

// Whether a label of any size could reach this spot.
spec fn could_reach(side: Berth, spot: Offset) -> Bool {
  match side {
    :above => spot.y <= side.y
    :below => spot.y >= side.y
    :left => spot.x <= side.x
    :right => spot.x >= side.x
  }
}

pub proof fn a_label_keeps_off_both_ships(own_y: Int, other: Offset, is_rival: Bool, spot: Offset) {
  // At any tilt, all of a ship is within 38 of her place. The rest is for rounding.
  spec is_on_other = (spot.x - other.x).abs() <= 40 and (spot.y - other.y).abs() <= 40
  spec is_on_own = spot.x.abs() <= 40 and spot.y.abs() <= 40
  claim if is_on_other or is_on_own { not could_reach(berth(own_y, other, is_rival), spot) }
}

test "level ships have their labels on opposite sides, and none goes over the top or bottom edge" {
  expect berth(0, Offset { x: 0, y: 0 }, false) == :above
  expect berth(0, Offset { x: 0, y: 0 }, true) == :below
  expect berth(-320, Offset { x: -5, y: 30 }, true) == :right
  expect berth(320, Offset { x: 5, y: -30 }, true) == :left
}
