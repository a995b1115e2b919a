// Where a ship's label goes on the chart. It's always on her far side from the other ship, so it's
// clear of that one however long its words are, and however large they're drawn.

// Further up or down than this, a small chart's edge would cut off a label that's further still.
const last_roomy_y = 275

// A label begins at `x` and `y` from its ship, and lies wholly to that side of them.
pub table Berth | x: Int | y: Int {
  above         | -22    | -42
  below         | -22    | 42
  left          | -42    | 0
  right         | 76     | 0  // This leaves room for the dial.
}

// A ship's place on the chart, to the nearest unit.
pub data Place { x: Int, y: Int }

pub fn berth(own: Place, other: Place, is_rival: Bool) -> Berth {
  if own.y < other.y or (own.y == other.y and not is_rival) {
    if own.y >= -last_roomy_y { return :above }
  } else if own.y <= last_roomy_y {
    return :below
  }

  if own.x <= other.x { :left } else { :right }
}

// Whether a label of any size could reach this spot.
spec fn could_reach(own: Place, side: Berth, x: Int, y: Int) -> Bool {
  match side {
    :above => y <= own.y + side.y
    :below => y >= own.y + side.y
    :left => x <= own.x + side.x
    :right => x >= own.x + side.x
  }
}

pub proof fn a_label_keeps_off_both_ships(
  own: Place,
  other: Place,
  is_rival: Bool,
  x: Int,
  y: Int,
) {
  // At any tilt, all of a ship is within 38 of her place. The rest is for rounding.
  spec is_on_other = (x - other.x).abs() <= 40 and (y - other.y).abs() <= 40
  spec is_on_own = (x - own.x).abs() <= 40 and (y - own.y).abs() <= 40
  claim not ((is_on_other or is_on_own) and could_reach(own, berth(own, other, is_rival), x, y))
}

test "level ships have their labels on opposite sides, and none goes over the top or bottom edge" {
  (middle, top, bottom) = (Place { x: 0, y: 0 }, Place { x: 5, y: -320 }, Place { x: -5, y: 320 })
  expect berth(middle, middle, false) == :above and berth(middle, middle, true) == :below
  expect berth(top, middle, true) == :right and berth(middle, top, false) == :below
  expect berth(bottom, middle, true) == :left and berth(middle, bottom, true) == :above
}
