// Where each sign's tag goes, in the rigging's centimeters.
import ../art/rigging { rise_a_thousand, sign_y }
import ../rules/patch { sign_height }
import ../rules/rig { Hook }
import ../rules/sail { Sail }
import ../rules/sign { Pose, Sign }

// The most room that a tag takes, on any screen.
pub const width = 200
pub const height = 24

pub data Middle { x: Int, y: Int }

// Tin that has swung further than this is closing on the tag of the sign across the mast.
const widest_swing_with_tag_below = 40

// A tag hangs from the middle of its sign's lower edge. Once tin has swung, its tag stands on its
// upper edge, which leaves room below for what shows of the sign behind, and for that one's tag.
pub fn middle(hook: Hook, pose: Pose) -> Middle {
  top = sign_y(hook) - (pose.swing * rise_a_thousand).ceil_div(1000)
  Middle {
    x: pose.left + (pose.face.from + pose.face.to) / 2,
    y: if pose.swing > widest_swing_with_tag_below { top - 3 } else { top + sign_height + 10 },
  }
}

spec fn tag_of(sail: Sail, hung: Sign) -> Middle { middle(hung.hook, sail.pose(hung)) }

// Whether a tag lies on any of a sign's face.
spec fn touches(tag: Middle, hook: Hook, pose: Pose) -> Bool {
  top = sign_y(hook) * 1000 - pose.swing * rise_a_thousand
  pose.face.from - width / 2 < tag.x - pose.left < pose.face.to + width / 2
    and -height * 500 < tag.y * 1000 - top < sign_height * 1000 + height * 500
}

pub proof fn a_tag_stays_on_its_sign(sail: Sail, at: Int) {
  require 0 <= at < sail.signs.size

  spec hung = sail.signs[at]
  spec pose = sail.pose(hung)
  spec tag = tag_of(sail, hung)
  claim touches(tag, hung.hook, pose)

  // It sticks out past neither end.
  claim pose.face.from + width / 2 <= tag.x - pose.left <= pose.face.to - width / 2

  // It keeps to the margins. The letters are from 9 to 94 cm below the sign's upper edge.
  spec below_edge = tag.y * 1000 - (sign_y(hung.hook) * 1000 - pose.swing * rise_a_thousand)
  claim below_edge + height * 500 <= 9000 or below_edge - height * 500 >= 94_000
}

pub proof fn tags_keep_apart(sail: Sail, at: Int, other_at: Int) {
  require 0 <= at < sail.signs.size and 0 <= other_at < sail.signs.size and at != other_at

  spec hung = sail.signs[at]
  spec other = sail.signs[other_at]
  spec tag = tag_of(sail, hung)
  spec others = tag_of(sail, other)
  claim (tag.x - others.x).abs() >= width or (tag.y - others.y).abs() >= height

  // A tag is over another sign only where its own has swung in front of that one.
  claim if touches(tag, other.hook, sail.pose(other)) {
    other.hook.spar == hung.hook.spar and sail.pose(hung).swing > 0
  }
}
