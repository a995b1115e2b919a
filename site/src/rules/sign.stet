// One sign on its hook: where it has swung to, which part of it is lit, and how hard that pushes.
import ./dabs { Dab, Letter }
import ./paint { Light, push_of }
import ./patch {
  Patch, Span, lay_out_dabbed, row_height, showing_push, showing_turn, showing_width,
}
import ./rig { Hook }
import ./shops { Shop }

// Lengths are in centimeters. A sign at rest hangs this far from the mast.
pub const mast_gap = 12

// Fully curled tin has rolled up this much of its outer end, and has swung right across the mast.
const longest_roll = 40
const longest_swing = 264

pub const full_curl = 1000
pub type Curl = Int where 0 <= it <= full_curl

// `heat` is in degrees.
pub data Sign { key shop: Shop, hook: Hook, patches: List<Patch>, heat: F64 = 0.0, curl: Curl = 0 }
  where curl == 0 or shop.material == :tin

pub fn Sign.new(shop: Shop, hook: Hook, dabs: Map<Letter, Dab> = Map()) -> Sign {
  Sign { shop, hook, patches: lay_out_dabbed(shop, dabs) }
}

// `left` is where the sign's left edge is, from the mast, and `swing` is how far it has moved.
// `face` is the part that isn't rolled up, and `lit` is the part of that which isn't in shade.
pub data Pose { left: Int, swing: Int, face: Span, lit: Span }

// Whether the sign's face is at this distance from the mast.
pub spec fn covers(pose: Pose, x: Int) -> Bool { pose.face.from <= x - pose.left < pose.face.to }

pub spec fn is_lit_at(pose: Pose, x: Int) -> Bool { pose.lit.from <= x - pose.left < pose.lit.to }

// The lit part of a sign is exactly the part that has no other sign between it and the Sun.
pub proof fn shade_falls_where_signs_overlap(sign: Sign, other: Sign, x: Int) {
  require sign.hook.side != other.hook.side

  spec own = sign.pose(other.curl)
  spec others = other.pose(sign.curl)
  spec is_behind = others.swing > 0 and covers(others, x)
  claim is_lit_at(own, x) == (covers(own, x) and not is_behind)

  // No ray is caught twice.
  claim not (is_lit_at(own, x) and is_lit_at(others, x))
}

// Curling tin swings along its spar, in front of the sign across the mast. Two tins on one spar
// lean on each other, so only the difference in their curl moves either.
pub fn Sign.pose(self, curl_across: Curl) -> Pose {
  width = Int(@shop.width)
  flat = width - @curl * longest_roll / full_curl
  swing = swing_of(@curl, curl_across)
  shade = max(0, swing_of(curl_across, @curl) - 2 * mast_gap)
  sunny = max(0, flat - shade)
  match @hook.side {
    :left => Pose {
      left: swing - mast_gap - width,
      swing,
      face: Span { from: width - flat, to: width },
      lit: Span { from: width - flat, to: width - flat + sunny },
    }
    :right => Pose {
      left: mast_gap - swing,
      swing,
      face: Span { from: 0, to: flat },
      lit: Span { from: flat - sunny, to: flat },
    }
  }
}

fn swing_of(curl: Curl, against: Curl) -> Int { max(0, curl - against) * longest_swing / full_curl }

pub spec fn painted_push(sign: Sign, lit: Span) -> Int {
  sign.patches.sum(it => showing_push(it, sign.shop, lit))
}

pub spec fn lit_area(sign: Sign, lit: Span) -> Int {
  sign.patches.sum(it => showing_width(it, lit) * row_height)
}

pub spec fn painted_moment(sign: Sign, pose: Pose) -> Int {
  sign.patches.sum(it => showing_turn(it, sign.shop, pose.lit, pose.left)) / 2
}

// The light that lands on the `lit` part of the sign.
pub fn Sign.light(self, lit: Span) -> Light {
  claim push_of(result) == painted_push(self, lit)
  claim result.absorbed + result.reflected == lit_area(self, lit) * 100

  // A shaded sign gives no push.
  claim if lit.to <= lit.from { result == Light {} }

  var total = Light {}
  for piece in @patches { total = total.plus(piece.light(@shop, lit)) }

  total
}

// Each patch's push, times how far it is to the right of the mast.
pub fn Sign.moment(self, pose: Pose) -> Int {
  claim result == painted_moment(self, pose)

  // A shaded sign doesn't twist the sail either.
  claim if pose.lit.to <= pose.lit.from { result == 0 }

  @patches.sum(it => it.doubled_moment(@shop, pose.lit, pose.left)) / 2
}

pub spec fn Sign.letter_count(self) -> Int { @patches.count(it => it.has_letter()) }

// It's the same sign on the same hook, though it may have lost letters.
pub spec fn Sign.is_painted_as(self, other: Sign) -> Bool {
  @shop == other.shop
    and @hook == other.hook
    and @patches.size == other.patches.size
    and every at, piece in @patches { piece.is_painted_as(other.patches[at]) }
}

pub spec fn Sign.reads_as(self, other: Sign) -> Bool {
  @is_painted_as(other)
    and every at, piece in @patches { piece.is_blistered == other.patches[at].is_blistered }
}

pub fn Sign.scorch(edit self, lit: Span, dose: F64) {
  claim @letter_count() == old @letter_count() and @reads_as(old self)

  for edit piece in @patches {
    if piece.is_exposed(lit) { piece.scorch += dose }
  }
}

// The push of a shop's sign when all of it is lit, with fresh paint and with every letter gone.
pub fn push_fresh_and_burnt(shop: Shop) -> (Int, Int) {
  whole = Span { from: 0, to: shop.width }
  var sign = Sign(shop, :top_left)
  fresh = sign.light(whole).push()
  for edit piece in sign.patches { piece.is_blistered = piece.has_letter() }
  (fresh, sign.light(whole).push())
}

// What the sign still says. The letters on either side of a lost one close up into one word.
pub fn Sign.words(self) -> List<Text> {
  var marks = ""
  for piece in @patches {
    if piece.is_blistered { continue }
    marks.push_char(if piece.has_letter() { piece.mark } else { ' ' })
  }

  marks.words().list().map(word => Text(word))
}
