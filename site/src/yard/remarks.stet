// Puts into words what the signs are doing to each other.
import ../rules/flight { Handling }
import ../rules/sail { Sail, Sunlight, blistering_strength }
import ../rules/sign { Sign }

const noticeable_curl = 100
const noticeable_glare = 0.3
const noticeable_twist = 4.0

pub type Topic = heat | shade | glare | balance | calm
pub data Remark { topic: Topic, text: Text }

pub fn remarks(sail: Sail, sunlight: Sunlight) -> List<Remark> {
  if sail.signs.is_empty() {
    return [Remark { topic: :calm, text: "Bare spars catch no light." }]
  }

  if sunlight.strength == 0.0 {
    return [
      Remark { topic: :shade, text: "No light, no push. This is how she’ll coast behind Mercury." },
    ]
  }

  var found = sail.signs.filter_map(it => on_curl(sail, it))
    + sail.signs.filter_map(it => on_shade(sail, it))
    + sail.signs.filter_map(it => on_glare(sail, it))

  // A dim beam can't twist even a lopsided sail, so she's judged in Mercury's daylight at least.
  judging_light = Sunlight { ..sunlight, strength: max(1.0, sunlight.strength) }
  found.push(on_balance(Handling.of(sail).twist(judging_light)))
  if sunlight.strength > blistering_strength {
    found.insert(0, Remark {
      topic: :heat,
      text: "Thin paint blisters first. It’s all repainted for the race.",
    })
  }

  found
}

fn on_curl(sail: Sail, hung: Sign) -> Remark? {
  if hung.curl < noticeable_curl { return none }
  culprit = try sail.hottest_beside(hung.hook)
  Remark {
    topic: :heat,
    text: "The {culprit.shop.label}’s heat curls the {hung.shop.label}’s tin.",
  }
}

fn on_shade(sail: Sail, hung: Sign) -> Remark? {
  pose = sail.pose(hung)
  if pose.lit == pose.face { return none }
  culprit = try sail.at(hung.hook.across())
  victim = if pose.lit.width() == 0 {
    "the {hung.shop.label}, who gives no push"
  } else {
    "part of the {hung.shop.label}’s sign"
  }

  Remark { topic: :shade, text: "The {culprit.shop.label} swings over and shades {victim}." }
}

fn on_glare(sail: Sail, hung: Sign) -> Remark? {
  if not hung.shop.ground.glares or sail.glare_from(hung) < noticeable_glare { return none }
  if not sail.signs.any(it => it.hook.is_beside(hung.hook)) { return none }
  Remark {
    topic: :glare,
    text: "Glare off the {hung.shop.label}’s {hung.shop.ground.label} heats the neighbors.",
  }
}

fn on_balance(twist: F64) -> Remark {
  if twist.abs() < noticeable_twist {
    return Remark { topic: :calm, text: "She’s well balanced, and will answer the tiller." }
  }

  (stronger, weaker) = if twist < 0.0 { ("right", "left") } else { ("left", "right") }
  Remark {
    topic: :balance,
    text: "The {stronger} side pushes harder, so she twists {weaker} of the tiller.",
  }
}
