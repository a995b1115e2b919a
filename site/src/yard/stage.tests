import test_tabs { BoundingBox, css, wait }
import ../rules/helpers { shops_on }
import ../rules/outfit { first_rig }
import ../rules/rig { Rig }
import ../testing/opening { open_yard, save_of }
import ../testing/reading { attribute_of }

with test_tabs

fn middle_is_on(part: BoundingBox, whole: BoundingBox) -> Bool {
  0.0 < part.x + part.width / 2.0 - whole.x < whole.width
    and 0.0 < part.y + part.height / 2.0 - whole.y < whole.height
}

test "the fishmonger's tag goes with its tin, and leaves the baker's showing" {
  tab = open_yard()
  tab.resize(each(360, 1280), 800)
  wait(6s)
  boxes = tab.bounding_boxes(css(".tag rect"))
  expect middle_is_on(boxes[2], tab.bounding_box(css("[data-shop=fishmonger] .gloom")))
  expect not boxes[2].overlaps(boxes[3]) and tab.texts(css(".tag"))[3].contains("0 µN")
  expect tab.texts(css(".tag")).count(it => it.ends_with("°C")) == 6
}

test "a tag holds its words, and takes no more room than it's proved to have" {
  set_time_limit(120s)
  tab = open_yard()
  tab.resize(each(360, 1280), 800)
  tab.type("Test beam", "250")
  wait(3s)
  words = tab.bounding_boxes(css(".tag text"))

  // With no light there's no twist, so the tags are level.
  tab.type("Test beam", "0")
  scale = tab.bounding_box(css(".stage")).width / F64(width)
  for at, tag in tab.bounding_boxes(css(".tag rect")) {
    expect words[at].width < tag.width
    expect (tag.width / scale).round() <= F64(tags.width)
      and (tag.height / scale).round() <= F64(tags.height)
  }
}

test "no tag is on its own sign's letters or on another tag, however far tin has swung" {
  set_time_limit(120s)
  (tin, rig, window) = each(
    (2, first_rig, 1280),
    (5, Rig.of([:sweep, :dairy, :baker, :undertaker, :florist, :ironmonger]), 360),
  )
  tab = open_yard()
  tab.resize(window, 800)
  tab.store(:local, "regatta", save_of(rig))
  var swings = Set<Text>()
  for _ in 0..8 {
    tab.type("Test beam", "120")
    wait(500ms)

    // With no light there's no twist, so the signs and their tags are level.
    tab.type("Test beam", "0")
    boxes = tab.bounding_boxes(css(".tag rect"))
    for at, shop in shops_on(rig) {
      letters = tab.bounding_boxes(css(".stage [data-shop={shop.name}] .painted"))
      expect letters.size > 10 and not letters.any(it => it.overlaps(boxes[at]))
      expect not boxes[..at].any(it => it.overlaps(boxes[at]))
      if at == tin {
        swings.add(attribute_of(tab, ".stage [data-shop={shop.name}] .board", "transform"))
      }
    }
  }

  expect swings.size > 4
}
