import test_tabs { BoundingBox, css, open_tab, wait }

with test_tabs

fn middle_is_on(part: BoundingBox, whole: BoundingBox) -> Bool {
  0.0 < part.x + part.width / 2.0 - whole.x < whole.width
    and 0.0 < part.y + part.height / 2.0 - whole.y < whole.height
}

test "the fishmonger's tag goes with its tin, and leaves the baker's showing" {
  tab = open_tab("/")
  tab.set_frame_rate(4)
  tab.resize(each(360, 1280), 800)
  wait(6s)
  tags = tab.bounding_boxes(css(".tag rect"))
  expect middle_is_on(tags[2], tab.bounding_box(css("[data-shop=fishmonger] .gloom")))
  expect not tags[2].overlaps(tags[3]) and tab.texts(css(".tag"))[3].contains("0 µN")
}
