test "each row of patches covers its sign from edge to edge, with no gap or overlap" {
  for shop in Shop.all {
    for row in Row.all {
      var edge = 0
      for patch in lay_out(shop).filter(it => it.row == row) {
        expect patch.span.from == edge and patch.span.to > edge
        edge = patch.span.to
      }

      expect edge == shop.width
    }
  }
}

test "every letter has coats of paint, and nothing else does" {
  for shop in Shop.all {
    (upper, lower) = shop.lines()
    expect upper.text.size == upper.coats.size and lower.text.size == lower.coats.size
    for patch in lay_out(shop) {
      expect alphabet.is_letter(patch.mark) == (patch.coats > 0)
      expect (patch.mark == ' ') == (patch.ink == 0)
    }
  }
}

test "a patch pushes by the paint that shows on it" {
  // Cream sends back 75% of the light, and black 3%.
  letter = Patch { row: :upper, span: Span { from: 20, to: 40 }, mark: 'A', ink: 10 }
  push = letter.light(:undertaker, Span { from: 0, to: 240 }).push()
  expect push == 200 * 175 + 800 * 103
  expect letter.light(:undertaker, Span { from: 30, to: 240 }).push() == push / 2
  expect letter.light(:undertaker, Span { from: 40, to: 240 }).push() == 0

  bare = Patch { ..letter, is_blistered: true }
  expect bare.light(:undertaker, Span { from: 0, to: 240 }).push() == 1000 * 103
}

test "an M carries more paint than an I" {
  patches = lay_out(:glazier)
  (m, i) = (patches[1], patches[2])
  expect (m.mark, i.mark) == ('M', 'I')
  expect m.ink * m.span.width() > 3 * i.ink * i.span.width()
}

test "a shop's marks are those of its patches, place for place" {
  for shop in Shop.all {
    expect lay_out(shop).map(it => "{it.mark}").join("") == shop.marks()
  }
}
