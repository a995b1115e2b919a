// Reading back what the page shows, down to the letters that its brush strokes draw.
import test_tabs { BrowserTab, css }
import ../rules/alphabet

pub fn text_of(tab: BrowserTab, selector: Str) -> Text { tab.texts(css(selector)).join(" | ") }

pub fn attribute_of(tab: BrowserTab, selector: Str, name: Str) -> Text {
  tab.attribute(css(selector), name) else panic("there's no such attribute")
}

pub fn number_of(tab: BrowserTab, selector: Str, name: Str) -> F64 {
  attribute_of(tab, selector, name).to_float() else panic("that's not a number")
}

// The numbers in an element's first transform, such as the 3 and 4 of "translate(3 4)".
pub fn transform_of(tab: BrowserTab, selector: Str) -> List<F64> {
  transform = attribute_of(tab, selector, "transform")
  inside = (transform.cut('(').1 else "").cut(')').0
  inside.split(' ').list().map(it => it.to_float() else panic("that's not a number"))
}

// The mark that's drawn in each `child` of `parent`, going by its brush strokes.
pub fn read_marks(tab: BrowserTab, parent: Str, child: Str) -> Text {
  var marks = ""
  for place in 1..=tab.count(css("{parent} {child}")) {
    marks.add(mark_drawn_in(tab, "{parent} :nth-child({place} of {child})"))
  }

  marks
}

pub fn mark_drawn_in(tab: BrowserTab, selector: Str) -> Text {
  path = attribute_of(tab, "{selector} .strokes", "d")
  for mark in "ABCDEFGHIJKLMNOPQRSTUVWXYZ&~*>+#@^".chars {
    if alphabet.glyph(mark).path == path { return "{mark}" }
  }

  ""
}

// The dabbed letters that are drawn on the one sign inside `parent`. Varnished ones are in
// capitals, and thinned ones in lower case.
pub fn read_dabs(tab: BrowserTab, parent: Str) -> Text {
  var marks = ""
  for place in 1..=tab.count(css("{parent} .painted [data-dab]")) {
    letter = "{parent} :nth-child({place} of .painted:has([data-dab]))"
    mark = mark_drawn_in(tab, letter)
    if tab.count(css("{letter} .glint")) == 1 { marks.add(mark) }
    if tab.count(css("{letter} .streak")) == 1 { marks.add(mark.lower_ascii()) }
  }

  marks
}
