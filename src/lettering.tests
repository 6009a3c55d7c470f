import ./svg { Drawing, is_inside }

fn wrapped(text: Str) -> List<Text> { wrap(text, 24.0, 100.0).map(line => line.text) }

fn drawn(text: Str) -> Text {
  Label.new([Line { text, size: 24.0 }]).at(point(0.0, 0.0)).draw("white").xml()
}

expect wrapped("Far too much cheese") == ["Far too", "much", "cheese"]
expect wrapped("Featherstonehaugh") == ["Featherstonehaugh"]
expect wrapped("Llanfairpwllgwyngyllgogerych").size == 2

test "wrapping loses nothing but spaces" (text: Text) {
  expect wrapped(text).join("").replace(" ", "") == unicode.words(text).join("")
}

test "Latin letters, their usual accents and amounts are handwritten" {
  expect not drawn(each("Sphinx of black quartz", "Zoë's crêpes, Íñigo", "£$€1,234,567.890"))
    .contains("<text")
}

test "other scripts are typeset at a fixed width, and escaped" {
  expect drawn("寿司").contains("textLength='43.2'")
  expect drawn("<b>").contains(">&lt;b&gt;</text>")
}

fn read_back(label: PlacedLabel) -> Drawing {
  svg.read("<svg viewBox='0 0 1 1'>{label.draw("white").xml()}</svg>")
}

// The layout keeps threads clear of a label's box, which only helps if the letters are in it. The
// hook of a j or the accent on an i leans out by up to a tenth of a line.
fn expect_in_its_box(label: PlacedLabel, size: F64) {
  for shape in read_back(label).shapes {
    expect is_inside(shape.bounds, label.bounds().grown(size / 10.0))
  }
}

test "every letter is drawn inside its label's box, however it bobs and leans" {
  size = each(26.0, 76.0)
  for letter in glyphs.keys() + ["Å", "É", "Ñ", "Ž", "Î", "î", "ĩ", "ḧ", "寿"] {
    for count in 1..12 {
      line = Line { text: letter.repeat(count), size }
      expect_in_its_box(Label.new([line, line]).at(point(300.0, -200.0)), size)
    }
  }
}

test "any text is drawn inside its label's box" (text: Text) {
  expect_in_its_box(Label.new(wrap(text, 31.0, 156.0)).at(point(-50.0, 700.0)), 31.0)
}

test "the letters spell the label, from left to right and from top to bottom" {
  label = Label.new(wrap("Bea pays Tom", 24.0, 100.0) + wrap("£1,234.50", 30.0, 200.0))
  drawing = read_back(label.at(point(0.0, 0.0)))
  var seen = ""
  for at, shape in drawing.shapes {
    if at > 0 {
      (before, here) = (drawing.shapes[at - 1].bounds, shape.bounds)
      if here.left < before.right {
        seen.add(if here.top > before.top { "/" } else { "?" })
      }

      if here.left > before.right + 6.0 { seen.add(" ") }
    }

    seen.add(glyphs.keys().first_where(letter => glyphs[letter].path == shape.source) else "?")
  }

  expect seen == "Bea pays/Tom/£1,234.50"
}
