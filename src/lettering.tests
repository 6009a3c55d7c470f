fn wrapped(text: Str) -> List<Text> { wrap(text, 24.0, 100.0).map(line => line.text) }

fn drawn(text: Str) -> Text {
  Label.new([Line { text, size: 24.0 }]).at(point(0.0, 0.0)).draw("white").xml()
}

expect wrapped("Far too much cheese") == ["Far too", "much", "cheese"]
expect wrapped("Featherstonehaugh") == ["Featherstonehaugh"]
expect wrapped("Llanfairpwllgwyngyllgogerych").size == 2

test "wrapping loses nothing but spaces" (text: Text) {
  expect wrapped(text).join("").replace(" ", "") == unicode.words(text).join("")
}

test "Latin letters, their usual accents and amounts are handwritten" {
  expect not drawn(each("Sphinx of black quartz", "Zoë's crêpes, Íñigo", "£$€1,234,567.890"))
    .contains("<text")
}

test "other scripts are typeset at a fixed width, and escaped" {
  expect drawn("寿司").contains("textLength='43.2'")
  expect drawn("<b>").contains(">&lt;b&gt;</text>")
}
