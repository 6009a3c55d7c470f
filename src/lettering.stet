// Handwritten labels. The letters are our own strokes, so a label's size is known exactly and
// doesn't depend on the viewer's fonts.
import markup
import unicode
import ./chalk { number }
import ./geometry { Point, Rect, point }

// A line of glyphs.txt has a character, its width and its SVG path. In those units, capitals run
// from 0 down to 14, and a line of writing from -5 to 19.
data Glyph { width: F64, path: Text }

const glyph_lines: Str = embed "glyphs.txt"
const glyphs: Map<Text, Glyph> = Map.of(glyph_lines.lines(), line => parse_glyph(line))
const line_units = 24.0
const ascent_units = 5.0
const spacing_units = 3.4

fn parse_glyph(line: Str) -> (Text, Glyph) {
  (character, some(rest)) = line.cut(' ') else panic("a glyph has a width")
  (digits, some(path)) = rest.cut(' ') else panic("a glyph has a path")
  (character, Glyph { width: digits.to_float() else panic("a width is a number"), path })
}

// Each starts above the middle of its letter.
table accent(diacritic: Char) -> Str? {
  '\u{300}' => "m-1.5 -2l3 2"
  '\u{301}' => "m-1.5 0l3 -2"
  '\u{302}' => "m-2.5 0l2.5 -2l2.5 2"
  '\u{303}' => "m-3 0q1.5 -2.5 3 -1t3 -1"
  '\u{308}' => "m-2 -.5v.4m4 -.4v.4"
  '\u{30c}' => "m-2.5 -2l2.5 2l2.5 -2"
  else      => none
}

fn glyph_for(grapheme: Str) -> Glyph? {
  if grapheme == " " { return Glyph { width: 3.0, path: "" } }
  if glyphs.get(grapheme) is some(glyph) { return glyph }
  [letter, diacritic] = unicode.nfd(grapheme).char_list() else return none
  plain = try glyphs.get(if letter == 'i' { "ı" } else { "{letter}" })
  above = if letter is 'b' | 'd' | 'f' | 'h' | 'k' | 'l' | 't' | 'A'..='Z' { -2.5 } else { 2.0 }
  Glyph {
    width: plain.width,
    path: "{plain.path}M{plain.width / 2.0} {above}{try accent(diacritic)}",
  }
}

// Returns none if the text has a character that we can't write by hand.
fn handwriting(text: Str) -> List<Glyph>? {
  var written = List<Glyph>()
  for grapheme in unicode.graphemes(text) { written.push(try glyph_for(grapheme)) }
  written
}

// `size` is the line's height in pixels.
pub data Line { text: Text, size: F64 }

fn Line.width(self) -> F64 {
  written = handwriting(@text) else return F64(unicode.display_width(@text)) * @size * 0.45
  written.sum(glyph => glyph.width + spacing_units) * @size / line_units
}

// Breaks text between words, and inside a word only if it's far too long for a line.
pub fn wrap(text: Str, size: F64, max_width: F64) -> List<Line> {
  var lines = List<Line>()
  for word in unicode.words(text) {
    if edit lines.last() is some(last)
        and Line { text: "{last.text} {word}", size }.width() <= max_width {
      last.text.add(" {word}")
      continue
    }

    var piece = ""
    for grapheme in unicode.graphemes(word) {
      if not piece.is_empty() and Line { text: piece + grapheme, size }.width() > max_width * 2.2 {
        lines.push(Line { text: replace(edit piece, ""), size })
      }

      piece.add(grapheme)
    }

    lines.push(Line { text: piece, size })
  }

  lines
}

// Lines of writing, centred above each other.
pub type Label { pub readonly lines: List<Line>, pub readonly width: F64, pub readonly height: F64 }

pub fn Label.new(take lines: List<Line>) -> Label {
  var width = 0.0
  for line in lines { width = max(width, line.width()) }
  height = lines.sum(line => line.size)
  Label { lines, width, height }
}

pub fn Label.radii(self) -> Point { point(@width / 2.0, @height / 2.0) }

pub fn Label.text(self) -> Text { @lines.map(line => line.text).join(" ") }

pub data PlacedLabel { label: Label, centre: Point }

pub fn Label.at(self, centre: Point) -> PlacedLabel { PlacedLabel { label: self, centre } }

pub fn PlacedLabel.bounds(self) -> Rect { Rect.around(@centre, @label.width, @label.height) }

pub fn PlacedLabel.draw(self, colour: Str) -> Html {
  var parts = List<Html>(), top = @bounds().top
  for line in @label.lines {
    parts.push(line.draw(@centre.x - line.width() / 2.0, top, colour))
    top += line.size
  }

  "<g role='img' aria-label='{@label.text()}'>{parts}</g>\n"
}

fn Line.draw(self, left: F64, top: F64, colour: Str) -> Html {
  written = handwriting(@text) else return @typeset(left, top, colour)
  var letters = List<Html>(), x = spacing_units / 2.0
  for at, glyph in written {
    bob = 0.45 * (F64(at) * 2.3 + glyph.width).sin()
    lean = 2.5 * (F64(at) * 1.7 + F64(written.size)).sin() - 3.0
    if not glyph.path.is_empty() {
      place =
        "translate({number(x + 0.4)} {number(ascent_units + bob - 0.5)}) skewX({number(lean)})"
      letters.push("<path transform='{place}' d='{glyph.path}'/>")
    }

    x += glyph.width + spacing_units
  }

  place = "translate({number(left)} {number(top)}) scale({(@size / line_units).to_fixed(3)})"
  "<g transform='{place}' stroke='{colour}' stroke-width='1.8'>{letters}</g>"
}

// Other scripts use the viewer's font, and `textLength` holds them to the width that we allowed.
fn Line.typeset(self, left: F64, top: F64, colour: Str) -> Html {
  """
    <text x='{number(left)}' y='{number(top + @size * 0.76)}' font-size='{number(@size * 0.74)}'
     textLength='{number(@width())}' lengthAdjust='spacingAndGlyphs' fill='{colour}'>{@text}</text>
    """
}
