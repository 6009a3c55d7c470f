// The framed slate that the picture is chalked on.
import markup
import random { Rng }
import ./chalk { between, number }
import ./geometry { Rect, point, polar }

const frame_width = 30.0

// The size at which a viewer first shows the picture. A long one then scrolls, and stays legible.
const zoom = 0.55
const grain_tile = 173.0

// Returns the whole SVG file. `area` is the part of the slate that's inside the frame.
pub fn document(edit rng: Rng, area: Rect, title: Str, shapes: [Html]) -> Text {
  outer = area.grown(frame_width)
  (width, height) = (number(outer.width()), number(outer.height()))
  svg: Html = """
    <svg xmlns='http://www.w3.org/2000/svg' viewBox='{number(outer.left)} {number(outer.top)} {width} {height}'
     width='{number(outer.width() * zoom)}' height='{number(outer.height() * zoom)}'
     fill='none' stroke-linecap='round' stroke-linejoin='round' font-family='sans-serif'>
    <title>{title}</title>
    <defs>{grain(edit rng)}
    <radialGradient id='dust'><stop stop-color='#dfe8e4' stop-opacity='.055'/><stop offset='1' stop-color='#dfe8e4' stop-opacity='0'/></radialGradient>
    <radialGradient id='glow'><stop stop-color='#ffd98a' stop-opacity='.42'/><stop offset='.4' stop-color='#ffd98a' stop-opacity='.13'/><stop offset='1' stop-color='#ffd98a' stop-opacity='0'/></radialGradient>
    <clipPath id='slate'><path d='{outline(area)}'/></clipPath>
    </defs>
    <path d='{outline(outer)}' fill='{chalk.slate}'/>
    <g clip-path='url(#slate)'>
    {smudges(edit rng, area)}{shapes}</g>
    <path d='{outline(area)}' fill='url(#grain)' pointer-events='none'/>
    {frame(edit rng, area)}</svg>

    """
  svg.xml()
}

fn outline(area: Rect) -> Text {
  "M{number(area.left)},{number(area.top)}H{number(area.right)}V{number(area.bottom)}H{number(area.left)}z"
}

// Specks of bare slate, laid over everything, turn clean strokes into chalk. A filter could do the
// same, but is slow on a large picture, and many viewers leave it out.
fn grain(edit rng: Rng) -> Html {
  var layers = List<Html>()
  for (count, width, opacity) in [(2300, 0.8, 0.6), (500, 1.3, 0.55)] {
    var specks = ""
    for _ in 0..count {
      (x, y) = (between(edit rng, 0.0, grain_tile), between(edit rng, 0.0, grain_tile))
      run = polar(between(edit rng, 0.2, 2.2), between(edit rng, -1.3, -0.4))
      specks.add("M{number(x)},{number(y)}l{number(run.x)},{number(run.y)}")
    }

    layers.push(chalk.stroke(specks, chalk.slate, width, opacity))
  }

  "<pattern id='grain' width='{grain_tile}' height='{grain_tile}' patternUnits='userSpaceOnUse'>{layers}</pattern>"
}

// What's left of earlier lessons.
fn smudges(edit rng: Rng, area: Rect) -> List<Html> {
  var shapes = List<Html>()
  for _ in 0..geometry.steps_in(area.width() + area.height(), 110.0) {
    (x, y) = (between(edit rng, area.left, area.right), between(edit rng, area.top, area.bottom))
    place = "translate({number(x)} {number(y)}) rotate({rng.between(-40, 20)})"
    shapes.push(
      "<ellipse transform='{place}' rx='{rng.between(200, 460)}' ry='{rng.between(50, 150)}' fill='url(#dust)'/>\n"
    )
  }

  shapes
}

fn frame(edit rng: Rng, area: Rect) -> List<Html> {
  wood: Html = "<path d='{outline(area.grown(frame_width))}{outline(area)}' fill='#8a6238' fill-rule='evenodd'/>\n"
  var shapes: List<Html> = [wood]
  for _ in 0..7 {
    ring = outline(area.grown(between(edit rng, 3.0, frame_width - 2.0)))
    dashes = List.filled_by(6, _ => "{rng.between(40, 420)}").join(" ")
    shapes.push(
      "<path d='{ring}' stroke='#5c3d1f' stroke-opacity='.45' stroke-width='1.4' stroke-dasharray='{dashes}'/>\n"
    )
  }

  shapes.push(chalk.stroke(outline(area), "#2b1c0e", 4.0))
  shapes
}
