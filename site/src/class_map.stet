// The class in one picture. Across is how a trainee leans from the reference, and up is how much
// they disagree with themselves, so steady trainees lie along the bottom.
import unicode
import ../../src/results { Standing }
import ../../src/scoring { Verdict }
import ./verdicts

// The plot's edges, in the drawing's own units.
const left = 20.0
const right = 460.0
const top = 20.0
const bottom = 270.0
const band_bottom = bottom + 14.0  // A little under the axis, so that the dots on it are inside.
const middle = (left + right) / 2.0

// How many grades the plot reaches to each side, and upward.
data Scale { lean: F64, gap: F64 }

fn Scale.x(self, lean: F64) -> F64 { middle + lean / @lean * (right - middle) }
fn Scale.y(self, gap: F64) -> F64 { bottom - gap / @gap * (bottom - top) }

data Point { key id: Text, name: Text, verdict: Verdict, lean: F64, gap: F64 }

// Someone who graded no repeats has no height, and isn't drawn.
fn points_of(standings: [Standing]) -> List<Point> {
  standings.filter_map(it => Point {
    id: it.id,
    name: it.name,
    verdict: it.score.verdict,
    lean: try verdicts.average_lean(it.score.lean),
    gap: try verdicts.average_gap(it.score.consistency),
  })
}

fn scale_for(points: [Point]) -> Scale {
  var scale = Scale { lean: 1.5, gap: 1.25 }
  for point in points {
    scale.lean = max(scale.lean, point.lean.abs() * 1.2)
    scale.gap = max(scale.gap, point.gap * 1.2)
  }

  scale
}

data Label { point: Point, text: Text, x: F64, y: F64, width: F64 }

// A name is centered on its dot, or as nearly as the plot's edges allow, and takes the first line
// that's clear of the others. If there's none, or it's wider than the plot, it's left off.
fn place_labels(points: [Point], scale: Scale) -> List<Label> {
  var labels = List<Label>()
  for point in points {
    text = unicode.words(short_name(point.name, points)).join(" ")
    width = text.char_list().sum(letter_width)
    if width > right - left { continue }

    x = max(left + width / 2.0, min(scale.x(point.lean), right - width / 2.0))
    places = heights_for(point, scale).map(y => Label { point, text, x, y, width })
    clear = places.first_where(place => not labels.any(other => overlap(place, other)))
    labels.push(copy (clear else continue))
  }

  labels
}

// The lines over a dot, and then those under it. They stop where steady meets inconsistent, since a
// name on the other side would be misread.
fn heights_for(point: Point, scale: Scale) -> List<F64> {
  (dot, line) = (scale.y(point.gap), scale.y(0.5))
  (highest, lowest) = if point.verdict is :inconsistent { (top, line) } else { (line, band_bottom) }
  over = List.filled_by(most_lines, i => dot - 11.0 - F64(i) * line_height)
  under = List.filled_by(most_lines, i => dot + 18.0 + F64(i) * line_height)
  (over + under).filter(y => highest <= y - letter_height and y <= lowest)
}

const most_lines = 18  // in the height of the plot
const letter_height = 10.0
const line_height = 14.0

// Fonts differ, so this is only a guess. Each name is stretched or squeezed to the sum of these.
fn letter_width(letter: Char) -> F64 {
  match letter {
    '\'' | 'i' | 'j' | 'l' => 3.0
    ' ' | '.' | '-' | 'I' | 'f' | 'í' | 'r' | 't' => 3.5
    'M' | 'W' | 'm' | 'w' => 10.5
    else => if unicode.is_upper(letter) { 8.5 } else { 7.0 * F64(unicode.char_width(letter)) }
  }
}

fn overlap(a: Label, b: Label) -> Bool {
  room = (a.width + b.width) / 2.0 + letter_width(' ')
  (a.x - b.x).abs() < room and (a.y - b.y).abs() < line_height - 1.0
}

// A first name is enough unless two people have it.
fn short_name(name: Str, points: [Point]) -> Text {
  first = name.trim().cut(' ').0
  if points.count(other => other.name.trim().cut(' ').0 == first) > 1 { name } else { first }
}

pub view ClassMap(standings: List<Standing>) {
  live points = points_of(standings)
  live scale = scale_for(@points)
  live labels = place_labels(@points, @scale)
  live unnamed = @points.size - @labels.size

  <svg
    class="map"
    viewBox="0 0 480 310"
    role="img"
    aria-label="Each trainee's lean and average gap"
  >
    <Regions scale={@scale}/>
    for point in @points {
      (x, y) = (@scale.x(point.lean), @scale.y(point.gap))
      <g class="trainee verdict-{point.verdict.name}">
        if @labels.first_where(label => label.point.id == point.id) is some(label) {
          <line
            x1={x}
            y1={if label.y < y { label.y + 3.0 } else { label.y - letter_height }}
            x2={x}
            y2={y}
          />
        }
        <circle cx={x} cy={y} r="5.5"/>
      </g>
    }
    for label in @labels key label.point.id {
      <text
        class="name"
        x={label.x}
        y={label.y}
        textLength={label.width}
        lengthAdjust="spacingAndGlyphs"
      >
        {label.text}
      </text>
    }
    if @unnamed > 0 {
      <text class="axis" x={right} y={top - 7.0} text-anchor="end">
        "No room for {@unnamed.with_noun("name", "names")}"
      </text>
    }
  </svg>
}

view Regions(scale: Scale) {
  live line = scale.y(0.5)

  <rect class="verdict-inconsistent" x={left} y={top} width={right - left} height={@line - top}/>
  <Band verdict={:strict} from={left} to={scale.x(-0.5)} y={@line}/>
  <Band verdict={:on_the_mark} from={scale.x(-0.5)} to={scale.x(0.5)} y={@line}/>
  <Band verdict={:generous} from={scale.x(0.5)} to={right} y={@line}/>
  <text class="axis" x={left} y={top - 7.0}>"↑ Gives the same sample different grades"</text>
  <text class="axis" x={left} y={bottom + 30.0}>"← Stricter"</text>
  <text class="axis" x={middle} y={bottom + 30.0} text-anchor="middle">"Reference"</text>
  <text class="axis" x={right} y={bottom + 30.0} text-anchor="end">"More generous →"</text>
}

view Band(verdict: Verdict, from: F64, to: F64, y: F64) {
  <rect class="verdict-{verdict.name}" x={from} y={y} width={to - from} height={band_bottom - y}/>
}
