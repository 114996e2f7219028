// The class in one picture. Across is how a trainee leans from the reference, and up is how much
// they disagree with themselves, so steady trainees lie along the bottom.
import ../../src/results { Standing }
import ../../src/scoring { Verdict }
import ./verdicts

// The plot's edges, in the drawing's own units.
const left = 20.0
const right = 460.0
const top = 20.0
const bottom = 270.0
const middle = (left + right) / 2.0

// How many grades the plot reaches to each side, and upward.
data Scale { lean: F64, gap: F64 }

fn Scale.x(self, lean: F64) -> F64 { middle + lean / @lean * (right - middle) }
fn Scale.y(self, gap: F64) -> F64 { bottom - gap / @gap * (bottom - top) }

data Point { key id: Text, name: Text, verdict: Verdict, lean: F64, gap: F64 }

// Someone who graded no repeats has no height, and isn't drawn.
fn points_of(standings: [Standing]) -> List<Point> {
  standings.filter_map(it => Point {
    id: it.id,
    name: it.name,
    verdict: it.score.verdict,
    lean: try verdicts.average_lean(it.score.lean),
    gap: try verdicts.average_gap(it.score.consistency),
  })
}

fn scale_for(points: [Point]) -> Scale {
  var scale = Scale { lean: 1.5, gap: 1.25 }
  for point in points {
    scale.lean = max(scale.lean, point.lean.abs() * 1.2)
    scale.gap = max(scale.gap, point.gap * 1.2)
  }

  scale
}

data Label { point: Point, text: Text, x: F64, y: F64 }

// A name goes just over its dot, and is lifted a line at a time until it's clear of the others.
fn place_labels(points: [Point], scale: Scale) -> List<Label> {
  var labels = List<Label>()
  for point in points {
    text = short_name(point.name, points)
    var label = Label { point, text, x: scale.x(point.lean), y: scale.y(point.gap) - 11.0 }
    while labels.any(other => overlap(label, other)) { label.y -= line_height }
    labels.push(label)
  }

  labels
}

const line_height = 14.0
const letter_width = 7.0

fn overlap(a: Label, b: Label) -> Bool {
  room = F64(a.text.char_count() + b.text.char_count()) * letter_width / 2.0
  (a.x - b.x).abs() < room and (a.y - b.y).abs() < line_height - 1.0
}

// A first name is enough unless two people have it.
fn short_name(name: Str, points: [Point]) -> Text {
  first = name.trim().cut(' ').0
  if points.count(other => other.name.trim().cut(' ').0 == first) > 1 { name } else { first }
}

pub view ClassMap(standings: List<Standing>) {
  live points = points_of(standings)
  live scale = scale_for(@points)
  live labels = place_labels(@points, @scale)

  <svg
    class="map"
    viewBox="0 0 480 310"
    role="img"
    aria-label="Each trainee's lean and average gap"
  >
    <Regions scale={@scale}/>
    for label in @labels key label.point.id {
      point = label.point
      <g class="trainee verdict-{point.verdict.name}">
        <line x1={label.x} y1={label.y + 3.0} x2={label.x} y2={@scale.y(point.gap)}/>
        <circle cx={label.x} cy={@scale.y(point.gap)} r="5.5"/>
      </g>
    }
    for label in @labels key label.point.id {
      <text class="name" x={label.x} y={label.y}>{label.text}</text>
    }
  </svg>
}

view Regions(scale: Scale) {
  live line = scale.y(0.5)

  <rect class="verdict-inconsistent" x={left} y={top} width={right - left} height={@line - top}/>
  <Band verdict={:strict} from={left} to={scale.x(-0.5)} y={@line}/>
  <Band verdict={:on_the_mark} from={scale.x(-0.5)} to={scale.x(0.5)} y={@line}/>
  <Band verdict={:generous} from={scale.x(0.5)} to={right} y={@line}/>
  <text class="axis" x={left} y={top - 7.0}>"↑ Gives the same sample different grades"</text>
  <text class="axis" x={left} y={bottom + 30.0}>"← Stricter"</text>
  <text class="axis" x={middle} y={bottom + 30.0} text-anchor="middle">"Reference"</text>
  <text class="axis" x={right} y={bottom + 30.0} text-anchor="end">"More generous →"</text>
}

// A band runs a little under the axis, so that the dots on it are inside.
view Band(verdict: Verdict, from: F64, to: F64, y: F64) {
  <rect class="verdict-{verdict.name}" x={from} y={y} width={to - from} height={bottom + 14.0 - y}/>
}
