// The class in one picture. Across is how a trainee leans from the reference, and up is how much
// they disagree with themselves, so steady trainees lie along the bottom.
import unicode
import ../../src/results { Standing }
import ../../src/scoring { Verdict }
import ./verdicts

// The plot's edges, in the drawing's own units.
const left = 20.0
const right = 460.0
const top = 20.0
const bottom = 270.0
const band_bottom = bottom + 14.0  // A little under the axis, so that the dots on it are inside.
const middle = (left + right) / 2.0

// The lines between the verdicts are at this gap, and at this lean to each side.
const half_a_grade = 0.5

// How many grades the plot reaches to each side, and upward.
data Scale { lean: F64, gap: F64 }

fn Scale.x(self, lean: F64) -> F64 { middle + lean / @lean * (right - middle) }
fn Scale.y(self, gap: F64) -> F64 { bottom - gap / @gap * (bottom - top) }

// One trainee on the map.
data Dot { key id: Text, name: Text, verdict: Verdict, lean: F64, gap: F64 }

// Someone who graded no repeats has no height, and isn't drawn.
fn dots_of(standings: [Standing]) -> List<Dot> {
  standings.filter_map(it => Dot {
    id: it.id,
    name: it.name,
    verdict: it.score.verdict,
    lean: try verdicts.average_lean(it.score.lean),
    gap: try verdicts.average_gap(it.score.consistency),
  })
}

fn scale_for(dots: [Dot]) -> Scale {
  var scale = Scale { lean: 1.5, gap: 1.25 }
  for dot in dots {
    scale.lean = max(scale.lean, dot.lean.abs() * 1.2)
    scale.gap = max(scale.gap, dot.gap * 1.2)
  }

  scale
}

data Label { dot: Dot, text: Text, x: F64, y: F64, width: F64 }

// A name is centered on its dot, or as nearly as the plot's edges allow, and takes the first line
// that's clear of the others. If there's none, or it's wider than the plot, it's left off.
fn place_labels(dots: [Dot], scale: Scale) -> List<Label> {
  var labels = List<Label>()
  for dot in dots {
    text = unicode.words(short_name(dot.name, dots)).join(" ")
    width = text.char_list().sum(letter_width)
    if width > right - left { continue }

    x = max(left + width / 2.0, min(scale.x(dot.lean), right - width / 2.0))
    places = heights_for(dot, scale).map(y => Label { dot, text, x, y, width })
    clear = places.first_where(place => not labels.any(other => overlap(place, other)))
    labels.push(copy (clear else continue))
  }

  labels
}

// A name's y is its baseline. Its letters reach up from that, and their tails hang under it.
const letter_height = 10.0
const tail_depth = 3.0
const line_height = 14.0
const most_lines = 18  // in the height of the plot

const dot_radius = 5.5
const clearance = dot_radius + 2.5  // from a dot's center to the nearest name

// The lines over a dot, and then those under it. They stop where steady meets inconsistent, since a
// name on the other side would be misread.
fn heights_for(dot: Dot, scale: Scale) -> List<F64> {
  (center, line) = (scale.y(dot.gap), scale.y(half_a_grade))
  (highest, lowest) = if dot.verdict is :inconsistent { (top, line) } else { (line, band_bottom) }
  first_over = center - (clearance + tail_depth)
  first_under = center + (clearance + letter_height)
  over = List.filled_by(most_lines, i => first_over - F64(i) * line_height)
  under = List.filled_by(most_lines, i => first_under + F64(i) * line_height)
  (over + under).filter(y => highest <= y - letter_height and y <= lowest)
}

// Fonts differ, so this is only a guess. Each name is stretched or squeezed to the sum of these.
// An accented letter is mostly as wide as an ordinary one, but 'í' is narrow, and common enough in
// names such as María Rodríguez to stretch them. A rarer one, such as 'ï', is left to stretch.
fn letter_width(letter: Char) -> F64 {
  match letter {
    '\'' | 'i' | 'j' | 'l' => 3.0
    ' ' | '.' | '-' | 'I' | 'f' | 'í' | 'r' | 't' => 3.5
    'M' | 'W' | 'm' | 'w' => 10.5
    else => if unicode.is_upper(letter) { 8.5 } else { 7.0 * F64(unicode.char_width(letter)) }
  }
}

fn overlap(a: Label, b: Label) -> Bool {
  room = (a.width + b.width) / 2.0 + letter_width(' ')
  (a.x - b.x).abs() < room and (a.y - b.y).abs() < line_height - 1.0
}

// A first name is enough unless two people have it.
fn short_name(name: Str, dots: [Dot]) -> Text {
  first = name.trim().cut(' ').0
  if dots.count(other => other.name.trim().cut(' ').0 == first) > 1 { name } else { first }
}

pub view ClassMap(standings: List<Standing>) {
  live dots = dots_of(standings)
  live scale = scale_for(@dots)
  live labels = place_labels(@dots, @scale)
  live unnamed = @dots.size - @labels.size

  <svg
    class="map"
    viewBox="0 0 480 310"
    role="img"
    aria-label="Each trainee's lean and average gap"
  >
    <Regions scale={@scale}/>
    for dot in @dots {
      (x, y) = (@scale.x(dot.lean), @scale.y(dot.gap))
      <g class="trainee verdict-{dot.verdict.name}">
        if @labels.first_where(label => label.dot.id == dot.id) is some(label) {
          <line
            x1={x}
            y1={if label.y < y { label.y + tail_depth } else { label.y - letter_height }}
            x2={x}
            y2={y}
          />
        }
        <circle cx={x} cy={y} r={dot_radius}/>
      </g>
    }
    for label in @labels key label.dot.id {
      <text
        class="name"
        x={label.x}
        y={label.y}
        textLength={label.width}
        lengthAdjust="spacingAndGlyphs"
      >
        {label.text}
      </text>
    }
    if @unnamed > 0 {
      <text class="axis" x={right} y={top - 7.0} text-anchor="end">
        "No room for {@unnamed.with_noun("name", "names")}"
      </text>
    }
  </svg>
}

view Regions(scale: Scale) {
  live line = scale.y(half_a_grade)

  <rect class="verdict-inconsistent" x={left} y={top} width={right - left} height={@line - top}/>
  <Band verdict={:strict} from={left} to={scale.x(-half_a_grade)} y={@line}/>
  <Band verdict={:on_the_mark} from={scale.x(-half_a_grade)} to={scale.x(half_a_grade)} y={@line}/>
  <Band verdict={:generous} from={scale.x(half_a_grade)} to={right} y={@line}/>
  <text class="axis" x={left} y={top - 7.0}>"↑ Gives the same sample different grades"</text>
  <text class="axis" x={left} y={bottom + 30.0}>"← Stricter"</text>
  <text class="axis" x={middle} y={bottom + 30.0} text-anchor="middle">"Reference"</text>
  <text class="axis" x={right} y={bottom + 30.0} text-anchor="end">"More generous →"</text>
}

view Band(verdict: Verdict, from: F64, to: F64, y: F64) {
  <rect class="verdict-{verdict.name}" x={from} y={y} width={to - from} height={band_bottom - y}/>
}
