// A score in words.
import ../../src/scoring { Consistency, Lean, Verdict }

pub table title(verdict: Verdict) -> Str {
  :on_the_mark  => "On the mark"
  :strict       => "Steadily too strict"
  :generous     => "Steadily too generous"
  :scattered    => "Steady, but off the mark"
  :inconsistent => "Inconsistent"
  :untested     => "No repeats graded"
}

pub table meaning(verdict: Verdict) -> Str {
  :on_the_mark  => "The repeats agreed, to within half a grade on average. As a whole, the grades were close to the references."
  :strict       => "The repeats agreed, to within half a grade on average. As a whole, the grades were below the references. The eye is reliable, and only the bar needs lowering."
  :generous     => "The repeats agreed, to within half a grade on average. As a whole, the grades were above the references. The eye is reliable, and only the bar needs raising."
  :scattered    => "The repeats agreed, to within half a grade on average. As a whole, the grades missed the references, with no steady lean. Go over the samples that were furthest out."
  :inconsistent => "The same sample got different grades. Moving the bar won't help, so work on a fixed routine for inspecting a bale."
  :untested     => "No sample was graded twice, so there's no telling how steady the grades are."
}

pub view VerdictBadge(verdict: Verdict) {
  <span class="badge verdict verdict-{verdict.name}">{title(verdict)}</span>
}

pub fn grade_count(lean: Lean) -> Int { lean.below + lean.equal + lean.above }

// In grades. It's negative for someone who is strict.
pub fn average_lean(lean: Lean) -> F64? {
  count = grade_count(lean)
  if count == 0 { none } else { F64(lean.steps_above - lean.steps_below) / F64(count) }
}

pub fn average_gap(consistency: Consistency) -> F64? { F64(try consistency.average_gap) }

pub fn lean_text(lean: Lean) -> Text {
  steps = average_lean(lean) else return "–"
  if steps == 0.0 { return "Level" }
  "{steps.abs().to_fixed(2)} {if steps < 0.0 { "below" } else { "above" }}"
}

pub fn gap_text(consistency: Consistency) -> Text {
  gap = consistency.average_gap?.round(2, :half_up) else return "–"
  F64(gap).to_fixed(2)
}

pub fn matches_text(consistency: Consistency) -> Text {
  if consistency.pairs == 0 { return "–" }
  "{consistency.pairs - consistency.differing} of {consistency.pairs}"
}

// A verdict that rests on so few repeats could be luck.
pub fn is_thin(consistency: Consistency) -> Bool { 1 <= consistency.samples < 3 }

pub view Method() {
  <details>
    <summary>"How this is worked out"</summary>
    <div class="stack method">
      <p>
        <b>"Consistency"</b>
        " compares only a trainee's own grades. Every two that they gave the same sample are a pair, and a sample that they graded once is left out. A sample's gap is the average distance between the two grades of its pairs. Their average gap is the average of those gaps, so each repeated sample counts the same, however often it was out. If that's half a grade or more, before any rounding, they're inconsistent."
      </p>
      <p>
        <b>"Lean"</b>
        " compares each of their grades with its reference. A steady trainee is too strict if they average half a grade or more below it, and at least half of their grades are below. Too generous is the same, but above. Anyone else who is steady is on the mark, if they miss by under half a grade on average."
      </p>
      <p>
        <b>"Stages."</b>
        " Wastepaper doesn't keep, so the buyer can record that a sample has changed. That starts a new stage, which counts as a sample of its own. Pairs are made only within a stage, and each grade is compared with its own stage's reference. Where a course counted several stages of a sample, each is labeled by its first session that counts."
      </p>
    </div>
  </details>
}
