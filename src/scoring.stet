// How a trainee is judged. There are two separate questions: whether they agree with themselves,
// and whether they agree with the reference.
import fields
import ../share/grades { Grade }

// One sample, and each grade that one trainee gave it.
pub data Graded { reference: Grade, grades: List<Grade> }

// Every two grades that a trainee gave the same sample are a pair. `total_gap` adds up how many
// steps of the scale lie between the two.
pub data Consistency { samples: Int, pairs: Int, differing: Int, total_gap: Int }

// How many grades there were on each side of the reference, and how many steps away in all.
pub data Lean { below: Int, equal: Int, above: Int, steps_below: Int, steps_above: Int }

// The first four are all steady. `scattered` misses the reference, but not mostly to one side.
pub type Verdict = on_the_mark | strict | generous | scattered | inconsistent | untested

pub data Score { consistency: Consistency, lean: Lean, verdict: Verdict }

pub Consistency is fields.Fields
pub Lean is fields.Fields
pub Score is fields.Fields

pub fn score(samples: [Graded]) -> Score {
  // Nobody is called inconsistent who always gave the same sample the same grade.
  claim if every sample in samples { is_unwavering(sample.grades) } {
    result.verdict != :inconsistent
  }

  // A trainee gets a verdict just when they've graded some sample twice.
  claim (result.verdict == :untested) == (every sample in samples { sample.grades.size < 2 })

  // Nobody is called strict or generous without a grade on that side of its reference.
  claim if result.verdict == :strict {
    any sample in samples { has_grade_below(sample) }
  }

  claim if result.verdict == :generous {
    any sample in samples { has_grade_above(sample) }
  }

  (consistency, lean) =
    (consistency_of(samples.map(sample => copy sample.grades)), lean_of(samples))
  Score { consistency, lean, verdict: verdict_for(consistency, lean) }
}

spec fn is_unwavering(grades: [Grade]) -> Bool {
  every a in grades {
    every b in grades { a == b }
  }
}

spec fn has_grade_below(sample: Graded) -> Bool {
  any grade in sample.grades { grade.points < sample.reference.points }
}

spec fn has_grade_above(sample: Graded) -> Bool {
  any grade in sample.grades { grade.points > sample.reference.points }
}

// This is given nothing but a trainee's own grades, in a list for each sample.
fn consistency_of(samples: [List<Grade>]) -> Consistency {
  claim if every grades in samples { is_unwavering(grades) } { result.total_gap == 0 }

  repeated = samples.filter(grades => grades.size >= 2)
  Consistency {
    samples: repeated.size,
    pairs: repeated.sum(grades => grades.size * (grades.size - 1) / 2),
    differing: repeated.sum(differing_pairs),
    total_gap: repeated.sum(total_gap),
  }
}

// These two count each pair once, from its higher grade.
fn differing_pairs(grades: List<Grade>) -> Int {
  grades.sum(high => grades.count(low => high.points > low.points))
}

fn total_gap(grades: List<Grade>) -> Int {
  claim if is_unwavering(grades) { result == 0 }

  grades.sum(high => grades.sum(low => steps_down(high, low)))
}

fn steps_down(from: Grade, to: Grade) -> Int { max(from.points - to.points, 0) }

// Every grade counts here, even of a sample that was graded once.
fn lean_of(samples: [Graded]) -> Lean {
  claim if result.below > 0 {
    any sample in samples { has_grade_below(sample) }
  }

  claim if result.above > 0 {
    any sample in samples { has_grade_above(sample) }
  }

  Lean {
    below: samples.sum(it => it.grades.count(grade => grade.points < it.reference.points)),
    equal: samples.sum(it => it.grades.count(grade => grade == it.reference)),
    above: samples.sum(it => it.grades.count(grade => grade.points > it.reference.points)),
    steps_below: samples.sum(it => it.grades.sum(grade => steps_down(it.reference, grade))),
    steps_above: samples.sum(it => it.grades.sum(grade => steps_down(grade, it.reference))),
  }
}

// Each line is drawn at an average of half a grade. Consistency comes first, since someone who
// doesn't agree with themselves isn't steadily anything. To be strict or generous, half of their
// grades also have to be on that side, so that one wild miss isn't taken for a habit.
fn verdict_for(consistency: Consistency, lean: Lean) -> Verdict {
  if consistency.samples == 0 { return :untested }
  if is_half_or_more(consistency.total_gap, consistency.pairs) { return :inconsistent }

  count = lean.below + lean.equal + lean.above
  net = lean.steps_above - lean.steps_below
  if is_half_or_more(-net, count) and is_half_or_more(lean.below, count) { return :strict }
  if is_half_or_more(net, count) and is_half_or_more(lean.above, count) { return :generous }
  if is_half_or_more(lean.steps_below + lean.steps_above, count) {
    :scattered
  } else {
    :on_the_mark
  }
}

fn is_half_or_more(part: Int, whole: Int) -> Bool { part > 0 and 2 * part >= whole }

// Consistency depends only on the trainee's own grades of the samples that they graded twice or
// more. So it's the same whatever the references are, and whatever else they graded once.
pub proof fn only_own_repeats_count(these: [Graded], those: [Graded]) {
  require these.map(it => it.grades).filter(grades => grades.size >= 2)
    == those.map(it => it.grades).filter(grades => grades.size >= 2)
  claim score(these).consistency == score(those).consistency
  claim (score(these).verdict == :inconsistent) == (score(those).verdict == :inconsistent)
}
