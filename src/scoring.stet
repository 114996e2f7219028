// How a trainee is judged. There are two separate questions: whether they agree with themselves,
// and whether they agree with the reference.
part proofs/scoring

import fields
import ../share/grades { Grade }

// One sample, and each grade that one trainee gave it.
pub data Graded { reference: Grade, grades: List<Grade> }

// Every two grades that a trainee gave the same sample are a pair. `total_gap` adds up how many
// steps of the scale lie between the two.
pub data Consistency { samples: Int, pairs: Int, differing: Int, total_gap: Int }

// How many grades there were on each side of the reference, and how many steps away in all.
pub data Lean { below: Int, equal: Int, above: Int, steps_below: Int, steps_above: Int }

// The first four are all steady. `scattered` misses the reference, but not mostly to one side.
pub type Verdict = on_the_mark | strict | generous | scattered | inconsistent | untested

pub data Score { consistency: Consistency, lean: Lean, verdict: Verdict }

pub Consistency is fields.Fields
pub Lean is fields.Fields
pub Score is fields.Fields

pub fn score(samples: [Graded]) -> Score {
  // The verdict is just the one that's due, and so are the figures that it rests on.
  claim result.verdict == verdict_due(samples)
  claim result.consistency.pairs == pairs_in(samples)
  claim result.consistency.total_gap == gaps_in(samples)

  // Nobody is called inconsistent who always gave the same sample the same grade.
  claim if every sample in samples { is_unwavering(sample.grades) } {
    result.verdict != :inconsistent
  }

  // A trainee gets a verdict just when they've graded some sample twice.
  claim (result.verdict == :untested) == (every sample in samples { sample.grades.size < 2 })

  // Nobody is called strict or generous without a grade on that side of its reference.
  claim if result.verdict == :strict {
    any sample in samples { has_grade_below(sample) }
  }

  claim if result.verdict == :generous {
    any sample in samples { has_grade_above(sample) }
  }

  (consistency, lean) =
    (consistency_of(samples.map(sample => copy sample.grades)), lean_of(samples))

  // Each figure is the one that `verdict_due` goes by.
  proof misses_add_up(samples)
  proof pairs_add_up(samples)
  prove consistency.pairs == pairs_in(samples)
  prove consistency.total_gap == gaps_in(samples)
  prove (consistency.samples == 0) == (pairs_in(samples) == 0)
  prove (consistency.samples == 0) == (every sample in samples { sample.grades.size < 2 })
  prove if consistency.samples > 0 { misses_in(samples).size > 0 }
  prove pairs_in(samples) >= 0
  prove misses_in(samples).size == lean.below + lean.equal + lean.above
  prove misses_in(samples).count(miss => miss < 0) == lean.below
  prove misses_in(samples).count(miss => miss > 0) == lean.above
  prove misses_in(samples).sum() == lean.steps_above - lean.steps_below
  prove misses_in(samples).sum(miss => miss.abs()) == lean.steps_above + lean.steps_below
  Score { consistency, lean, verdict: verdict_for(consistency, lean) }
}

// "Verdicts" in NOTES.md, written a second time. It shares no helper with the code.
pub spec fn verdict_due(samples: [Graded]) -> Verdict {
  if pairs_in(samples) == 0 { return :untested }

  repeats = repeats_in(samples)
  parts = parts_for(repeats)
  if 2 * sum_of_gaps(repeats, parts) >= repeats.size * parts { return :inconsistent }

  misses = misses_in(samples)
  if 2 * misses.sum() <= -misses.size and 2 * misses.count(miss => miss < 0) >= misses.size {
    return :strict
  }

  if 2 * misses.sum() >= misses.size and 2 * misses.count(miss => miss > 0) >= misses.size {
    return :generous
  }

  if 2 * misses.sum(miss => miss.abs()) < misses.size { :on_the_mark } else { :scattered }
}

spec fn pairs_in(samples: [Graded]) -> Int { samples.sum(it => gaps_between(it.grades).size) }
spec fn gaps_in(samples: [Graded]) -> Int { samples.sum(it => gaps_between(it.grades).sum()) }

// The grades of each sample that was graded twice or more.
spec fn repeats_in(samples: [Graded]) -> [List<Grade>] {
  samples.map(it => it.grades).filter(grades => grades.size >= 2)
}

// A sample's gap is the average distance between every two of its grades. These are counted in
// parts of a grade, so that they're whole numbers.
spec fn sum_of_gaps(repeats: [List<Grade>], parts: Int) -> Int {
  repeats.sum(grades => gaps_between(grades).sum() * (parts / max(gaps_between(grades).size, 1)))
}

// A number of parts that each sample's count of pairs divides.
spec fn parts_for(repeats: [List<Grade>]) -> Int {
  latest = repeats.last() else return 1
  parts_for(repeats[..repeats.size - 1]) * gaps_between(latest).size
}

// How far apart every two of these grades are.
spec fn gaps_between(grades: [Grade]) -> [Int] {
  latest = grades.last() else return []
  earlier = grades[..grades.size - 1]
  gaps_between(earlier) + earlier.map(grade => steps_over(grade, latest).abs())
}

// How far each grade is above its reference.
spec fn misses_in(samples: [Graded]) -> [Int] {
  samples.flat_map(it => it.grades.map(grade => steps_over(grade, it.reference)))
}

// This goes by a grade's place in the scale, which starts with the best, and not by its points.
spec fn steps_over(grade: Grade, other: Grade) -> Int { Int(other) - Int(grade) }

pub spec fn is_unwavering(grades: [Grade]) -> Bool {
  every a in grades {
    every b in grades { a == b }
  }
}

spec fn has_grade_below(sample: Graded) -> Bool {
  any grade in sample.grades { grade.points < sample.reference.points }
}

spec fn has_grade_above(sample: Graded) -> Bool {
  any grade in sample.grades { grade.points > sample.reference.points }
}

// This is given nothing but a trainee's own grades, in a list for each sample.
fn consistency_of(samples: [List<Grade>]) -> Consistency {
  claim if every grades in samples { is_unwavering(grades) } { result.total_gap == 0 }
  claim result.total_gap
    == samples.filter(grades => grades.size >= 2).sum(grades => gap_from_above(grades))

  repeated = samples.filter(grades => grades.size >= 2)
  Consistency {
    samples: repeated.size,
    pairs: repeated.sum(grades => grades.size * (grades.size - 1) / 2),
    differing: repeated.sum(differing_pairs),
    total_gap: repeated.sum(total_gap),
  }
}

// These two count each pair once, from its higher grade.
fn differing_pairs(grades: List<Grade>) -> Int {
  grades.sum(high => grades.count(low => high.points > low.points))
}

fn total_gap(grades: List<Grade>) -> Int {
  claim if is_unwavering(grades) { result == 0 }
  claim result == gap_from_above(grades)

  grades.sum(high => grades.sum(low => steps_down(high, low)))
}

fn steps_down(from: Grade, to: Grade) -> Int { max(from.points - to.points, 0) }

// Every grade counts here, even of a sample that was graded once.
fn lean_of(samples: [Graded]) -> Lean {
  claim if result.below > 0 {
    any sample in samples { has_grade_below(sample) }
  }

  claim if result.above > 0 {
    any sample in samples { has_grade_above(sample) }
  }

  Lean {
    below: samples.sum(it => it.grades.count(grade => grade.points < it.reference.points)),
    equal: samples.sum(it => it.grades.count(grade => grade == it.reference)),
    above: samples.sum(it => it.grades.count(grade => grade.points > it.reference.points)),
    steps_below: samples.sum(it => it.grades.sum(grade => steps_down(it.reference, grade))),
    steps_above: samples.sum(it => it.grades.sum(grade => steps_down(grade, it.reference))),
  }
}

// Each line is drawn at an average of half a grade. Consistency comes first, since someone who
// doesn't agree with themselves isn't steadily anything. To be strict or generous, half of their
// grades also have to be on that side, so that one wild miss isn't taken for a habit.
fn verdict_for(consistency: Consistency, lean: Lean) -> Verdict {
  if consistency.samples == 0 { return :untested }
  if is_half_or_more(consistency.total_gap, consistency.pairs) { return :inconsistent }

  count = lean.below + lean.equal + lean.above
  net = lean.steps_above - lean.steps_below
  if is_half_or_more(-net, count) and is_half_or_more(lean.below, count) { return :strict }
  if is_half_or_more(net, count) and is_half_or_more(lean.above, count) { return :generous }
  if is_half_or_more(lean.steps_below + lean.steps_above, count) {
    :scattered
  } else {
    :on_the_mark
  }
}

fn is_half_or_more(part: Int, whole: Int) -> Bool { part > 0 and 2 * part >= whole }

// Consistency depends only on the trainee's own grades of the samples that they graded twice or
// more. So it's the same whatever the references are, and whatever else they graded once.
pub proof fn only_own_repeats_count(these: [Graded], those: [Graded]) {
  require these.map(it => it.grades).filter(grades => grades.size >= 2)
    == those.map(it => it.grades).filter(grades => grades.size >= 2)
  claim score(these).consistency == score(those).consistency
  claim (score(these).verdict == :inconsistent) == (score(those).verdict == :inconsistent)
}

// Wherever the lines are drawn, the plain cases must never be taken for one another.
pub proof fn plain_cases_are_told_apart(samples: [Graded]) {
  require any sample in samples { sample.grades.size >= 2 }

  spec verdict = score(samples).verdict
  spec is_steady = every sample in samples { is_unwavering(sample.grades) }
  spec misses = misses_in(samples)
  claim if every miss in misses { miss == 0 } { verdict == :on_the_mark }
  claim if is_steady and every miss in misses { miss < 0 } { verdict == :strict }
  claim if is_steady and every miss in misses { miss > 0 } { verdict == :generous }
  claim if every sample in samples { never_agrees(sample.grades) } { verdict == :inconsistent }

  prove every sample in samples {
    if never_agrees(sample.grades) {
      gaps_between(sample.grades).sum() >= gaps_between(sample.grades).size
    }
  } by {
    disagreement_shows(sample.grades)
  }
}

// No sample can outweigh the rest, however often it was out. Someone who never agrees with
// themselves on half of their repeats is inconsistent, and someone who wavers on under an eighth of
// them isn't.
pub proof fn no_sample_decides_alone(samples: [Graded]) {
  spec repeats = repeats_in(samples)
  spec is_inconsistent = score(samples).verdict == :inconsistent
  claim if 0 < repeats.size <= 2 * repeats.count(grades => never_agrees(grades)) { is_inconsistent }
  claim if 8 * repeats.count(grades => not is_unwavering(grades)) < repeats.size {
    not is_inconsistent
  }
}

spec fn never_agrees(grades: [Grade]) -> Bool {
  every j in 0..grades.size {
    every i in 0..j { grades[i] != grades[j] }
  }
}
