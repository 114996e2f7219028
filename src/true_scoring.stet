// What it takes for a score to be true, and what follows from that. Only proofs can use this file.
part of scoring

// "Verdicts" in NOTES.md, written a second time. It shares no helper with the code.
pub spec fn verdict_due(samples: [Graded]) -> Verdict {
  if pairs_in(samples) == 0 { return :untested }

  repeats = repeats_in(samples)
  parts = parts_for(repeats)
  if 2 * sum_of_gaps(repeats, parts) >= repeats.size * parts { return :inconsistent }

  misses = misses_in(samples)
  if 2 * misses.sum() <= -misses.size and 2 * misses.count(miss => miss < 0) >= misses.size {
    return :strict
  }

  if 2 * misses.sum() >= misses.size and 2 * misses.count(miss => miss > 0) >= misses.size {
    return :generous
  }

  if 2 * misses.sum(miss => miss.abs()) < misses.size { :on_the_mark } else { :scattered }
}

spec fn pairs_in(samples: [Graded]) -> Int { samples.sum(it => gaps_between(it.grades).size) }

// The average gap, in whole millionths of a grade.
spec fn millionths_due(samples: [Graded]) -> Int? {
  repeats = repeats_in(samples)
  parts = parts_for(repeats)
  if repeats.size * parts <= 0 { return none }
  1_000_000 * sum_of_gaps(repeats, parts) / (repeats.size * parts)
}

// The grades of each sample that was graded twice or more.
spec fn repeats_in(samples: [Graded]) -> [List<Grade>] {
  samples.map(it => it.grades).filter(grades => grades.size >= 2)
}

// A sample's gap is the average distance between every two of its grades. These are counted in
// parts of a grade, so that they're whole numbers.
spec fn sum_of_gaps(repeats: [List<Grade>], parts: Int) -> Int {
  repeats.sum(grades => gaps_between(grades).sum() * (parts / max(gaps_between(grades).size, 1)))
}

// A number of parts that each sample's count of pairs divides.
spec fn parts_for(repeats: [List<Grade>]) -> Int {
  latest = repeats.last() else return 1
  parts_for(repeats[..repeats.size - 1]) * gaps_between(latest).size
}

// How far apart every two of these grades are.
spec fn gaps_between(grades: [Grade]) -> [Int] {
  latest = grades.last() else return []
  earlier = grades[..grades.size - 1]
  gaps_between(earlier) + earlier.map(grade => steps_over(grade, latest).abs())
}

// How far each grade is above its reference.
spec fn misses_in(samples: [Graded]) -> [Int] {
  samples.flat_map(it => it.grades.map(grade => steps_over(grade, it.reference)))
}

// This goes by a grade's place in the scale, which starts with the best, and not by its points.
spec fn steps_over(grade: Grade, other: Grade) -> Int { Int(other) - Int(grade) }

pub spec fn is_unwavering(grades: [Grade]) -> Bool {
  every a in grades {
    every b in grades { a == b }
  }
}

spec fn has_grade_below(sample: Graded) -> Bool {
  any grade in sample.grades { grade.points < sample.reference.points }
}

spec fn has_grade_above(sample: Graded) -> Bool {
  any grade in sample.grades { grade.points > sample.reference.points }
}

// ## What follows

// Consistency depends only on the trainee's own grades of the samples that they graded twice or
// more. So it's the same whatever the references are, and whatever else they graded once.
pub proof fn only_own_repeats_count(these: [Graded], those: [Graded]) {
  require these.map(it => it.grades).filter(grades => grades.size >= 2)
    == those.map(it => it.grades).filter(grades => grades.size >= 2)
  claim score(these).consistency == score(those).consistency
  claim (score(these).verdict == :inconsistent) == (score(those).verdict == :inconsistent)

  steadiness_shows(these)
  steadiness_shows(those)
}

// Wherever the lines are drawn, the plain cases must never be taken for one another.
pub proof fn plain_cases_are_told_apart(samples: [Graded]) {
  require any sample in samples { sample.grades.size >= 2 }

  spec verdict = score(samples).verdict
  spec is_steady = every sample in samples { is_unwavering(sample.grades) }
  spec misses = misses_in(samples)
  claim if every miss in misses { miss == 0 } { verdict == :on_the_mark }
  claim if is_steady and every miss in misses { miss < 0 } { verdict == :strict }
  claim if is_steady and every miss in misses { miss > 0 } { verdict == :generous }
  claim if every sample in samples { never_agrees(sample.grades) } { verdict == :inconsistent }

  steadiness_shows(samples)
  misses_add_up(samples)
  one_sided_misses(misses)
  prove repeats_in(samples).size > 0 and misses.size > 0
  prove if every miss in misses { miss == 0 } { is_steady } by { hitting_is_steady(samples) }
  prove if is_steady { verdict_due(samples) != :inconsistent }
  prove if every sample in samples { never_agrees(sample.grades) } {
    repeats_in(samples).count(grades => never_agrees(grades)) == repeats_in(samples).size
  }
}

// No sample can outweigh the rest, however often it was out. Someone who never agrees with
// themselves on half of their repeats is inconsistent, and someone who wavers on under an eighth of
// them isn't.
pub proof fn no_sample_decides_alone(samples: [Graded]) {
  spec repeats = repeats_in(samples)
  spec is_inconsistent = score(samples).verdict == :inconsistent
  claim if 0 < repeats.size <= 2 * repeats.count(grades => never_agrees(grades)) { is_inconsistent }
  claim if 8 * repeats.count(grades => not is_unwavering(grades)) < repeats.size {
    not is_inconsistent
  }

  steadiness_shows(samples)
}

// A repeated sample counts by its gap alone, and not by how often it was out. So a trainee's
// consistency is the same if each is replaced by one with the same gap and any number of grades.
pub proof fn repeats_weigh_the_same(these: [Graded], those: [Graded]) {
  require have_same_gaps(repeats_in(these), repeats_in(those))
  claim (score(these).verdict == :inconsistent) == (score(those).verdict == :inconsistent)
  claim score(these).consistency.average_gap?.units == score(those).consistency.average_gap?.units

  steadiness_shows(these)
  steadiness_shows(those)
  same_gaps_same_average(repeats_in(these), repeats_in(those))
}

spec fn have_same_gaps(these: [List<Grade>], those: [List<Grade>]) -> Bool {
  these.size == those.size and every i in 0..these.size {
    gaps_between(these[i]).sum() * gaps_between(those[i]).size
      == gaps_between(those[i]).sum() * gaps_between(these[i]).size
  }
}

spec fn never_agrees(grades: [Grade]) -> Bool {
  every j in 0..grades.size {
    every i in 0..j { grades[i] != grades[j] }
  }
}
