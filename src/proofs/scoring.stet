// Why the totals that scoring.stet works out are those that `verdict_due` speaks of.
part of scoring

proof fn pairs_add_up(samples: [Graded]) {
  spec repeated = samples.map(it => it.grades).filter(grades => grades.size >= 2)
  claim pairs_in(samples) == repeated.sum(grades => grades.size * (grades.size - 1) / 2)
  claim pairs_in(samples) >= repeated.size
  claim (pairs_in(samples) == 0) == (repeated.size == 0)

  if samples.last() is some(last) {
    pairs_add_up(samples[..samples.size - 1])
    count_of_pairs(last.grades)
  }
}

proof fn count_of_pairs(grades: [Grade]) {
  claim 2 * gaps_between(grades).size == grades.size * (grades.size - 1)

  if grades.size > 0 { count_of_pairs(grades[..grades.size - 1]) }
}

spec fn gap_from_above(grades: [Grade]) -> Int {
  grades.sum(high => grades.sum(low => steps_down(high, low)))
}

proof fn distances_add_up(grades: [Grade]) {
  claim gaps_between(grades).sum() == gap_from_above(grades)

  if grades.size > 0 { distances_add_up(grades[..grades.size - 1]) }
}

spec fn are_repeats(repeats: [List<Grade>]) -> Bool {
  every grades in repeats { grades.size >= 2 }
}

// Whether a grade that's cut into this many parts makes each sample's gap a whole number of them.
spec fn is_fine_enough(repeats: [List<Grade>], parts: Int) -> Bool {
  parts > 0 and every grades in repeats {
    gaps_between(grades).size > 0 and parts % gaps_between(grades).size == 0
  }
}

proof fn parts_are_fine_enough(repeats: [List<Grade>]) {
  require are_repeats(repeats)
  claim is_fine_enough(repeats, parts_for(repeats))

  if repeats.size > 0 { parts_are_fine_enough(repeats[..repeats.size - 1]) }
}

proof fn finer_parts(repeats: [List<Grade>], parts: Int, factor: Int) {
  require is_fine_enough(repeats, parts) and factor > 0
  claim is_fine_enough(repeats, parts * factor)
  claim sum_of_gaps(repeats, parts * factor) == sum_of_gaps(repeats, parts) * factor

  if repeats.last() is some(last) {
    finer_parts(repeats[..repeats.size - 1], parts, factor)
    quotient_scales(parts, gaps_between(last).size, factor)
  }
}

proof fn quotient_scales(whole: Int, divisor: Int, factor: Int) {
  require whole > 0 and divisor > 0 and factor > 0 and whole % divisor == 0
  claim (whole * factor) % divisor == 0 and (whole * factor) / divisor == (whole / divisor) * factor
}

// The last sample's gap is added to the others' as one fraction is to another.
proof fn adding_a_gap(repeats: [List<Grade>]) {
  require are_repeats(repeats) and repeats.size > 0

  spec earlier = repeats[..repeats.size - 1]
  spec gaps = gaps_between(repeats[repeats.size - 1])
  claim sum_of_gaps(repeats, parts_for(repeats))
    == sum_of_gaps(earlier, parts_for(earlier)) * gaps.size + parts_for(earlier) * gaps.sum()

  parts_are_fine_enough(repeats)
  parts_are_fine_enough(earlier)
  finer_parts(earlier, parts_for(earlier), gaps.size)
  quotient_scales(gaps.size, gaps.size, parts_for(earlier))
}

proof fn misses_add_up(samples: [Graded]) {
  spec misses = misses_in(samples)
  spec below = samples.sum(it => it.grades.count(grade => grade.points < it.reference.points))
  spec equal = samples.sum(it => it.grades.count(grade => grade == it.reference))
  spec above = samples.sum(it => it.grades.count(grade => grade.points > it.reference.points))
  spec steps_below = samples.sum(it => it.grades.sum(grade => steps_down(it.reference, grade)))
  spec steps_above = samples.sum(it => it.grades.sum(grade => steps_down(grade, it.reference)))
  claim misses.size == below + equal + above
  claim misses.count(miss => miss < 0) == below
  claim misses.count(miss => miss > 0) == above
  claim misses.sum() == steps_above - steps_below
  claim misses.sum(miss => miss.abs()) == steps_above + steps_below

  if samples.last() is some(last) {
    misses_add_up(samples[..samples.size - 1])
    misses_of_one(last.grades, last.reference)
    prove misses
      == misses_in(samples[..samples.size - 1])
        + last.grades.map(grade => steps_over(grade, last.reference))
  }
}

proof fn misses_of_one(grades: [Grade], reference: Grade) {
  spec misses = grades.map(grade => steps_over(grade, reference))
  spec below = grades.count(grade => grade.points < reference.points)
  spec above = grades.count(grade => grade.points > reference.points)
  spec steps_below = grades.sum(grade => steps_down(reference, grade))
  spec steps_above = grades.sum(grade => steps_down(grade, reference))
  claim misses.size == below + grades.count(grade => grade == reference) + above
  claim misses.count(miss => miss < 0) == below
  claim misses.count(miss => miss > 0) == above
  claim misses.sum() == steps_above - steps_below
  claim misses.sum(miss => miss.abs()) == steps_above + steps_below
}

proof fn disagreement_shows(grades: [Grade]) {
  require never_agrees(grades)
  claim every gap in gaps_between(grades) { gap >= 1 }

  if grades.size > 0 { disagreement_shows(grades[..grades.size - 1]) }
}

proof fn distances_are_bounded(grades: [Grade]) {
  claim every gap in gaps_between(grades) { 0 <= gap <= 4 }
  claim if is_unwavering(grades) {
    every gap in gaps_between(grades) { gap == 0 }
  }

  if grades.size > 0 { distances_are_bounded(grades[..grades.size - 1]) }
}

// A sample's gap is a grade or more if its grades never agree, is 0 if they always do, and is never
// over four grades.
proof fn gaps_are_bounded(repeats: [List<Grade>]) {
  require are_repeats(repeats)

  spec parts = parts_for(repeats)
  spec sum = sum_of_gaps(repeats, parts)
  claim parts > 0 and 0 <= sum <= 4 * repeats.size * parts
  claim sum >= parts * repeats.count(grades => never_agrees(grades))
  claim sum <= 4 * parts * repeats.count(grades => not is_unwavering(grades))

  parts_are_fine_enough(repeats)
  bounded_in_parts(repeats, parts)
}

proof fn steadiness_shows(samples: [Graded]) {
  spec repeats = repeats_in(samples)
  spec parts = parts_for(repeats)
  spec sum = sum_of_gaps(repeats, parts)
  spec is_over_the_line = 2 * sum >= repeats.size * parts
  claim (pairs_in(samples) == 0) == (repeats.size == 0) and parts > 0 and sum >= 0
  claim if repeats.size <= 2 * repeats.count(grades => never_agrees(grades)) { is_over_the_line }
  claim if 8 * repeats.count(grades => not is_unwavering(grades)) < repeats.size {
    not is_over_the_line
  }

  claim if every sample in samples { is_unwavering(sample.grades) } { sum == 0 }

  pairs_add_up(samples)
  gaps_are_bounded(repeats)
}

proof fn bounded_in_parts(repeats: [List<Grade>], parts: Int) {
  require is_fine_enough(repeats, parts)
  claim sum_of_gaps(repeats, parts) >= parts * repeats.count(grades => never_agrees(grades))
  claim sum_of_gaps(repeats, parts)
    <= 4 * parts * repeats.count(grades => not is_unwavering(grades))

  if repeats.last() is some(last) {
    bounded_in_parts(repeats[..repeats.size - 1], parts)
    one_gap_is_bounded(last, parts)
  }
}

proof fn one_gap_is_bounded(grades: [Grade], parts: Int) {
  require parts > 0 and gaps_between(grades).size > 0 and parts % gaps_between(grades).size == 0

  spec gaps = gaps_between(grades)
  spec gap = gaps.sum() * (parts / gaps.size)
  claim 0 <= gap <= 4 * parts
  claim if never_agrees(grades) { gap >= parts }
  claim if is_unwavering(grades) { gap == 0 }

  distances_are_bounded(grades)
  prove 0 <= gaps.sum() <= 4 * gaps.size
  if never_agrees(grades) {
    disagreement_shows(grades)
    prove gaps.sum() >= gaps.size
  }
}

proof fn same_gaps_same_average(these: [List<Grade>], those: [List<Grade>]) {
  require are_repeats(these) and are_repeats(those) and have_same_gaps(these, those)

  spec these_parts = parts_for(these)
  spec those_parts = parts_for(those)
  spec these_sum = sum_of_gaps(these, these_parts)
  spec those_sum = sum_of_gaps(those, those_parts)
  claim (2 * these_sum >= these.size * these_parts) == (2 * those_sum >= those.size * those_parts)
  claim if these.size > 0 and these_sum >= 0 and those_sum >= 0 {
    1_000_000 * these_sum / (these.size * these_parts)
      == 1_000_000 * those_sum / (those.size * those_parts)
  }

  parts_are_fine_enough(these)
  parts_are_fine_enough(those)
  finer_parts(these, these_parts, those_parts)
  finer_parts(those, those_parts, these_parts)
  same_gaps_same_sum(these, those, these_parts * those_parts)
  prove these_sum * those_parts == those_sum * these_parts
  if these.size > 0 and these_sum >= 0 and those_sum >= 0 {
    equal_fractions(
      1_000_000 * these_sum,
      these.size * these_parts,
      1_000_000 * those_sum,
      those.size * those_parts,
    )
  }
}

proof fn equal_fractions(a: Int, b: Int, c: Int, d: Int) {
  require a >= 0 and c >= 0 and b > 0 and d > 0 and a * d == c * b
  claim a / b == c / d
}

proof fn same_gaps_same_sum(these: [List<Grade>], those: [List<Grade>], parts: Int) {
  require is_fine_enough(these, parts) and is_fine_enough(those, parts)
  require have_same_gaps(these, those)
  claim sum_of_gaps(these, parts) == sum_of_gaps(those, parts)

  if these.size > 0 {
    spec last = these.size - 1
    spec this = gaps_between(these[last])
    spec that = gaps_between(those[last])
    same_gaps_same_sum(these[..last], those[..last], parts)
    equal_in_parts(this.sum(), this.size, that.sum(), that.size, parts)
  }
}

proof fn equal_in_parts(a: Int, b: Int, c: Int, d: Int, parts: Int) {
  require b > 0 and d > 0 and a * d == c * b and parts % b == 0 and parts % d == 0
  claim a * (parts / b) == c * (parts / d)
}

proof fn hitting_is_steady(samples: [Graded]) {
  require every miss in misses_in(samples) { miss == 0 }
  claim every sample in samples {
    every grade in sample.grades { grade == sample.reference }
  }
}

proof fn one_sided_misses(misses: [Int]) {
  claim if every miss in misses { miss < 0 } {
    misses.sum() <= -misses.size and misses.count(miss => miss < 0) == misses.size
  }

  claim if every miss in misses { miss > 0 } {
    misses.sum() >= misses.size and misses.count(miss => miss > 0) == misses.size
  }
}
