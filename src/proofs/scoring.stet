// Why the totals that scoring.stet works out are those that `verdict_due` speaks of.
part of scoring

proof fn pairs_add_up(samples: [Graded]) {
  spec repeated = samples.map(it => it.grades).filter(grades => grades.size >= 2)
  claim pairs_in(samples) == repeated.sum(grades => grades.size * (grades.size - 1) / 2)
  claim gaps_in(samples) == repeated.sum(grades => gap_from_above(grades))
  claim pairs_in(samples) >= repeated.size

  if samples.last() is some(last) {
    pairs_add_up(samples[..samples.size - 1])
    count_of_pairs(last.grades)
    distances_add_up(last.grades)
  }
}

proof fn count_of_pairs(grades: [Grade]) {
  claim 2 * gaps_between(grades).size == grades.size * (grades.size - 1)

  if grades.size > 0 { count_of_pairs(grades[..grades.size - 1]) }
}

spec fn gap_from_above(grades: [Grade]) -> Int {
  grades.sum(high => grades.sum(low => steps_down(high, low)))
}

proof fn distances_add_up(grades: [Grade]) {
  claim gaps_between(grades).sum() == gap_from_above(grades)

  if grades.size > 0 { distances_add_up(grades[..grades.size - 1]) }
}

proof fn misses_add_up(samples: [Graded]) {
  spec misses = misses_in(samples)
  spec below = samples.sum(it => it.grades.count(grade => grade.points < it.reference.points))
  spec equal = samples.sum(it => it.grades.count(grade => grade == it.reference))
  spec above = samples.sum(it => it.grades.count(grade => grade.points > it.reference.points))
  spec steps_below = samples.sum(it => it.grades.sum(grade => steps_down(it.reference, grade)))
  spec steps_above = samples.sum(it => it.grades.sum(grade => steps_down(grade, it.reference)))
  claim misses.size == below + equal + above
  claim misses.count(miss => miss < 0) == below
  claim misses.count(miss => miss > 0) == above
  claim misses.sum() == steps_above - steps_below
  claim misses.sum(miss => miss.abs()) == steps_above + steps_below

  if samples.last() is some(last) {
    misses_add_up(samples[..samples.size - 1])
    misses_of_one(last.grades, last.reference)
    prove misses
      == misses_in(samples[..samples.size - 1])
        + last.grades.map(grade => steps_over(grade, last.reference))
  }
}

proof fn misses_of_one(grades: [Grade], reference: Grade) {
  spec misses = grades.map(grade => steps_over(grade, reference))
  spec below = grades.count(grade => grade.points < reference.points)
  spec above = grades.count(grade => grade.points > reference.points)
  spec steps_below = grades.sum(grade => steps_down(reference, grade))
  spec steps_above = grades.sum(grade => steps_down(grade, reference))
  claim misses.size == below + grades.count(grade => grade == reference) + above
  claim misses.count(miss => miss < 0) == below
  claim misses.count(miss => miss > 0) == above
  claim misses.sum() == steps_above - steps_below
  claim misses.sum(miss => miss.abs()) == steps_above + steps_below
}

proof fn disagreement_shows(grades: [Grade]) {
  require never_agrees(grades)
  claim every gap in gaps_between(grades) { gap >= 1 }

  if grades.size > 0 { disagreement_shows(grades[..grades.size - 1]) }
}
