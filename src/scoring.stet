// How a trainee is judged. There are two separate questions: whether they agree with themselves,
// and whether they agree with the reference. true_scoring.stet says what the claims mean.
part true_scoring
part proofs/scoring

import big
import fields
import ../share/grades { Grade }

// One sample, and each grade that one trainee gave it.
pub data Graded { reference: Grade, grades: List<Grade> }

// A distance on the scale, in grades. It's rounded down, so it never reaches a line too soon.
pub type Gap = Decimal(6)

// Every two grades that a trainee gave the same sample are a pair. `average_gap` is only for
// showing, and is none if there's no pair.
pub data Consistency { samples: Int, pairs: Int, differing: Int, average_gap: Gap? }

// How many grades there were on each side of the reference, and how many steps away in all.
pub data Lean { below: Int, equal: Int, above: Int, steps_below: Int, steps_above: Int }

// The first four are all steady. `scattered` misses the reference, but not mostly to one side.
pub type Verdict = on_the_mark | strict | generous | scattered | inconsistent | untested

pub data Score { consistency: Consistency, lean: Lean, verdict: Verdict }

pub Consistency is fields.Fields
pub Lean is fields.Fields
pub Score is fields.Fields

pub fn score(samples: [Graded]) -> Score {
  // The verdict is just the one that's due, and so are the figures that it rests on.
  claim result.verdict == verdict_due(samples)
  claim result.consistency.pairs == pairs_in(samples)
  claim result.consistency.average_gap?.units == millionths_due(samples)

  // Nobody is called inconsistent who always gave the same sample the same grade.
  claim if every sample in samples { is_unwavering(sample.grades) } {
    result.verdict != :inconsistent
  }

  // A trainee gets a verdict just when they've graded some sample twice.
  claim (result.verdict == :untested) == (every sample in samples { sample.grades.size < 2 })

  // Nobody is called strict or generous without a grade on that side of its reference.
  claim if result.verdict == :strict {
    any sample in samples { has_grade_below(sample) }
  }

  claim if result.verdict == :generous {
    any sample in samples { has_grade_above(sample) }
  }

  repeated = samples.map(sample => copy sample.grades).filter(grades => grades.size >= 2)
  (gap, lean) = (average_gap(repeated), lean_of(samples))

  // Each figure is the one that `verdict_due` goes by.
  proof misses_add_up(samples)
  proof pairs_add_up(samples)
  proof steadiness_shows(samples)
  prove repeated == repeats_in(samples)
  prove (repeated.size == 0) == (pairs_in(samples) == 0)
  prove (repeated.size == 0) == (every sample in samples { sample.grades.size < 2 })
  prove if repeated.size > 0 { misses_in(samples).size > 0 }
  prove misses_in(samples).size == lean.below + lean.equal + lean.above
  prove misses_in(samples).count(miss => miss < 0) == lean.below
  prove misses_in(samples).count(miss => miss > 0) == lean.above
  prove misses_in(samples).sum() == lean.steps_above - lean.steps_below
  prove misses_in(samples).sum(miss => miss.abs()) == lean.steps_above + lean.steps_below
  Score { consistency: consistency_of(repeated, gap), lean, verdict: verdict_for(gap, lean) }
}

// Each line is drawn at an average of half a grade. Consistency comes first, since someone who
// doesn't agree with themselves isn't steadily anything. To be strict or generous, half of their
// grades also have to be on that side, so that one wild miss isn't taken for a habit.
fn verdict_for(average_gap: Fraction?, lean: Lean) -> Verdict {
  gap = average_gap else return :untested
  if gap.is_half_or_more() { return :inconsistent }

  count = lean.below + lean.equal + lean.above
  net = lean.steps_above - lean.steps_below
  if is_half_or_more(-net, count) and is_half_or_more(lean.below, count) { return :strict }
  if is_half_or_more(net, count) and is_half_or_more(lean.above, count) { return :generous }
  if is_half_or_more(lean.steps_below + lean.steps_above, count) {
    :scattered
  } else {
    :on_the_mark
  }
}

fn is_half_or_more(part: Int, whole: Int) -> Bool { part > 0 and 2 * part >= whole }

// An exact number of grades. Every sample's count of pairs is a factor of the denominator, so that
// soon outgrows an Int.
type Fraction { numerator: big.Integer, denominator: big.Integer }
  claim 0 <= @numerator.value() <= 4 * @denominator.value() and @denominator.value() > 0

// A sample's gap is the average over its own pairs, and this is the average of those gaps. It's
// given nothing but a trainee's own grades, in a list for each sample that they graded twice or
// more.
fn average_gap(repeated: [List<Grade>]) -> Fraction? {
  proved require are_repeats(repeated)
  claim (result is none) == repeated.is_empty()
  claim if result is some(gap) {
    gap.numerator.value() == sum_of_gaps(repeated, parts_for(repeated))
      and gap.denominator.value() == repeated.size * parts_for(repeated)
  }

  if repeated.is_empty() { return none }
  var sum = big.Integer.from_int(0), parts = big.Integer.from_int(1)
  for done, grades in repeated {
    invariant parts.value() == parts_for(repeated[..done]) and parts.value() > 0
    invariant sum.value() == sum_of_gaps(repeated[..done], parts_for(repeated[..done]))

    proof adding_a_gap(repeated[..done + 1])
    proof count_of_pairs(grades)
    proof distances_add_up(grades)
    sum = sum.mul_int(pair_count(grades)).add(parts.mul_int(total_gap(grades)))
    parts = parts.mul_int(pair_count(grades))
  }

  proof gaps_are_bounded(repeated)
  Fraction { numerator: sum, denominator: parts.mul_int(repeated.size) }
}

fn Fraction.is_half_or_more(self) -> Bool { @numerator.mul_int(2).compare(@denominator) >= 0 }

fn Fraction.rounded_down(self) -> Gap {
  claim result.units == 1_000_000 * @numerator.value() / @denominator.value()

  millionths = @numerator.mul_int(1_000_000).div_rem_floor(@denominator)?.quotient.to_int()
  Gap.units(millionths else panic("an average gap is a few grades at most"))
}

fn consistency_of(repeated: [List<Grade>], gap: Fraction?) -> Consistency {
  Consistency {
    samples: repeated.size,
    pairs: repeated.sum(pair_count),
    differing: repeated.sum(differing_pairs),
    average_gap: gap.map(it => it.rounded_down()),
  }
}

fn pair_count(grades: List<Grade>) -> Int { grades.size * (grades.size - 1) / 2 }

// These two count each pair once, from its higher grade.
fn differing_pairs(grades: List<Grade>) -> Int {
  grades.sum(high => grades.count(low => high.points > low.points))
}

fn total_gap(grades: List<Grade>) -> Int {
  claim result == gap_from_above(grades)

  grades.sum(high => grades.sum(low => steps_down(high, low)))
}

fn steps_down(from: Grade, to: Grade) -> Int { max(from.points - to.points, 0) }

// Every grade counts here, even of a sample that was graded once.
fn lean_of(samples: [Graded]) -> Lean {
  claim if result.below > 0 {
    any sample in samples { has_grade_below(sample) }
  }

  claim if result.above > 0 {
    any sample in samples { has_grade_above(sample) }
  }

  Lean {
    below: samples.sum(it => it.grades.count(grade => grade.points < it.reference.points)),
    equal: samples.sum(it => it.grades.count(grade => grade == it.reference)),
    above: samples.sum(it => it.grades.count(grade => grade.points > it.reference.points)),
    steps_below: samples.sum(it => it.grades.sum(grade => steps_down(it.reference, grade))),
    steps_above: samples.sum(it => it.grades.sum(grade => steps_down(grade, it.reference))),
  }
}
