import ../share/grades { grade_of }

// "B:AC" is a sample whose reference is B, and that was graded A and then C.
pub fn read_sheet(sheet: Str) -> List<Graded> {
  sheet.words().list().map(word => {
    letters = word.replace(":", "").chars.list().map(grade_of)
    Graded { reference: letters[0], grades: letters[1..] }
  })
}

fn score_of(sheet: Str) -> Score { score(read_sheet(sheet)) }

test "steady trainees are told apart by which way they miss" {
  expect score_of("A:AA C:CC D:E").verdict is :on_the_mark
  expect score_of("A:BB C:DD E:E").verdict is :strict
  expect score_of("B:AA D:CC A:A").verdict is :generous
}

test "someone who gives every bale the same grade isn't on the mark, though their misses cancel" {
  expect score_of("A:CC E:CC").verdict is :scattered
}

test "someone who wavers is inconsistent, even if they're right on average or always low" {
  expect score_of(each("C:BD B:AC", "A:BD A:CE")).verdict is :inconsistent
}

test "one wild miss doesn't make someone strict or generous" {
  expect score_of(each("A:E B:BB C:CC", "E:A B:BB C:CC")).verdict is :scattered
}

test "each line is at exactly half a grade" {
  expect score_of("B:BB C:CD").verdict is :inconsistent
  expect score_of("B:BB C:CD A:AA").verdict is :on_the_mark
  expect score_of("B:BB C:DD").verdict is :strict
  expect score_of("B:BB C:BB").verdict is :generous
  expect score_of("B:BB C:DD A:A").verdict is :on_the_mark
  expect score_of("B:BB C:D C:B").verdict is :scattered
}

test "the average gap isn't rounded before it's compared with half a grade" {
  // Of 4,950 pairs, 2,475 differ in the first, and 2,464 in the second. Both are shown as 0.50.
  expect score_of("C:{"B".repeat(45)}{"C".repeat(55)}").verdict is :inconsistent
  expect score_of("C:{"B".repeat(44)}{"C".repeat(56)}").verdict is :on_the_mark

  // These are all of a course's 900 bales, and three in four samples have a gap of two thirds.
  expect score_of("{"C:CCD ".repeat(225)}{"C:CCC ".repeat(75)}").verdict is :inconsistent
  expect score_of("{"C:CCD ".repeat(224)}{"C:CCC ".repeat(76)}").verdict is :on_the_mark
}

type ShortList = List<Grade> where it.size <= 7

test "the average gap is the plain average of each repeated sample's own" (lists: [ShortList; 5]) {
  // Seven grades or fewer make 1, 3, 6, 10, 15 or 21 pairs, and each of those divides 210.
  var gaps = List<Int>()
  for grades in lists.filter(it => it.size >= 2) {
    distances = grades.sum(a => grades.sum(b => (Int(a) - Int(b)).abs()))
    gaps.push(210 * distances / (grades.size * (grades.size - 1)))
  }

  scored = score(lists.map(grades => Graded { reference: :fair, grades }))
  expect (scored.verdict is :inconsistent) == (gaps.size > 0 and gaps.sum() >= 105 * gaps.size)
  expect scored.consistency.average_gap?.units
    == if gaps.is_empty() { none } else { 1_000_000 * gaps.sum() / (210 * gaps.size) }
}

test "a sample that was graded once counts toward the lean, and not toward consistency" {
  expect score_of("B:BBD A:E C:") == Score {
    consistency: Consistency { samples: 1, pairs: 3, differing: 2, average_gap: 1.333333 },
    lean: Lean { below: 2, equal: 2, above: 0, steps_below: 6, steps_above: 0 },
    verdict: :inconsistent,
  }

  expect score_of(each("", "A:", "A:E B:E")).verdict is :untested
}

// This goes by a grade's place in the scale, and not by its points.
test "the figures match a plain count over every grade and every two grades" (
  samples: List<Graded>,
) {
  var gaps = List<Int>(), misses = List<Int>()
  for sample in samples {
    for i, grade in sample.grades {
      misses.push(Int(sample.reference) - Int(grade))
      for earlier in sample.grades[..i] { gaps.push((Int(grade) - Int(earlier)).abs()) }
    }
  }

  Score { consistency, lean, .. } = score(samples)
  expect consistency.pairs == gaps.size
  expect consistency.differing == gaps.count(gap => gap > 0)
  expect lean.below == misses.count(miss => miss < 0)
    and lean.above == misses.count(miss => miss > 0)
  expect lean.equal == misses.count(miss => miss == 0)
  expect lean.steps_above - lean.steps_below == misses.sum()
  expect lean.steps_above + lean.steps_below == misses.sum(miss => miss.abs())
}
