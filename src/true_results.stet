// What it takes for a trainee's results to be true. Only proofs can use this file.
part of results

// Whether a report has a trainee's own score, and unless it's sealed, their own grade and note at
// each number of the key.
spec fn is_report_of(db: State, id: Str, trainee_id: Str, report: Report) -> Bool {
  key = db.answer_keys.row(id) else return false
  is_score_of(db, id, trainee_id, key.samples, report.score)
    and if report.is_sealed {
      report.samples.is_empty()
    } else {
      report.samples == own_looks(db, id, trainee_id, key.samples)
    }
}

pub spec fn own_looks(db: State, id: Str, trainee_id: Str, key: [Revealed]) -> [SampleReport] {
  key.map(sample => SampleReport {
    name: sample.name,
    from_session: if key.count(it => it.name == sample.name) > 1 {
      sample.showings.map(it => it.session).min()
    } else {
      none
    },
    reference: sample.reference,
    reasons: sample.reasons,
    looks: sample.showings.map(showing => {
      mark = db.marks.row((id, trainee_id, showing.number)) else Mark {}
      Look { session: showing.session, number: showing.number, grade: mark.grade, note: mark.note }
    }),
  })
}

// Whether a score comes from just this trainee's saved grades, gathered by the samples of a key.
spec fn is_score_of(db: State, id: Str, trainee_id: Str, key: [Revealed], score: Score) -> Bool {
  score == scoring.score(own_grades(db, id, trainee_id, key))
}

pub spec fn own_score(db: State, id: Str, trainee_id: Str) -> Score? {
  key = try db.answer_keys.row(id)
  scoring.score(own_grades(db, id, trainee_id, key.samples))
}

pub spec fn own_grades(db: State, id: Str, trainee_id: Str, key: [Revealed]) -> [Graded] {
  key.map(sample => Graded {
    reference: sample.reference,
    grades: grades_at(db, id, trainee_id, sample.showings),
  })
}

spec fn grades_at(db: State, id: Str, trainee_id: Str, showings: [Showing]) -> [Grade] {
  showings.filter_map(it => grade_at(db, id, trainee_id, it.number))
}

// Whether `shown` is a trainee's last time before the course `id`. Given a buyer, only her courses
// count.
pub spec fn is_last_time(
  db: State,
  id: Str,
  trainee_id: Str,
  buyer_id: Text?,
  shown: LastTime?,
) -> Bool {
  last_time = shown else return every other: Text {
    not gave_earlier_verdict(db, id, trainee_id, buyer_id, other)
  }

  any latest: Text {
    gave_earlier_verdict(db, id, trainee_id, buyer_id, latest)
      and is_result_of(db, latest, trainee_id, last_time)
      and every other: Text {
        if gave_earlier_verdict(db, id, trainee_id, buyer_id, other) {
          other == latest or closed_before(db, other, latest)
        }
      }
  }
}

spec fn gave_earlier_verdict(
  db: State,
  id: Str,
  trainee_id: Str,
  buyer_id: Text?,
  other: Str,
) -> Bool {
  db.courses.row(other) is some(course)
    and course.phase == :closed
    and course.trainee_ids.has(trainee_id)
    and (buyer_id is none or buyer_id == course.buyer_id)
    and closed_before(db, other, id)
    and own_score(db, other, trainee_id) is some(earned)
    and earned.verdict != :untested
}

// A course that was started later has a greater id.
spec fn closed_before(db: State, id: Str, other: Str) -> Bool {
  first = db.answer_keys.row(id) else return false
  second = db.answer_keys.row(other) else return false
  first.closed_at < second.closed_at or (first.closed_at == second.closed_at and id < other)
}

// Whether this has a course's name and closing time, and the score in the trainee's report there.
spec fn is_result_of(db: State, id: Str, trainee_id: Str, last_time: LastTime) -> Bool {
  db.courses.row(id)?.title == last_time.title
    and db.answer_keys.row(id)?.closed_at == last_time.closed_at
    and own_score(db, id, trainee_id) == last_time.score
}

// A buyer is never shown anything of a colleague's course, nor this course over again.
spec fn is_hers_to_see(db: State, user: User, id: Str, trainee_id: Str, shown: LastTime?) -> Bool {
  last_time = shown else return true
  any other: Text {
    other != id
      and access.runs_course(db, user, other)
      and is_result_of(db, other, trainee_id, last_time)
  }
}

// Whether two States agree on when each of a trainee's closed courses closed, and on their score.
pub spec fn have_same_history(db: State, other: State, trainee_id: Str) -> Bool {
  every id: Text {
    if db.courses.row(id) is some(course)
        and course.phase == :closed
        and course.trainee_ids.has(trainee_id) {
      db.answer_keys.row(id)?.closed_at == other.answer_keys.row(id)?.closed_at
        and own_score(db, id, trainee_id) == own_score(other, id, trainee_id)
    }
  }
}

// Whether a course of this buyer's is under way, and someone is on it or has a grade waiting there.
pub spec fn is_partway(db: State, trainee_id: Str, buyer_id: Str) -> Bool {
  any id: Text {
    db.courses.row(id) is some(course)
      and course.buyer_id == buyer_id
      and course.phase != :closed
      and course.sessions.size > 0
      and (course.trainee_ids.has(trainee_id)
        or any number: Number { grade_at(db, id, trainee_id, number) is not none })
  }
}

// Rules 10 and 11 from end to end, in terms of the buyer's record and the saved grades. A trainee
// gets a verdict just when they graded two numbers that were on one stage of a sample, and is only
// called inconsistent if they gave two such numbers different grades.
pub proof fn only_true_repeats_count(
  db: State,
  id: Str,
  trainee_id: Str,
  key: [Revealed],
  graded: [Graded],
) {
  require db.is_true_key(id, key) and graded == own_grades(db, id, trainee_id, key)

  spec verdict = scoring.score(graded).verdict
  claim (verdict != :untested) == has_repeated(db, id, trainee_id)
  claim if verdict == :inconsistent { has_wavered(db, id, trainee_id) }

  prove every i in 0..key.size {
    if graded[i].grades.size >= 2 { has_repeated(db, id, trainee_id) }
  } by {
    repeats_are_real(db, id, trainee_id, key[i])
  }

  prove every i in 0..key.size {
    if not scoring.is_unwavering(graded[i].grades) { has_wavered(db, id, trainee_id) }
  } by {
    repeats_are_real(db, id, trainee_id, key[i])
  }

  prove every a: Number {
    every b: Number {
      if graded_twice(db, id, trainee_id, a, b) {
        any sample in graded { sample.grades.size >= 2 }
      }
    }
  } by {
    no_repeat_is_missed(db, id, trainee_id, key, a, b)
  }
}

spec fn has_repeated(db: State, id: Str, trainee_id: Str) -> Bool {
  any a: Number {
    any b: Number { graded_twice(db, id, trainee_id, a, b) }
  }
}

spec fn has_wavered(db: State, id: Str, trainee_id: Str) -> Bool {
  any a: Number {
    any b: Number {
      graded_twice(db, id, trainee_id, a, b)
        and grade_at(db, id, trainee_id, a) != grade_at(db, id, trainee_id, b)
    }
  }
}

spec fn grade_at(db: State, id: Str, trainee_id: Str, number: Number) -> Grade? {
  db.marks.row((id, trainee_id, number))?.grade
}

// Whether two numbers that count were on one stage of a sample, and this trainee graded both.
spec fn graded_twice(db: State, id: Str, trainee_id: Str, a: Number, b: Number) -> Bool {
  course = db.courses.row(id) else return false
  a != b
    and state.counts(course, a)
    and state.counts(course, b)
    and db.stage_under(id, a) is not none
    and db.stage_under(id, a) == db.stage_under(id, b)
    and grade_at(db, id, trainee_id, a) is not none
    and grade_at(db, id, trainee_id, b) is not none
}
