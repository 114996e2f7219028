// Why the grades that results.stet gathers are those that its claims speak of.
part of results

spec fn gathered(key: [Revealed], marks: Map<Number, Mark>) -> [Graded] {
  key.map(sample => Graded {
    reference: sample.reference,
    grades: sample.showings.filter_map(it => marks.get(it.number)?.grade),
  })
}

proof fn gathers_own_grades(
  db: State,
  id: Str,
  trainee_id: Str,
  key: [Revealed],
  marks: Map<Number, Mark>,
) {
  require every number: Number { marks.get(number) == db.marks.row((id, trainee_id, number)) }
  claim gathered(key, marks) == own_grades(db, id, trainee_id, key)
}

proof fn repeats_are_real(db: State, id: Str, trainee_id: Str, entry: Revealed) {
  require db.courses.row(id) is some(course) and db.is_true_entry(id, course, entry)

  spec grades = grades_at(db, id, trainee_id, entry.showings)
  claim if grades.size >= 2 { has_repeated(db, id, trainee_id) }
  claim if not scoring.is_unwavering(grades) { has_wavered(db, id, trainee_id) }

  spec showings = entry.showings
  prove every showing in showings { state.times_listed(showings, showing.number) > 0 }

  two_grades_take_two_showings(db, id, trainee_id, showings)
}

proof fn two_grades_take_two_showings(db: State, id: Str, trainee_id: Str, showings: [Showing]) {
  spec grades = grades_at(db, id, trainee_id, showings)
  claim every grade in grades {
    any showing in showings { grade_at(db, id, trainee_id, showing.number) == grade }
  }

  claim every showing in showings {
    if grade_at(db, id, trainee_id, showing.number) is not none { grades.size >= 1 }
  }

  claim (grades.size >= 2) == any j in 0..showings.size {
    any i in 0..j {
      grade_at(db, id, trainee_id, showings[i].number) is not none
        and grade_at(db, id, trainee_id, showings[j].number) is not none
    }
  }

  if showings.size > 0 {
    two_grades_take_two_showings(db, id, trainee_id, showings[..showings.size - 1])
  }
}

proof fn no_repeat_is_missed(
  db: State,
  id: Str,
  trainee_id: Str,
  key: [Revealed],
  a: Number,
  b: Number,
) {
  require db.is_true_key(id, key) and graded_twice(db, id, trainee_id, a, b)
  claim any sample in own_grades(db, id, trainee_id, key) { sample.grades.size >= 2 }

  if key.find_where(entry => db.stage_of(id, entry) == db.stage_under(id, a)) is some(at) {
    spec showings = key[at].showings
    prove state.times_listed(showings, a) == 1 and state.times_listed(showings, b) == 1
    two_grades_take_two_showings(db, id, trainee_id, showings)
  }
}

// For secrecy.stet.
pub proof fn only_own_marks_matter(db: State, other: State, id: Str, trainee_id: Str) {
  spec has_same_marks = every number: Number {
    db.marks.row((id, trainee_id, number)) == other.marks.row((id, trainee_id, number))
  }

  claim if has_same_marks and db.answer_keys.row(id) is some(key) {
    own_grades(db, id, trainee_id, key.samples) == own_grades(other, id, trainee_id, key.samples)
      and own_looks(db, id, trainee_id, key.samples)
        == own_looks(other, id, trainee_id, key.samples)
  }

  if has_same_marks and db.answer_keys.row(id) is some(key) {
    prove every sample in key.samples {
      grades_at(db, id, trainee_id, sample.showings)
        == grades_at(other, id, trainee_id, sample.showings)
    } by {
      same_grades_at(db, other, id, trainee_id, sample.showings)
    }
  }
}

pub proof fn only_graded_bales_matter(db: State, other: State, trainee_id: Str) {
  spec graded_the_same_bales = every id: Text {
    every number: Number {
      (grade_at(db, id, trainee_id, number) is none)
        == (grade_at(other, id, trainee_id, number) is none)
    }
  }

  claim if graded_the_same_bales and identical(db.courses, other.courses) {
    every buyer_id: Text {
      is_partway(db, trainee_id, buyer_id) == is_partway(other, trainee_id, buyer_id)
    }
  }
}

pub proof fn only_history_matters(
  db: State,
  other: State,
  id: Str,
  trainee_id: Str,
  here: LastTime?,
  there: LastTime?,
) {
  spec is_closed_and_theirs = db.courses.row(id) is some(course)
    and course.phase == :closed
    and course.trainee_ids.has(trainee_id)
  spec are_alike = is_closed_and_theirs
    and identical(db.courses, other.courses)
    and have_same_history(db, other, trainee_id)

  claim if are_alike
      and is_last_time(db, id, trainee_id, none, here)
      and is_last_time(other, id, trainee_id, none, there) {
    identical(here, there)
  }

  prove every earlier: Text {
    if are_alike {
      gave_earlier_verdict(db, id, trainee_id, none, earlier)
        == gave_earlier_verdict(other, id, trainee_id, none, earlier)
    }
  }
}

proof fn same_grades_at(db: State, other: State, id: Str, trainee_id: Str, showings: [Showing]) {
  require every number: Number {
    grade_at(db, id, trainee_id, number) == grade_at(other, id, trainee_id, number)
  }

  claim grades_at(db, id, trainee_id, showings) == grades_at(other, id, trainee_id, showings)

  if showings.size > 0 {
    same_grades_at(db, other, id, trainee_id, showings[..showings.size - 1])
  }
}
