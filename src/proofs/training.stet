// What a sheet takes from the saved grades, so that secrecy.stet can compare two of them.
part of training

spec fn own_bales(db: State, id: Str, trainee_id: Str, numbers: [Number]) -> [BaleToGrade] {
  numbers.map(number => {
    mark = db.marks.row((id, trainee_id, number)) else Mark {}
    BaleToGrade { number, grade: mark.grade, note: mark.note }
  })
}

spec fn graded_counts(db: State, id: Str, trainee_id: Str, course: Course) -> [Int] {
  course.sessions.map(
    session => session.numbers.count(
      number => db.marks.row((id, trainee_id, number))?.grade is not none
    )
  )
}

pub proof fn only_open_marks_matter(db: State, other: State, id: Str, trainee_id: Str) {
  claim if db.courses.row(id) is some(course) and every number: Number {
    (db.marks.row((id, trainee_id, number))?.grade is none)
      == (other.marks.row((id, trainee_id, number))?.grade is none)
  } {
    graded_counts(db, id, trainee_id, course) == graded_counts(other, id, trainee_id, course)
  }

  claim if db.courses.row(id)?.sessions.last() is some(latest) and every number in latest.numbers {
    db.marks.row((id, trainee_id, number)) == other.marks.row((id, trainee_id, number))
  } {
    own_bales(db, id, trainee_id, latest.numbers)
      == own_bales(other, id, trainee_id, latest.numbers)
  }
}
