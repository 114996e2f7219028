// The rules that every change to the State has to follow, whichever mutation makes it. If one is
// broken, nothing is saved. Those that are followed by `proved require` are proved as well.
part of state

pub State is saved_state.Stored {
  keeps_members = true
  keeps_jobs = true
  staff_role = Role.buyer.rank()

  fn rules(before: State, after: State, edit tx: saved_state.Tx) {
    // A new table won't compile until it's listed here.
    State { names, samples, courses, bales, marks, answer_keys } = after
    is_buyer = tx.role >= Role.buyer.rank()

    only_own_name = names.all_changes(before.names, (id, _, _) => id == tx.user_id)
    tx.guard_rule("only a buyer can set someone else's name", only_own_name or is_buyer)

    // A sample is retired and never removed, so whatever refers to one can always find it.
    only_own_samples = samples.all_changes(before.samples, (key, _, sample) => {
      is_buyer and key.0 == tx.user_id and sample?.owner == tx.user_id
    })

    kept_samples = tx.keeps_rule("only its buyer adds or edits a sample", only_own_samples)
    proved require kept_samples

    only_own_courses = courses.all_changes(before.courses, (_, old_course, new_course) => {
      is_buyer
        and (old_course is none or old_course?.buyer_id == tx.user_id)
        and (new_course is none or new_course?.buyer_id == tx.user_id)
    })

    kept_courses = tx.keeps_rule("only its buyer runs a course", only_own_courses)
    proved require kept_courses

    stays_closed = courses.all_old_rows(before.courses, course => course.phase != :closed)
    kept_closed = tx.keeps_rule("a closed course never changes", stays_closed)
    proved require kept_closed

    are_trainees_eligible = courses.all_changes(before.courses, (_, _, new_course) => {
      course = new_course else return true
      course.trainee_ids.all(id => {
        id != course.buyer_id and after.open_courses_of(id, course.buyer_id).size <= 1
      })
    })

    tx.guard_rule(
      "nobody is a trainee on their own course, or on two of a buyer's open courses",
      are_trainees_eligible,
    )

    are_sessions_only_added = courses.all_changes(before.courses, (_, old_course, new_course) => {
      held = old_course?.sessions else return true
      kept = new_course?.sessions else return held.is_empty()
      held.size <= kept.size and kept[..held.size] == held
    })

    kept_sessions = tx.keeps_rule("an opened session keeps its numbers", are_sessions_only_added)
    proved require kept_sessions

    are_numbers_fresh = courses.all_changes(before.courses, (id, _, new_course) => {
      numbers = new_course?.shown_numbers() else return true
      Set.of(numbers).size == numbers.size and numbers.all(number => bales.has((id, number)))
    })

    tx.guard_rule("a number is shown once in a course, and has a sample", are_numbers_fresh)

    only_unshown_bales = bales.all_changes(before.bales, (key, _, bale) => {
      course = before.courses.get(key.0) else return false
      course.buyer_id == tx.user_id
        and (bale is none or bale?.owner == tx.user_id)
        and not course.has_shown(key.1)
    })

    kept_bales = tx.keeps_rule(
      "only the buyer puts a sample under a number, and only until trainees are shown it",
      only_unshown_bales,
    )
    proved require kept_bales

    only_own_marks = marks.all_changes(before.marks, ((course_id, trainee_id, number), _, _) => {
      course = before.courses.get(course_id) else return false
      trainee_id == tx.user_id and course.trainee_ids.has(trainee_id) and course.is_grading(number)
    })

    kept_marks =
      tx.keeps_rule("only its trainee changes a grade, while its session is open", only_own_marks)
    proved require kept_marks

    only_at_closing = answer_keys.all_changes(before.answer_keys, (id, _, _) => {
      before.courses.get(id)?.phase != :closed and courses.get(id)?.phase == :closed
    })

    always_at_closing = courses.all_changes(before.courses, (id, _, course) => {
      course?.phase != :closed or answer_keys.has(id)
    })

    kept_keys = tx.keeps_rule(
      "an answer key is written as its course closes, and at no other time",
      only_at_closing and always_at_closing,
    )
    proved require kept_keys
  }
}
