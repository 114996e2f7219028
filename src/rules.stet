// The rules that every change to the State has to follow, whichever mutation makes it. If one is
// broken, nothing is saved. Those that are followed by `proved require` are proved as well.
part of state

pub State is saved_state.Stored {
  keeps_members = true
  keeps_jobs = true
  staff_role = Role.buyer.rank()

  fn rules(before: State, after: State, edit tx: saved_state.Tx) {
    // A new table won't compile until it's listed here. Give it a rule too.
    State { names: _, samples: _, courses: _, bales: _, marks: _, answer_keys: _ } = after

    tx.guard_rule("only a buyer can set someone else's name", only_own_name(before, after, tx))
    tx.guard_rule(
      "nobody is a trainee on their own course, or on two of a buyer's open courses",
      are_trainees_eligible(before, after),
    )
    tx.guard_rule(
      "a number is shown once in a course, and has a sample",
      are_numbers_fresh(before, after),
    )

    kept_samples =
      tx.keeps_rule("only its buyer adds or edits a sample", only_own_samples(before, after, tx))
    proved require kept_samples

    kept_courses =
      tx.keeps_rule("only its buyer runs a course", only_own_courses(before, after, tx))
    proved require kept_courses

    kept_closed = tx.keeps_rule("a closed course never changes", stays_closed(before, after))
    proved require kept_closed

    kept_sessions =
      tx.keeps_rule("an opened session keeps its numbers", are_sessions_only_added(before, after))
    proved require kept_sessions

    kept_bales = tx.keeps_rule(
      "only the buyer puts a sample under a number, and only until trainees are shown it",
      only_unshown_bales(before, after, tx),
    )
    proved require kept_bales

    kept_marks = tx.keeps_rule(
      "only its trainee changes a grade, while its session is open",
      only_own_marks(before, after, tx),
    )
    proved require kept_marks

    kept_keys = tx.keeps_rule(
      "an answer key is written as its course closes, and at no other time",
      keys_only_at_closing(before, after),
    )
    proved require kept_keys

    // What follows is proved of every change, and never runs.
    if not tx.skips_proof {
      proved require are_new_keys_true(before, after)
    }
  }
}

// ## People

fn is_by_buyer(tx: saved_state.Tx) -> Bool { tx.role >= Role.buyer.rank() }

fn only_own_name(before: State, after: State, tx: saved_state.Tx) -> Bool {
  is_by_buyer(tx) or after.names.all_changes(before.names, (id, _, _) => id == tx.user_id)
}

fn are_trainees_eligible(before: State, after: State) -> Bool {
  after.courses.all_changes(before.courses, (_, _, new_course) => {
    course = new_course else return true
    course.trainee_ids.all(id => {
      id != course.buyer_id and after.open_courses_of(id, course.buyer_id).size <= 1
    })
  })
}

// ## Samples and courses

// A sample is retired and never removed, so whatever refers to one can always find it.
fn only_own_samples(before: State, after: State, tx: saved_state.Tx) -> Bool {
  after.samples.all_changes(before.samples, (key, _, sample) => {
    is_by_buyer(tx) and key.0 == tx.user_id and sample?.owner == tx.user_id
  })
}

fn only_own_courses(before: State, after: State, tx: saved_state.Tx) -> Bool {
  after.courses.all_changes(before.courses, (_, old_course, new_course) => {
    is_by_buyer(tx)
      and (old_course is none or old_course?.buyer_id == tx.user_id)
      and (new_course is none or new_course?.buyer_id == tx.user_id)
  })
}

fn stays_closed(before: State, after: State) -> Bool {
  after.courses.all_old_rows(before.courses, course => course.phase != :closed)
}

fn keys_only_at_closing(before: State, after: State) -> Bool {
  is_closing = after.answer_keys.all_changes(before.answer_keys, (id, _, _) => {
    before.courses.get(id)?.phase != :closed and after.courses.get(id)?.phase == :closed
  })

  has_key = after.courses.all_changes(before.courses, (id, _, course) => {
    course?.phase != :closed or after.answer_keys.has(id)
  })

  is_closing and has_key
}

spec fn are_new_keys_true(before: State, after: State) -> Bool {
  every id: Text {
    if after.answer_keys.row(id) is some(key) and before.answer_keys.row(id) != key {
      after.is_true_key(id, key.samples)
    }
  }
}

// ## Sessions

fn are_sessions_only_added(before: State, after: State) -> Bool {
  after.courses.all_changes(before.courses, (_, old_course, new_course) => {
    held = old_course?.sessions else return true
    kept = new_course?.sessions else return held.is_empty()
    held.size <= kept.size and kept[..held.size] == held
  })
}

fn are_numbers_fresh(before: State, after: State) -> Bool {
  after.courses.all_changes(before.courses, (id, _, new_course) => {
    numbers = new_course?.shown_numbers() else return true
    Set.of(numbers).size == numbers.size and numbers.all(number => after.bales.has((id, number)))
  })
}

fn only_unshown_bales(before: State, after: State, tx: saved_state.Tx) -> Bool {
  after.bales.all_changes(before.bales, ((course_id, number), _, bale) => {
    course = before.courses.get(course_id) else return false
    course.buyer_id == tx.user_id
      and (bale is none or bale?.owner == tx.user_id)
      and not course.has_shown(number)
  })
}

fn only_own_marks(before: State, after: State, tx: saved_state.Tx) -> Bool {
  after.marks.all_changes(before.marks, ((course_id, trainee_id, number), _, _) => {
    course = before.courses.get(course_id) else return false
    trainee_id == tx.user_id and course.trainee_ids.has(trainee_id) and course.is_grading(number)
  })
}
