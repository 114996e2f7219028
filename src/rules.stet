// The rules that every change to the State has to follow, whichever mutation makes it. If one is
// broken, nothing is saved. Each is also proved for every mutation, by a `proved require`.
part of state

pub State is saved_state.Stored {
  keeps_members = true
  keeps_jobs = true
  staff_role = Role.buyer.rank()

  fn rules(before: State, after: State, edit tx: saved_state.Tx) {
    // A new table won't compile until it's listed here. Give it a rule too.
    State { names: _, samples: _, courses: _, bales: _, marks: _, answer_keys: _ } = after

    kept_names =
      tx.keeps_rule("only a buyer can set someone else's name", only_own_name(before, after, tx))
    proved require kept_names

    // These two are proved at the end of this function.
    tx.guard_rule(
      "nobody is a trainee on their own course, or on two of a buyer's open courses",
      are_trainees_eligible(before, after),
    )
    tx.guard_rule(
      "a number is shown once in a course, and has a sample",
      are_numbers_fresh(before, after),
    )

    kept_samples =
      tx.keeps_rule("only its buyer adds or edits a sample", only_own_samples(before, after, tx))
    proved require kept_samples

    kept_courses =
      tx.keeps_rule("only its buyer runs a course", only_own_courses(before, after, tx))
    proved require kept_courses

    kept_closed = tx.keeps_rule("a closed course never changes", stays_closed(before, after))
    proved require kept_closed

    kept_sessions =
      tx.keeps_rule("an opened session keeps its numbers", are_sessions_only_added(before, after))
    proved require kept_sessions

    kept_bales = tx.keeps_rule(
      "only the buyer puts a sample under a number, and only until trainees are shown it",
      only_unshown_bales(before, after, tx),
    )
    proved require kept_bales

    kept_marks = tx.keeps_rule(
      "only its trainee changes a grade, while its session is open",
      only_own_marks(before, after, tx),
    )
    proved require kept_marks

    kept_keys = tx.keeps_rule(
      "an answer key is written as its course closes, and at no other time",
      keys_only_at_closing(before, after),
    )
    proved require kept_keys

    // What follows is proved of every change, and never runs.
    if not tx.skips_proof {
      proved require are_new_keys_true(before, after)
      proved require if before.keeps_trainees_apart() { after.keeps_trainees_apart() }
      proved require if before.uses_numbers_once() { after.uses_numbers_once() }
    }
  }

  // The proofs of rules 4 and 7 start from rows that already obey them. So a new build tests all
  // the saved courses as it starts, which is when `before` is empty.
  fn invariants(before: State, after: State, edit checks: saved_state.Checks) {
    are_sound = before.courses.size() > 0 or are_all_courses_sound(after)
    checks.guard_rule("every saved course has eligible trainees and fresh numbers", are_sound)
    proved require if before.courses.entries().is_empty() and are_sound {
      after.keeps_trainees_apart() and after.uses_numbers_once()
    }
  }
}

fn are_all_courses_sound(db: State) -> Bool {
  claim if result { db.keeps_trainees_apart() and db.uses_numbers_once() }

  db.courses.all().to_list().all(((id, course)) => {
    has_eligible_trainees(db, course) and has_fresh_numbers(db, id, course)
  })
}

// ## People

fn is_by_buyer(tx: saved_state.Tx) -> Bool { tx.role >= Role.buyer.rank() }

fn only_own_name(before: State, after: State, tx: saved_state.Tx) -> Bool {
  is_by_buyer(tx) or after.names.all_changes(before.names, (id, _, _) => id == tx.user_id)
}

fn are_trainees_eligible(before: State, after: State) -> Bool {
  after.courses.all_changes(before.courses, (_, _, new_course) => {
    course = new_course else return true
    has_eligible_trainees(after, course)
  })
}

fn has_eligible_trainees(db: State, course: Course) -> Bool {
  course.trainee_ids.all(id => id != course.buyer_id and is_on_one_at_most(db, id, course.buyer_id))
}

fn is_on_one_at_most(db: State, trainee_id: Str, buyer_id: Str) -> Bool {
  claim if result {
    every a: Text {
      every b: Text {
        if db.is_taking(trainee_id, buyer_id, a) and db.is_taking(trainee_id, buyer_id, b) {
          a == b
        }
      }
    }
  }

  db.open_courses_of(trainee_id, buyer_id).size <= 1
}

// Whether someone is on a course that's open, and is this buyer's.
spec fn State.is_taking(self, trainee_id: Str, buyer_id: Str, id: Str) -> Bool {
  @courses.row(id) is some(course)
    and course.buyer_id == buyer_id
    and course.phase != :closed
    and course.trainee_ids.has(trainee_id)
}

// Nobody is a trainee on their own course, or on two of a buyer's open ones.
spec fn State.keeps_trainees_apart(self) -> Bool {
  every id: Text {
    if @courses.row(id) is some(course) {
      not course.trainee_ids.has(course.buyer_id) and every other_id: Text {
        if other_id != id and @courses.row(other_id) is some(other) { are_apart(course, other) }
      }
    }
  }
}

spec fn are_apart(course: Course, other: Course) -> Bool {
  course.buyer_id != other.buyer_id
    or course.phase == :closed
    or other.phase == :closed
    or every trainee_id in course.trainee_ids { not other.trainee_ids.has(trainee_id) }
}

// ## Samples and courses

// A sample is retired and never removed, so whatever refers to one can always find it.
fn only_own_samples(before: State, after: State, tx: saved_state.Tx) -> Bool {
  after.samples.all_changes(before.samples, (key, _, sample) => {
    is_by_buyer(tx) and key.0 == tx.user_id and sample?.owner == tx.user_id
  })
}

fn only_own_courses(before: State, after: State, tx: saved_state.Tx) -> Bool {
  after.courses.all_changes(before.courses, (_, old_course, new_course) => {
    is_by_buyer(tx)
      and (old_course is none or old_course?.buyer_id == tx.user_id)
      and (new_course is none or new_course?.buyer_id == tx.user_id)
  })
}

fn stays_closed(before: State, after: State) -> Bool {
  after.courses.all_old_rows(before.courses, course => course.phase != :closed)
}

fn keys_only_at_closing(before: State, after: State) -> Bool {
  is_closing = after.answer_keys.all_changes(before.answer_keys, (id, _, _) => {
    before.courses.get(id)?.phase != :closed and after.courses.get(id)?.phase == :closed
  })

  has_key = after.courses.all_changes(before.courses, (id, _, course) => {
    course?.phase != :closed or after.answer_keys.has(id)
  })

  is_closing and has_key
}

spec fn are_new_keys_true(before: State, after: State) -> Bool {
  every id: Text {
    if after.answer_keys.row(id) is some(key) and before.answer_keys.row(id) != key {
      after.is_true_key(id, key.samples)
    }
  }
}

// ## Sessions

fn are_sessions_only_added(before: State, after: State) -> Bool {
  after.courses.all_changes(before.courses, (_, old_course, new_course) => {
    held = old_course?.sessions else return true
    kept = new_course?.sessions else return held.is_empty()
    held.size <= kept.size and kept[..held.size] == held
  })
}

fn are_numbers_fresh(before: State, after: State) -> Bool {
  after.courses.all_changes(before.courses, (id, _, new_course) => {
    course = new_course else return true
    has_fresh_numbers(after, id, course)
  })
}

fn has_fresh_numbers(db: State, id: Str, course: Course) -> Bool {
  claim if result {
    every number: Number {
      times_shown(course, number) <= 1
        and if course.has_shown(number) { db.bales.row((id, number)) is not none }
    }
  }

  numbers = course.shown_numbers()
  prove every number: Number { times_shown(course, number) == numbers.count_of(number) }
  Set.of(numbers).size == numbers.size and numbers.all(number => db.bales.has((id, number)))
}

// Each number that a course has shown was in one session, once, and has a sample under it.
spec fn State.uses_numbers_once(self) -> Bool {
  every id: Text {
    if @courses.row(id) is some(course) {
      every number: Number {
        times_shown(course, number) <= 1
          and if course.has_shown(number) { @bales.row((id, number)) is not none }
      }
    }
  }
}

pub spec fn times_shown(course: Course, number: Number) -> Int {
  course.sessions.sum(session => session.numbers.count_of(number))
}

fn only_unshown_bales(before: State, after: State, tx: saved_state.Tx) -> Bool {
  after.bales.all_changes(before.bales, ((course_id, number), _, bale) => {
    course = before.courses.get(course_id) else return false
    course.buyer_id == tx.user_id
      and (bale is none or bale?.owner == tx.user_id)
      and not course.has_shown(number)
  })
}

fn only_own_marks(before: State, after: State, tx: saved_state.Tx) -> Bool {
  after.marks.all_changes(before.marks, ((course_id, trainee_id, number), _, _) => {
    course = before.courses.get(course_id) else return false
    trainee_id == tx.user_id and course.trainee_ids.has(trainee_id) and course.is_grading(number)
  })
}
