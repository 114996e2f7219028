// Proves that a trainee's calls give away nothing that they may not see. Only tests and proofs
// use this code.
import calls { CallError, Edit }
import error
import server/backend { User }
import ../share/grades { Grade }
import ./account
import ./results { Report }
import ./state { Note, Number, State, UserName }
import ./training { BaleId, MyCourse, Sheet }

// Every call that a trainee can make, apart from those about signing in and roles. access.tests
// fails if there's any other.
pub table TraineeCall | route: Str {
  my_courses          | "training/my_courses"
  sheet               | "training/sheet"
  set_grade           | "training/set_grade"
  set_note            | "training/set_note"
  results             | "results/mine"
  my_name             | "account/my_name"
  set_name            | "account/set_name"
}

// Each call takes those that it needs.
pub data Arguments {
  course_id: Text,
  number: Number,
  grade: Grade?,
  note: Edit<Note>,
  name: Edit<UserName>,
}

type Reply =
  | courses(List<MyCourse>)
  | sheet(Sheet)
  | report(Report)
  | saved
  | text(Text)
  | refused(CallError)
  | failed(error.Error)

fn reply_to(user: User, edit db: State, call: TraineeCall, given: Arguments) -> Reply {
  answer(user, edit db, call, given) catch failure {
    match failure {
      CallError(refusal) => :refused(refusal)
      error.Error(cause) => :failed(cause)
    }
  }
}

fn answer(user: User, edit db: State, call: TraineeCall, given: Arguments) -> Reply {
  bale = BaleId { course_id: given.course_id, number: given.number }
  match call {
    :my_courses => :courses(training.my_courses(user, db))
    :sheet => :sheet(training.sheet(user, db, given.course_id))
    :set_grade => {
      training.set_grade(user, edit db, bale, given.grade)
      :saved
    }
    :set_note => :text(training.set_note(user, edit db, bale, given.note))
    :results => :report(results.mine(user, db, given.course_id))
    :my_name => :text(account.my_name(user, db))
    :set_name => :text(account.set_name(user, edit db, given.name))
  }
}

// Take every sample, and what's under every number, from any other State at all. A trainee gets the
// same answer or the same refusal, and the same grades and names are saved.
pub fn samples_make_no_difference(
  user: User,
  db: State,
  other: State,
  call: TraineeCall,
  given: Arguments,
) -> ProofOnly<Bool> fails nothing {
  claim result

  var real = copy db, swapped = copy db

  // allow(lost-edit): both States are only for comparing.
  swapped.samples = copy other.samples
  swapped.bales = copy other.bales

  // allow(lost-edit): the same goes here.
  (in_real, in_swapped) =
    (reply_to(user, edit real, call, given), reply_to(user, edit swapped, call, given))
  proof_only(
    identical(in_real, in_swapped)
      and identical(real.marks, swapped.marks)
      and identical(real.names, swapped.names)
  )
}

// The only copy of what the buyer knows is a course's answer key, and that's never shown early.
pub fn no_results_before_closing(user: User, db: State, id: Text) -> Bool fails nothing {
  claim result

  _ = results.mine(user, db, id) catch _ { return true }
  db.courses.get(id) is some(course) and course.phase is :closed and course.trainee_ids.has(user.id)
}

// Take the grades, the notes and the answer keys from any other State, as long as it agrees on the
// little that this trainee may see. They get the same answer or the same refusal.
pub fn hidden_marks_make_no_difference(
  user: User,
  db: State,
  other: State,
  call: TraineeCall,
  given: Arguments,
) -> ProofOnly<Bool> fails nothing {
  claim if look_alike(db, other, user.id, given.course_id) { result }

  var real = copy db, swapped = copy db

  // allow(lost-edit): both States are only for comparing.
  swapped.marks = copy other.marks
  swapped.answer_keys = copy other.answer_keys

  proof results.only_own_marks_matter(real, swapped, given.course_id, user.id)
  proof results.only_own_marks_matter(swapped, other, given.course_id, user.id)
  proof results.only_graded_bales_matter(real, swapped, user.id)
  prove every id: Text {
    results.own_score(swapped, id, user.id) == results.own_score(other, id, user.id)
  } by {
    results.only_own_marks_matter(swapped, other, id, user.id)
  }

  prove if results.have_same_history(db, other, user.id) {
    results.have_same_history(real, swapped, user.id)
  }

  proof training.only_open_marks_matter(real, swapped, given.course_id, user.id)

  // allow(lost-edit): the same goes here.
  (in_real, in_swapped) =
    (reply_to(user, edit real, call, given), reply_to(user, edit swapped, call, given))
  if in_real is :report(here) and in_swapped is :report(there) {
    prove results.is_last_time(real, given.course_id, user.id, none, here.last_time)
    prove results.is_last_time(swapped, given.course_id, user.id, none, there.last_time)
    proof results.only_history_matters(
      real, swapped, given.course_id, user.id, here.last_time, there.last_time,
    )
    prove if look_alike(db, other, user.id, given.course_id) {
      identical(here.last_time, there.last_time)
    }
  }

  proof_only(identical(in_real, in_swapped))
}

// A trainee may see their own grades and notes in the open session, and whether they graded any
// other bale. Once the course has closed they may see all of their own, and its key. But a buyer's
// courses share her samples, so while they're partway through another they may see only their
// score. A closed course may also tell them when each of their closed ones closed, and their score
// there. This calls nothing in access.stet, or a mistake there would change the rule along with the
// code.
spec fn look_alike(db: State, other: State, trainee_id: Str, id: Str) -> Bool {
  course = db.courses.row(id) else return true
  if not course.trainee_ids.has(trainee_id) { return true }

  graded_the_same_bales = every course_id: Text {
    every number: Number {
      (db.marks.row((course_id, trainee_id, number))?.grade is none)
        == (other.marks.row((course_id, trainee_id, number))?.grade is none)
    }
  }

  if not graded_the_same_bales { return false }
  if course.phase == :closed and not results.have_same_history(db, other, trainee_id) {
    return false
  }

  if course.phase == :closed and results.is_partway(db, trainee_id, course.buyer_id) {
    return results.own_score(db, id, trainee_id) == results.own_score(other, id, trainee_id)
  }

  has_same_marks = every number: Number {
    if course.phase == :closed or course.is_grading(number) {
      db.marks.row((id, trainee_id, number)) == other.marks.row((id, trainee_id, number))
    }
  }

  has_same_marks
    and if course.phase == :closed { db.answer_keys.row(id) == other.answer_keys.row(id) }
}

// Someone who isn't on a course is refused just as if there were no courses at all.
pub fn outsiders_learn_nothing(
  user: User,
  db: State,
  call: TraineeCall,
  given: Arguments,
) -> ProofOnly<Bool> fails nothing {
  claim result

  // These aren't about one course. `training.my_courses` has a claim of its own.
  if call is :my_courses | :my_name | :set_name { return proof_only(true) }
  if db.courses.get(given.course_id)?.trainee_ids.has(user.id) == true { return proof_only(true) }

  var real = copy db, empty = State {}

  // allow(lost-edit): both States are only for comparing.
  (in_real, in_empty) =
    (reply_to(user, edit real, call, given), reply_to(user, edit empty, call, given))
  proof_only(in_real is :refused(_) and identical(in_real, in_empty))
}
