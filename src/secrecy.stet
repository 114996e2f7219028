// Proves that a trainee's calls give away nothing that they may not see. Only tests and proofs use
// this code.
import calls { CallError, Edit }
import error
import server/backend { User }
import ../share/grades { Grade }
import ./account
import ./results { Report }
import ./state { Note, Number, State, UserName }
import ./training { BaleId, MyCourse, Sheet }

// Every call that's given the State and doesn't need a buyer. access.tests fails if a trainee can
// make any other.
pub table TraineeCall | route: Str {
  my_courses          | "training/my_courses"
  sheet               | "training/sheet"
  set_grade           | "training/set_grade"
  set_note            | "training/set_note"
  results             | "results/mine"
  my_name             | "account/my_name"
  set_name            | "account/set_name"
}

// Each call takes those that it needs.
pub data Arguments {
  course_id: Text,
  number: Number,
  grade: Grade?,
  note: Edit<Note>,
  name: Edit<UserName>,
}

type Reply =
  | courses(List<MyCourse>)
  | sheet(Sheet)
  | report(Report)
  | saved
  | text(Text)
  | refused(CallError)
  | failed(error.Error)

fn reply_to(user: User, edit db: State, call: TraineeCall, given: Arguments) -> Reply {
  answer(user, edit db, call, given) catch failure {
    match failure {
      CallError(refusal) => :refused(refusal)
      error.Error(cause) => :failed(cause)
    }
  }
}

fn answer(user: User, edit db: State, call: TraineeCall, given: Arguments) -> Reply {
  bale = BaleId { course_id: given.course_id, number: given.number }
  match call {
    :my_courses => :courses(training.my_courses(user, db))
    :sheet => :sheet(training.sheet(user, db, given.course_id))
    :set_grade => {
      training.set_grade(user, edit db, bale, given.grade)
      :saved
    }
    :set_note => :text(training.set_note(user, edit db, bale, given.note))
    :results => :report(results.mine(user, db, given.course_id))
    :my_name => :text(account.my_name(user, db))
    :set_name => :text(account.set_name(user, edit db, given.name))
  }
}

// Take every sample, and what's under every number, from any other State at all. A trainee gets the
// same answer or the same refusal, and the same grades and names are saved.
pub fn samples_make_no_difference(
  user: User,
  db: State,
  other: State,
  call: TraineeCall,
  given: Arguments,
) -> ProofOnly<Bool> fails nothing {
  claim result

  var real = copy db, swapped = copy db

  // allow(lost-edit): both States are only for comparing.
  swapped.samples = copy other.samples
  swapped.bales = copy other.bales

  // allow(lost-edit): the same goes here.
  (in_real, in_swapped) =
    (reply_to(user, edit real, call, given), reply_to(user, edit swapped, call, given))
  proof_only(
    identical(in_real, in_swapped)
      and identical(real.marks, swapped.marks)
      and identical(real.names, swapped.names)
  )
}

// The only copy of what the buyer knows is a course's answer key, and that's never shown early.
pub fn no_results_before_closing(user: User, db: State, id: Text) -> Bool fails nothing {
  claim result

  _ = results.mine(user, db, id) catch _ { return true }
  db.courses.get(id) is some(course) and course.phase is :closed and course.trainee_ids.has(user.id)
}
