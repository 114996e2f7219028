// Proves that a trainee's calls give away nothing of what the buyer knows. Nothing calls this code.
import calls { CallError, Edit }
import error
import server/backend { User }
import ../share/grades { Grade }
import ./results { Report }
import ./state { Note, State }
import ./training { BaleId, MyCourse, Sheet }

// Every call about courses that doesn't need a buyer. Add a case for each new one.
pub type TraineeCall =
  | my_courses
  | sheet(id: Text)
  | results(id: Text)
  | set_grade(bale: BaleId, grade: Grade?)
  | set_note(bale: BaleId, change: Edit<Note>)

type Reply =
  | courses(List<MyCourse>)
  | sheet(Sheet)
  | report(Report)
  | saved
  | note(Note)
  | refused(CallError)
  | failed(error.Error)

fn reply_to(user: User, edit db: State, call: TraineeCall) -> Reply {
  answer(user, edit db, call) catch failure {
    match failure {
      CallError(refusal) => :refused(refusal)
      error.Error(cause) => :failed(cause)
    }
  }
}

fn answer(user: User, edit db: State, call: TraineeCall) -> Reply {
  match call {
    :my_courses => :courses(training.my_courses(user, db))
    :sheet(id) => :sheet(training.sheet(user, db, id))
    :results(id) => :report(results.mine(user, db, id))
    :set_grade(bale, grade) => {
      training.set_grade(user, edit db, bale, grade)
      :saved
    }
    :set_note(bale, change) => :note(training.set_note(user, edit db, bale, change))
  }
}

// Take every sample, and what's under every number, from any other State at all. A trainee gets the
// same answer or the same refusal, and the same grades are saved.
pub fn samples_make_no_difference(
  user: User,
  db: State,
  other: State,
  call: TraineeCall,
) -> ProofOnly<Bool> fails nothing {
  claim result

  var real = copy db, swapped = copy db

  // allow(lost-edit): both States are only for comparing.
  swapped.samples = copy other.samples
  swapped.bales = copy other.bales

  // allow(lost-edit): the same goes here.
  (in_real, in_swapped) = (reply_to(user, edit real, call), reply_to(user, edit swapped, call))
  proof_only(identical(in_real, in_swapped) and identical(real.marks, swapped.marks))
}

// The only copy of what the buyer knows is a course's answer key, and that's never shown early.
pub fn no_results_before_closing(user: User, db: State, id: Text) -> Bool fails nothing {
  claim result

  _ = results.mine(user, db, id) catch _ { return true }
  db.courses.get(id) is some(course) and course.phase is :closed and course.trainee_ids.has(user.id)
}
