// Opening a session to the trainees, following their progress, and finishing it.
import calls { Seen }
import fields
import server/backend { Tx, User }
import ../share/grades { Grade }
import ./access
import ./courses
import ./laying_out
import ./state { Number, Session, State }

// The next session as the buyer saw it. She has tagged the bales by that, so it mustn't open with
// any others. Its numbers are in ascending order, and `sample_ids` has what's under each.
pub data Floor { course_id: Text, session: Int, numbers: List<Number>, sample_ids: List<Text> }

export mutation open(user: User, edit db: State, edit tx: Tx, seen: Seen<Floor>) {
  // The order of a session's numbers says nothing about how they were laid out.
  claim if succeeds {
    db.courses.row(seen.value.course_id)?.sessions.last() is some(opened)
      and every i in 1..opened.numbers.size { opened.numbers[i - 1] <= opened.numbers[i] }
  }

  // It has just the numbers that she saw, each on the sample that she saw it on.
  spec saw = seen.value
  claim if succeeds {
    db.courses.row(saw.course_id)?.sessions.last()?.numbers == saw.numbers
      and saw.sample_ids.size == saw.numbers.size
      and every i in 0..saw.numbers.size {
        db.sample_under(saw.course_id, saw.numbers[i]) == saw.sample_ids[i]
      }
  }

  (buyer, id) = (access.as_buyer(user), seen.value.course_id)
  var course = buyer.open_course(db, id)
  laying_out.check_is_next(course, seen.value.session)
  if course.phase is :grading {
    fail calls.invalid("Finish session {course.sessions.size} first.")
  }

  waiting = laying_out.waiting_bales(db, buyer, id)
  numbers = waiting.keys().sorted()
  prove every number: Number { numbers.count_of(number) <= 1 }
  prove every number in numbers {
    not course.has_shown(number) and db.bales.row((id, number)) is not none
  }

  prove every number in numbers { state.times_shown(course, number) == 0 }
  sample_ids = numbers.map(number => copy waiting[number].sample_id)
  seen.check_unchanged(Floor { course_id: id, session: course.next_session(), numbers, sample_ids })
  if numbers.is_empty() { fail calls.invalid("Lay out at least one sample first.") }

  course.sessions.push(Session { opened_at: tx.now, numbers, stamp: tx.new_id() })
  course.phase = :grading
  db.courses.put(id, course)
}

// Finishes the latest session, or reopens it for someone who was missed. An earlier one can't be
// reopened, since trainees may have met its samples again.
export mutation set_open(user: User, edit db: State, id: Text, session: Int, is_open: Bool) {
  var course = access.as_buyer(user).open_course(db, id)
  if not (1 <= session <= course.sessions.size) {
    fail calls.invalid("Session {session} hasn't been opened.")
  }

  if session < course.sessions.size {
    fail calls.invalid("Session {session} is over, since a later one has been opened.")
  }

  course.phase = if is_open { :grading } else { :between_sessions }
  db.courses.put(id, course)
}

// If a bale had the wrong tag or got wet, its grades would wrong whoever gave them.
export mutation set_left_out(
  user: User,
  edit db: State,
  id: Text,
  number: Number,
  is_left_out: Bool,
) {
  var course = access.as_buyer(user).open_course(db, id)
  if not course.has_shown(number) { fail calls.not_found("No session has had a bale {number}.") }
  course.left_out.retain(other => other != number)
  if is_left_out { course.left_out.push(number) }
  db.courses.put(id, course)
}

pub data GivenGrade { number: Number, grade: Grade }
pub data Progress { key id: Text, name: Text, graded: Int, grades: List<GivenGrade> }

pub GivenGrade is fields.Fields
pub Progress is fields.Fields

// Each trainee's grades in one session.
export query progress(user: User, db: State, id: Text, session: Int) -> List<Progress> {
  claim if succeeds { access.runs_course(db, user, id) }

  buyer = access.as_buyer(user)
  course = buyer.course(db, id)
  if not (1 <= session <= course.sessions.size) { return [] }

  courses.trainees_of(db, course).map(trainee => {
    marks = buyer.marks(db, id, trainee.id)
    grades = course.sessions[session - 1].numbers.filter_map(number => {
      GivenGrade { number, grade: try marks.get(number)?.grade }
    })

    Progress { id: trainee.id, name: trainee.name, graded: grades.size, grades }
  })
}
