// What a trainee sees and does while a course runs. Nothing here can look at a sample or under a
// number, so no answer or refusal can give a repeat away.
part proofs/training

import calls { Edit }
import server/backend { User }
import ../share/grades { Grade }
import ./access { Enrolled }
import ./account
import ./state { Course, Mark, Note, Number, Phase, State }

pub data MyCourse { key id: Text, title: Text, buyer: Text, phase: Phase }

pub data BaleId { course_id: Text, number: Number }
pub data BaleToGrade { key number: Number, grade: Grade?, note: Note }
pub data OpenSession { number: Int, bales: List<BaleToGrade> }

// The grades and notes aren't here, so that a trainee can't look a bale up instead of judging it.
pub data PastSession { key number: Int, opened_at: Moment, graded: Int, bale_count: Int }

pub data Sheet { course: MyCourse, open: OpenSession?, past: List<PastSession> }

// Newest first.
export query my_courses(user: User, db: State) -> List<MyCourse> {
  // They're shown just the courses that they're on.
  claim succeeds and every id: Text {
    (any listed in result { listed.id == id })
      == (db.courses.row(id)?.trainee_ids.has(user.id) == true)
  }

  access.courses_taken(db, user).reversed().map(((id, course)) => describe(db, id, course))
}

export query sheet(user: User, db: State, id: Text) -> Sheet {
  me = access.as_trainee(db, user, id)
  Sheet {
    course: describe(db, id, me.course),
    open: open_session(db, me),
    past: past_sessions(db, me),
  }
}

fn open_session(db: State, me: Enrolled) -> OpenSession? {
  claim (result is none) == (me.course.phase != :grading or me.course.sessions.is_empty())
  claim if result is some(open) and me.course.sessions.last() is some(latest) {
    open.number == me.course.sessions.size
      and open.bales == own_bales(db, me.course_id, me.trainee_id, latest.numbers)
  }

  if me.course.phase != :grading { return none }
  bales = (try me.course.sessions.last()).numbers.map(number => {
    Mark { grade, note } = me.mark(db, number)
    BaleToGrade { number, grade, note }
  })

  OpenSession { number: me.course.sessions.size, bales }
}

fn past_sessions(db: State, me: Enrolled) -> List<PastSession> {
  claim result == summarize(me.course, graded_counts(db, me.course_id, me.trainee_id, me.course))

  graded = me.course.sessions.map(
    session => session.numbers.count(number => me.mark(db, number).grade is not none)
  )
  summarize(me.course, graded)
}

// This isn't given the State, so it has only a count for each session to show.
fn summarize(course: Course, graded: [Int]) -> List<PastSession> {
  require graded.size == course.sessions.size

  var past = List<PastSession>()
  for index, session in course.sessions {
    if course.is_open(index + 1) { continue }
    past.push(PastSession {
      number: index + 1,
      opened_at: session.opened_at,
      graded: graded[index],
      bale_count: session.numbers.size,
    })
  }

  past
}

fn describe(db: State, id: Str, course: Course) -> MyCourse {
  buyer = account.name_of(db, course.buyer_id)
  MyCourse { id, title: course.title, buyer, phase: course.phase }
}

// A grade of none takes back the one that was given.
export mutation set_grade(user: User, edit db: State, bale: BaleId, grade: Grade?) {
  // A grade that's allowed is always taken, and saved as it was given.
  spec key = (bale.course_id, user.id, bale.number)
  claim succeeds
    == ((old db).courses.row(bale.course_id) is some(course)
      and course.trainee_ids.has(user.id)
      and course.is_grading(bale.number))
  claim if succeeds {
    db.marks.differs_only_at((old db).marks, key)
      and db.marks.row(key) == Mark { grade, note: (old db).marks.row(key)?.note else "" }
  }

  me = access.as_trainee(db, user, bale.course_id)
  mark = me.mark_to_change(db, bale.number)
  db.marks.put(me.key(bale.number), Mark { ..mark, grade })
}

export mutation set_note(user: User, edit db: State, bale: BaleId, change: Edit<Note>) -> Note {
  // Writing a note never touches a grade.
  spec key = (bale.course_id, user.id, bale.number)
  claim if succeeds {
    db.marks.differs_only_at((old db).marks, key)
      and db.marks.row(key) == Mark { grade: (old db).marks.row(key)?.grade, note: result }
  }

  me = access.as_trainee(db, user, bale.course_id)
  mark = me.mark_to_change(db, bale.number)
  note = change.over(mark.note)
  db.marks.put(me.key(bale.number), Mark { ..mark, note })
  note
}
