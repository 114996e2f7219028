// What a trainee sees and does while a course runs. Nothing here can look at a sample or under a
// number, so no answer or refusal can give a repeat away.
import calls { Edit }
import server/backend { User }
import ../share/grades { Grade }
import ./access
import ./account
import ./state { Course, Mark, Note, Number, Phase, State }

pub data MyCourse { key id: Text, title: Text, buyer: Text, phase: Phase }

pub data BaleId { course_id: Text, number: Number }
pub data BaleToGrade { key number: Number, grade: Grade?, note: Note }
pub data OpenSession { number: Int, bales: List<BaleToGrade> }

// The grades and notes aren't here, so that a trainee can't look a bale up instead of judging it.
pub data PastSession { key number: Int, opened_at: Moment, graded: Int, bale_count: Int }

pub data Sheet { course: MyCourse, open: OpenSession?, past: List<PastSession> }

// Newest first.
export query my_courses(user: User, db: State) -> List<MyCourse> {
  access.courses_taken(db, user).reversed().map(((id, course)) => describe(db, id, course))
}

export query sheet(user: User, db: State, id: Text) -> Sheet {
  me = access.as_trainee(db, user, id)
  var sheet = Sheet { course: describe(db, id, me.course), open: none, past: [] }
  for index, session in me.course.sessions {
    bales = session.numbers.map(number => {
      Mark { grade, note } = me.mark(db, number)
      BaleToGrade { number, grade, note }
    })

    if me.course.is_open(index + 1) {
      sheet.open = OpenSession { number: index + 1, bales }
    } else {
      sheet.past.push(PastSession {
        number: index + 1,
        opened_at: session.opened_at,
        graded: bales.count(bale => bale.grade is not none),
        bale_count: bales.size,
      })
    }
  }

  sheet
}

fn describe(db: State, id: Str, course: Course) -> MyCourse {
  buyer = account.name_of(db, course.buyer_id)
  MyCourse { id, title: course.title, buyer, phase: course.phase }
}

// A grade of none takes back the one that was given.
export mutation set_grade(user: User, edit db: State, bale: BaleId, grade: Grade?) {
  me = access.as_trainee(db, user, bale.course_id)
  mark = me.mark_to_change(db, bale.number)
  db.marks.put(me.key(bale.number), Mark { ..mark, grade })
}

export mutation set_note(user: User, edit db: State, bale: BaleId, change: Edit<Note>) -> Note {
  me = access.as_trainee(db, user, bale.course_id)
  mark = me.mark_to_change(db, bale.number)
  note = change.over(mark.note)
  db.marks.put(me.key(bale.number), Mark { ..mark, note })
  note
}
