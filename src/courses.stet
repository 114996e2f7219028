// A buyer's courses, and who is on them.
import calls { Edit }
import unicode
import server/backend { Tx, User }
import ./access
import ./account
import ./state { Course, Number, Phase, State, Title }

pub data ListedCourse {
  key id: Text,
  title: Title,
  phase: Phase,
  trainee_count: Int,
  session_count: Int,
}

pub data Trainee { key id: Text, name: Text }

pub data HeldSession { key number: Int, opened_at: Moment, is_open: Bool, bale_count: Int }

pub data Overview {
  id: Text,
  title: Title,
  phase: Phase,
  trainees: List<Trainee>,
  sessions: List<HeldSession>,
  left_out: List<Number>,
}

// The courses that she runs, newest first.
export query list(user: User, db: State) -> List<ListedCourse> {
  claim if succeeds {
    every listed in result { access.runs_course(db, user, listed.id) }
  }

  access.as_buyer(user).courses(db).reversed().map(((id, course)) => ListedCourse {
    id,
    title: course.title,
    phase: course.phase,
    trainee_count: trainees_of(db, course).size,
    session_count: course.sessions.size,
  })
}

export query overview(user: User, db: State, id: Text) -> Overview {
  claim if succeeds { access.runs_course(db, user, id) }

  course = access.as_buyer(user).course(db, id)
  Overview {
    id,
    title: course.title,
    phase: course.phase,
    trainees: trainees_of(db, course),
    sessions: sessions_of(course),
    left_out: course.left_out,
  }
}

fn sessions_of(course: Course) -> List<HeldSession> {
  var held = List<HeldSession>()
  for index, session in course.sessions {
    held.push(HeldSession {
      number: index + 1,
      opened_at: session.opened_at,
      is_open: course.is_open(index + 1),
      bale_count: session.numbers.size,
    })
  }

  held
}

// Someone whose invitation was withdrawn no longer has a name, and is left out.
pub fn trainees_of(db: State, course: Course) -> List<Trainee> {
  course.trainee_ids
    .filter_map(id => db.names.get(id).map(name => Trainee { id, name }))
    .sorted_by(trainee => unicode.name_key(trainee.name))
}

export mutation add(user: User, edit db: State, edit tx: Tx, title: Title) -> Text {
  buyer = access.as_buyer(user)
  id = tx.new_id()
  db.courses.insert(id, Course { buyer_id: buyer.id, title })
  id
}

export mutation rename(user: User, edit db: State, id: Text, change: Edit<Title>) -> Title {
  course = access.as_buyer(user).open_course(db, id)
  title = change.over(course.title)
  db.courses.put(id, Course { ..course, title })
  title
}

// This is for a course that was started by mistake. Once there could be grades, it has to stay.
export mutation delete(user: User, edit db: State, id: Text) {
  buyer = access.as_buyer(user)
  course = buyer.open_course(db, id)
  if not course.sessions.is_empty() {
    fail calls.invalid("This course has held a session, so it can only be closed.")
  }

  for number in buyer.bales(db, id).keys() {
    // No other course's bales are touched.
    invariant every key: (Text, Number) {
      identical(db.bales.row(key), (old db).bales.row(key))
        or (key.0 == id and db.bales.row(key) is none)
    }

    db.bales.remove((id, number))
  }

  db.courses.remove(id)
}

export mutation enroll(user: User, edit db: State, edit tx: Tx, id: Text, trainee_id: Text) {
  var course = access.as_buyer(user).open_course(db, id)
  if course.trainee_ids.has(trainee_id) { return }
  if trainee_id == course.buyer_id {
    fail calls.invalid("You know the answers, so you can't be a trainee on your own course.")
  }

  if tx.members.get(trainee_id)?.disabled != false {
    fail calls.invalid("That person's account has been disabled or removed.")
  }

  if db.open_courses_of(trainee_id, course.buyer_id).first() is some((_, other)) {
    name = account.name_of(db, trainee_id)
    fail calls.invalid("{name} is still on {other.title}. Close it, or take them off it, first.")
  }

  course.trainee_ids.push(trainee_id)
  db.courses.put(id, course)
}

export mutation unenroll(user: User, edit db: State, id: Text, trainee_id: Text) {
  var course = access.as_buyer(user).open_course(db, id)
  course.trainee_ids.retain(other => other != trainee_id)
  db.courses.put(id, course)
}
