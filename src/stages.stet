// Recording that a sample has changed on the shelf, which starts a new stage of it.
import calls { Seen }
import server/backend { Tx, User }
import server/private_rows { Private }
import ../share/grades { Grade }
import ../share/session_ids { SessionId }
import ./access { Buyer }
import ./samples { ListedSample }
import ./state { Change, Note, Point, Sample, Stage, State }

pub data OpenedSession { id: SessionId, course: Text, opened_at: Moment }

// The sessions that a change can be dated from. The one that opened last comes first.
export query sessions(user: User, db: State) -> List<OpenedSession> {
  claim if succeeds {
    every held in result { access.runs_course(db, user, held.id.course_id) }
  }

  var opened = List<(Point, OpenedSession)>()
  for (course_id, course) in access.as_buyer(user).courses(db) {
    invariant every it in opened { access.runs_course(db, user, it.1.id.course_id) }

    if course.phase is :closed { continue }
    for index, session in course.sessions {
      invariant every it in opened { access.runs_course(db, user, it.1.id.course_id) }

      id = SessionId { course_id, session: index + 1 }
      held = OpenedSession { id, course: course.title, opened_at: session.opened_at }
      opened.push((session.opening(), held))
    }
  }

  opened.sorted_by(it => copy it.0).reversed().map(it => copy it.1)
}

// It's dated from now if it names no session.
pub data NewChange { session: SessionId?, reference: Grade, reasons: Note }

export mutation record(user: User, edit db: State, edit tx: Tx, id: Text, change: NewChange) {
  // It adds one change, as it was given, and leaves the earlier stages and the other samples alone.
  claim if succeeds {
    db.samples.differs_only_at((old db).samples, (user.id, id))
      and (old db).kept_sample(user.id, id) is some(was)
      and db.kept_sample(user.id, id) is some(kept)
      and kept.changes.last() is some(added)
      and Sample { ..kept, changes: was.changes } == was
      and kept.changes == was.changes + [added]
      and added.stage == Stage { reference: change.reference, reasons: change.reasons }
  }

  // One that's dated from a session starts just where that opened, in an open course of hers.
  claim if succeeds and change.session is some(named) {
    db.courses.row(named.course_id) is some(course)
      and course.buyer_id == user.id
      and course.phase != :closed
      and course.sessions.get(named.session - 1) is some(opened)
      and db.kept_sample(user.id, id)?.changes.last()?.from
        == Point { stamp: opened.stamp, at: opened.opened_at }
  }

  buyer = access.as_buyer(user)
  saved = buyer.sample(db, id)
  NewChange { session, reference, reasons } = change
  from = if session is some(held) {
    opening_of(db, buyer, held)
  } else {
    Point { stamp: tx.new_id(), at: tx.now }
  }

  if saved.changes.last() is some(latest) and from <= latest.from {
    fail calls.invalid(
      "A change has to be dated later than this sample's last one. Choose a later point, or take that one back first.",
      field: "session",
    )
  }

  stage = Stage { reference, reasons }
  changes = saved.changes + [Change { from, session, stage, id: tx.new_id() }]
  db.samples.put((buyer.id, id), Private(buyer.id, Sample { ..saved, changes }))
}

fn opening_of(db: State, buyer: Buyer, held: SessionId) -> Point {
  course = buyer.course(db, held.course_id)
  if course.phase is :closed {
    fail calls.invalid("{course.title} has closed, so a change can't be dated from it.")
  }

  if not (1 <= held.session <= course.sessions.size) {
    fail calls.invalid("Session {held.session} hasn't been opened.")
  }

  course.sessions[held.session - 1].opening()
}

// Takes back the sample's latest change.
export mutation take_back(user: User, edit db: State, seen: Seen<ListedSample>) {
  claim if succeeds {
    db.samples.differs_only_at((old db).samples, (user.id, seen.value.id))
      and (old db).kept_sample(user.id, seen.value.id) is some(was)
      and db.kept_sample(user.id, seen.value.id) is some(kept)
      and was.changes.last() is some(removed)
      and Sample { ..kept, changes: was.changes } == was
      and kept.changes + [removed] == was.changes
  }

  (buyer, id) = (access.as_buyer(user), seen.value.id)
  saved = buyer.sample(db, id)
  seen.check_unchanged(samples.listed(db, buyer, id, saved))
  if saved.changes.is_empty() {
    fail calls.invalid("{saved.name} has no change to take back.")
  }

  changes = saved.changes[..saved.changes.size - 1]
  db.samples.put((buyer.id, id), Private(buyer.id, Sample { ..saved, changes }))
}
