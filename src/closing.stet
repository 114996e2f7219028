// Closing a course. That copies the buyer's private key to where its trainees can read it, and is
// the only way that anything about a sample reaches them.
import calls { Seen }
import unicode
import server/backend { Now, User }
import server/private_rows { Private }
import ./access { Buyer }
import ./course_key
import ./courses
import ./results
import ./state { AnswerKey, Number, Revealed, Showing, Stage, StageId, State }
import ./warnings

// What the buyer weighs before she closes. `untested` names those who haven't graded any sample
// twice, and so would get no verdict.
pub data Readiness {
  course_id: Text,
  title: Text,
  session_count: Int,
  untested: List<Text>,
  warning_count: Int = 0,
}

export query readiness(user: User, db: State, id: Text) -> Readiness {
  claim if succeeds { access.runs_course(db, user, id) }

  readiness_of(db, access.as_buyer(user), id)
}

fn readiness_of(db: State, buyer: Buyer, id: Str) -> Readiness {
  course = buyer.course(db, id)
  samples = if course.phase is :closed {
    buyer.answer_key(db, id).samples
  } else {
    samples_shown(db, buyer, id)
  }

  untested = courses.trainees_of(db, course).filter(trainee => {
    results.score(samples, buyer.marks(db, id, trainee.id)).verdict is :untested
  })

  Readiness {
    course_id: id,
    title: course.title,
    session_count: course.sessions.size,
    untested: untested.map(trainee => copy trainee.name),
    warning_count: warnings.warnings_for(db, buyer, id).size,
  }
}

export mutation close(user: User, now: Now, edit db: State, seen: Seen<Readiness>) {
  (buyer, id) = (access.as_buyer(user), seen.value.course_id)
  var course = buyer.open_course(db, id)
  if course.sessions.is_empty() { fail calls.invalid("Hold at least one session first.") }
  if course.phase is :grading {
    fail calls.invalid("Finish session {course.sessions.size} first.")
  }

  seen.check_unchanged(readiness_of(db, buyer, id))

  (samples, withheld) = (samples_shown(db, buyer, id), samples_left_out(db, buyer, id))
  stages = Private(buyer.id, course_key.stages_under(db, buyer, id))
  db.answer_keys.put(id, AnswerKey { closed_at: now, samples, withheld, stages })
  course.phase = :closed
  db.courses.put(id, course)
}

fn samples_left_out(db: State, buyer: Buyer, id: Str) -> List<Private<Revealed>> {
  course = buyer.course(db, id)
  var withheld = List<Private<Revealed>>()
  for stage, laid_out in course_key.current_showings(db, buyer, id) {
    showings = laid_out.filter(showing => course.left_out.has(showing.number))
    if showings.is_empty() { continue }
    withheld.push(Private(buyer.id, entry_for(db, buyer, stage, showings)))
  }

  withheld
}

// A stage that trainees never saw stays private, even if it was waiting for the next session. So
// does what was under a number that's been left out.
fn samples_shown(db: State, buyer: Buyer, id: Str) -> List<Revealed> {
  claim if succeeds { db.is_true_key(id, result) }

  course = buyer.course(db, id)
  showings_of = course_key.current_showings(db, buyer, id)
  var shown = List<Revealed>()
  for stage, laid_out in showings_of {
    invariant every entry in shown { db.is_true_entry(id, course, entry) }
    invariant every entry in shown { db.stage_of(id, entry) is some(done) and not _rest.has(done) }

    invariant every j in 0..shown.size {
      every i in 0..j { db.stage_of(id, shown[i]) != db.stage_of(id, shown[j]) }
    }

    invariant every number: Number {
      if state.counts(course, number) and db.stage_under(id, number) is some(under) {
        _rest.has(under) or any entry in shown { db.stage_of(id, entry) == under }
      }
    }

    showings = laid_out.filter(showing => {
      course.has_shown(showing.number) and not course.left_out.has(showing.number)
    })

    prove every number: Number {
      state.times_listed(showings, number)
        == if state.counts(course, number) { state.times_listed(laid_out, number) } else { 0 }
    }

    if showings.is_empty() { continue }
    prove db.stage_under(id, showings[0].number) == stage
    shown.push(entry_for(db, buyer, stage, showings))
    prove db.stage_of(id, shown[shown.size - 1]) == stage
    prove db.is_true_entry(id, course, shown[shown.size - 1])
  }

  shown.sorted_by(entry => (unicode.name_key(entry.name), entry.showings[0].session))
}

fn entry_for(db: State, buyer: Buyer, stage: StageId, take showings: List<Showing>) -> Revealed {
  sample = buyer.sample(db, stage.sample_id)
  Stage { reference, reasons } = sample.stage(stage.index)
  Revealed { name: sample.name, reference, reasons, showings }
}
