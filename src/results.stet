// The results of a closed course. They're made from its answer key, so they stay the same whatever
// becomes of the samples.
part true_results
part proofs/results

import calls
import fields
import server/backend { User }
import ../share/grades { Grade }
import ./access { Enrolled }
import ./account
import ./courses
import ./scoring { Graded, Score }
import ./state { AnswerKey, Course, Mark, Number, Revealed, Showing, State }

// One time that a sample was in front of a trainee.
pub data Look { session: Int, key number: Number, grade: Grade?, note: Text }

// One stage of a sample. `from_session` tells it from the sample's other stages, if there are any.
pub data SampleReport {
  name: Text,
  from_session: Int?,
  reference: Grade,
  reasons: Text,
  looks: List<Look>,
}

// An earlier course, and how a trainee did there.
pub data LastTime { title: Text, closed_at: Moment, score: Score }

// While a report `is_sealed`, it has no samples.
pub data Report {
  trainee: Text,
  score: Score,
  last_time: LastTime?,
  samples: List<SampleReport>,
  left_out: List<Number>,
  is_sealed: Bool = false,
}

export query mine(user: User, db: State, id: Text) -> Report {
  claim if succeeds { is_report_of(db, id, user.id, result) }
  claim if succeeds { is_last_time(db, id, user.id, none, result.last_time) }
  claim if succeeds {
    db.courses.row(id) is some(course)
      and result.is_sealed == is_partway(db, user.id, course.buyer_id)
  }

  me = access.as_trainee(db, user, id)
  (key, marks) = (me.answer_key(db), me.marks(db))
  proof gathers_own_grades(db, id, user.id, key.samples, marks)
  last_time = last_time_among(db, access.own_enrollments(db, user), id, key.closed_at)
  whole = report(account.name_of(db, user.id), me.course, key, marks, last_time)
  if me.is_partway_elsewhere(db) { Report { ..whole, samples: [], is_sealed: true } } else { whole }
}

export query of_trainee(user: User, db: State, id: Text, trainee_id: Text) -> Report {
  claim if succeeds { access.runs_course(db, user, id) }
  claim if succeeds {
    is_report_of(db, id, trainee_id, result) and not result.is_sealed
  }

  claim if succeeds { is_last_time(db, id, trainee_id, user.id, result.last_time) }
  claim if succeeds { is_hers_to_see(db, user, id, trainee_id, result.last_time) }

  buyer = access.as_buyer(user)
  course = buyer.course(db, id)
  trainee = courses.trainees_of(db, course).first_where(it => it.id == trainee_id)
    else fail calls.not_found("That person wasn't on this course.")
  (key, marks) = (buyer.answer_key(db, id), buyer.marks(db, id, trainee_id))
  proof gathers_own_grades(db, id, trainee_id, key.samples, marks)
  last_time = last_time_among(db, buyer.enrollments(db, trainee_id), id, key.closed_at)
  report(trainee.name, course, key, marks, last_time)
}

fn report(
  trainee: Str,
  course: Course,
  key: AnswerKey,
  marks: Map<Number, Mark>,
  take last_time: LastTime?,
) -> Report {
  samples = key.samples.map(sample => SampleReport {
    name: sample.name,
    from_session: from_session(key.samples, sample),
    reference: sample.reference,
    reasons: sample.reasons,
    looks: sample.showings.map(showing => {
      mark = marks.get(showing.number) else Mark {}
      Look { session: showing.session, number: showing.number, grade: mark.grade, note: mark.note }
    }),
  })

  Report {
    trainee,
    score: score(key.samples, marks),
    last_time,
    samples,
    left_out: course.left_out.sorted(),
  }
}

// This goes by the key alone, so it can't hint at a stage that didn't count. A buyer's samples have
// different names, so two entries with one name are stages of one sample.
fn from_session(key: [Revealed], entry: Revealed) -> Int? {
  if key.count(other => other.name == entry.name) < 2 { return none }
  entry.showings.map(showing => showing.session).min()
}

// `marks` are one trainee's.
pub fn score(samples: [Revealed], marks: Map<Number, Mark>) -> Score {
  claim result == scoring.score(gathered(samples, marks))

  scoring.score(samples.map(it => Graded {
    reference: it.reference,
    grades: grades_for(it, marks),
  }))
}

fn grades_for(sample: Revealed, marks: Map<Number, Mark>) -> List<Grade> {
  sample.showings.filter_map(showing => marks.get(showing.number)?.grade)
}

// The latest of one trainee's courses that closed before the course `id` and gave them a verdict.
// Ids sort in the order that courses were started, which settles a tie.
fn last_time_among(db: State, taken: [Enrolled], id: Text, closed_at: Moment) -> LastTime? {
  proved require db.answer_keys.row(id)?.closed_at == closed_at
  claim succeeds and every trainee_id: Text {
    every buyer_id: Text? {
      if access.are_enrollments(db, trainee_id, buyer_id, taken) {
        is_last_time(db, id, trainee_id, buyer_id, result)
      }
    }
  }

  earlier = taken
    .filter(it => it.course.phase is :closed and (it.closed_at(db), it.course_id) < (closed_at, id))
    .sorted_by(it => (it.closed_at(db), it.course_id))

  for at, enrolled in reverse earlier {
    invariant every later in at + 1..earlier.size {
      own_score(db, earlier[later].course_id, earlier[later].trainee_id)?.verdict == :untested
    }

    (key, marks) = (enrolled.answer_key(db), enrolled.marks(db))
    proof gathers_own_grades(db, enrolled.course_id, enrolled.trainee_id, key.samples, marks)
    earned = score(key.samples, marks)
    if earned.verdict != :untested {
      return LastTime { title: enrolled.course.title, closed_at: key.closed_at, score: earned }
    }
  }

  none
}

// ## The whole class

pub data Standing { key id: Text, name: Text, score: Score, last_time: LastTime? }

// `given` has every grade that anyone gave this stage of the sample.
pub data SampleTally {
  name: Text,
  from_session: Int? = none,
  reference: Grade,
  times_out: Int,
  given: List<Grade>,
}

pub data ClassResults { closed_at: Moment, standings: List<Standing>, samples: List<SampleTally> }

pub LastTime is fields.Fields
pub Standing is fields.Fields
pub SampleTally is fields.Fields

export query of_class(user: User, db: State, id: Text) -> ClassResults {
  claim if succeeds { access.runs_course(db, user, id) }

  // Each trainee is listed, with the score that their own grades earn.
  claim if succeeds {
    db.answer_keys.row(id) is some(published) and every standing in result.standings {
      is_score_of(db, id, standing.id, published.samples, standing.score)
    }
  }

  claim if succeeds {
    db.courses.row(id) is some(course)
      and result.standings.map(it => it.id) == courses.trainees_of(db, course).map(it => it.id)
  }

  claim if succeeds {
    every standing in result.standings {
      is_last_time(db, id, standing.id, user.id, standing.last_time)
        and is_hers_to_see(db, user, id, standing.id, standing.last_time)
    }
  }

  buyer = access.as_buyer(user)
  key = buyer.answer_key(db, id)
  var standings = List<Standing>()
  var samples = key.samples.map(it => SampleTally {
    name: it.name,
    from_session: from_session(key.samples, it),
    reference: it.reference,
    times_out: it.showings.size,
    given: [],
  })

  for trainee in courses.trainees_of(db, buyer.course(db, id)) {
    invariant every standing in standings {
      is_score_of(db, id, standing.id, key.samples, standing.score)
        and is_last_time(db, id, standing.id, user.id, standing.last_time)
    }

    marks = buyer.marks(db, id, trainee.id)
    proof gathers_own_grades(db, id, trainee.id, key.samples, marks)
    standings.push(Standing {
      id: trainee.id,
      name: trainee.name,
      score: score(key.samples, marks),
      last_time: last_time_among(db, buyer.enrollments(db, trainee.id), id, key.closed_at),
    })

    for i, sample in key.samples { samples[i].given.extend(grades_for(sample, marks)) }
  }

  ClassResults { closed_at: key.closed_at, standings, samples }
}
