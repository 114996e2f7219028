// Who may see and do what. Queries and mutations get their rows from these functions, and don't
// test the user themselves.
import calls
import server/backend { User }
import server/private_rows { Reader }
import ./results
import ./roles { Role }
import ./state { AnswerKey, Bale, Course, Mark, Number, Revealed, Sample, StageId, State }

// ## Buyers

// A senior buyer. It takes one of these to look inside a private row, and it only opens her own.
pub check Buyer { pub readonly id: Text, reader: Reader }

pub fn as_buyer(user: User) -> Buyer {
  claim succeeds == (user.role >= Role.buyer.rank())
  claim if succeeds { result.id == user.id and result.reader.owner == user.id }

  if user.role < Role.buyer.rank() { fail calls.forbidden("Only a senior buyer can do that.") }
  Buyer { id: user.id, reader: private_rows.read_as(user.id) }
}

// Each of a buyer's queries about a course claims that it answers nobody else.
pub spec fn runs_course(db: State, user: User, id: Str) -> Bool {
  user.role >= Role.buyer.rank() and db.courses.row(id)?.buyer_id == user.id
}

// Her samples, by id.
pub fn Buyer.samples(self, db: State) -> Map<Text, Sample> {
  var samples = Map<Text, Sample>()
  for row in db.samples.all().under(@id) {
    stored = row.value()
    samples[row.key().1] = stored.read(@reader) else panic("a sample is kept under its owner")
  }

  samples
}

pub fn Buyer.sample(self, db: State, id: Str) -> Sample {
  stored = db.samples.get((@id, id)) else fail calls.not_found("You have no such sample.")
  stored.read(@reader) else panic("a sample is kept under its owner")
}

// Her courses and their ids, oldest first.
pub fn Buyer.courses(self, db: State) -> List<(Text, Course)> {
  db.courses.all_with_key(it => it.buyer, @id).to_list()
}

pub fn Buyer.course(self, db: State, id: Str) -> Course {
  if db.courses.get(id) is some(course) and course.buyer_id == @id { return course }
  fail calls.not_found("You don't run that course.")
}

// A course that she may still change.
pub fn Buyer.open_course(self, db: State, id: Str) -> Course {
  course = @course(db, id)
  if course.phase is :closed {
    fail calls.invalid("This course has closed, so it can't be changed.")
  }

  course
}

// What's under each number of one of her courses, in the order of the numbers.
pub fn Buyer.bales(self, db: State, course_id: Str) -> Map<Number, Bale> {
  claim if succeeds {
    every number: Number {
      result.get(number)?.sample_id == db.sample_under(course_id, number)
    }
  }

  var bales = Map<Number, Bale>()
  for row in db.bales.all().under(course_id) {
    invariant every number: Number {
      bales.get(number)?.sample_id
        == if _rest.rows_left().has((course_id, number)) {
          none
        } else {
          db.sample_under(course_id, number)
        }
    }

    stored = row.value()
    bales[row.key().1] = stored.read(@reader) else fail calls.not_found()
  }

  bales
}

// What a trainee made of each bale in one of her courses.
pub fn Buyer.marks(self, db: State, course_id: Str, trainee_id: Str) -> Map<Number, Mark> {
  _ = @course(db, course_id)
  marks_of(db, course_id, trainee_id)
}

// Someone's places on her courses. She isn't told of any that they have on a colleague's.
pub fn Buyer.enrollments(self, db: State, trainee_id: Str) -> List<Enrolled> {
  claim are_enrollments(db, trainee_id, @id, result)

  enrollments_of(db, trainee_id).filter(it => it.course.buyer_id == @id)
}

pub fn Buyer.answer_key(self, db: State, course_id: Str) -> AnswerKey {
  answer_key_of(db, course_id, @course(db, course_id))
}

// Every sample that was out in one of her closed courses, as it stood at the close.
pub fn Buyer.samples_at_closing(self, db: State, course_id: Str) -> List<Revealed> {
  key = @answer_key(db, course_id)
  key.samples + key.withheld.map(stored => {
    copy (stored.read(@reader) else panic("a course is closed by its buyer"))
  })
}

// The stage that each number of one of her closed courses was in at the close.
pub fn Buyer.stages_at_closing(self, db: State, course_id: Str) -> Map<Number, StageId> {
  if @answer_key(db, course_id).stages is some(stored) {
    return stored.read(@reader) else panic("a course is closed by its buyer")
  }

  // It closed before any sample could change.
  var stages = Map<Number, StageId>()
  for number, bale in @bales(db, course_id) {
    stages[number] = StageId { sample_id: bale.sample_id, index: 0 }
  }

  stages
}

// ## Trainees

// A trainee, and a course that they're on. It has no Reader, so it opens no private row.
pub check Enrolled {
  pub readonly trainee_id: Text,
  pub readonly course_id: Text,
  pub readonly course: Course,
}

pub fn as_trainee(db: State, user: User, course_id: Str) -> Enrolled {
  if db.courses.get(course_id) is some(course) and course.trainee_ids.has(user.id) {
    return Enrolled { trainee_id: user.id, course_id, course }
  }

  fail calls.not_found("You aren't on that course.")
}

// The courses that someone is on and their ids, oldest first.
pub fn courses_taken(db: State, user: User) -> List<(Text, Course)> {
  db.courses.all_with_key(it => it.trainee, user.id).to_list()
}

pub fn own_enrollments(db: State, user: User) -> List<Enrolled> { enrollments_of(db, user.id) }

pub fn Enrolled.key(self, number: Number) -> (Text, Text, Number) {
  (@course_id, @trainee_id, number)
}

pub fn Enrolled.mark(self, db: State, number: Number) -> Mark {
  db.marks.get(@key(number)) else Mark {}
}

// A number that's waiting for the next session is refused just as an unused one is.
pub fn Enrolled.mark_to_change(self, db: State, number: Number) -> Mark {
  if @course.is_grading(number) { return @mark(db, number) }
  session = @course.session_of(number) else fail calls.not_found("There's no bale {number}.")
  fail calls.invalid("Session {session} has finished, so that wasn't saved.")
}

pub fn Enrolled.marks(self, db: State) -> Map<Number, Mark> {
  marks_of(db, @course_id, @trainee_id)
}

pub fn Enrolled.answer_key(self, db: State) -> AnswerKey { answer_key_of(db, @course_id, @course) }

pub fn Enrolled.closed_at(self, db: State) -> Moment {
  db.answer_keys.read(@course_id, key => key.closed_at) else panic("only a closed course is asked")
}

// Whether another course of the same buyer's is under way, which they're on or could be put back on
// with their grades. It may have the same samples as this one, so they mustn't see this one's key.
pub fn Enrolled.is_partway_elsewhere(self, db: State) -> Bool {
  claim result == results.is_partway(db, @trainee_id, @course.buyer_id)

  db.courses.all_with_key(it => it.buyer, @course.buyer_id).to_list().any(((id, course)) => {
    course.phase != :closed
      and not course.sessions.is_empty()
      and (course.trainee_ids.has(@trainee_id) or has_graded(db, id, @trainee_id))
  })
}

fn has_graded(db: State, course_id: Str, trainee_id: Str) -> Bool {
  claim result == (any number: Number {
    db.marks.row((course_id, trainee_id, number))?.grade is not none
  })

  marks_of(db, course_id, trainee_id).any((_, mark) => mark.grade is not none)
}

// ## Both

// Whether these are all of someone's places on courses. Given a buyer, only her courses count.
pub spec fn are_enrollments(
  db: State,
  trainee_id: Str,
  buyer_id: Text?,
  taken: [Enrolled],
) -> Bool {
  are_theirs = every it in taken {
    it.trainee_id == trainee_id
      and db.courses.row(it.course_id) == it.course
      and it.course.trainee_ids.has(trainee_id)
      and (buyer_id is none or buyer_id == it.course.buyer_id)
  }

  are_theirs and every id: Text {
    if db.courses.row(id) is some(course)
        and course.trainee_ids.has(trainee_id)
        and (buyer_id is none or buyer_id == course.buyer_id) {
      any it in taken { it.course_id == id }
    }
  }
}

fn enrollments_of(db: State, trainee_id: Str) -> List<Enrolled> {
  claim are_enrollments(db, trainee_id, none, result)

  db.courses
    .all_with_key(it => it.trainee, trainee_id)
    .to_list()
    .map(((course_id, course)) => Enrolled { trainee_id, course_id, course })
}

fn marks_of(db: State, course_id: Str, trainee_id: Str) -> Map<Number, Mark> {
  claim every number: Number {
    result.get(number) == db.marks.row((course_id, trainee_id, number))
  }

  Map.of(
    db.marks.all().under((course_id, trainee_id)).to_list(),
    ((key, mark)) => (key.2, copy mark),
  )
}

fn answer_key_of(db: State, course_id: Str, course: Course) -> AnswerKey {
  if course.phase != :closed {
    fail calls.forbidden("There are no results until the course closes.")
  }

  db.answer_keys.get(course_id) else panic("closing a course writes its key")
}
