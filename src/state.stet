// What the server saves. rules.stet says how it may change, and access.stet says who may see it.
part rules
part true_key

import server/members
import server/private_rows { Private }
import server/saved_state
import server/store
import ../share/grades { Grade }
import ../share/session_ids { SessionId }
import ./roles { Role }

// A form shows the message that follows each `where`.
pub type UserName = Text
  where not it.is_blank() and it.char_count() <= 100, "Enter a name of up to 100 characters."

pub type Title = Text
  where not it.is_blank() and it.char_count() <= 80, "Enter a name of up to 80 characters."

pub type Note = Text where it.char_count() <= 500, "Keep this to 500 characters."

// When something happened. Two things can share a time, and a clock can be set back, so the order
// goes by `stamp`, which is a new id. Sessions from before there were stamps come first, by time.
pub data Point { stamp: Text, at: Moment }

pub Point is Ordered

// What a sample is like until it next changes. `reasons` says why it has its reference grade.
pub data Stage { reference: Grade, reasons: Note }

// The start of a new stage. If it was dated from a session, `from` is when that first opened.
// `id` tells it from one just like it that was taken back. An earlier build's is blank.
pub data Change { from: Point, session: SessionId?, stage: Stage, id: Text = "" }

pub type Changes = List<Change> where are_in_order(it)

fn are_in_order(changes: [Change]) -> Bool {
  claim result == (every j in 0..changes.size {
    every i in 0..j { changes[i].from < changes[j].from }
  })

  for later in 1..changes.size {
    invariant every j in 0..min(later, changes.size) {
      every i in 0..j { changes[i].from < changes[j].from }
    }

    if changes[later].from <= changes[later - 1].from { return false }
  }

  true
}

// A bale of wastepaper that a buyer keeps. `reference` and `reasons` are those of its first stage.
pub data Sample {
  name: Title,
  reference: Grade,
  reasons: Note,
  is_retired: Bool = false,
  changes: Changes = [],
}

// A stage's index is how many changes came before it.
pub fn Sample.stage(self, index: Int) -> Stage {
  if index == 0 { return Stage { reference: @reference, reasons: @reasons } }
  @changes[index - 1].stage
}

pub fn Sample.latest_stage_index(self) -> Int { @changes.size }

pub fn Sample.stage_index_at(self, point: Point) -> Int {
  @changes.count(change => change.from <= point)
}

// One stage of one sample.
pub data StageId { sample_id: Text, index: Int }

// What's on a bale's tag.
pub type Number = Int where 100 <= it <= 999

// What's under a number. The buyer alone may know this.
pub data Bale { sample_id: Text }

// A session that has been opened. Its numbers are in ascending order.
pub data Session { opened_at: Moment, numbers: List<Number>, stamp: Text = "" }

pub fn Session.opening(self) -> Point { Point { stamp: @stamp, at: @opened_at } }

// While a course is `grading`, its latest session is open. No earlier one ever is.
pub type Phase = between_sessions | grading | closed

// A course holds nothing that gives away a sample, so its trainees' screens are made from it.
pub data Course {
  buyer_id: Text,
  title: Title,
  trainee_ids: List<Text> = [],
  sessions: List<Session> = [],
  phase: Phase = :between_sessions,
  left_out: List<Number> = [],  // bales whose grades aren't to count
}

// People count sessions from 1.
pub fn Course.next_session(self) -> Int { @sessions.size + 1 }

pub fn Course.is_open(self, session: Int) -> Bool {
  @phase is :grading and session == @sessions.size
}

pub fn Course.is_finished(self, session: Int) -> Bool {
  session <= @sessions.size and not @is_open(session)
}

pub fn Course.session_of(self, number: Number) -> Int? {
  @sessions.find_where(session => session.numbers.has(number)).map(index => index + 1)
}

// The rules and the mutations both call this and `has_shown`, so only these two claims would
// notice a mistake in either.
pub fn Course.is_grading(self, number: Number) -> Bool {
  claim result
    == (@phase == :grading
      and @sessions.size > 0
      and @sessions[@sessions.size - 1].numbers.has(number))

  @phase is :grading and @sessions.last() is some(latest) and latest.numbers.has(number)
}

pub fn Course.has_shown(self, number: Number) -> Bool {
  claim result == (any session in @sessions {
    any shown in session.numbers { shown == number }
  })

  @sessions.any(session => session.numbers.has(number))
}

pub fn Course.shown_numbers(self) -> List<Number> {
  @sessions.flat_map(session => copy session.numbers)
}

pub data CourseIndexes { buyer: store.Index<Text>, trainee: store.Index<Text> }

pub CourseIndexes is store.Indexes<Text, Course> {
  fn add_keys(edit self, _id: Text, course: Course) {
    claim every id: Text {
      @trainee.has(id) == ((old @trainee).has(id) or course.trainee_ids.has(id))
    }

    claim every id: Text {
      @buyer.has(id) == ((old @buyer).has(id) or id == course.buyer_id)
    }

    @buyer.add(course.buyer_id)
    for id in course.trainee_ids { @trainee.add(id) }
  }
}

// What a trainee made of one bale.
pub data Mark { grade: Grade? = none, note: Note = "" }

// One time that a sample was laid out.
pub data Showing { session: Int, number: Number }

// One stage of a sample as it stood when a course closed, and the numbers that it had there.
pub data Revealed { name: Text, reference: Grade, reasons: Text, showings: List<Showing> }

// `withheld` has what was under each number that was left out, and `stages` has the stage that each
// number was in. Both are for the buyer alone. A key from before there were stages has none.
pub data AnswerKey {
  closed_at: Moment,
  samples: List<Revealed>,
  withheld: List<Private<Revealed>> = [],
  stages: Private<Map<Number, StageId>>? = none,
}

pub type State {
  // By user id. These are shown to others, and email addresses aren't.
  pub names: store.Table<Text, UserName> = store.Table(),

  // By buyer and sample id.
  pub samples: store.Table<(Text, Text), Private<Sample>> = store.Table(),

  // By id.
  pub courses: store.Table<Text, Course, store.InMemory, CourseIndexes> = store.Table(),

  // By course and number. One that's in none of the course's sessions is waiting for the next.
  pub bales: store.Table<(Text, Number), Private<Bale>> = store.Table(),

  // By course, trainee and number.
  pub marks: store.Table<(Text, Text, Number), Mark> = store.Table(),

  // By course. Only a closed course has one.
  pub answer_keys: store.Table<Text, AnswerKey> = store.Table(),
}

pub State is store.Tables

pub fn State.open_courses_of(self, trainee_id: Str, buyer_id: Str) -> List<(Text, Course)> {
  @courses
    .all_with_key(it => it.trainee, trainee_id)
    .to_list()
    .filter(((_, course)) => course.buyer_id == buyer_id and course.phase != :closed)
}

pub const database = saved_state.Database<State>.new()

// Users sign in with an email address that they've shown is theirs. Their session is in a cookie.
pub const store_options: saved_state.Options = saved_state.Options {
  members: members.Options {
    token_transport: :cookie,
    names: :confirmed_emails,
    top_role: Role.admin.rank(),  // so that an admin who leaves can be removed by another
  },
}
