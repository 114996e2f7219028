// A small mill for scenes to start from.
import calls { Edit, Seen }
import server/scenarios { TestClient }
import ../share/grades { Grade, grade_of }
import ../share/session_ids { SessionId }
import ./closing
import ./course_key { KeyRow }
import ./courses
import ./laying_out
import ./people { invited }
import ./samples { ListedSample, SampleDetails, add_sample }
import ./sessions { Floor }
import ./stages { NewChange }
import ./state { Note, Number, Title }
import ./training { BaleId }

// Meg is a senior buyer, and Ann and Bo are on her course, whose id is `id`. `class` has those two,
// and then anyone whom `mill_that_gave` added.
pub data Mill {
  meg: TestClient,
  ann: TestClient,
  bo: TestClient,
  id: Text,
  class: List<TestClient> = [],
}

pub const shelf: List<(Text, Grade)> = [
  ("Cartons", :good), ("News", :fair), ("Office", :prime), ("Wet", :poor),
]

pub fn new_mill() -> Mill {
  (meg, (ann, ann_id), (bo, bo_id)) = (invited("Meg", :buyer).0, invited("Ann"), invited("Bo"))
  for (name, grade) in shelf {
    _ = add_sample(meg, name, grade, "Why {name} is {grade.letter}.")
  }

  id = meg.send(Server.courses.add("Spring"))
  for trainee_id in [ann_id, bo_id] { meg.send(Server.courses.enroll(id, trainee_id)) }
  Mill { class: [copy ann, copy bo], meg, ann, bo, id }
}

// Invites a trainee, and puts them on the course.
pub fn Mill.add_trainee(self, name: Str) -> TestClient {
  (trainee, id) = invited(name)
  @meg.send(Server.courses.enroll(@id, id))
  trainee
}

// Adds samples with reference C, from "Sample 4" on, until Meg has this many.
pub fn Mill.stock_up_to(self, count: Int) {
  for i in @sample_names().size..count { _ = add_sample(@meg, "Sample {i}", :fair) }
}

// Oldest first.
pub fn Mill.sample_names(self) -> List<Text> {
  @meg.send(Server.samples.list()).map(it => Text(it.details.name))
}

// Another of Meg's courses, which has just this trainee.
pub fn Mill.another_course(self, title: Title, trainee_id: Str) -> Mill {
  id = @meg.send(Server.courses.add(title))
  @meg.send(Server.courses.enroll(id, trainee_id))
  Mill { ..self, id }
}

// One for each stage, oldest first.
pub fn Mill.key_rows(self, name: Str) -> List<KeyRow> {
  @meg.send(Server.laying_out.key(@id)).filter(row => row.name == name)
}

pub fn Mill.key_row(self, name: Str) -> KeyRow {
  copy (@key_rows(name).last() else panic("there's no {name}"))
}

pub fn Mill.number_of(self, name: Str) -> Number { latest_number(@key_rows(name), name) }

// The number that a sample was last given.
fn latest_number(key: [KeyRow], name: Str) -> Number {
  showings = key.filter(row => row.name == name).flat_map(row => copy row.showings)
  showings.last()?.number else panic("{name} hasn't been laid out")
}

pub fn Mill.lay_out(self, session: Int, names: [Text]) {
  ids = Map.of(@meg.send(Server.samples.list()), it => (Text(it.details.name), copy it.id))
  @meg.send(Server.laying_out.add(@id, session, names.map(name => copy ids[name])))
}

pub fn Mill.floor(self, session: Int) -> Floor {
  bales = @meg.send(Server.laying_out.key(@id))
    .filter_map(row => {
      showing = try row.showings.first_where(it => it.session == session)
      (showing.number, copy row.sample_id)
    })
    .sorted()

  Floor {
    course_id: @id,
    session,
    numbers: bales.map(it => it.0),
    sample_ids: bales.map(it => copy it.1),
  }
}

pub fn Mill.open_session(self, session: Int) {
  @meg.send(Server.sessions.open(Seen.of(@floor(session))))
}

pub fn Mill.start_session(self, session: Int, names: [Text]) {
  @lay_out(session, names)
  @open_session(session)
}

pub fn Mill.finish_session(self, session: Int) {
  @meg.send(Server.sessions.set_open(@id, session, false))
}

// A whole session, in which nobody grades anything.
pub fn Mill.hold_session(self, session: Int, names: [Text]) {
  @start_session(session, names)
  @finish_session(session)
}

pub fn Mill.set_left_out(self, number: Number, is_left_out: Bool) {
  @meg.send(Server.sessions.set_left_out(@id, number, is_left_out))
}

pub fn Mill.leave_out(self, number: Number) { @set_left_out(number, true) }

pub fn Mill.bale(self, name: Str) -> BaleId { BaleId { course_id: @id, number: @number_of(name) } }

pub fn Mill.grade(self, trainee: TestClient, grades: [(Str, Grade)]) {
  for (name, grade) in grades { trainee.send(Server.training.set_grade(@bale(name), grade)) }
}

pub fn Mill.trainee_id(self, name: Str) -> Text {
  copy @meg.send(Server.courses.overview(@id)).trainees.filter(it => it.name == name)[0].id
}

pub fn Mill.sample(self, name: Str) -> ListedSample {
  copy @meg.send(Server.samples.list()).filter(it => it.details.name == name)[0]
}

// The reference and reasons of each of a sample's stages, oldest first.
pub fn Mill.stages_of(self, name: Str) -> List<(Grade, Text)> {
  @sample(name).stages.map(stage => (stage.reference, copy stage.reasons))
}

pub fn Mill.set_reference(self, name: Str, reference: Grade) {
  sample = @sample(name)
  change = Edit.of(sample.details, SampleDetails { ..sample.details, reference })
  _ = @meg.send(Server.samples.update(sample.id, sample.latest, change))
}

pub fn Mill.rename(self, name: Str, new_name: Title) {
  sample = @sample(name)
  change = Edit.of(sample.details, SampleDetails { ..sample.details, name: new_name })
  _ = @meg.send(Server.samples.update(sample.id, sample.latest, change))
}

// It's dated from one of this course's sessions, or else from now.
pub fn Mill.record_change(self, name: Str, from: Int?, reference: Grade, reasons: Note = "") {
  session = from.map(number => SessionId { course_id: @id, session: number })
  @meg.send(Server.stages.record(@sample(name).id, NewChange { session, reference, reasons }))
}

pub fn Mill.take_back(self, name: Str) {
  @meg.send(Server.stages.take_back(Seen.of(@sample(name))))
}

pub fn Mill.close(self) {
  @meg.send(Server.closing.close(Seen.of(@meg.send(Server.closing.readiness(@id)))))
}

// ## Graded courses
//
// A course is written as a row for each sample, as in "News: D.D C.-". Each word is one trainee's,
// and has a letter for each session. That's their grade, or "-" if they skipped the bale, or "." if
// the sample wasn't out. So there, News was out in sessions 1 and 3. The first trainee gave it D
// both times, and the second gave it C and then skipped it. A row can leave off its last dots.

data Row { name: Text, words: List<List<Char>> }

fn read_row(text: Str) -> Row {
  (name, rest) = text.cut_last(':')
  words = rest else panic("a row has a colon")
  Row { name, words: words.words().list().map(word => word.chars.list()) }
}

// Holds the course's next sessions, and leaves it ready to close.
pub fn Mill.hold_sessions(self, trainees: [TestClient], rows: [Text]) {
  course = rows.map(row => read_row(row))
  next = @meg.send(Server.courses.overview(@id)).sessions.size + 1
  for place in 0..(course.map(row => row.words[0].size).max() else 0) {
    out = course.filter(row => (row.words[0].get(place) else '.') != '.')
    @start_session(next + place, out.map(row => copy row.name))
    @grade_rows(trainees, out, place)
    @finish_session(next + place)
  }
}

// Grades just the open session, so each word is one letter.
pub fn Mill.grade_session(self, trainees: [TestClient], rows: [Text]) {
  @grade_rows(trainees, rows.map(row => read_row(row)), 0)
}

// Each trainee goes by the letter at this place in their word.
fn Mill.grade_rows(self, trainees: [TestClient], rows: [Row], place: Int) {
  key = @meg.send(Server.laying_out.key(@id))
  for row in rows {
    bale = BaleId { course_id: @id, number: latest_number(key, row.name) }
    for i, word in row.words {
      if word[place] == '-' { continue }
      trainees[i].send(Server.training.set_grade(bale, grade_of(word[place])))
    }
  }
}

// A new mill that has held these sessions. The words are Ann's, Bo's, Cy's, Di's, Ed's and Flo's.
pub fn mill_that_gave(rows: [Text]) -> Mill {
  var mill = new_mill()
  for i in 2..read_row(rows[0]).words.size {
    mill.class.push(mill.add_trainee(["Cy", "Di", "Ed", "Flo"][i - 2]))
  }

  mill.hold_sessions(mill.class, rows)
  mill
}

// Cartons has been out in each of these sessions, and nobody has graded it.
pub fn mill_after(session_count: Int) -> Mill {
  mill_that_gave(["Cartons: {"-".repeat(session_count)}"])
}

// Ann is steadily too strict, and Bo is inconsistent.
pub fn graded_mill() -> Mill {
  mill_that_gave([
    "Cartons: C.C A.C",
    "News:    DDD C-B",
    "Office:  .A. .E.",
    "Wet:     .-. .D.",
  ])
}

// Cartons got damp before session 3, which only Ann noticed. Meg has yet to record that.
pub fn damp_mill() -> Mill { mill_that_gave(["Cartons: BBDD BBBB", "News: C..C C..C"]) }

// A closed course of one session. Its samples and trainees are the mill's own and as many more as
// it takes, who are invited and never sign in.
pub fn closed_class(sample_count: Int, trainee_count: Int) -> Mill {
  mill = new_mill()
  mill.stock_up_to(sample_count)
  for i in 2..trainee_count {
    mill.meg.send(Server.people.invite("Trainee {i}", "trainee{i}@example.com", :trainee))
  }

  for person in mill.meg.send(Server.people.list()).filter(it => it.is_invited) {
    mill.meg.send(Server.courses.enroll(mill.id, person.id))
  }

  mill.hold_session(1, mill.sample_names())
  mill.close()
  mill
}
