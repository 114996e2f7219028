// A small mill for scenes to start from.
import calls { Edit, Seen }
import server/scenarios { TestClient }
import ../share/grades { Grade }
import ../share/session_ids { SessionId }
import ./closing
import ./courses
import ./laying_out { KeyRow }
import ./people { invited }
import ./samples { ListedSample, SampleDetails, add_sample }
import ./scoring { read_sheet }
import ./sessions { Floor }
import ./stages { NewChange }
import ./state { Note, Number, Title }
import ./training { BaleId }

// Meg is a senior buyer, and Ann and Bo are on her course, whose id is `id`.
pub data Mill { meg: TestClient, ann: TestClient, bo: TestClient, id: Text }

pub const shelf: List<(Text, Grade)> = [
  ("Cartons", :good), ("News", :fair), ("Office", :prime), ("Wet", :poor),
]

pub fn new_mill() -> Mill {
  (meg, (ann, ann_id), (bo, bo_id)) = (invited("Meg", :buyer).0, invited("Ann"), invited("Bo"))
  for (name, grade) in shelf {
    _ = add_sample(meg, name, grade, "Why {name} is {grade.letter}.")
  }

  id = meg.send(Server.courses.add("Spring"))
  for trainee_id in [ann_id, bo_id] { meg.send(Server.courses.enroll(id, trainee_id)) }
  Mill { meg, ann, bo, id }
}

// Another of Meg's courses, which has just this trainee.
pub fn Mill.another_course(self, title: Title, trainee_id: Str) -> Mill {
  id = @meg.send(Server.courses.add(title))
  @meg.send(Server.courses.enroll(id, trainee_id))
  Mill { ..self, id }
}

// One for each stage, oldest first.
pub fn Mill.key_rows(self, name: Str) -> List<KeyRow> {
  @meg.send(Server.laying_out.key(@id)).filter(row => row.name == name)
}

pub fn Mill.key_row(self, name: Str) -> KeyRow {
  copy (@key_rows(name).last() else panic("there's no {name}"))
}

// The number that a sample was last given.
pub fn Mill.number_of(self, name: Str) -> Number {
  showings = @key_rows(name).flat_map(row => copy row.showings)
  showings.last()?.number else panic("{name} hasn't been laid out")
}

pub fn Mill.lay_out(self, session: Int, names: [Str]) {
  @meg.send(Server.laying_out.add(@id, session, names.map(name => copy @key_row(name).sample_id)))
}

pub fn Mill.floor(self, session: Int) -> Floor {
  bales = @meg.send(Server.laying_out.key(@id))
    .filter_map(row => {
      showing = try row.showings.first_where(it => it.session == session)
      (showing.number, copy row.sample_id)
    })
    .sorted()

  Floor {
    course_id: @id,
    session,
    numbers: bales.map(it => it.0),
    sample_ids: bales.map(it => copy it.1),
  }
}

pub fn Mill.open_session(self, session: Int) {
  @meg.send(Server.sessions.open(Seen.of(@floor(session))))
}

pub fn Mill.start_session(self, session: Int, names: [Str]) {
  @lay_out(session, names)
  @open_session(session)
}

pub fn Mill.finish_session(self, session: Int) {
  @meg.send(Server.sessions.set_open(@id, session, false))
}

// A whole session, in which nobody grades anything.
pub fn Mill.hold_session(self, session: Int, names: [Str]) {
  @start_session(session, names)
  @finish_session(session)
}

pub fn Mill.set_left_out(self, number: Number, is_left_out: Bool) {
  @meg.send(Server.sessions.set_left_out(@id, number, is_left_out))
}

pub fn Mill.leave_out(self, number: Number) { @set_left_out(number, true) }

pub fn Mill.bale(self, name: Str) -> BaleId { BaleId { course_id: @id, number: @number_of(name) } }

pub fn Mill.grade(self, trainee: TestClient, grades: [(Str, Grade)]) {
  for (name, grade) in grades { trainee.send(Server.training.set_grade(@bale(name), grade)) }
}

pub fn Mill.trainee_id(self, name: Str) -> Text {
  copy @meg.send(Server.courses.overview(@id)).trainees.filter(it => it.name == name)[0].id
}

pub fn Mill.sample(self, name: Str) -> ListedSample {
  copy @meg.send(Server.samples.list()).filter(it => it.details.name == name)[0]
}

pub fn Mill.set_reference(self, name: Str, reference: Grade) {
  sample = @sample(name)
  change = Edit.of(sample.details, SampleDetails { ..sample.details, reference })
  _ = @meg.send(Server.samples.update(sample.id, sample.latest, change))
}

pub fn Mill.rename(self, name: Str, new_name: Title) {
  sample = @sample(name)
  change = Edit.of(sample.details, SampleDetails { ..sample.details, name: new_name })
  _ = @meg.send(Server.samples.update(sample.id, sample.latest, change))
}

// It's dated from one of this course's sessions, or else from now.
pub fn Mill.record_change(self, name: Str, from: Int?, reference: Grade, reasons: Note = "") {
  session = from.map(number => SessionId { course_id: @id, session: number })
  @meg.send(Server.stages.record(@sample(name).id, NewChange { session, reference, reasons }))
}

pub fn Mill.take_back(self, name: Str) {
  @meg.send(Server.stages.take_back(Seen.of(@sample(name))))
}

pub fn Mill.close(self) {
  @meg.send(Server.closing.close(Seen.of(@meg.send(Server.closing.readiness(@id)))))
}

// Three sessions have been graded, and the course is ready to close.
//
//              Reference   Ann      Bo
//     Cartons  B           C C      A C
//     News     C           D D D    C - B
//     Office   A           A        E
//     Wet      D           -        D
pub fn graded_mill() -> Mill {
  mill = new_mill()
  mill.start_session(1, ["Cartons", "News"])
  mill.grade(mill.ann, [("Cartons", :fair), ("News", :poor)])
  mill.grade(mill.bo, [("Cartons", :prime), ("News", :fair)])
  mill.finish_session(1)

  mill.start_session(2, ["News", "Office", "Wet"])
  mill.grade(mill.ann, [("News", :poor), ("Office", :prime)])
  mill.grade(mill.bo, [("Office", :reject), ("Wet", :poor)])
  mill.finish_session(2)

  mill.start_session(3, ["Cartons", "News"])
  mill.grade(mill.ann, [("Cartons", :fair), ("News", :poor)])
  mill.grade(mill.bo, [("Cartons", :fair), ("News", :good)])
  mill.finish_session(3)
  mill
}

// Four sessions have been graded, and Cartons got damp before the third. Meg has yet to record
// that.
//
//              Reference   Ann        Bo
//     Cartons  B           B B D D    B B B B
//     News     C           C     C    C     C
pub fn damp_mill() -> Mill {
  mill = new_mill()
  for session in 1..=4 {
    mill.hold_damp_session(session, () => {})
  }

  mill
}

// `meanwhile` runs while the session is open.
pub fn Mill.hold_damp_session(self, session: Int, meanwhile: fn()) {
  has_news = session is 1 | 4
  @start_session(session, if has_news { ["Cartons", "News"] } else { ["Cartons"] })
  @grade(@ann, [("Cartons", if session < 3 { :good } else { :poor })])
  @grade(@bo, [("Cartons", :good)])
  if has_news {
    for trainee in [copy @ann, copy @bo] { @grade(trainee, [("News", :fair)]) }
  }

  meanwhile()
  @finish_session(session)
}

// Ann has graded new samples as `sheet` says (see `read_sheet`), and the course is ready to close.
pub fn mill_where_ann_gave(sheet: Str) -> Mill {
  (mill, graded) = (new_mill(), read_sheet(sheet))
  ids = List.filled_by(graded.size, i => add_sample(mill.meg, "Sample {i}", graded[i].reference))
  for held in 0..(graded.map(it => it.grades.size).max() else 0) {
    var grade_for = Map<Text, Grade>()
    for i, sample in graded {
      if sample.grades.get(held) is some(grade) { grade_for[ids[i]] = grade }
    }

    mill.meg.send(Server.laying_out.add(mill.id, held + 1, grade_for.keys()))
    mill.open_session(held + 1)
    floor = mill.floor(held + 1)
    for i, number in floor.numbers {
      bale = BaleId { course_id: mill.id, number }
      mill.ann.send(Server.training.set_grade(bale, grade_for[floor.sample_ids[i]]))
    }

    mill.finish_session(held + 1)
  }

  mill
}

// A closed course of one session. Its samples and trainees are the mill's own and as many more as
// it takes, who are invited and never sign in.
pub fn closed_class(sample_count: Int, trainee_count: Int) -> Mill {
  mill = new_mill()
  for i in shelf.size..sample_count { _ = add_sample(mill.meg, "Sample {i}", :fair) }
  for i in 2..trainee_count {
    mill.meg.send(Server.people.invite("Trainee {i}", "trainee{i}@example.com", :trainee))
  }

  for person in mill.meg.send(Server.people.list()).filter(it => it.is_invited) {
    mill.meg.send(Server.courses.enroll(mill.id, person.id))
  }

  mill.start_session(1, mill.meg.send(Server.samples.list()).map(it => it.details.name[..]))
  mill.finish_session(1)
  mill.close()
  mill
}
