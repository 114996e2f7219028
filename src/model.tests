// Plays generated courses on the server and on a plain model, which is written from NOTES.md and
// shares no code with it. They have to agree on what's refused, on each sheet, on the key and on
// the results. A second model, at the end, picks a trainee's last time.
import calls { Seen }
import server/backend { fake_user }
import server/scenarios { TestClient, kill, start }
import ../share/grades { Grade }
import ../share/session_ids { SessionId }
import ./courses
import ./laying_out
import ./main { play }
import ./mill { Mill, new_mill, shelf }
import ./results { LastTime }
import ./sessions
import ./stages { NewChange }
import ./state { AnswerKey, Course, Mark, Number, Revealed, Showing, State }
import ./training { BaleId }

// Places on the mill's shelf, and of Ann and Bo.
type Sample = Int where 0 <= it < 4
type Trainee = Int where 0 <= it < 2

// `back` counts the bales that have been laid out, from the latest.
type Back = Int where 0 <= it < 6

// A session to date a change from, which may not have opened. Otherwise it's dated from now.
type From = Int where 1 <= it <= 3

type Step =
  | grade(trainee: Trainee, back: Back, grade: Grade?)
  | leave_out(back: Back, is_left_out: Bool)
  | set_open(Bool)
  | set_enrolled(trainee: Trainee, is_enrolled: Bool)
  | set_reference(sample: Sample, reference: Grade)
  | record_change(sample: Sample, from: From?, reference: Grade)
  | take_back(Sample)
  | lay_out(Sample)
  | put_back(Back)
  | crash

// Steps alone would seldom get as far as a repeat. So each round holds a session, in which both
// trainees try to grade everything, and then takes its steps.
data Round { samples: [Sample; 3], grades: [Grade; 6], steps: List<Step> } where steps.size <= 5

// `session` is past the last that was held if the bale is still waiting.
data Bale { number: Number, sample: Sample, session: Int, grades: [Grade?; 2], is_left_out: Bool }

// Time goes in ticks, and a sample's first stage is from tick 0.
data Stage { sample: Sample, from: Int, reference: Grade }

fn first_stages() -> List<Stage> {
  List.filled_by(shelf.size, i => Stage { sample: Sample(i), from: 0, reference: shelf[i].1 })
}

// `stages` is her shelf, oldest first, and `course_stages` is a copy that's kept until the close.
data Model {
  bales: List<Bale> = [],
  tick: Int = 0,
  opened_at: List<Int> = [],
  stages: List<Stage> = first_stages(),
  course_stages: List<Stage> = first_stages(),
  is_enrolled: [Bool; 2] = [true, true],
  held: Int = 0,
  is_open: Bool = false,
  is_closed: Bool = false,
}

test "the server agrees with a plain model of a course" (rounds: [Round; 3], late: [Step; 3])
    with scenarios {
  set_time_limit(5m)
  play(() => {
    mill = new_mill()
    ids = ["Ann", "Bo"].map(name => mill.trainee_id(name))
    var model = Model {}
    for round in rounds {
      for sample in round.samples { model.take_step(mill, ids, :lay_out(sample)) }
      mill.open_session(model.held + 1)
      (model.held, model.is_open) = (model.held + 1, true)
      model.tick += 1
      model.opened_at.push(model.tick)
      for i, grade in round.grades { model.take_step(mill, ids, :grade(i % 2, i / 2, grade)) }
      for step in round.steps + [Step.set_open(false)] {
        model.take_step(mill, ids, step)
        for trainee in 0..2 { model.check_sheet(mill, trainee) }
      }

      model.check_key(mill)
    }

    mill.close()
    model.is_closed = true
    for step in late { model.take_step(mill, ids, step) }
    model.check_key(mill)
    for trainee in 0..2 { model.check_results(mill, trainee) }
    expect mill.meg.send(Server.results.of_class(mill.id)).standings.map(it => copy it.id)
      == [0, 1].filter(trainee => model.is_enrolled[trainee]).map(trainee => copy ids[trainee])
  })
}

fn client(mill: Mill, trainee: Trainee) -> TestClient {
  if trainee == 0 { copy mill.ann } else { copy mill.bo }
}

// Makes a call, which has to work if it's allowed, and otherwise be refused without a 500.
fn attempt(caller: TestClient, call: calls.ExportCall<()>, is_allowed: Bool) -> Bool {
  status = caller.post_call(call).status()
  expect if is_allowed { status == 200 } else { status is 400 | 404 }
  is_allowed
}

fn Model.take_step(edit self, mill: Mill, ids: [Text], step: Step) {
  may_change = not @is_closed
  match step {
    :grade(trainee, back, grade) => {
      at = @find(back) else return
      call =
        Server.training.set_grade(BaleId { course_id: mill.id, number: @bales[at].number }, grade)
      is_allowed = @is_enrolled[trainee] and @is_open and @bales[at].session == @held
      if attempt(client(mill, trainee), call, is_allowed) { @bales[at].grades[trainee] = grade }
    }
    :leave_out(back, is_left_out) => {
      at = @find(back) else return
      call = Server.sessions.set_left_out(mill.id, @bales[at].number, is_left_out)
      if attempt(mill.meg, call, may_change and @bales[at].session <= @held) {
        @bales[at].is_left_out = is_left_out
      }
    }
    :set_open(is_open) => {
      if attempt(mill.meg, Server.sessions.set_open(mill.id, @held, is_open), may_change) {
        @is_open = is_open
      }
    }
    :set_enrolled(trainee, is_enrolled) => {
      call = if is_enrolled {
        Server.courses.enroll(mill.id, ids[trainee])
      } else {
        Server.courses.unenroll(mill.id, ids[trainee])
      }

      if attempt(mill.meg, call, may_change) { @is_enrolled[trainee] = is_enrolled }
    }
    :set_reference(sample, reference) => {
      mill.set_reference(shelf[sample].0, reference)
      @stages[@latest_stage(sample)].reference = reference
    }
    :record_change(sample, from, reference) => {
      @tick += 1
      point = if from is some(held) { @opened_at.get(held - 1).map(it => it) } else { some(@tick) }
      is_allowed = (from is none or may_change)
        and point is some(tick)
        and tick > @stages[@latest_stage(sample)].from
      session = from.map(held => SessionId { course_id: mill.id, session: held })
      change = NewChange { session, reference, reasons: "" }
      call = Server.stages.record(mill.sample(shelf[sample].0).id, change)
      if attempt(mill.meg, call, is_allowed) and point is some(since) {
        @stages.push(Stage { sample, from: since, reference })
      }
    }
    :take_back(sample) => {
      (at, seen) = (@latest_stage(sample), Seen.of(mill.sample(shelf[sample].0)))
      if attempt(mill.meg, Server.stages.take_back(seen), @stages[at].from > 0) {
        @stages.remove(at)
      }
    }
    :lay_out(sample) => {
      (name, session) = (shelf[sample].0, @held + 1)
      call = Server.laying_out.add(mill.id, session, [mill.key_row(name).sample_id])
      if not attempt(mill.meg, call, may_change) { return }
      if @bales.any(it => it.sample == sample and it.session == session) { return }

      number = mill.number_of(name)
      expect @bales.all(it => it.number != number)
      @bales.push(Bale { number, sample, session, grades: [none, none], is_left_out: false })
    }
    :put_back(back) => {
      at = @find(back) else return
      call = Server.laying_out.put_back(mill.id, @bales[at].number)
      if attempt(mill.meg, call, may_change and @bales[at].session > @held) { @bales.remove(at) }
    }
    :crash => {
      kill()
      start([])
    }
  }

  if may_change { @course_stages = copy @stages }
}

fn Model.latest_stage(self, sample: Sample) -> Int {
  @stages.find_last_where(it => it.sample == sample) else panic("each has a first stage")
}

fn Model.stage_of(self, bale: Bale) -> Stage {
  opened_at = @opened_at.get(bale.session - 1) else Int.max_value()
  @course_stages.last_where(it => it.sample == bale.sample and it.from <= opened_at)
    else panic("each has a first stage")
}

// Each number's reference, and the first number of its stage. A closed course shows no bale that
// was still waiting.
fn Model.check_key(self, mill: Mill) {
  last = if @is_closed { @held } else { @held + 1 }
  expect mill.meg.send(Server.laying_out.key(mill.id)).flat_map(row => {
    row.showings
      .filter(it => it.session <= last)
      .map(it => (it.number, row.reference, row.showings[0].number))
  })
    == @bales.filter(it => it.session <= last).sorted_by(it => it.sample).map(bale => {
      stage = @stage_of(bale)
      (bale.number, stage.reference, @bales.filter(it => @stage_of(it) == stage)[0].number)
    })
}

fn Model.find(self, back: Back) -> Int? {
  if back < @bales.size { @bales.size - 1 - back } else { none }
}

fn Model.check_sheet(self, mill: Mill, trainee: Trainee) {
  call = Server.training.sheet(mill.id)
  if not @is_enrolled[trainee] {
    expect client(mill, trainee).send(call) fails e and e.kind is :not_found
    return
  }

  sheet = client(mill, trainee).send(call)
  on_floor = @bales.filter(it => @is_open and it.session == @held).sorted_by(it => it.number)
  expect (sheet.open?.bales else []).map(it => (it.number, it.grade))
    == on_floor.map(it => (it.number, it.grades[trainee]))
  expect sheet.past.map(it => (it.number, it.graded, it.bale_count))
    == List.filled_by(@held - Int(@is_open), i => {
      bales = @bales.filter(it => it.session == i + 1)
      (i + 1, bales.count(it => it.grades[trainee] is not none), bales.size)
    })
}

fn Model.check_results(self, mill: Mill, trainee: Trainee) {
  call = Server.results.mine(mill.id)
  if not @is_enrolled[trainee] {
    expect client(mill, trainee).send(call) fails e and e.kind is :not_found
    return
  }

  report = client(mill, trainee).send(call)
  counted = @bales.filter(it => it.session <= @held and not it.is_left_out)
  expect report.left_out == @bales.filter(it => it.is_left_out).map(it => it.number).sorted()
  expect report.samples.flat_map(sample => {
    sample.looks.map(
      look => (copy sample.name, sample.reference, look.session, look.number, look.grade)
    )
  })
    == counted.sorted_by(it => it.sample).map(it => {
      (copy shelf[it.sample].0, @stage_of(it).reference, it.session, it.number, it.grades[trainee])
    })

  expect report.samples.flat_map(sample => sample.looks.map(_ => sample.from_session))
    == counted.sorted_by(it => it.sample).map(bale => {
      of_sample = counted.filter(it => it.sample == bale.sample)
      of_stage = of_sample.filter(it => @stage_of(it) == @stage_of(bale))
      if of_stage.size < of_sample.size { some(of_stage[0].session) } else { none }
    })

  var distances = Map<Stage, List<Int>>(), misses = List<Int>()
  for i, bale in counted {
    grade = bale.grades[trainee] else continue
    misses.push(Int(@stage_of(bale).reference) - Int(grade))
    for earlier in counted[..i].filter(it => @stage_of(it) == @stage_of(bale)) {
      other = earlier.grades[trainee] else continue
      distances.get_or_insert(@stage_of(bale), []).push((Int(other) - Int(grade)).abs())
    }
  }

  // In three sessions a sample makes one pair or three, so its gap is a whole number of thirds.
  thirds = distances.values().map(it => 3 * it.sum() / it.size)
  (consistency, lean) = (report.score.consistency, report.score.lean)
  expect consistency.pairs == distances.values().sum(it => it.size)
  expect consistency.average_gap?.units
    == if thirds.is_empty() { none } else { 1_000_000 * thirds.sum() / (3 * thirds.size) }
  expect (report.score.verdict is :inconsistent)
    == (not thirds.is_empty() and 2 * thirds.sum() >= 3 * thirds.size)
  expect lean.steps_above - lean.steps_below == misses.sum()
}

// ## Last time

// There are so few that courses often close at the very same moment, which no scene can arrange.
type Second = Int where 0 <= it < 3

// A course that showed one sample twice, and what Ann gave it. She may have been taken off since.
data Taken { closed_at: Second?, is_enrolled: Bool, first: Grade, second: Grade? }

fn state_after(taken: [Taken]) -> State {
  var db = State {}
  showings = [Showing { session: 1, number: 111 }, Showing { session: 2, number: 222 }]
  for started, course in taken {
    id: Text = "{started}"
    db.courses.put(id, Course {
      buyer_id: "meg",
      title: "Course {started}",
      trainee_ids: if course.is_enrolled { ["ann"] } else { [] },
      phase: if course.closed_at is none { :between_sessions } else { :closed },
    })

    db.marks.put((id, "ann", 111), Mark { grade: course.first })
    db.marks.put((id, "ann", 222), Mark { grade: course.second })
    closed_at = Moment.from_seconds(course.closed_at else continue)
    news = Revealed { name: "News", reference: :fair, reasons: "", showings }
    db.answer_keys.put(id, AnswerKey { closed_at, samples: [news] })
  }

  db
}

// `taken` is in the order that the courses were started.
test "last time is the course that a walk through the closings comes to last" (taken: [Taken; 7]) {
  (db, ann) = (state_after(taken), fake_user("ann"))
  var last_time: LastTime? = none
  for second in 0..3 {
    for started, course in taken {
      if course.closed_at != second or not course.is_enrolled { continue }
      report = results.mine(ann, db, "{started}")
      expect report.last_time == last_time
      if course.second is none { continue }
      closed_at = Moment.from_seconds(second)
      last_time = LastTime { title: "Course {started}", closed_at, score: report.score }
    }
  }
}
