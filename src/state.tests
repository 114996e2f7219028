// These tests break each rule in rules.stet on purpose. The mutations never do, so nothing else
// would notice if a rule were weakened or removed.

import server/rules
import server/scenarios { run_command }
import ./main

const buyers: [Str] = ["meg", "ida"]

fn sample_of(owner: Str, reference: Grade = :good) -> Private<Sample> {
  Private(owner, Sample { name: "Cartons", reference, reasons: "" })
}

fn course_of(buyer_id: Str, take trainee_ids: List<Text>) -> Course {
  Course { buyer_id, title: "A course", trainee_ids }
}

fn change_course(edit db: State, change: fn(edit Course)) {
  if not db.courses.update("spring", change) { panic("the course is there") }
}

fn bale_of(owner: Str) -> Private<Bale> { Private(owner, Bale { sample_id: "news" }) }

fn add_session(edit db: State, take numbers: List<Number>) {
  session = Session { opened_at: Moment.epoch(), numbers }
  change_course(edit db, course => course.sessions.push(session))
}

// Meg keeps one sample, and runs a course for Ann and Bo. The sample was 111 in session 1 and 222
// in session 2, and is waiting as 333 for session 3.
fn mill() -> State {
  var db = State {}
  db.samples.insert(("meg", "cartons"), sample_of("meg"))
  db.courses.insert("spring", course_of("meg", ["ann", "bo"]))
  for number in [111, 222, 333] {
    db.bales.insert(("spring", number), Private("meg", Bale { sample_id: "cartons" }))
  }

  for number in [111, 222] { add_session(edit db, [number]) }
  db
}

fn mill_in(phase: Phase) -> State {
  var db = mill()
  change_course(edit db, course => course.phase = phase)
  db
}

fn is_allowed(user_id: Str, before: State = mill(), make_edit: fn(edit State)) -> Bool {
  role: Role = if buyers.has(user_id) { :buyer } else { :trainee }
  var after = copy before, tx = saved_state.fake_tx(user_id, Moment.epoch(), role.rank())
  make_edit(edit after)
  saved_state.run_rules(before, after, edit tx)
  tx.broken_rule is none
}

test "only a buyer can set someone else's name" {
  expect is_allowed(each("ann", "meg"), db => db.names.put("ann", "Ann"))
  expect not is_allowed("bo", db => db.names.put("ann", "Ann"))
}

test "only its buyer adds or edits a sample, and nobody removes one" {
  key = ("meg", "cartons")
  expect is_allowed("meg", db => db.samples.put(key, sample_of("meg", :poor)))
  expect not is_allowed("ida", db => db.samples.put(key, sample_of(each("meg", "ida"), :poor)))
  expect not is_allowed("meg", db => db.samples.put(key, sample_of("ida")))
  expect not is_allowed("ann", db => db.samples.put(("ann", "news"), sample_of("ann")))
  expect not is_allowed("meg", db => db.samples.remove(key))
}

test "only its buyer runs a course" {
  expect is_allowed("meg", db => change_course(edit db, course => course.title = "Spring"))
  expect not is_allowed("ida", db => change_course(edit db, course => course.title = "Spring"))
  expect not is_allowed(each("meg", "ida"), db => db.courses.put("spring", course_of("ida", [])))
  expect not is_allowed("ann", db => db.courses.put("mine", course_of("ann", [])))
  expect not is_allowed("ida", db => db.courses.remove("spring"))
}

test "a closed course never changes" {
  closed = mill_in(:closed)
  expect not is_allowed("meg", closed, db => change_course(edit db, it => it.phase = :grading))
  expect not is_allowed("meg", closed, db => db.courses.remove("spring"))
}

test "nobody is a trainee on their own course, or on two of a buyer's open courses" {
  expect not is_allowed("meg", db => db.courses.put("fall", course_of("meg", [each("meg", "ann")])))
  expect is_allowed("meg", mill_in(:closed), db => db.courses.put("fall", course_of("meg", [
    "ann",
  ])))
  expect is_allowed("ida", db => db.courses.put("fall", course_of("ida", ["ann", "meg"])))
}

test "only the buyer puts a sample under a number, and only until trainees are shown it" {
  expect is_allowed("meg", db => db.bales.put(("spring", each(333, 444)), bale_of("meg")))
  expect not is_allowed("meg", db => db.bales.put(("spring", each(111, 222)), bale_of("meg")))
  expect not is_allowed("meg", db => db.bales.remove(("spring", 111)))
  expect not is_allowed("meg", db => db.bales.put(("spring", 444), bale_of("ann")))
  expect not is_allowed("ida", db => db.bales.put(("spring", 444), bale_of("ida")))
}

test "an opened session keeps its numbers" {
  expect not is_allowed("meg", db => change_course(edit db, it => it.sessions.truncate(1)))
  expect not is_allowed("meg", db => change_course(edit db, it => it.sessions[1].numbers = [333]))
  expect not is_allowed("meg", db => db.courses.remove("spring"))
}

test "a number is shown once in a course, and has a sample" {
  expect is_allowed("meg", db => add_session(edit db, [333]))
  expect not is_allowed("meg", db => add_session(edit db, [333, each(111, 333, 444)]))
}

test "saved courses that break either of those rules are noticed, as they would be at a start" {
  var db = mill()
  db.courses.put("idas", course_of("ida", ["ann", "meg"]))
  expect are_all_courses_sound(db)
  if each(true, false) {
    db.courses.put("fall", course_of("meg", [each("meg", "ann")]))
  } else {
    add_session(edit db, [333, each(111, 333, 444)])
  }

  expect not are_all_courses_sound(db)
}

// An earlier build, which had some of the same tables and none of the rules.
type Unruly {
  courses: store.Table<Text, Course> = store.Table(),
  bales: store.Table<(Text, Number), Private<Bale>> = store.Table(),
}

Unruly is store.Tables

Unruly is saved_state.Stored {
  fn rules(_before: Unruly, _after: Unruly, edit _tx: saved_state.Tx) {}
}

fn save_as_earlier_build(db: State) -> u8 {
  earlier = saved_state.Database<Unruly>.new()
  with saved_state.Store = earlier.open() catch e { panic("{e}") } {
    earlier.change(rules.no_caller(), (saved, _) => {
      for (id, course) in db.courses.all().to_list() { saved.courses.put(id, course) }
      for (key, bale) in db.bales.all().to_list() { saved.bales.put(key, bale) }
    }) catch e {
      panic("{e}")
    }
  }

  0
}

type Flaw = own_trainee | on_two_courses | number_reused | number_without_sample

test "a new build doesn't start on saved courses that break rule 4, 5 or 7" with scenarios {
  flaw: Flaw? = each(none, :own_trainee, :on_two_courses, :number_reused, :number_without_sample)
  var db = mill()
  match flaw {
    none => {}
    some(:own_trainee) => change_course(edit db, course => course.trainee_ids.push("meg"))
    some(:on_two_courses) => db.courses.put("fall", course_of("meg", ["ann"]))
    some(:number_reused) => add_session(edit db, [111, 333])
    some(:number_without_sample) => add_session(edit db, [444])
  }

  scenarios.run(main.main, autostart: false, other_programs: _ => save_as_earlier_build(db), () => {
    expect run_command("", program: "earlier").exit_code == 0
    since = scenarios.checkpoint()
    scenarios.start([])
    scenarios.wait(5s)
    expect scenarios.program_is_running() == (flaw is none)
    if flaw is not none { expect since.exit_codes() == [2] }
    expect since.was_logged("the saved rows break its invariant") == (flaw is not none)
  })
}

test "only its trainee changes a grade, while its session is open" {
  (grading, mark) = (mill_in(:grading), Mark { grade: :fair })
  expect is_allowed("ann", grading, db => db.marks.put(("spring", "ann", 222), mark))
  expect not is_allowed(
    each("bo", "meg"),
    grading,
    db => db.marks.put(("spring", "ann", 222), mark),
  )
  expect not is_allowed("cy", grading, db => db.marks.put(("spring", "cy", 222), mark))
  expect not is_allowed("ann", grading, db => db.marks.put(("spring", "ann", each(111, 333)), mark))

  over = mill_in(each(:between_sessions, :closed))
  expect not is_allowed("ann", over, db => db.marks.put(("spring", "ann", 222), mark))
}

test "an answer key is written as its course closes, and at no other time" {
  key = AnswerKey { closed_at: Moment.epoch(), samples: [] }
  expect is_allowed("meg", db => {
    change_course(edit db, course => course.phase = :closed)
    db.answer_keys.put("spring", key)
  })

  expect not is_allowed("meg", db => change_course(edit db, course => course.phase = :closed))
  expect not is_allowed(
    "meg",
    mill_in(each(:grading, :closed)),
    db => db.answer_keys.put("spring", key),
  )
}
