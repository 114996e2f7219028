// What earlier builds saved still opens, and shows what it did. That includes data from before
// there were stages or a last time, a key with no copy of what was left out, and samples whose
// names clash.
import test_tabs { css }
import server/members
import server/private_rows { Private }
import server/saved_state
import server/scenarios { TestClient, run_command }
import server/store
import ../share/grades { Grade }
import ./account { signed_in }
import ./main
import ./mill { Mill }
import ./laying_out
import ./results
import ./roles { Role }
import ./scoring { read_sheet }
import ./state { Bale, Mark, Number, Phase, Revealed, Showing, UserName }
import ./samples

// The saved types that have changed, as they were then.
data OldSample { name: Text, reference: Grade, reasons: Text, is_retired: Bool = false }
data OldSession { opened_at: Moment, numbers: List<Number> }
data OldKey { closed_at: Moment, samples: List<Revealed>, withheld: List<Private<Revealed>> = [] }

data OldCourse {
  buyer_id: Text,
  title: Text,
  trainee_ids: List<Text> = [],
  sessions: List<OldSession> = [],
  phase: Phase = :between_sessions,
  left_out: List<Number> = [],
}

type OldState {
  names: store.Table<Text, UserName> = store.Table(),
  samples: store.Table<(Text, Text), Private<OldSample>> = store.Table(),
  courses: store.Table<Text, OldCourse> = store.Table(),
  bales: store.Table<(Text, Number), Private<Bale>> = store.Table(),
  marks: store.Table<(Text, Text, Number), Mark> = store.Table(),
  answer_keys: store.Table<Text, OldKey> = store.Table(),
}

OldState is store.Tables

OldState is saved_state.Stored {
  keeps_members = true
  keeps_jobs = true

  fn rules(_before: OldState, _after: OldState, edit _tx: saved_state.Tx) {}
}

// In both courses, Ann gave Cartons B, B and D in three sessions. The closed one has left out the
// first of those.
fn fill(edit db: OldState, buyer_id: Str) {
  db.names.put("ann", "Ann")
  cartons = OldSample { name: "Cartons", reference: :good, reasons: "Dry" }
  db.samples.put((buyer_id, "cartons"), Private(buyer_id, cartons))
  showings = [1, 2, 3].map(session => Showing { session, number: Number(111 * session) })
  for id in ["closed", "open"] {
    sessions = showings.map(it => OldSession {
      opened_at: Moment.from_seconds(it.session),
      numbers: [it.number],
    })

    course = OldCourse { buyer_id, title: id, trainee_ids: ["ann"], sessions }
    db.courses.put(
      id,
      if id == "open" { course } else { OldCourse { ..course, phase: :closed, left_out: [111] } },
    )
    for showing in showings {
      db.bales.put((id, showing.number), Private(buyer_id, Bale { sample_id: "cartons" }))
      grade: Grade = if showing.session < 3 { :good } else { :poor }
      db.marks.put((id, "ann", showing.number), Mark { grade })
    }
  }

  revealed = Revealed { name: "Cartons", reference: :good, reasons: "Dry", showings: showings[1..] }
  withheld = Private(buyer_id, Revealed { ..revealed, showings: showings[..1] })
  db.answer_keys.put("closed", OldKey {
    closed_at: Moment.epoch(),
    samples: [revealed],
    withheld: [withheld],
  })
}

// The admin is the buyer.
fn save_old_data(add_rows: fn(edit OldState, Str)) -> u8 {
  earlier = saved_state.Database<OldState>.new()
  with saved_state.Store = earlier.open(state.store_options) catch e { panic("{e}") } {
    members.add_admin_from_env_with(
      "ADMIN_EMAIL",
      "ADMIN_PASSWORD",
      earlier,
      Role.admin.rank(),
      (draft, admin) => add_rows(edit draft.state, admin.id),
    ) catch e {
      panic("{e}")
    }
  }

  0
}

// Returns the buyer.
fn start_on_old_data() -> TestClient {
  settings = "ADMIN_EMAIL=admin@example.com ADMIN_PASSWORD=a-password"
  expect run_command(settings, program: "earlier").exit_code == 0
  scenarios.start([])
  signed_in("admin")
}

// Ann's pairs, how many of them differed, and how many steps she was below the references.
fn figures(mill: Mill) -> (Int, Int, Int) {
  score = mill.meg.send(Server.results.of_trainee(mill.id, "ann")).score
  (score.consistency.pairs, score.consistency.differing, score.lean.steps_below)
}

test "samples and courses from before there were stages open, with one stage and the same scores"
    with scenarios {
  // A change can be dated from one of the old sessions, and one from now covers none of them.
  cases: [(List<Int?>, (Int, Int, Int)); 3] = [
    ([], (3, 2, 2)),
    ([none], (3, 2, 2)),
    ([3, none], (1, 0, 0)),
  ]
  (changed_from, expected) = cases[each(0..3)]
  scenarios.run(main.main, autostart: false, other_programs: _ => save_old_data(fill), () => {
    admin = start_on_old_data()
    open = Mill { meg: copy admin, ann: copy admin, bo: admin, id: "open" }
    closed = Mill { ..open, id: "closed" }
    expect open.sample("Cartons").stages.size == 1 and figures(closed) == (1, 1, 2)

    for from in changed_from { open.record_change("Cartons", from, :poor) }
    open.close()
    expect figures(open) == expected and figures(closed) == (1, 1, 2)
    expect closed.key_rows("Cartons").map(row => (row.reference, row.showings.size)) == [(:good, 3)]
  })
}

// Ann wavered in Spring, which closed on January 1, and was exact in Summer.
fn fill_two_courses(edit db: OldState, buyer_id: Str) {
  db.names.put("ann", "Ann")
  for day, (id, sheet) in [("Spring", "B:BD C:CC"), ("Summer", "B:BB C:CC A:AA")] {
    db.courses.put(id, OldCourse { buyer_id, title: id, trainee_ids: ["ann"], phase: :closed })
    var samples = List<Revealed>()
    for i, sample in read_sheet(sheet) {
      showings = [1, 2].map(session => Showing { session, number: Number(100 * session + i) })
      for held, showing in showings {
        db.marks.put((id, "ann", showing.number), Mark { grade: sample.grades[held] })
      }

      samples.push(Revealed {
        name: "Sample {i}",
        reference: sample.reference,
        reasons: "",
        showings,
      })
    }

    db.answer_keys.put(id, OldKey { closed_at: Moment.epoch() + 12h + 24h * day, samples })
  }
}

test "courses that closed before there was a last time have one" with scenarios, test_tabs {
  scenarios.run(
    main.main,
    autostart: false,
    other_programs: _ => save_old_data(fill_two_courses),
    () => {
      tab = start_on_old_data().open_tab("/courses/Summer/results")
      expect tab.texts(css(".standings tr > :last-child")) == ["Last time", "Inconsistent 1.00"]
      tab.click(css(".standings a"))
      expect tab.texts(css(".summary h2, .last-time")) == [
        "On the mark",
        "Last time Spring, closed on Jan 1, 1970 Inconsistent only a hint Average gap 1.00 Lean 0.50 below",
      ]
    },
  )
}

// A course has left out the only number that Office had, and its key has nothing withheld.
fn fill_with_no_copy(edit db: OldState, buyer_id: Str) {
  office = OldSample { name: "Office", reference: :prime, reasons: "" }
  db.samples.put((buyer_id, "office"), Private(buyer_id, office))
  db.bales.put(("closed", 111), Private(buyer_id, Bale { sample_id: "office" }))
  db.courses.put("closed", OldCourse {
    buyer_id,
    title: "Spring",
    sessions: [OldSession { opened_at: Moment.epoch(), numbers: [111] }],
    phase: :closed,
    left_out: [111],
  })

  db.answer_keys.put("closed", OldKey { closed_at: Moment.epoch(), samples: [] })
}

test "a key with no copy of a sample shows the name and first reference that it has now"
    with scenarios {
  scenarios.run(
    main.main,
    autostart: false,
    other_programs: _ => save_old_data(fill_with_no_copy),
    () => {
      admin = start_on_old_data()
      mill = Mill { meg: copy admin, ann: copy admin, bo: copy admin, id: "closed" }
      mill.set_reference("Office", :reject)
      mill.record_change("Office", none, :fair)
      mill.rename("Office", "Ledger")
      expect mill.key_rows("Ledger").map(row => (row.reference, row.showings.size))
        == [(:reject, 1)]
      expect admin.send(Server.results.of_class("closed")).samples.is_empty()
    },
  )
}

// A closed course had "Old News", and the same with two spaces.
fn fill_with_clash(edit db: OldState, buyer_id: Str) {
  var revealed = List<Revealed>()
  for i, name in ["Old News", "Old  News"] {
    (id, number) = ("news {i}", Number(100 + i))
    db.samples.put((buyer_id, id), Private(buyer_id, OldSample {
      name,
      reference: :good,
      reasons: "",
    }))

    db.bales.put(("closed", number), Private(buyer_id, Bale { sample_id: id }))
    db.marks.put(("closed", "ann", number), Mark { grade: :fair })
    revealed.push(Revealed {
      name,
      reference: :good,
      reasons: "",
      showings: [Showing { session: 1, number }],
    })
  }

  sessions: List<OldSession> = [OldSession { opened_at: Moment.epoch(), numbers: [100, 101] }]
  db.names.put("ann", "Ann")
  db.courses.put("closed", OldCourse {
    buyer_id,
    title: "Spring",
    trainee_ids: ["ann"],
    sessions,
    phase: :closed,
  })

  db.answer_keys.put("closed", OldKey { closed_at: Moment.epoch(), samples: revealed })
}

test "samples whose names already clash keep them, and can be corrected or renamed" with scenarios {
  scenarios.run(
    main.main,
    autostart: false,
    other_programs: _ => save_old_data(fill_with_clash),
    () => {
      admin = start_on_old_data()
      mill = Mill { meg: copy admin, ann: copy admin, bo: copy admin, id: "closed" }
      class = admin.send(Server.results.of_class("closed"))
      expect class.samples.map(it => copy it.name).sorted() == ["Old  News", "Old News"]

      for name in ["Old News", "Old  News"] { mill.set_reference(name, :poor) }
      for taken in ["Old News", "Old   News", "old  news"] {
        expect mill.rename("Old  News", taken) fails e and e.field == "name"
      }

      mill.rename("Old  News", "Wet News")
      expect admin.send(Server.samples.list())
          .map(it => (copy it.details.name, it.details.reference))
        == [("Old News", :poor), ("Wet News", :poor)]
      expect admin.send(Server.results.of_class("closed")) == class
      expect admin.send(Server.laying_out.key("closed")).map(row => (copy row.name, row.reference))
        == [("Old News", :good), ("Old  News", :good)]
    },
  )
}
