// Each of these plays a scene twice, changing only a secret. The outsiders then try every route,
// and the test fails if any of them is sent something different.
import server/scenarios { Reply, TestClient, anonymous }
import server/two_worlds
import ../share/session_ids { SessionId }
import ./account { signed_in }
import ./closing { Readiness }
import ./laying_out
import ./main { play }
import ./mill { Mill, mill_that_gave, new_mill }
import ./samples { SampleDetails }
import ./stages { NewChange }
import ./training { BaleId }
import ./courses

with scenarios

// The test can't make up arguments for these calls by itself.
fn try_the_rest(mill: Mill, outsider: TestClient) {
  news = mill.key_row("News").sample_id
  bale = BaleId { course_id: mill.id, number: mill.floor(1).numbers[0] }
  guess = SampleDetails { name: "News", reference: :fair, reasons: "Why News is C." }
  readiness = Readiness { course_id: mill.id, title: "Spring", session_count: 1, untested: [] }
  _ = outsider.post_call(
    Server.samples.update(news, mill.sample("News").latest, Edit.of(guess, guess))
  )
  change = NewChange { session: none, reference: :poor, reasons: "" }
  _ = outsider.post_call(Server.stages.record(news, change))
  _ = outsider.post_call(Server.courses.rename(mill.id, Edit.of("Spring", "Mine")))
  _ = outsider.post_call(Server.closing.close(calls.Seen.of(readiness)))
  _ = outsider.post_call(Server.training.set_note(bale, Edit.of("", "Dry")))
}

test "nobody but the buyer can tell whether a number is a repeat" {
  set_time_limit(5m)
  two_worlds.run(play, worlds => {
    (mill, admin) = (new_mill(), signed_in("admin"))
    mill.start_session(1, ["News"])
    mill.grade(mill.ann, [("News", :good)])
    mill.finish_session(1)
    (repeat, newcomer) = (mill.key_row("News").sample_id, mill.key_row("Wet").sample_id)
    _ = worlds.secretly_either(
      owner: mill.meg,
      outsiders: [mill.ann, admin, anonymous()],
      () => mill.meg.post_call(Server.laying_out.add(mill.id, 2, [repeat])),
      () => mill.meg.post_call(Server.laying_out.add(mill.id, 2, [newcomer])),
    )

    mill.open_session(2)
    bale = BaleId { course_id: mill.id, number: mill.floor(2).numbers[0] }
    mill.ann.send(Server.training.set_grade(bale, :poor))
    _ = mill.ann.send(Server.training.set_note(bale, Edit.of("", "Damp")))
    for outsider in [copy mill.ann, admin] { try_the_rest(mill, outsider) }
  })
}

test "nobody but the buyer can tell a reference grade before the course closes" {
  set_time_limit(5m)
  two_worlds.run(play, worlds => {
    (mill, admin) = (new_mill(), signed_in("admin"))
    mill.start_session(1, ["News"])
    mill.grade(mill.ann, [("News", :good)])
    news = copy mill.meg.send(Server.samples.list())[1]
    change = Edit.of(news.details, SampleDetails { ..news.details, reference: :good })
    _ = worlds.secretly(owner: mill.meg, outsiders: [mill.ann, admin], () => {
      mill.meg.post_call(Server.samples.update(news.id, news.latest, change))
    })

    for outsider in [copy mill.ann, admin] { try_the_rest(mill, outsider) }
    mill.finish_session(1)
  })
}

test "nobody but the buyer can tell of a change, even after closing if its stage didn't count" {
  set_time_limit(5m)
  two_worlds.run(play, worlds => {
    (mill, admin) = (mill_that_gave(["Cartons: BB BB", "News: C C"]), signed_in("admin"))
    mill.start_session(3, ["Cartons"])
    session = SessionId { course_id: mill.id, session: 3 }
    change = NewChange { session, reference: :poor, reasons: "Got damp" }
    cartons = mill.sample("Cartons")
    _ = worlds.secretly(owner: mill.meg, outsiders: [mill.ann, admin], () => {
      mill.meg.post_call(Server.stages.record(cartons.id, change))
    })

    mill.grade(mill.ann, [("Cartons", :poor)])
    _ = mill.ann.send(Server.training.set_note(mill.bale("Cartons"), Edit.of("", "Damp")))
    _ = mill.ann.send(Server.training.sheet(mill.id))
    for outsider in [copy mill.ann, admin] { try_the_rest(mill, outsider) }

    mill.finish_session(3)
    mill.leave_out(mill.number_of("Cartons"))
    mill.close()
    report = mill.ann.send(Server.results.mine(mill.id))
    expect report.samples.map(it => (copy it.name, it.from_session, it.reference, copy it.reasons))
      == [("Cartons", none, :good, "Why Cartons is B."), ("News", none, :fair, "Why News is C.")]
  })
}

test "a trainee can't tell another's grade, even once the course has closed" {
  set_time_limit(5m)
  two_worlds.run(play, worlds => {
    mill = new_mill()
    mill.start_session(1, ["News"])
    bale = mill.bale("News")
    _ = worlds.secretly(owner: mill.bo, outsiders: [mill.ann], () => {
      mill.bo.post_call(Server.training.set_grade(bale, :reject))
    })

    mill.grade(mill.ann, [("News", :good)])
    try_the_rest(mill, mill.ann)
    mill.finish_session(1)
    mill.close()
  })
}

test "a trainee can't tell another's note, whether or not the course has closed" {
  set_time_limit(5m)
  two_worlds.run(play, worlds => {
    mill = new_mill()
    mill.start_session(1, ["News"])
    bale = mill.bale("News")
    _ = worlds.secretly(owner: mill.bo, outsiders: [mill.ann], () => {
      mill.bo.post_call(Server.training.set_note(bale, Edit.of("", "Damp corner")))
    })

    _ = mill.ann.send(Server.training.sheet(mill.id))
    try_the_rest(mill, mill.ann)
    mill.finish_session(1)
    mill.close()
  })
}

fn mark(trainee: TestClient, bale: BaleId, grade: Grade, note: Note) -> Reply {
  _ = trainee.send(Server.training.set_note(bale, Edit.of("", note)))
  trainee.post_call(Server.training.set_grade(bale, grade))
}

test "a trainee can't look up their own grade or note from a finished session" {
  set_time_limit(5m)
  two_worlds.run(play, worlds => {
    mill = new_mill()
    mill.start_session(1, ["News"])
    bale = mill.bale("News")
    _ = worlds.secretly_either(
      owner: mill.meg,
      outsiders: [mill.ann],
      () => mark(mill.ann, bale, :prime, "Dry"),
      () => mark(mill.ann, bale, :reject, "Wet"),
    )

    mill.finish_session(1)
    mill.start_session(2, ["News"])

    // An edit that began from the right note mustn't be refused differently from a wrong guess.
    _ = mill.ann.post_call(Server.training.set_note(bale, Edit.of("Dry", "Damp")))
    try_the_rest(mill, mill.ann)
  })
}
