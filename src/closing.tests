import server/scenarios { kill, start, wait }
import ../share/grades { Grade }
import ./account { signed_in }
import ./course_key { KeyRow }
import ./courses { Overview }
import ./laying_out
import ./main { play }
import ./mill { Mill, damp_mill, graded_mill, new_mill }
import ./results { ClassResults }
import ./samples { SampleDetails }
import ./sessions { Progress }
import ./training

with scenarios

test "there are no results until the course closes, and then each trainee gets their own" {
  play(() => {
    mill = graded_mill()
    ann_id = mill.trainee_id("Ann")
    expect mill.ann.send(Server.results.mine(mill.id)) fails e
      and e.message == "There are no results until the course closes."
    expect mill.meg.send(Server.results.of_class(mill.id)) fails e and e.kind is :forbidden

    mill.close()
    kill()
    start([])
    anns = mill.ann.send(Server.results.mine(mill.id))
    expect anns.score.verdict is :strict
    expect anns == mill.meg.send(Server.results.of_trainee(mill.id, ann_id))
    expect mill.bo.send(Server.results.mine(mill.id)).score.verdict is :inconsistent

    for (other, kind) in [
      (copy mill.bo, calls.CallErrorKind.forbidden),
      (signed_in("admin"), calls.CallErrorKind.not_found),
    ] {
      expect other.send(Server.results.of_trainee(mill.id, ann_id)) fails e and e.kind == kind
      expect other.send(Server.results.of_class(mill.id)) fails e and e.kind == kind
    }
  })
}

test "only its buyer closes a course, between sessions, and as she last saw it" {
  play(() => {
    mill = new_mill()
    expect mill.close() fails e and e.message == "Hold at least one session first."
    mill.start_session(1, ["News"])
    expect mill.close() fails e and e.message == "Finish session 1 first."
    mill.finish_session(1)

    closing = Server.closing.close(Seen.of(mill.meg.send(Server.closing.readiness(mill.id))))
    expect signed_in("admin").send(Server.closing.readiness(mill.id)) fails e
      and e.kind is :not_found
    expect mill.ann.send(closing) fails e and e.kind is :forbidden
    expect signed_in("admin").send(closing) fails e and e.kind is :not_found
    if each(true, false) {
      mill.start_session(2, ["News"])
      mill.finish_session(2)
    } else {
      _ = mill.meg.send(Server.courses.rename(mill.id, calls.Edit.of("Spring", "Fall")))
    }

    expect mill.meg.send(closing) fails e and e.code == "changed_elsewhere"
  })
}

test "nothing changes a closed course's results" {
  play(() => {
    mill = graded_mill()
    mill.close()
    before = mill.meg.send(Server.results.of_class(mill.id))

    expect mill.grade(mill.bo, [("News", :fair)]) fails e and e.message.contains("has finished")
    for call in [
      Server.sessions.set_open(mill.id, 3, true),
      Server.sessions.set_left_out(mill.id, mill.number_of("News"), true),
      Server.laying_out.add(mill.id, 4, [mill.key_row("News").sample_id]),
      Server.courses.unenroll(mill.id, mill.trainee_id("Bo")),
      Server.closing.close(Seen.of(mill.meg.send(Server.closing.readiness(mill.id)))),
    ] {
      expect mill.meg.send(call) fails e and e.message.contains("This course has closed")
    }

    mill.set_reference("News", :reject)
    expect mill.meg.send(Server.results.of_class(mill.id)) == before
    expect mill.key_row("News").reference is :fair
  })
}

// What the screens of a closed course are drawn from. They show no sample that was never out.
fn buyers_record(mill: Mill) -> (Overview, List<KeyRow>, List<List<Progress>>, ClassResults) {
  overview = mill.meg.send(Server.courses.overview(mill.id))
  key = mill.meg.send(Server.laying_out.key(mill.id))
    .filter(row => row.showings.any(showing => showing.session <= overview.sessions.size))
  grades = overview.sessions.map(it => mill.meg.send(Server.sessions.progress(mill.id, it.number)))
  (overview, key, grades, mill.meg.send(Server.results.of_class(mill.id)))
}

test "a closed course looks the same whatever was left out, and however its samples are edited" (
  left_out: [Bool; 7],
  references: [Grade; 4],
) {
  set_time_limit(2m)
  play(() => {
    mill = graded_mill()
    for i, number in [1, 2, 3].flat_map(session => mill.floor(session).numbers) {
      mill.set_left_out(number, left_out[i])
    }

    mill.close()
    (record, report) = (buyers_record(mill), mill.ann.send(Server.results.mine(mill.id)))
    for i, sample in mill.meg.send(Server.samples.list()) {
      edited = SampleDetails { name: "Sample {i}", reference: references[i], reasons: "It aged." }
      change = calls.Edit.of(sample.details, edited)
      _ = mill.meg.send(Server.samples.update(sample.id, sample.latest, change))
    }

    expect buyers_record(mill) == record
    expect mill.ann.send(Server.results.mine(mill.id)) == report
  })
}

type SessionNumber = Int where 1 <= it <= 4

type ShelfStep = record(reference: Grade) | correct(reference: Grade) | take_back

test "a closed course looks the same whatever changes are recorded, corrected or taken back" (
  changed_from: [SessionNumber?; 2],
  left_out: [Bool; 6],
  steps: [ShelfStep; 4],
) {
  set_time_limit(2m)
  play(() => {
    mill = damp_mill()
    for session in Set.of(changed_from.filter_map(it => it).sorted()) {
      mill.record_change("Cartons", session, Grade.all[session], "From {session}")
    }

    for i, number in [1, 2, 3, 4].flat_map(session => mill.floor(session).numbers) {
      mill.set_left_out(number, left_out[i])
    }

    mill.lay_out(5, ["Cartons"])
    stages = buyers_stages(mill)
    mill.close()
    expect buyers_stages(mill) == stages

    (record, report) = (buyers_record(mill), mill.ann.send(Server.results.mine(mill.id)))
    readiness = mill.meg.send(Server.closing.readiness(mill.id))
    for step in steps {
      match step {
        :record(reference) => mill.record_change("Cartons", none, reference, "It aged.")
        :correct(reference) => mill.set_reference("Cartons", reference)
        :take_back => if mill.sample("Cartons").stages.size > 1 { mill.take_back("Cartons") }
      }

      expect buyers_record(mill) == record
      expect mill.ann.send(Server.results.mine(mill.id)) == report
      expect mill.meg.send(Server.closing.readiness(mill.id)) == readiness
    }
  })
}

fn buyers_stages(mill: Mill) -> List<(Int, Grade, List<Showing>)> {
  mill.key_rows("Cartons")
    .filter(row => row.showings.any(showing => showing.session <= 4))
    .map(row => (row.stage, row.reference, copy row.showings))
}

test "the key has the references as they were at the close, and only the samples that were shown" {
  play(() => {
    mill = new_mill()
    mill.start_session(1, ["News"])
    mill.finish_session(1)
    mill.lay_out(2, ["News", "Wet"])
    mill.set_reference("News", :good)
    mill.close()
    revealed = mill.ann.send(Server.results.mine(mill.id)).samples
    expect revealed.map(it => (copy it.name, it.reference, it.looks.size)) == [("News", :good, 1)]
  })
}

test "a course closes whole or not at all, even if the server crashes or its disk fails" {
  play(() => {
    mill = new_mill()
    mill.start_session(1, ["News"])
    mill.finish_session(1)
    closing = Server.closing.close(Seen.of(mill.meg.send(Server.closing.readiness(mill.id))))
    same_call = mill.meg.with_header("idempotency-key", "closing")
    _ = simulate(() => same_call.post_call(closing))

    // A close whose connection dropped may still be saving, and mustn't land between these reads.
    wait(1m)
    is_closed = mill.ann.send(Server.training.sheet(mill.id)).course.phase is :closed
    expect is_closed != (mill.ann.send(Server.results.mine(mill.id)) fails _)

    same_call.send(closing)
    expect mill.ann.send(Server.results.mine(mill.id)).samples.size == 1
  })
}
