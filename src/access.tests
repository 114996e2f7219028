import server/access_test { Customer }
import server/scenarios { TestClient, anonymous }
import server/two_worlds
import ./account { joined, signed_in }
import ./main { play }
import ./mill { Mill }
import ./people { invited }
import ./samples { add_sample }
import ./secrecy { TraineeCall }
import ./stages { NewChange }
import ./courses
import ./training
import ./results
import ./sessions
import ./warnings

// This fails if a user can see or change what's another's, or use what's only for staff. It finds
// each export by itself.
test "each route keeps users apart" with scenarios {
  set_time_limit(5m)
  access_test.run(play, set_up_users, [
    :shared("/_calls/account/join"),
    :shared("/_calls/reset/*"),

    // Buyers work at one mill, so any of them may look after anyone's account, or enroll them.
    :shared("/_calls/people/*"),
    :shared_input("/_calls/courses/*", "trainee_id"),
  ])
}

// The test above lets a `:shared` route send anything. This one plays a scene twice, changing only
// a secret, and fails if any route then sends an outsider something different.
test "only a buyer can tell what a trainee's email address is" with scenarios {
  set_time_limit(5m)
  two_worlds.run(play, worlds => {
    (admin, (bo, _)) = (signed_in("admin"), invited("bo"))
    _ = worlds.secretly_either(
      owner: admin,
      outsiders: [bo, anonymous()],
      () => admin.post_call(Server.people.invite("Ann", "ann@example.com", :trainee)),
      () => admin.post_call(Server.people.invite("Ann", "amy@example.com", :trainee)),
    )

    // The test can't make up arguments for these calls by itself.
    change = NewChange { session: none, reference: :poor, reasons: "" }
    _ = bo.post_call(Server.stages.record("none", change))
    _ = bo.post_call(Server.sessions.set_open("none", 1, true))
  })
}

// List what a lower role may use after `except`, so that a route that's added later is refused too.
const only_for_admins = """
  /_calls/people/* except /_calls/people/list /_calls/people/invite /_calls/people/withdraw
  /_calls/people/set_disabled
  """

// These are about signing in and roles, and read nothing of a course.
const account_calls: [Str] = [
  "account/join", "account/sign_in", "account/change_password", "account/is_buyer",
  "account/is_admin", "reset/send_link", "reset/set_password", "session", "sign_out",
]

// There's no * among the exceptions. So a trainee has to be refused any new call, until it has been
// added to the proofs in secrecy.stet.
fn only_for_buyers() -> Text {
  allowed = TraineeCall.all.map(call => call.route) + account_calls
  "/_calls/* except {allowed.map(route => "/_calls/{route}").join(" ")}"
}

const buyer_calls = """
  closing/readiness closing/close
  courses/list courses/overview courses/add courses/rename courses/delete
  courses/enroll courses/unenroll
  laying_out/key laying_out/add laying_out/put_back
  people/list people/invite people/withdraw people/set_role people/set_disabled
  results/of_trainee results/of_class
  samples/list samples/add samples/update samples/set_retired
  sessions/open sessions/set_open sessions/set_left_out sessions/progress
  stages/sessions stages/record stages/take_back
  warnings/list
  """

// The first test only prints a note about a route that it can't get to work, so this one makes
// sure that no new route goes unnoticed.
test "every route is a buyer's, or is in the secrecy proofs, or reads no course" with scenarios {
  play(() => {
    names = buyer_calls.words().list() + TraineeCall.all.map(call => call.route) + account_calls
    known = names.map(name => "POST /_calls/{name}")
      + ["POST /_calls/live", "GET /*", "GET /assets/*", "GET /healthz"]
    served = scenarios.served_routes().map(((method, path)) => "{method} {path}")
    expect served.filter(route => not known.has(route)) == []
    expect served.size == known.size
  })
}

// Returns its trainees.
fn add_course_with_warning(buyer: TestClient, name: Str, sample: Str) -> List<TestClient> {
  id = buyer.send(Server.courses.add("{name}'s damp course"))
  class = [1, 2, 3].map(i => invited("grader{i}-{name}"))
  for (_, trainee_id) in class { buyer.send(Server.courses.enroll(id, trainee_id)) }

  mill = Mill { meg: copy buyer, ann: copy class[0].0, bo: copy class[1].0, id }
  trainees = class.map(it => copy it.0)
  mill.hold_sessions(trainees, ["{sample}: BC BC BC"])
  expect buyer.send(Server.warnings.list(id)).size == 1
  trainees
}

// A customer is a buyer and her trainee, with one course closed and one under way. A third has a
// warning. This is called for each of two, on one server.
fn set_up_users(name: Str) -> Customer {
  (signed_out, admin) = (joined("old-{name}"), signed_in("admin"))
  expect signed_out.post("/_calls/sign_out", "").status() == 204
  ((buyer, buyer_id), (trainee, trainee_id)) = (invited("buyer-{name}", :buyer), invited(name))
  (leaver, leaver_id) = invited("left-{name}", :buyer)

  admin.send(Server.people.invite("{name}'s guest", "guest-{name}@example.com", :trainee))
  guest = admin.send(Server.people.list()).filter(person => person.is_invited)[0].id
  admin.send(Server.people.withdraw(guest))

  // She also takes a colleague's course, so that a trainee's calls have something to show her.
  colleague = invited("colleague-{name}", :buyer).0
  taken = colleague.send(Server.courses.add("{name}'s refresher"))
  colleague.send(Server.courses.enroll(taken, buyer_id))

  // Opening a session works only once, and the test only has someone try that first if the set-up
  // is done with them. The trainee has yet to grade, so this one stands in.
  onlooker = invited("onlooker-{name}").0

  sample: Text = "{name}'s sample"
  _ = add_sample(buyer, sample, :good)
  graders = add_course_with_warning(buyer, name, sample)
  for is_closed in [true, false] {
    id = buyer.send(Server.courses.add("{name}'s course"))
    for member in [copy trainee_id, copy leaver_id] {
      buyer.send(Server.courses.enroll(id, member))
    }

    mill = Mill { meg: copy buyer, ann: copy trainee, bo: copy leaver, id }
    mill.start_session(1, [sample])
    mill.grade(trainee, [(sample, :fair)])
    _ = trainee.send(
      Server.training.set_note(mill.bale(sample), calls.Edit.of("", "{name}'s note"))
    )
    mill.set_left_out(mill.number_of(sample), false)
    mill.record_change(sample, none, :poor, "{name}'s reasons")
    mill.set_reference(sample, :poor)
    if not is_closed { continue }

    mill.take_back(sample)

    mill.finish_session(1)
    mill.close()
    _ = trainee.send(Server.results.mine(id))
    _ = buyer.send(Server.results.of_class(id))
    _ = buyer.send(Server.results.of_trainee(id, trainee_id))
  }

  Customer {
    people: [copy buyer, colleague, copy trainee] + graders,
    staff: [copy admin],
    refused: [
      (signed_out, "/_calls/account/my_name"),
      (trainee, "{only_for_buyers()} /_calls/sessions/open"),
      (onlooker, only_for_buyers()),
      (buyer, only_for_admins),
    ],
    leavers: [(leaver, admin.new_call(Server.people.set_disabled(leaver_id, true)))],
  }
}
