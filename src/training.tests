import tasks
import test_tabs { css }
import server/scenarios { TestClient, anonymous, becomes_true, kill, start, wait }
import ./account { joined }
import ./courses
import ./main { play }
import ./mill { Mill, new_mill }
import ./sessions

with scenarios

// The grades on a trainee's sheet for the open session, in the order of the samples' `names`.
fn grades_of(mill: Mill, trainee: TestClient, names: [Str]) -> List<Grade?> {
  open = trainee.send(Server.training.sheet(mill.id)).open else panic("no session is open")
  names.map(name => open.bales.filter(bale => bale.number == mill.number_of(name))[0].grade)
}

test "each trainee has their own grades, which they can change or take back" {
  play(() => {
    mill = new_mill()
    mill.start_session(1, ["News", "Wet"])
    mill.grade(mill.ann, [("News", :good), ("Wet", :poor), ("News", :fair)])
    mill.grade(mill.bo, [("News", :reject), ("Wet", :prime)])
    mill.bo.send(Server.training.set_grade(mill.bale("Wet"), none))
    expect grades_of(mill, mill.ann, ["News", "Wet"]) == [some(:fair), some(:poor)]
    expect grades_of(mill, mill.bo, ["News", "Wet"]) == [some(:reject), none]
  })
}

test "a bale can only be graded while its own session is open" {
  play(() => {
    mill = new_mill()
    mill.start_session(1, ["News"])
    mill.finish_session(1)
    late_note = Server.training.set_note(mill.bale("News"), Edit.of("", "Damp"))
    for next in [false, true] {
      if next { mill.start_session(2, ["Wet"]) }
      expect mill.grade(mill.ann, [("News", :good)]) fails e
        and e.message == "Session 1 has finished, so that wasn't saved."
      expect mill.ann.send(late_note) fails e and e.message.contains("has finished")
    }

    mill.lay_out(3, ["Office"])
    expect mill.grade(mill.ann, [("Office", :good)]) fails e and e.kind is :not_found
  })
}

test "only someone who is on the course can see its sheet or grade" {
  play(() => {
    mill = new_mill()
    mill.start_session(1, ["News"])
    mill.grade(mill.bo, [("News", :good)])
    bo_id = mill.meg.send(Server.courses.overview(mill.id)).trainees[1].id
    mill.meg.send(Server.courses.unenroll(mill.id, bo_id))
    for outsider in [joined("mal"), copy mill.meg, copy mill.bo] {
      expect outsider.send(Server.training.my_courses()).is_empty()
      expect outsider.send(Server.training.sheet(mill.id)) fails e and e.kind is :not_found
      expect mill.grade(outsider, [("News", :poor)]) fails e and e.kind is :not_found
    }

    expect mill.grade(anonymous(), [("News", :poor)]) fails e and e.kind is :signed_out
    mill.meg.send(Server.courses.enroll(mill.id, bo_id))
    expect grades_of(mill, mill.bo, ["News"]) == [some(:good)]
  })
}

test "a grade that races the end of its session is saved just when the trainee is told so" {
  play(() => {
    mill = new_mill()
    mill.start_session(1, ["News"])
    grading = Server.training.set_grade(mill.bale("News"), :good)
    finishing = Server.sessions.set_open(mill.id, 1, false)
    calls = [(copy mill.ann, copy grading), (copy mill.meg, finishing), (copy mill.bo, grading)]
    simulate(only: [], () => {
      replies = tasks.map_index(3, i => calls[i].0.post_call(calls[i].1))
      for i in [0, 2] {
        graded = calls[i].0.send(Server.training.sheet(mill.id)).past[0].graded
        expect (graded == 1) == (replies[i].status() == 200)
      }
    })
  })
}

test "grades and the key are still there after the server is killed" {
  play(() => {
    mill = new_mill()
    mill.start_session(1, ["News", "Wet"])
    mill.grade(mill.ann, [("Wet", :poor)])
    kill()
    start([])
    expect grades_of(mill, mill.ann, ["News", "Wet"]) == [none, some(:poor)]
  })
}

// ## Through the page

test "a trainee sees a session open, grades it, and finds it sealed afterward" with test_tabs {
  play(() => {
    expect joined("mal").open_tab("/").has_text(css("main"), "You aren't on a course yet.")
    mill = new_mill()
    tab = mill.ann.open_tab("/", browser: "phone")
    tab.click("Spring")
    expect tab.has_text(css("main"), "No session is open.")
    mill.start_session(1, ["News", "Wet", "Office"])
    expect becomes_true(15s, () => tab.is_visible("0 of 3 graded and saved"))
    expect tab.texts(css(".tag")) == mill.floor(1).numbers.map(number => "{number}")

    (news, wet) = (mill.number_of("News"), mill.number_of("Wet"))
    tab.click("B, Good, for {news}")
    tab.click("E, Reject, for {wet}")
    expect tab.is_visible("2 of 3 graded and saved")
    tab.click("Clear the grade for {wet}")
    tab.click("Note on {news}")
    tab.type("What did you notice?", "Damp corner")
    tab.click("Save note")
    for label in ["C, Fair, for {news}", "B, Good, for {news}"] { tab.click(label) }
    expect tab.texts(css("[aria-pressed=true] b")) == ["B"] and tab.is_visible("Damp corner")
    expect grades_of(mill, mill.ann, ["News", "Wet"]) == [some(:good), none]

    mill.finish_session(1)
    expect becomes_true(15s, () => tab.is_visible("You graded 1 of 3"))
    expect not tab.is_visible("Damp corner")
  })
}

test "the last grade that was pressed is the one that's kept, whatever the network does"
    with test_tabs {
  play(() => {
    mill = new_mill()
    mill.start_session(1, ["News"])
    (tab, news) = (mill.ann.open_tab("/training/{mill.id}"), mill.number_of("News"))
    tab.set_network(each(:lost_request(1), :lost_reply(1), :late_request(5s), :repeat(5s)))
    tab.click("A, Prime, for {news}")
    tab.set_network(:ok)
    tab.click("D, Poor, for {news}")
    wait(45s)
    expect grades_of(mill, mill.ann, ["News"]) == [some(:poor)]
    expect tab.texts(css("[aria-pressed=true] b")) == ["D"]
  })
}

test "a grade that can't be saved isn't counted, and the trainee is told" with test_tabs {
  play(() => {
    mill = new_mill()
    mill.start_session(1, ["News"])
    (tab, news) = (mill.ann.open_tab("/training/{mill.id}"), mill.number_of("News"))
    tab.set_network(:offline)
    tab.click("A, Prime, for {news}")
    expect tab.count(css("[aria-pressed=true]")) == 1 and tab.is_visible("0 of 1 graded and saved")
    wait(1m)
    expect tab.count(css("[aria-pressed=true]")) == 0
    expect tab.has_text(css("body"), "The server can't be reached")

    tab.set_network(:late_request(2s))
    tab.click("B, Good, for {news}")
    mill.finish_session(1)
    expect becomes_true(15s, () => tab.has_text(css("body"), "Session 1 has finished, so that"))
  })
}
