import test_tabs { css }
import server/scenarios { becomes_true, wait }
import ./account { signed_in }
import ./courses
import ./main { play }
import ./mill { new_mill }
import ./samples
import ./screens { column }

with scenarios

test "a session opens once, with the bales that the buyer saw, after the last has finished" {
  play(() => {
    mill = new_mill()
    expect mill.open_session(1) fails e and e.message == "Lay out at least one sample first."
    mill.lay_out(1, ["News"])
    out_of_date = Server.sessions.open(Seen.of(mill.floor(1)))
    mill.lay_out(1, ["Wet"])
    expect mill.meg.send(out_of_date) fails e and e.code == "changed_elsewhere"
    mill.open_session(1)
    expect mill.open_session(1) fails e and e.message == "The next session is now session 2."
    expect mill.start_session(2, ["News"]) fails e and e.message == "Finish session 1 first."
  })
}

test "only the latest session can be reopened or finished" {
  play(() => {
    mill = new_mill()
    expect mill.finish_session(each(0, 1)) fails e and e.message.contains("hasn't been opened")
    mill.start_session(1, ["News"])
    mill.finish_session(1)
    mill.meg.send(Server.sessions.set_open(mill.id, 1, true))
    expect mill.meg.send(Server.courses.overview(mill.id)).phase is :grading
    mill.finish_session(1)
    mill.start_session(2, ["News"])
    for is_open in [true, false] {
      expect mill.meg.send(Server.sessions.set_open(mill.id, 1, is_open)) fails e
        and e.message.contains("is over")
    }
  })
}

test "only the course's buyer opens, watches or finishes a session, or leaves a bale out" {
  play(() => {
    mill = new_mill()
    mill.start_session(1, ["News"])
    for call in [
      Server.sessions.open(Seen.of(mill.floor(2))),
      Server.sessions.set_open(mill.id, 1, false),
      Server.sessions.set_left_out(mill.id, mill.number_of("News"), true),
    ] {
      expect mill.ann.send(call) fails e and e.kind is :forbidden
      expect signed_in("admin").send(call) fails e and e.kind is :not_found
    }

    watching = Server.sessions.progress(mill.id, 1)
    expect mill.ann.send(watching) fails e and e.kind is :forbidden
    expect signed_in("admin").send(watching) fails e and e.kind is :not_found
  })
}

// ## Through the page

test "a buyer lays out a session with a repeat, opens it and finishes it" with test_tabs {
  play(() => {
    mill = new_mill()
    mill.start_session(1, ["News", "Wet"])
    (first, tab) = (mill.number_of("News"), mill.meg.open_tab("/courses/{mill.id}"))
    tab.click("Lay out session 2")
    expect column(tab, "main", 3) == ["0", "1", "0", "1"]
    for name in ["News", "Office", "Cartons", "Wet"] { tab.click("Lay out {name}") }
    tab.click("Put back Wet")
    expect column(tab, "main", 1) == ["Wet"]
    expect tab.is_visible("3 bales: 1 repeat, 2 new") and tab.is_disabled("Open for grading")
    expect tab.texts(css(".floor .tag")) == mill.floor(2).numbers.map(number => "{number}")
    news = css(".floor li", showing: "{mill.number_of("News")}")
    expect tab.has_text(news, "News") and tab.has_text(news, "Repeat of {first} in session 1")
    expect tab.has_text(news, "Fair")

    mill.finish_session(1)
    expect becomes_true(15s, () => tab.is_enabled("Open for grading"))
    tab.click("Open for grading")
    tab.click("Open")
    tab.click("Finish session")
    tab.click("Finish")
    expect tab.is_visible("Reopen session")
    tab.click("Spring")
    expect tab.texts(css(".sessions small")) == [
      "Mar 1, 2027 · 2 bales: 0 repeats, 2 new",
      "Mar 1, 2027 · 3 bales: 1 repeat, 2 new",
      "Not laid out yet",
    ]
  })
}

test "the buyer watches grades come in, and is warned if someone hasn't finished" with test_tabs {
  play(() => {
    mill = new_mill()
    mill.start_session(1, ["News"])
    mill.grade(mill.bo, [("News", :prime)])
    mill.finish_session(1)
    mill.start_session(2, ["News", "Wet"])
    tab = mill.meg.open_tab("/courses/{mill.id}/sessions/2")
    mill.grade(mill.ann, [("News", :good), ("Wet", :poor)])
    mill.grade(mill.bo, [("Wet", :reject)])
    expect becomes_true(15s, () => column(tab, "main", 2) == ["2 of 2", "1 of 2"])

    (news, wet) = if mill.number_of("News") < mill.number_of("Wet") { (3, 4) } else { (4, 3) }
    expect column(tab, "main", news) == ["✓", "–"] and not tab.is_visible("News")
    tab.click("Show the grades")
    expect column(tab, "main", news) == ["B", "–"]
    expect column(tab, "main", wet) == ["D", "E"]

    tab.click("Finish session")
    expect tab.is_visible("There are still bales to be graded by Bo.")
    tab.click("Finish")
    expect tab.is_visible("Reopen session") and not tab.is_visible("News")
    tab.click("Which is which")
    expect tab.is_visible("News")
  })
}

test "a session opens once if the reply is lost, and not if its bales changed meanwhile"
    with test_tabs {
  play(() => {
    mill = new_mill()
    mill.lay_out(1, ["News"])
    tab = mill.meg.open_tab("/courses/{mill.id}/sessions/1")
    tab.click("Open for grading")
    mill.lay_out(1, ["Wet"])
    wait(15s)
    tab.click("Open")
    expect tab.has_text(css("body"), "changed since")
    expect mill.meg.send(Server.courses.overview(mill.id)).sessions.is_empty()

    tab.click("Open for grading")
    tab.set_network(:lost_reply(1))
    tab.click("Open")
    expect becomes_true(45s, () => tab.is_visible("Finish session"))
    expect mill.meg.send(Server.courses.overview(mill.id)).sessions.map(it => it.bale_count) == [2]
  })
}

test "a session doesn't open if a number has gone to another sample since the buyer looked"
    with test_tabs {
  set_time_limit(2m)
  play(() => {
    // With one number left, the bale that's put back has to hand its number on.
    mill = new_mill()
    ids = List.filled_by(31, i => samples.add_sample(mill.meg, "Sample {i}", :fair))
    for session in 1..=29 {
      mill.meg.send(Server.laying_out.add(mill.id, session, ids))
      mill.open_session(session)
      mill.finish_session(session)
    }

    mill.lay_out(30, ["News"])
    tab = mill.meg.open_tab("/courses/{mill.id}/sessions/30")
    tab.click("Open for grading")
    mill.meg.send(Server.laying_out.put_back(mill.id, mill.number_of("News")))
    mill.lay_out(30, ["Wet"])
    tab.click("Open")
    expect mill.meg.send(Server.courses.overview(mill.id)).sessions.size == 29
    expect tab.has_text(css("body"), "changed since")
  })
}

test "a trainee who opens the buyer's address is told why they can't see it" with test_tabs {
  play(() => {
    mill = new_mill()
    mill.start_session(1, ["News"])
    tab = mill.ann.open_tab("/courses/{mill.id}/sessions/1")
    expect tab.is_visible("Only a senior buyer can do that.")
    expect not tab.received_text().contains("News")
    expect mill.meg.open_tab("/courses/{mill.id}/sessions/3")
      .is_visible("This course has no session 3.")
  })
}
