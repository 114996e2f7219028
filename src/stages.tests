// Recording a change and taking one back, and which sessions a change covers.
import tasks
import test_tabs { css }
import server/scenarios { becomes_true, kill, move_clock, start, wait }
import ./account { signed_in }
import ./main { play }
import ./mill { Mill, mill_after, new_mill }
import ./people { invited }
import ./samples { SampleDetails }
import ./screens { column, floor_of }
import ./sessions

with scenarios

test "a change starts a stage, an edit corrects only that one, and it can be taken back" {
  play(() => {
    mill = mill_after(1)
    mill.record_change("Cartons", 1, :good, "Dusty")
    mill.record_change("Cartons", none, :poor, "Got damp")
    mill.set_reference("Cartons", :fair)
    kill()
    start([])
    expect mill.stages_of("Cartons")
      == [(:good, "Why Cartons is B."), (:good, "Dusty"), (:fair, "Got damp")]
    expect mill.stages_of("News") == [(:fair, "Why News is C.")]

    for reasons in ["Dusty", "Why Cartons is B."] {
      mill.take_back("Cartons")
      expect mill.sample("Cartons").details
        == SampleDetails { name: "Cartons", reference: :good, reasons }
    }

    expect mill.take_back("Cartons") fails e and e.message == "Cartons has no change to take back."
  })
}

test "a change has to be dated later than the last, whatever the clock has done" {
  step = each(0s, -48h, 48h)
  play(() => {
    mill = new_mill()
    for session in 1..=3 {
      mill.hold_session(session, ["News"])
      move_clock(step)
    }

    mill.record_change("Cartons", 2, :fair)
    for session in [1, 2] {
      expect mill.record_change("Cartons", session, :poor) fails e
        and e.message.contains("later than this sample's last one")
    }

    for from in [some(3), none, none] {
      mill.record_change("Cartons", from, :poor)
      move_clock(step)
    }

    expect mill.record_change("Cartons", 3, :poor) fails e and e.kind is :invalid
    mill.hold_session(4, ["News"])
    mill.record_change("Cartons", 4, :reject)
    expect mill.stages_of("Cartons").map(it => it.0) == [:good, :fair, :poor, :poor, :poor, :reject]
  })
}

test "a change is only dated from a session that has opened in one of her open courses" {
  play(() => {
    mill = mill_after(1)
    mill.lay_out(2, ["Cartons"])
    for session in [0, 2, Int.min_value()] {
      expect mill.record_change("Cartons", session, :poor) fails e
        and e.message.contains("hasn't been opened")
    }

    idas = Mill { ..mill, meg: invited("Ida", :buyer).0 }
    _ = samples.add_sample(idas.meg, "Kraft", :prime)
    expect idas.record_change("Kraft", 1, :poor) fails e and e.kind is :not_found

    mill.close()
    expect mill.record_change("Cartons", 1, :poor) fails e
      and e.message == "Spring has closed, so a change can't be dated from it."
    expect mill.stages_of("Cartons").size == 1
  })
}

test "a trainee, another buyer and an admin can't record a change or take one back" {
  play(() => {
    mill = mill_after(3)
    mill.record_change("Cartons", 3, :poor, "Got damp")
    cartons = mill.sample("Cartons")
    change = NewChange { session: none, reference: :reject, reasons: "" }
    for (other, kind) in [
      (copy mill.ann, calls.CallErrorKind.forbidden),
      (invited("Ida", :buyer).0, calls.CallErrorKind.not_found),
      (signed_in("admin"), calls.CallErrorKind.not_found),
    ] {
      expect other.send(Server.stages.record(cartons.id, change)) fails e and e.kind == kind
      expect other.send(Server.stages.take_back(Seen.of(cartons))) fails e and e.kind == kind
    }

    expect mill.sample("Cartons") == cartons
  })
}

test "tabs that act at the same time record a change once, and take back only the one they saw" {
  play(() => {
    mill = mill_after(2)
    mill.record_change("Cartons", 1, :fair)
    session = SessionId { course_id: mill.id, session: 2 }
    change = NewChange { session, reference: :poor, reasons: "" }
    id = mill.sample("Cartons").id
    simulate(only: [], () => {
      _ = tasks.map_index(3, _ => mill.meg.post_call(Server.stages.record(id, change)))
      expect mill.stages_of("Cartons").map(it => it.0) == [:good, :fair, :poor]

      seen = mill.sample("Cartons")
      _ = tasks.map_index(3, _ => mill.meg.post_call(Server.stages.take_back(Seen.of(seen))))
      expect mill.stages_of("Cartons").map(it => it.0) == [:good, :fair]
    })
  })
}

test "a change isn't taken back in place of one just like it" {
  play(() => {
    mill = mill_after(1)
    mill.record_change("Cartons", 1, :good)
    seen = Seen.of(mill.sample("Cartons"))
    mill.take_back("Cartons")
    mill.record_change("Cartons", 1, :good)
    expect mill.meg.send(Server.stages.take_back(seen)) fails e and e.code == "changed_elsewhere"
  })
}

// ## In a course

// The reference and the sessions of each stage of Cartons that has a number.
fn cartons_in(mill: Mill) -> List<(Grade, List<Int>)> {
  mill.key_rows("Cartons")
    .filter(row => not row.showings.is_empty())
    .map(row => (row.reference, row.showings.map(showing => showing.session)))
}

test "a change from now covers the sessions that open later, whatever the clock has done" {
  step = each(0s, -48h, 48h)
  play(() => {
    mill = mill_after(1)
    mill.start_session(2, ["Cartons"])
    mill.lay_out(3, ["Cartons"])
    move_clock(step)
    mill.record_change("Cartons", none, :poor)
    expect cartons_in(mill) == [(:good, [1, 2]), (:poor, [3])]

    // Reopening a session doesn't make it a later one.
    move_clock(step)
    for is_open in [false, true, false] {
      mill.meg.send(Server.sessions.set_open(mill.id, 2, is_open))
    }

    mill.open_session(3)
    expect cartons_in(mill) == [(:good, [1, 2]), (:poor, [3])]
  })
}

test "a change covers a course that's started later" {
  play(() => {
    spring = mill_after(1)
    spring.record_change("Cartons", 1, :poor)
    fall = spring.another_course("Fall", invited("Cy").1)
    fall.hold_session(1, ["Cartons"])
    expect cartons_in(fall) == [(:poor, [1])]
  })
}

test "a retired sample stays retired when it changes, and is brought back in its new stage"
    with test_tabs {
  play(() => {
    mill = mill_after(2)
    shelf_tab = mill.meg.open_tab("/samples")
    shelf_tab.click("Retire Cartons")
    mill.record_change("Cartons", none, :poor)
    tab = mill.meg.open_tab("/courses/{mill.id}/sessions/3")
    expect mill.sample("Cartons").is_retired and column(tab, "main", 1) == ["News", "Office", "Wet"]

    shelf_tab.click("Bring back Cartons")
    expect becomes_true(15s, () => column(tab, "main", 1) == ["Cartons", "News", "Office", "Wet"])
    expect column(tab, "main", 2)[0] == "D" and column(tab, "main", 3)[0] == "0"
  })
}

// The course's page with its key shown, and its results.
fn closed_screens(mill: Mill) -> List<Text> {
  tab = mill.meg.open_tab("/courses/{mill.id}")
  tab.click("Show the key")
  [tab.screen(), mill.meg.open_tab("/courses/{mill.id}/results").screen()]
}

test "a change covers every open course, and one that closes keeps it when it's taken back"
    with test_tabs {
  play(() => {
    spring = new_mill()
    fall = spring.another_course("Fall", invited("Cy").1)
    for session in 1..=2 {
      spring.hold_session(session, ["Cartons"])
      fall.hold_session(session, ["Cartons"])
    }

    fall.hold_session(3, ["Cartons"])
    (first, second) =
      ("{fall.floor(1).numbers[0]} in session 1", "{fall.floor(2).numbers[0]} in session 2")
    spring.record_change("Cartons", 2, :fair)
    expect [1, 2, 3].flat_map(session => floor_of(fall, session)) == [
      "B",
      "First time out",
      "C",
      "Counts as new · The sample has changed since {first}",
      "C",
      "Repeat of {second} · The sample has changed since {first}",
    ]
    expect fall.record_change("Cartons", 1, :poor) fails e and e.message.contains("later than")
    expect spring.record_change("Cartons", 2, :poor) fails e and e.message.contains("later than")

    spring.close()
    as_it_closed = closed_screens(spring) + floor_of(spring, 1) + floor_of(spring, 2)
    expect cartons_in(spring) == [(:good, [1]), (:fair, [2])]
    spring.take_back("Cartons")
    expect [1, 2, 3].flat_map(session => floor_of(fall, session)) == [
      "B", "First time out",
      "B", "Repeat of {first}",
      "B", "Repeat of {first} and {second}",
    ]
    expect closed_screens(spring) + floor_of(spring, 1) + floor_of(spring, 2) == as_it_closed
  })
}

// ## The Samples page

test "a buyer records changes, sees the stages, corrects the latest and takes it back"
    with test_tabs {
  play(() => {
    mill = mill_after(3)
    tab = mill.meg.open_tab("/samples")
    expect tab.count(css(".stages")) == 0
    for (from, grade, reasons) in [("{mill.id}/2", "good", "Dusty"), ("", "poor", "Got damp")] {
      tab.click("Record a change to Cartons")
      tab.type("Changed from", from)
      tab.type("New reference grade", grade)
      tab.type("Why it has that grade", reasons)
      tab.click("Record")
    }

    tab.click("Edit Cartons")
    expect tab.has_text(css("dialog"), "stage 3 only") and tab.value("Reference grade") == "poor"
    tab.type("Reference grade", "fair")
    tab.click("Save")
    expect tab.texts(css(".stages .grade, .stages .muted"))
      == ["B", "Why Cartons is B.", "B", "Dusty", "C", "Got damp"]
    starts = tab.texts(css(".stages .start"))
    expect starts[..2]
      == ["Stage 1 · as first kept", "Stage 2 · from Spring, session 2 (Mar 1, 2027)"]
    expect starts[2].starts_with("Stage 3 · from Mar 1, 2027, 9:0")
    expect tab.texts(css(".named-grade .grade")) == ["C", "C", "A", "D"]

    for answer in ["Cancel", "Take back"] {
      expect mill.stages_of("Cartons").size == 3
      tab.click("Take back the latest change to Cartons")
      tab.click(css("dialog button", text: answer))
    }

    expect tab.texts(css(".stages .muted")) == ["Why Cartons is B.", "Dusty"]
    expect tab.texts(css(".named-grade .grade")) == ["B", "C", "A", "D"]
  })
}

test "the form offers the opened sessions of her open courses, and says why one is too early"
    with test_tabs {
  play(() => {
    spring = mill_after(1)
    (fall, old) = (
      spring.another_course("Fall", invited("Cy").1),
      spring.another_course("Old", invited("Di").1),
    )
    old.hold_session(1, ["News"])
    old.close()
    fall.start_session(1, ["News"])
    spring.hold_session(2, ["News"])
    spring.lay_out(3, ["News"])
    spring.record_change("Cartons", 2, :fair)

    tab = spring.meg.open_tab("/samples")
    tab.click("Record a change to Cartons")
    expect tab.texts(css("dialog div:first-child option")).map(it => Text(it.cut_text(" (").0))
      == ["Now", "Spring, session 2", "Fall, session 1", "Spring, session 1"]
    tab.type("Changed from", "{fall.id}/1")
    tab.type("New reference grade", "poor")
    tab.click("Record")
    expect tab.has_text(css("dialog"), "has to be dated later than this sample's last one")
    expect spring.stages_of("Cartons").size == 2
  })
}

test "a change that was typed and not recorded doesn't come back after a reload" with test_tabs {
  play(() => {
    tab = new_mill().meg.open_tab("/samples")
    tab.click("Record a change to Cartons")
    tab.type("New reference grade", "poor")
    tab.type("Why it has that grade", "Got damp")
    tab.reload()
    expect not tab.screen().contains("Got damp")

    tab.click("Record a change to Cartons")
    expect tab.value("New reference grade") == "" and tab.value("Why it has that grade") == ""
  })
}

test "a change is recorded once if the reply is lost, and isn't taken back unseen" with test_tabs {
  play(() => {
    mill = mill_after(1)
    tab = mill.meg.open_tab("/samples")
    tab.click("Record a change to Cartons")
    tab.type("New reference grade", "poor")
    tab.set_network(:lost_reply(1))
    tab.click("Record")
    expect becomes_true(45s, () => tab.count(css(".stages li")) == 2)

    tab.click("Take back the latest change to Cartons")
    mill.record_change("Cartons", none, :reject)
    wait(each(0s, 15s))
    tab.click(css("dialog button", text: "Take back"))
    expect tab.has_text(css("body"), "changed since")
    expect mill.stages_of("Cartons").map(it => it.0) == [:good, :poor, :reject]
  })
}
