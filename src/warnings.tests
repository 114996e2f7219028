import calls { Seen }
import test_tabs { css }
import server/scenarios { TestClient, becomes_true, wait }
import ../share/grades { grade_of }
import ./account { signed_in }
import ./closing
import ./main { play }
import ./mill { Mill, mill_that_gave, new_mill }
import ./samples { add_sample }
import ./screens { column }
import ./sessions

with scenarios

// Each trainee gave C, and then the grade that's their letter here.
fn shift_to(letters: Str) -> (Direction, Int, Int)? {
  moves = letters.replace(" ", "").chars.list().map(it => Move { from: :fair, to: grade_of(it) })
  shift_in(moves).map(it => (it.direction, it.moved, it.graded_both))
}

expect shift_to("D E D") == (:lower, 3, 3)
expect shift_to("A B B D D") == (:higher, 3, 5)
expect shift_to("D D D D C C C") == (:lower, 4, 7)
expect shift_to(each("", "D D", "E E C", "D D D C C C", "D D D B B B", "D D B B C")) is none

fn warnings_in(mill: Mill) -> List<Text> {
  warnings = mill.meg.send(Server.warnings.list(mill.id))
  expect mill.meg.send(Server.closing.readiness(mill.id)).warning_count == warnings.size
  warnings.map(it => {
    Shift { direction, moved, graded_both } = it.shift
    "{it.name} {it.earlier_session}-{it.later_session} {direction.name} {moved}/{graded_both}"
  })
}

test "there's a warning only while the later session is finished and the course is open" {
  play(() => {
    mill = mill_that_gave(["News: C C C C C"])
    mill.start_session(2, ["News"])
    mill.grade_session(mill.class, ["News: D D D C C"])
    expect warnings_in(mill) == []
    mill.finish_session(2)
    mill.lay_out(3, ["News"])
    expect warnings_in(mill) == ["News 1-2 lower 3/5"]
    expect mill.ann.send(Server.warnings.list(mill.id)) fails e and e.kind is :forbidden
    expect signed_in("admin").send(Server.warnings.list(mill.id)) fails e and e.kind is :not_found

    mill.meg.send(Server.sessions.set_open(mill.id, 2, true))
    expect warnings_in(mill) == []
    mill.finish_session(2)
    mill.close()
    expect warnings_in(mill) == []
  })
}

type Remedy = record_change | leave_out(session: Int) | take_off

test "a warning goes with a recorded change, a left-out number or one of those who moved" {
  remedy: Remedy = each(:record_change, :leave_out(1), :leave_out(2), :take_off)
  play(() => {
    mill = mill_that_gave(["News: CD CD CD CC CC"])
    closing = Server.closing.close(Seen.of(mill.meg.send(Server.closing.readiness(mill.id))))
    match remedy {
      :record_change => mill.record_change("News", 2, :poor)
      :leave_out(session) => mill.leave_out(mill.floor(session).numbers[0])
      :take_off => mill.meg.send(Server.courses.unenroll(mill.id, mill.trainee_id("Cy")))
    }

    expect warnings_in(mill) == []
    expect mill.meg.send(closing) fails e and e.code == "changed_elsewhere"
  })
}

test "a warning counts just those who graded both numbers" {
  play(() => {
    (flos, is_warned) = each(("CC", false), ("C-", true), ("-D", true))
    mill = mill_that_gave(["News: CD CD CD CC CC {flos}"])
    expect warnings_in(mill) == if is_warned { ["News 1-2 lower 3/5"] } else { [] }
  })
}

test "successive numbers are compared, passing over one that's left out" {
  play(() => {
    mill = mill_that_gave(["News: CDDB CDDB CDDC CCDC CCDD"])
    expect warnings_in(mill) == ["News 1-2 lower 3/5", "News 3-4 higher 4/5"]
    mill.leave_out(mill.floor(2).numbers[0])
    expect warnings_in(mill) == ["News 1-3 lower 5/5", "News 3-4 higher 4/5"]
    mill.record_change("News", 2, :poor)
    expect warnings_in(mill) == ["News 3-4 higher 4/5"]
  })
}

// ## Through the page

const one_warning = "1 warning that a sample may have changed on the shelf."

test "the course's page counts a warning, shows it with the key, and records the change it offers"
    with test_tabs {
  play(() => {
    mill = mill_that_gave(["News: C C C C C"])
    mill.start_session(2, ["News"])
    mill.grade_session(mill.class, ["News: D D D C C"])
    tab = mill.meg.open_tab("/courses/{mill.id}")
    expect not tab.has_text(css("main"), "warning")

    mill.finish_session(2)
    expect becomes_true(15s, () => tab.has_text(css(".key"), one_warning))
    tab.click("Close course")
    expect tab.has_text(css("dialog"), one_warning)
    expect ["News", "3 of 5", "lower"].all(secret => not tab.screen().contains(secret))
    tab.click("Not yet")

    tab.click("Show the key")
    expect tab.texts(css(".warnings p"))
      == ["3 of 5 graded News lower in session 2 than in session 1."]
    tab.click("Record a change from session 2 to News")
    expect tab.value("Changed from") == "{mill.id}/2"
    tab.type("New reference grade", "poor")
    tab.click("Record")
    expect not tab.has_text(css("main"), "warning") and tab.count(css("dialog")) == 0
    expect tab.texts(css(".key .grade")) == ["C", "D"]
  })
}

test "closing asks again if the count of warnings has changed, and then goes ahead regardless"
    with test_tabs {
  play(() => {
    mill = mill_that_gave(["News: CDB CDB CDB"])
    tab = mill.meg.open_tab("/courses/{mill.id}")
    tab.click("Close course")
    expect tab.has_text(css("dialog"), "2 warnings that")

    mill.leave_out(mill.floor(3).numbers[0])
    wait(each(0s, 15s))
    tab.click("Close and reveal")
    expect tab.has_text(css("body"), "changed since") and tab.has_text(css("dialog"), one_warning)
    expect mill.meg.send(Server.courses.overview(mill.id)).phase is :between_sessions

    // The warning has changed nobody's score.
    tab.click("Close and reveal")
    expect tab.texts(css(".group.verdict-inconsistent li")) == ["Ann", "Bo", "Cy"]
  })
}

test "warnings are in the order of their samples' names, whatever the case, and change no score"
    with test_tabs {
  play(() => {
    mill = new_mill()
    _ = add_sample(mill.meg, "kraft", :fair)
    class = mill.class + [mill.add_trainee("Cy")]
    mill.hold_sessions(class, ["News: CD CD CD", "kraft: CB CB CB"])
    tab = mill.meg.open_tab("/courses/{mill.id}")
    tab.click("Show the key")
    expect tab.texts(css(".warnings p")) == [
      "3 of 3 graded kraft higher in session 2 than in session 1.",
      "3 of 3 graded News lower in session 2 than in session 1.",
    ]

    tab.click("Close course")
    tab.click("Close and reveal")
    for position, cell in ["Inconsistent few repeats", "0 of 2", "1.00", "Level", "4"] {
      expect column(tab, ".standings", position + 2) == [cell, cell, cell]
    }

    // Just half of each sample's grades were on one side, so neither is flagged.
    expect column(tab, ".tallies", 1) == ["kraft", "News"]
  })
}
