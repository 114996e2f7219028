// How each trainee did last time. The figures are worked out by hand.
import test_tabs { BrowserTab, css }
import server/scenarios { TestClient, wait }
import ./courses
import ./main { play }
import ./mill { Mill, new_mill }
import ./people { invited }
import ./samples { add_sample }
import ./screens { a4_width, column }

with scenarios, test_tabs

// What one trainee gives in a course of two sessions. Cartons is B, News is C and Office is A.
const wavering: List<Text> = ["Cartons: BD", "News: CC", "Office: --"]
const exact: List<Text> = ["Cartons: BB", "News: CC", "Office: AA"]
const strict: List<Text> = ["Cartons: CC", "News: DD", "Office: BB"]
const generous: List<Text> = ["Cartons: AA", "News: BB", "Office: --"]
const one_bale: List<Text> = ["Cartons: B-", "News: --", "Office: --"]
const names: [Str] = ["Cartons", "News", "Office"]

// Holds its sessions and closes it. A day then passes, so the first to close does so on March 1.
fn run_course(mill: Mill, trainees: [TestClient], rows: [Text]) {
  mill.hold_sessions(trainees, rows)
  mill.close()
  wait(24h)
}

// Ann wavers in Spring, and is exact in Summer, which is Bo's first course.
fn spring_and_summer() -> (Mill, Mill) {
  spring = new_mill()
  (ann_id, bo_id) = (spring.trainee_id("Ann"), spring.trainee_id("Bo"))
  spring.meg.send(Server.courses.unenroll(spring.id, bo_id))
  run_course(spring, [spring.ann], wavering)

  summer = spring.another_course("Summer", ann_id)
  summer.meg.send(Server.courses.enroll(summer.id, bo_id))
  run_course(summer, summer.class, ["Cartons: BB CC", "News: CC DD", "Office: AA BB"])
  (spring, summer)
}

const anns_spring = "Last time Spring, closed on Mar 1, 2027 Inconsistent only a hint Average gap 1.00 Lean 0.50 below"

fn own_report(mill: Mill, trainee: TestClient) -> BrowserTab {
  trainee.open_tab("/training/{mill.id}")
}

fn buyers_copy(mill: Mill, name: Str) -> BrowserTab {
  mill.meg.open_tab("/courses/{mill.id}/results/{mill.trainee_id(name)}")
}

fn line_in(tab: BrowserTab) -> List<Text> {
  expect tab.count(css(".stats")) == 1
  tab.texts(css(".last-time"))
}

// The "Last time" line, which the trainee and the buyer both have to read.
fn shared_line(mill: Mill, trainee: TestClient, name: Str) -> List<Text> {
  line = line_in(own_report(mill, trainee))
  expect line_in(buyers_copy(mill, name)) == line
  line
}

// The "Last time" column of the Trainees table, with its heading.
fn last_time_column(mill: Mill) -> List<Text> {
  tab = mill.meg.open_tab("/courses/{mill.id}/results")
  expect tab.texts(css(".standings th:nth-child(6)")) == ["Bales graded"]
  tab.texts(css(".standings tr > :nth-child(n + 7)"))
}

fn verdict_and_figures(tab: BrowserTab) -> List<Text> {
  tab.texts(css(".summary h2, .stats dd:nth-of-type(1)"))
}

test "a report has last time under its figures, and a first course's has no such line" {
  play(() => {
    (spring, summer) = spring_and_summer()
    anns = own_report(summer, summer.ann)
    expect verdict_and_figures(anns) == ["On the mark", "3 of 3", "0.00", "Level"]
    expect anns.count(css(".stats + .last-time")) == 1
    expect shared_line(summer, summer.ann, "Ann") == [anns_spring]

    expect shared_line(summer, summer.bo, "Bo") == []
    expect shared_line(spring, spring.ann, "Ann") == []
  })
}

test "the class's table has each trainee's last time, unless nobody has one" {
  play(() => {
    (spring, summer) = spring_and_summer()
    expect last_time_column(summer) == ["Last time", "Inconsistent 1.00", "–"]
    expect last_time_column(spring) == []

    tab = summer.meg.open_tab("/courses/{summer.id}/results")
    expect tab.texts(css(".group li")) == ["Ann", "Bo"] and tab.count(css(".map circle")) == 2
    expect tab.texts(css(".group.verdict-on_the_mark li")) == ["Ann"]
  })
}

test "the table sorts by last time's verdict, and those who have none come last" {
  play(() => {
    spring = new_mill()
    run_course(spring, spring.class, ["Cartons: BD BB", "News: CC CC", "Office: -- AA"])
    summer = spring.another_course("Summer", invited("Al").1)
    for name in ["Ann", "Bo"] {
      summer.meg.send(Server.courses.enroll(summer.id, spring.trainee_id(name)))
    }

    run_course(summer, [], names.map(name => "{name}: --"))
    tab = summer.meg.open_tab("/courses/{summer.id}/results")
    for order in ["Bo Ann Al", "Ann Bo Al"] {
      tab.click(css(".standings th:last-child button"))
      expect column(tab, ".standings", 1).join(" ") == order
    }
  })
}

test "a third course has the second as last time, and the second still has the first" {
  play(() => {
    summer = spring_and_summer().1
    fall = summer.another_course("Fall", summer.trainee_id("Ann"))
    run_course(fall, [fall.ann], strict)
    expect verdict_and_figures(own_report(fall, fall.ann))[0] == "Steadily too strict"
    expect shared_line(fall, fall.ann, "Ann")
      == ["Last time Summer, closed on Mar 2, 2027 On the mark Average gap 0.00 Lean Level"]
    expect shared_line(summer, summer.ann, "Ann") == [anns_spring]
  })
}

test "a course that gave no verdict has a last time, and is passed over afterward" {
  play(() => {
    (spring, (cy, cy_id)) = (new_mill(), invited("Cy"))
    spring.meg.send(Server.courses.enroll(spring.id, cy_id))
    run_course(spring, [cy], generous)
    summer = spring.another_course("Summer", cy_id)
    run_course(summer, [cy], one_bale)
    fall = spring.another_course("Fall", cy_id)
    run_course(fall, [cy], exact)

    expect verdict_and_figures(own_report(summer, cy))[0] == "No repeats graded"
    for course in [summer, fall] {
      expect shared_line(course, cy, "Cy") == [
        "Last time Spring, closed on Mar 1, 2027 Steadily too generous only a hint Average gap 0.00 Lean 1.00 above",
      ]
    }
  })
}

test "last time goes by when courses closed, and not by when they were started" {
  play(() => {
    (mill, (ed, ed_id)) = (new_mill(), invited("Ed"))
    late = Mill { ..mill, id: mill.meg.send(Server.courses.add("Late")) }
    early = mill.another_course("Early", ed_id)
    run_course(early, [ed], strict)
    mill.meg.send(Server.courses.enroll(late.id, ed_id))
    run_course(late, [ed], exact)

    expect shared_line(late, ed, "Ed") == [
      "Last time Early, closed on Mar 1, 2027 Steadily too strict Average gap 0.00 Lean 1.00 below",
    ]
    expect shared_line(early, ed, "Ed") == []
  })
}

test "last time stays as it was when a sample is corrected or changes" {
  play(() => {
    summer = spring_and_summer().1
    summer.set_reference("News", :poor)
    summer.record_change("Cartons", none, :reject)
    expect shared_line(summer, summer.ann, "Ann") == [anns_spring]
  })
}

test "a sealed report has last time, and nothing of that course's samples" {
  play(() => {
    summer = spring_and_summer().1
    fall = summer.another_course("Fall", summer.trainee_id("Ann"))
    fall.hold_sessions([fall.ann], strict)
    anns = own_report(summer, summer.ann)
    expect anns.has_text(css(".alert"), "are sealed") and line_in(anns) == [anns_spring]
    expect names.all(name => not anns.received_text().contains(name))
  })
}

test "a course that someone was taken off isn't their last time, though their grades are kept" {
  play(() => {
    spring = new_mill()
    ann_id = spring.trainee_id("Ann")
    spring.hold_sessions([spring.ann], wavering)
    spring.meg.send(Server.courses.unenroll(spring.id, ann_id))
    spring.close()
    summer = spring.another_course("Summer", ann_id)
    run_course(summer, [summer.ann], exact)
    expect shared_line(summer, summer.ann, "Ann") == []
  })
}

test "a trainee sees a last time with another buyer, but no buyer sees a colleague's course" {
  play(() => {
    summer = spring_and_summer().1
    ann_id = summer.trainee_id("Ann")
    idas = Mill { ..summer, meg: invited("Ida", :buyer).0 }.another_course("Ida's", ann_id)
    for name in names { _ = add_sample(idas.meg, name, :fair) }
    run_course(idas, [idas.ann], names.map(name => "{name}: CC"))
    fall = summer.another_course("Fall", ann_id)
    run_course(fall, [fall.ann], strict)

    from_summer = "Last time Summer, closed on Mar 2, 2027 On the mark Average gap 0.00 Lean Level"
    expect line_in(own_report(idas, idas.ann)) == [from_summer]
    expect line_in(buyers_copy(idas, "Ann")) == [] and last_time_column(idas) == []
    expect line_in(own_report(fall, fall.ann))
      == ["Last time Ida's, closed on Mar 3, 2027 On the mark Average gap 0.00 Lean Level"]
    expect line_in(buyers_copy(fall, "Ann")) == [from_summer]
    expect last_time_column(fall) == ["Last time", "On the mark 0.00"]
  })
}

// The widths are those of phones, upright and sideways, and of a sheet of A4 inside its margins.
test "the line and the column fit on a phone and on paper, even with the longest names" {
  set_time_limit(2m)
  play(() => {
    (mill, (cy, cy_id)) = (new_mill(), invited("Cy {"w".repeat(97)}"))
    earlier = mill.another_course("W".repeat(80), cy_id)
    run_course(earlier, [cy], ["Cartons: AA", "News: DD", "Office: --"])
    later = mill.another_course("Summer", cy_id)
    run_course(later, [cy], wavering)

    (report, class) = (own_report(later, cy), later.meg.open_tab("/courses/{later.id}/results"))
    for (tab, part) in [(report, ".last-time"), (class, ".standings td:last-child")] {
      for (width, is_printing) in [(320, false), (390, false), (844, false), (a4_width, true)] {
        tab.resize(width, 800)
        tab.set_printing(is_printing)
        expect tab.has_text(css(part), "Steady, but off the mark")
        expect tab.has_text(css(part), "0.00") and not tab.overflows_horizontally(css(part))

        (box, page) = (tab.bounding_box(css(part)), tab.bounding_box(css("main")))
        expect box.x + box.width <= page.x + page.width and page.width <= F64(width)
      }
    }
  })
}
