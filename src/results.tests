// A trainee's report and the class's tables. The figures are worked out by hand, most of them from
// the rows in `graded_mill`.
import calls { Edit }
import test_tabs { BrowserTab, css }
import server/scenarios { becomes_true }
import ./main { play }
import ./mill { Mill, damp_mill, graded_mill, mill_that_gave, new_mill }
import ./samples { SampleDetails, add_sample }
import ./screens { column }
import ./training
import ./sessions

with scenarios, test_tabs

test "a steady trainee's screen turns into their results when the course closes" {
  play(() => {
    mill = graded_mill()
    tab = mill.ann.open_tab("/training/{mill.id}")
    expect not tab.received_text().contains("Cartons")
    mill.close()
    expect becomes_true(15s, () => tab.is_visible("Steadily too strict"))
    expect tab.texts(css(".stats dd")) == [
      "4 of 4", "from 2 repeated samples",
      "0.00", "grades between two looks at one sample",
      "0.83 below", "5 below, 1 equal, 0 above",
    ]
    expect tab.is_visible("Only 2 samples were graded more than once, so take this as a hint.")
    expect tab.texts(css(".repeated h3")) == ["Cartons", "News"]
    expect tab.texts(css(".repeated .badge")) == ["Same grade", "Same grade"]
    expect tab.texts(css(".others h3")) == ["Office", "Wet"]
  })
}

test "an inconsistent trainee sees each number that a sample had, and what they gave it" {
  play(() => {
    mill = graded_mill()
    mill.close()
    tab = mill.bo.open_tab("/training/{mill.id}")
    expect tab.texts(css(".summary h2")) == ["Inconsistent"]
    expect tab.texts(css(".stats dd:nth-of-type(1)")) == ["0 of 2", "1.50", "0.50 below"]
    expect tab.is_visible("2 below, 2 equal, 2 above")
    expect tab.texts(css(".repeated .badge")) == ["2 grades apart", "1 grade apart"]
    expect tab.texts(css(".repeated .looks li > :last-child")) == ["A", "C", "C", "Not graded", "B"]
    expect tab.texts(css(".repeated .reference .grade")) == ["B", "C"]
    showings = mill.key_row("Cartons").showings + mill.key_row("News").showings
    expect tab.texts(css(".repeated .tag")) == showings.map(showing => "{showing.number}")
    expect tab.texts(css(".repeated .looks div")) == [1, 3, 1, 2, 3].map(n => "Session {n}")
  })
}

// Closes the course, and checks Ann's verdict and figures in her report. The figures are her pairs
// that matched, her average gap and her lean.
fn check_anns_report(mill: Mill, verdict: Str, figures: [Text]) {
  mill.close()
  anns = mill.ann.open_tab("/training/{mill.id}")
  expect anns.texts(css(".summary h2")) == [verdict]
  expect anns.texts(css(".stats dd:nth-of-type(1)")) == figures
}

// The same, and in the class's table and the map too, where she has to be the only one with a dot.
fn check_anns_results(mill: Mill, verdict: Str, figures: [Text]) {
  check_anns_report(mill, verdict, figures)
  megs = mill.meg.open_tab("/courses/{mill.id}/results")
  expect column(megs, ".standings", 2)[0] == verdict
  expect [3, 4, 5].map(position => copy column(megs, ".standings", position)[0]) == figures
  height = megs.attribute(css(".map circle"), "cy")?.to_float() else panic("she has a dot")
  line = megs.attribute(css(".map rect.verdict-strict"), "y")?.to_float() else panic("it's drawn")
  expect (height <= line) == (verdict == "Inconsistent")
}

test "a sample that was out many times counts no more than one that was out twice" {
  cases: [(List<Text>, Str, List<Text>); 4] = [
    (
      ["Office: AAAAA", "Cartons: BC", "News: CB", "Wet: DC", "Kraft: CD"],
      "Inconsistent",
      ["10 of 14", "0.80", "Level"],
    ),
    (
      ["Cartons: BCBCBC", "Office: AA", "News: CC", "Wet: DD"],
      "On the mark",
      ["9 of 18", "0.15", "0.25 below"],
    ),
    (
      ["Cartons: BBC", "News: CCD", "Wet: DDC", "Office: AAAA"],
      "Inconsistent",
      ["9 of 15", "0.50", "0.08 below"],
    ),
    (
      ["Cartons: BBC", "News: CCD", "Wet: DDDC", "Office: AAAA"],
      "On the mark",
      ["11 of 18", "0.46", "0.07 below"],
    ),
  ]
  (rows, verdict, figures) = cases[each(0..4)]
  play(() => {
    mill = new_mill()
    _ = add_sample(mill.meg, "Kraft", :fair)
    mill.hold_sessions([mill.ann], rows)
    check_anns_results(mill, verdict, figures)
  })
}

test "a course is scored when each of 41 samples was out a different number of times" {
  set_time_limit(5m)
  play(() => {
    mill = new_mill()
    mill.stock_up_to(45)
    mill.hold_sessions([mill.ann], List.filled_by(41, i => "Sample {4 + i}: B{"C".repeat(i)}"))
    check_anns_results(mill, "On the mark", ["10660 of 11480", "0.17", "0.05 above"])
    expect mill.ann.open_tab("/training/{mill.id}").is_visible("from 40 repeated samples")
  })
}

test "someone who is strict only on samples that they graded once isn't told that their repeats were" {
  play(() => {
    mill = mill_that_gave(["News: CC", "Cartons: C", "Office: B", "Wet: E"])
    mill.close()
    anns = mill.ann.open_tab("/training/{mill.id}")
    expect anns.texts(css(".summary h2")) == ["Steadily too strict"]
    expect anns.texts(css(".stats dd:nth-of-type(1)")) == ["1 of 1", "0.00", "0.60 below"]
    expect anns.has_text(css(".summary"), "take this as a hint")

    words = "The repeats agreed, to within half a grade on average. As a whole, the grades were below the references."
    expect anns.has_text(css(".summary"), words)
    expect mill.meg.open_tab("/courses/{mill.id}/results")
      .has_text(css(".group.verdict-strict"), words)
  })
}

test "the sample with the widest difference comes first" {
  play(() => {
    mill = graded_mill()
    mill.meg.send(Server.sessions.set_open(mill.id, 3, true))
    mill.grade(mill.ann, [("News", :reject)])
    mill.finish_session(3)
    mill.close()
    tab = mill.ann.open_tab("/training/{mill.id}")
    expect tab.texts(css(".repeated .heading > *"))
      == ["News", "1 grade apart", "Cartons", "Same grade"]
  })
}

test "a trainee who graded no repeat gets no verdict, but has their note and the buyer's reasons" {
  play(() => {
    mill = new_mill()
    mill.start_session(1, ["News"])
    mill.grade(mill.ann, [("News", :good)])
    _ = mill.ann.send(Server.training.set_note(mill.bale("News"), Edit.of("", "Looks dry")))
    mill.finish_session(1)
    mill.close()
    (anns, bos) =
      (mill.ann.open_tab("/training/{mill.id}"), mill.bo.open_tab("/training/{mill.id}"))
    expect anns.is_visible("No repeats graded") and anns.is_visible("Why News is C.")
    expect anns.texts(css("q")) == ["Looks dry"] and bos.count(css("q")) == 0
    expect anns.texts(css(".stats dd:nth-of-type(1)")) == ["–", "–", "1.00 above"]
    expect bos.texts(css(".stats dd:nth-of-type(1)")) == ["–", "–", "–"]
  })
}

test "the buyer closes a course, and sees who is strict and who is inconsistent" {
  play(() => {
    mill = graded_mill()
    _ = mill.add_trainee("Cy")
    tab = mill.meg.open_tab("/courses/{mill.id}")
    tab.click("Close course")
    expect tab.is_visible("There will be no verdict for Cy, who graded no sample twice.")
    tab.click("Close and reveal")

    for (verdict, name) in [("strict", "Ann"), ("inconsistent", "Bo"), ("untested", "Cy")] {
      expect tab.texts(css(".group.verdict-{verdict} li")) == [name]
    }

    expect tab.count(css(".group li")) == 3

    expect column(tab, ".standings", 3) == ["4 of 4", "0 of 2", "–"]
    expect column(tab, ".standings", 4) == ["0.00", "1.50", "–"]
    expect column(tab, ".standings", 5) == ["0.83 below", "0.50 below", "–"]
    expect column(tab, ".standings", 6) == ["6", "6", "0"]

    expect column(tab, ".tallies", 1)
      == ["Cartons Mostly graded lower", "News Mostly graded lower", "Office", "Wet"]
    expect column(tab, ".tallies", 2) == ["B", "C", "A", "D"]
    expect column(tab, ".tallies", 3) == ["2", "3", "1", "1"]
    expect tab.texts(css(".counts span"))
      == ["A×1", "C×3", "B×1", "C×1", "D×3", "A×1", "E×1", "D×1"]

    tab.click(css(".group a", text: "Bo"))
    expect tab.texts(css("h1")) == ["Bo"] and tab.texts(css(".summary h2")) == ["Inconsistent"]
  })
}

test "a bale that had the wrong tag is left out of everyone's results" {
  play(() => {
    mill = graded_mill()
    (cartons, news) = (mill.number_of("Cartons"), mill.number_of("News"))
    tab = mill.meg.open_tab("/courses/{mill.id}/sessions/3")
    tab.click("Which is which")
    for label in ["Leave out {cartons}", "Leave out {news}", "Count {news}"] { tab.click(label) }
    expect tab.count(css(".badge", text: "Left out")) == 1
    mill.close()

    bos = mill.bo.open_tab("/training/{mill.id}")
    expect bos.texts(css(".stats dd:nth-of-type(1)")) == ["0 of 1", "1.00", "0.40 below"]
    expect bos.is_visible("The buyer left {cartons} out of everyone's results.")
  })
}

// ## Samples that changed. The grades are in `damp_mill`.

// Each card's heading, reference and reasons.
fn cards(tab: BrowserTab) -> List<Text> {
  tab.texts(css(".samples h3, .reference .grade, .reference small"))
}

test "a trainee who rightly grades a damp sample lower is on the mark once that's recorded" {
  play(() => {
    mill = damp_mill()
    mill.record_change("Cartons", 3, :poor, "Got damp")
    check_anns_report(mill, "On the mark", ["3 of 3", "0.00", "Level"])

    anns = mill.ann.open_tab("/training/{mill.id}")
    expect anns.is_visible("from 3 repeated samples") and not anns.has_text(css(".summary"), "hint")
    expect cards(anns) == [
      "Cartons · from session 1", "B", "Why Cartons is B.",
      "Cartons · from session 3", "D", "Got damp",
      "News", "C", "Why News is C.",
    ]
    anns.click("How this is worked out")
    expect anns.has_text(css(".method"), "Pairs are made only within a stage")

    megs = mill.meg.open_tab("/courses/{mill.id}/results")
    expect column(megs, ".tallies", 1)
      == ["Cartons · from session 1", "Cartons · from session 3", "News"]
    expect column(megs, ".tallies", 2) == ["B", "D", "C"]
    expect column(megs, ".tallies", 3) == ["2", "2", "2"]
    expect megs.texts(css(".counts span")) == ["B×4", "B×2", "D×2", "C×4"]
  })
}

test "pairs are made within a stage, even if the change keeps the reference" {
  (reference, steps_below) = each((Grade.poor, 0), (Grade.good, 4))
  play(() => {
    mill = damp_mill()
    mill.record_change("Cartons", 3, reference)
    mill.close()
    score = mill.ann.send(Server.results.mine(mill.id)).score
    expect (score.consistency.samples, score.consistency.pairs, score.consistency.differing)
      == (3, 3, 0)
    expect (score.lean.steps_below, score.lean.steps_above) == (steps_below, 0)
  })
}

test "someone who misses a change is off the mark, and one grade in each stage gets no verdict" {
  play(() => {
    mill = mill_that_gave(["Cartons: BBDD BBBB -BD-", "News: C..C C..C -..-"])
    mill.record_change("Cartons", 3, :poor, "Got damp")
    megs = mill.meg.open_tab("/courses/{mill.id}")
    megs.click("Close course")
    expect megs.is_visible("There will be no verdict for Cy, who graded no sample twice.")
    megs.click("Close and reveal")
    expect column(megs, ".standings", 2)
      == ["On the mark", "Steady, but off the mark", "No repeats graded"]
    expect column(megs, ".standings", 4) == ["0.00", "0.00", "–"]
    expect column(megs, ".standings", 5) == ["Level", "0.67 above", "Level"]
  })
}

test "an edit renames every stage, and corrects the reference of the latest alone" {
  play(() => {
    mill = damp_mill()
    mill.record_change("Cartons", 3, :poor, "Got damp")
    cartons = mill.sample("Cartons")
    edited = SampleDetails { ..cartons.details, name: "Boxes", reference: :fair }
    change = Edit.of(cartons.details, edited)
    _ = mill.meg.send(Server.samples.update(cartons.id, cartons.latest, change))
    check_anns_report(mill, "On the mark", ["3 of 3", "0.00", "0.33 below"])
    expect cards(mill.ann.open_tab("/training/{mill.id}"))[..6] == [
      "Boxes · from session 1", "B", "Why Cartons is B.",
      "Boxes · from session 3", "C", "Got damp",
    ]
  })
}

test "a change that's taken back before closing leaves one plain sample" {
  play(() => {
    mill = damp_mill()
    mill.record_change("Cartons", 3, :poor, "Got damp")
    mill.take_back("Cartons")
    check_anns_report(mill, "Inconsistent", ["3 of 7", "0.67", "0.67 below"])
    expect cards(mill.ann.open_tab("/training/{mill.id}"))
      == ["Cartons", "B", "Why Cartons is B.", "News", "C", "Why News is C."]
  })
}

test "stages are labeled by their first session that counts, and the table has them in that order" {
  play(() => {
    mill = new_mill()
    lookalike = "Wet · from session 2"
    _ = add_sample(mill.meg, lookalike, :prime)
    for session in 1..=11 {
      mill.hold_session(session, if session == 1 { ["Wet", lookalike] } else { ["Wet"] })
      if session is 1 | 9 { mill.leave_out(mill.number_of("Wet")) }
    }

    mill.record_change("Wet", 9, :reject)
    mill.record_change("Wet", 11, :fair)
    mill.close()
    labels = [2, 10, 11, 2].map(session => "Wet · from session {session}")
    expect mill.ann.open_tab("/training/{mill.id}").texts(css(".samples h3")) == labels

    megs = mill.meg.open_tab("/courses/{mill.id}/results")
    expect column(megs, ".tallies", 1) == labels
    expect column(megs, ".tallies", 2) == ["D", "E", "C", "A"]
  })
}
