// The buyer's key, which says what was under each number of a course.
import test_tabs { css }
import server/scenarios
import ./laying_out
import ./main { play }
import ./mill { graded_mill, mill_after, new_mill }
import ./samples { add_sample }
import ./screens { floor_of }

with scenarios

test "a repeat comes back under a new number, and the key says where it has been" {
  play(() => {
    mill = new_mill()
    mill.start_session(1, ["News", "Wet"])
    first = mill.number_of("News")
    mill.finish_session(1)
    mill.start_session(2, ["News", "Office"])
    showings = mill.key_row("News").showings
    expect showings.map(showing => showing.session) == [1, 2]
    expect showings[0].number == first and showings[1].number != first
    expect mill.meg.send(Server.laying_out.put_back(mill.id, first)) fails e
      and e.message.contains("already been shown")
  })
}

test "the course's key has each sample's number in each session that's been held" with test_tabs {
  play(() => {
    mill = new_mill()
    mill.start_session(1, ["News", "Wet"])
    (first_news, wet) = (mill.number_of("News"), mill.number_of("Wet"))
    mill.finish_session(1)
    mill.start_session(2, ["News"])
    mill.lay_out(3, ["Wet", "Office"])

    tab = mill.meg.open_tab("/courses/{mill.id}")
    expect tab.is_visible("Out so far: 2 samples, 1 more than once.") and not tab.is_visible("News")
    tab.click("Show the key")
    expect tab.texts(css(".key tbody td")) == [
      "News", "C", "{first_news}", "{mill.number_of("News")}",
      "Wet", "D", "{wet}", "",
    ]
  })
}

test "the key has a row for each stage, and a bale's row names every earlier number"
    with test_tabs {
  play(() => {
    mill = mill_after(4)
    numbers = mill.key_row("Cartons").showings.map(showing => "{showing.number}")
    mill.leave_out(mill.floor(1).numbers[0])
    mill.record_change("Cartons", 3, :poor)

    tab = mill.meg.open_tab("/courses/{mill.id}")
    expect tab.is_visible("Out so far: 2 samples, 1 more than once.")
    expect tab.texts(css(".sessions small"))[..4].map(line => line.ends_with("1 repeat, 0 new"))
      == [false, false, false, true]
    tab.click("Show the key")
    expect tab.texts(css(".key tbody td")) == [
      "Cartons stage 1", "B", "{numbers[0]} left out", numbers[1], "", "",
      "Cartons stage 2", "D", "", "", numbers[2], numbers[3],
    ]

    notes = [
      "Repeat of {numbers[2]} in session 3",
      "The sample has changed since {numbers[0]} in session 1 and {numbers[1]} in session 2",
      "{numbers[0]} in session 1 was left out",
    ]
    expect floor_of(mill, 4) == ["D", notes.join(" · ")]
  })
}

test "a closed course's key keeps the reference of a sample whose only number was left out" {
  play(() => {
    mill = graded_mill()
    mill.leave_out(mill.number_of("Wet"))
    mill.close()
    mill.set_reference("Wet", :reject)
    expect mill.key_row("Wet").reference is :poor
  })
}

test "a closed course's key has no bale that was still waiting, and no later edit of the shelf"
    with test_tabs {
  play(() => {
    mill = mill_after(2)
    mill.record_change("Cartons", 2, :poor)
    mill.lay_out(3, ["Cartons", "Wet"])
    numbers = [1, 2].map(session => "{mill.floor(session).numbers[0]}")
    mill.close()
    _ = add_sample(mill.meg, "Kraft", :good)
    mill.take_back("Cartons")
    mill.rename("Cartons", "Boxes")

    tab = mill.meg.open_tab("/courses/{mill.id}")
    expect tab.is_visible("Out so far: 2 samples, 0 more than once.")
    tab.click("Show the key")
    expect tab.texts(css(".key th")) == ["Sample", "Reference", "Session 1", "Session 2"]
    expect tab.texts(css(".key tbody td")) == [
      "Cartons stage 1", "B", numbers[0], "",
      "Cartons stage 2", "D", "", numbers[1],
    ]
    tab.visit("/courses/{mill.id}/sessions/3")
    expect tab.is_visible("This course has no session 3.")

    // The page hides the rows that have no number in a session, but they're still sent.
    key = mill.meg.send(Server.laying_out.key(mill.id))
    expect key.map(row => (copy row.name, row.stage, row.reference, row.showings.size)) == [
      ("Cartons", 0, :good, 1), ("Cartons", 1, :poor, 2), ("News", 0, :fair, 0),
      ("Office", 0, :prime, 0), ("Wet", 0, :poor, 1), ("Kraft", 0, :good, 0),
    ]
    expect key.all(row => not row.is_current)
  })
}
