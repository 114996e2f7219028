// Which bales the buyer's screens call repeats, once numbers are left out or samples change.
import test_tabs { css }
import server/scenarios { becomes_true }
import ./main { play }
import ./mill { new_mill }
import ./screens { column }

with scenarios, test_tabs

test "a sample isn't a repeat while its only earlier number is left out" {
  play(() => {
    mill = new_mill()
    mill.start_session(1, ["News", "Cartons"])
    mill.finish_session(1)
    first = mill.number_of("News")
    mill.leave_out(first)

    tab = mill.meg.open_tab("/courses/{mill.id}/sessions/2")
    expect column(tab, "main", 1) == ["Cartons", "News", "Office", "Wet"]
    expect column(tab, "main", 3) == ["1", "0", "0", "0"]
    tab.type("Repeats", "2")
    tab.type("New", "0")
    tab.click("Pick for me")
    expect tab.texts(css(".floor b")) == ["Cartons"]

    tab.click("Lay out News")
    news = css(".floor li", showing: "{mill.number_of("News")}")
    expect tab.is_visible("2 bales: 1 repeat, 1 new")
    expect tab.has_text(news, "Counts as new · {first} in session 1 was left out")

    mill.set_left_out(first, false)
    expect becomes_true(15s, () => tab.is_visible("2 bales: 2 repeats, 0 new"))
    expect tab.has_text(news, "Repeat of {first} in session 1")
      and not tab.has_text(news, "left out")
  })
}

// What became of a sample in one session.
type Outing = on_shelf | counted | left_out

test "every screen counts a sample's earlier numbers, apart from those that are left out" {
  set_time_limit(2m)
  outings = [each(0..3), each(0..3), each(0..3)].map(i => Outing.all[i])
  play(() => {
    // Wet is in every session, so that each can open. It's a repeat from the second on.
    mill = new_mill()
    var counted = List<Text>(), left_out = List<Text>(), mixes = List<Text>()
    for i, outing in outings {
      (session, is_out) = (i + 1, outing != :on_shelf)
      mill.start_session(session, if is_out { ["Wet", "News"] } else { ["Wet"] })
      mill.finish_session(session)
      repeats = Int(session > 1) + Int(is_out and not counted.is_empty())
      mixes.push("{repeats.with_noun("repeat", "repeats")}, {1 + Int(is_out) - repeats} new")
      if not is_out { continue }

      number = mill.number_of("News")
      if outing is :counted {
        counted.push("{number} in session {session}")
      } else {
        mill.leave_out(number)
        left_out.push("{number} in session {session}")
      }
    }

    tab = mill.meg.open_tab("/courses/{mill.id}")
    expect tab.texts(css(".sessions small"))[..3].map(line => Text(line.cut_text(": ").1 else ""))
      == mixes
    expect tab.has_text(css(".key"), ", {1 + Int(counted.size > 1)} more than once.")
    tab.click("Show the key")
    expect tab.count(css(".key .tag")) == 3 + counted.size + left_out.size

    tab.click("Lay out session 4")
    expect column(tab, "main", 3) == ["0", "{counted.size}", "0", "3"]
    tab.type("New", "0")
    tab.click("Pick for me")
    expect tab.texts(css(".floor b")).has("News") == not counted.is_empty()
    if counted.is_empty() { tab.click("Lay out News") }
    expect tab.is_visible(
      if counted.is_empty() { "2 bales: 1 repeat, 1 new" } else { "2 bales: 2 repeats, 0 new" }
    )

    place = tab.texts(css(".floor b")).find("News") else panic("it has been laid out")
    row = copy tab.texts(css(".floor small"))[place]
    (first, rest) = row.cut_text(" · ")
    expect first.starts_with("Repeat of") == not counted.is_empty()
    expect (first == "First time out") == (counted.is_empty() and left_out.is_empty())
    expect counted.all(it => first.contains(it)) and not left_out.any(it => first.contains(it))
    expect (rest is none) == left_out.is_empty()
    if rest is some(note) {
      expect note.ends_with("left out") and left_out.all(it => note.contains(it))
      expect not counted.any(it => note.contains(it))
    }
  })
}

test "a bale that's laid out keeps its number, and is new once its sample has changed" {
  play(() => {
    mill = new_mill()
    mill.hold_session(1, ["Cartons", "News"])
    (first, news) = (mill.number_of("Cartons"), mill.number_of("News"))
    mill.lay_out(2, ["Cartons"])
    second = mill.number_of("Cartons")
    tab = mill.meg.open_tab("/courses/{mill.id}/sessions/2")
    expect tab.is_visible("1 bale: 1 repeat, 0 new")

    mill.record_change("Cartons", none, :fair)
    expect becomes_true(15s, () => tab.is_visible("1 bale: 0 repeats, 1 new"))
    expect tab.texts(css(".floor .tag, .floor small, .floor .grade"))
      == ["{second}", "Counts as new · The sample has changed since {first} in session 1", "C"]
    expect column(tab, "main", 1) == ["News", "Office", "Wet"]

    key = mill.meg.open_tab("/courses/{mill.id}")
    key.click("Show the key")
    expect key.texts(css(".key tbody td")) == ["Cartons", "B", "{first}", "News", "C", "{news}"]

    tab.click("Put back Cartons")
    expect column(tab, "main", 1) == ["Cartons", "News", "Office", "Wet"]
    expect tab.texts(css("tbody .grade")) == ["C", "C", "A", "D"]
    expect column(tab, "main", 3) == ["0", "1", "0", "0"]
    tab.type("Repeats", "2")
    tab.type("New", "0")
    tab.click("Pick for me")
    expect tab.texts(css(".floor b")) == ["News"]
  })
}
