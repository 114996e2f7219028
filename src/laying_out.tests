import tasks
import test_tabs { css }
import server/scenarios
import ./account { signed_in }
import ./main { play }
import ./mill { new_mill, shelf }
import ./samples { add_sample }

with scenarios

test "every number is in the draw once, in a different order each time" {
  draw = shuffled_numbers()
  expect draw.sorted() == List.filled_by(900, i => Number(100 + i))
  expect draw != shuffled_numbers()
}

// Gives the throws that the digits of `left` stand for, where each die's sides are one digit's
// base.
type CountedDice { left: Int, outcomes: Int = 1 }

CountedDice is Random {
  fn below(edit self, sides: Int) -> Int {
    throw = @left % sides
    @left /= sides
    @outcomes *= sides
    throw
  }

  forward bytes
}

test "every order of a draw is as likely as any other" {
  var orders = Set<List<Number>>()
  for outcome in 0..120 {
    var dice = CountedDice { left: outcome }
    with Random = edit dice { orders.add(shuffled_numbers(last: 104)) }
    expect dice.outcomes == 120
  }

  expect orders.size == 120
}

// Of the 2,500 pairs, chance gives 1,250, give or take 145. These limits are five times that away.
fn are_well_mixed(these: [Number], those: [Number]) -> Bool {
  lower = these.sum(a => those.count(b => a < b))
  these.size == 50 and those.size == 50 and 525 < lower < 1975
}

test "repeats that are asked for first, as Pick for me does, get no lower or higher numbers" {
  set_time_limit(2m)
  play(() => {
    mill = new_mill()
    ids = List.filled_by(100, i => add_sample(mill.meg, "Sample {i}", :fair))
    mill.meg.send(Server.laying_out.add(mill.id, 1, ids[..50]))
    mill.open_session(1)
    mill.meg.send(Server.laying_out.add(mill.id, 2, ids))

    rows = mill.meg.send(Server.laying_out.key(mill.id))
    repeats = rows.filter(row => row.showings.size == 2)
    were = repeats.map(row => row.showings[0].number)
    are = repeats.map(row => row.showings[1].number)
    expect are_well_mixed(
      are,
      rows.filter(row => row.showings.size == 1).map(row => row.showings[0].number),
    )

    // Nor do they keep the order that they had last time.
    expect are_well_mixed(are, were)
    places = List.filled_by(50, i => i)
    expect places.sorted_by(i => were[i]) != places.sorted_by(i => are[i])
  })
}

test "a sample is in a session once, even if it's added from several tabs at the same time" {
  play(() => {
    mill = new_mill()
    ids = ["News", "Wet", "News"].map(name => copy mill.key_row(name).sample_id)
    simulate(only: [], () => {
      _ = tasks.map_index(3, _ => mill.meg.post_call(Server.laying_out.add(mill.id, 1, ids)))
      expect mill.meg.send(Server.laying_out.key(mill.id)).map(row => row.showings.size)
        == [0, 1, 0, 1]
    })
  })
}

test "a bale can be put back on the shelf before its session opens" {
  play(() => {
    mill = new_mill()
    mill.lay_out(1, ["News", "Wet"])
    mill.meg.send(Server.laying_out.put_back(mill.id, mill.number_of("News")))
    expect mill.key_row("News").showings.is_empty() and mill.key_row("Wet").showings.size == 1
  })
}

test "a course uses each of the 900 numbers once, and then says that they've run out" {
  set_time_limit(2m)
  play(() => {
    mill = new_mill()
    mill.stock_up_to(100)
    ids = mill.meg.send(Server.laying_out.key(mill.id)).map(row => copy row.sample_id)
    for session in 1..=9 {
      mill.meg.send(Server.laying_out.add(mill.id, session, ids))
      mill.open_session(session)
      mill.finish_session(session)
    }

    showings = mill.meg.send(Server.laying_out.key(mill.id)).flat_map(row => copy row.showings)
    expect Set.of(showings.map(showing => showing.number)).size == 900
    expect mill.lay_out(10, ["News"]) fails e and e.message.contains("used every number")
  })
}

test "nothing is laid out if a sample is retired or someone else's, or the session isn't next" {
  play(() => {
    mill = new_mill()
    mill.meg.send(Server.samples.set_retired(mill.key_row("Wet").sample_id, true))
    expect mill.lay_out(1, ["News", "Wet"]) fails e and e.message == "Wet has been retired."
    expect mill.lay_out(2, ["News"]) fails e and e.message == "The next session is now session 1."
    theirs = add_sample(signed_in("admin"), "Kraft", :prime)
    expect mill.meg.send(Server.laying_out.add(mill.id, 1, [theirs])) fails e
      and e.kind is :not_found
    expect mill.key_row("News").showings.is_empty()
  })
}

test "only the course's buyer can read its key or change what's laid out" {
  play(() => {
    mill = new_mill()
    mill.lay_out(1, ["News"])
    for (other, kind) in [
      (copy mill.ann, calls.CallErrorKind.forbidden),
      (signed_in("admin"), calls.CallErrorKind.not_found),
    ] {
      expect other.send(Server.laying_out.key(mill.id)) fails e and e.kind == kind
      expect other.send(Server.laying_out.add(mill.id, 1, [])) fails e and e.kind == kind
      expect other.send(Server.laying_out.put_back(mill.id, mill.number_of("News"))) fails e
        and e.kind == kind
    }
  })
}

test "the app picks repeats and new samples, and the tags show only their numbers" with test_tabs {
  play(() => {
    mill = new_mill()
    mill.start_session(1, ["News", "Wet"])
    mill.meg.send(Server.samples.set_retired(mill.key_row("Office").sample_id, true))
    tab = mill.meg.open_tab("/courses/{mill.id}/sessions/2")
    tab.type("Repeats", "1")
    tab.click("Pick for me")
    expect tab.is_visible("2 bales: 1 repeat, 1 new")
    tab.type("Repeats", "0")
    tab.click("Pick for me")
    expect tab.is_visible("There are none of those left on the shelf.")

    tab.click("Print tags")
    expect tab.texts(css(".tags b")) == mill.floor(2).numbers.map(number => "{number}")
    expect shelf.all(((name, _)) => not tab.has_text(css("main"), name))
  })
}
