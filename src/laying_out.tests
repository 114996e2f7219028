import tasks
import server/scenarios
import ./account { signed_in }
import ./main { play }
import ./mill { new_mill }
import ./samples { add_sample }

with scenarios

test "every number is in the draw once, in a different order each time" {
  draw = shuffled_numbers()
  expect draw.sorted() == List.filled_by(900, i => Number(100 + i))
  expect draw != shuffled_numbers()
}

test "a sample is in a session once, even if it's added from several tabs at the same time" {
  play(() => {
    mill = new_mill()
    ids = ["News", "Wet", "News"].map(name => copy mill.key_row(name).sample_id)
    simulate(only: [], () => {
      _ = tasks.map_index(3, _ => mill.meg.post_call(Server.laying_out.add(mill.id, 1, ids)))
      expect mill.meg.send(Server.laying_out.key(mill.id)).map(row => row.showings.size)
        == [0, 1, 0, 1]
    })
  })
}

test "a bale can be put back on the shelf before its session opens" {
  play(() => {
    mill = new_mill()
    mill.lay_out(1, ["News", "Wet"])
    mill.meg.send(Server.laying_out.put_back(mill.id, mill.number_of("News")))
    expect mill.key_row("News").showings.is_empty() and mill.key_row("Wet").showings.size == 1
  })
}

test "nothing is laid out if a sample is retired or someone else's, or the session isn't next" {
  play(() => {
    mill = new_mill()
    mill.meg.send(Server.samples.set_retired(mill.key_row("Wet").sample_id, true))
    expect mill.lay_out(1, ["News", "Wet"]) fails e and e.message == "Wet has been retired."
    expect mill.lay_out(2, ["News"]) fails e and e.message == "The next session is now session 1."
    theirs = add_sample(signed_in("admin"), "Kraft", :prime)
    expect mill.meg.send(Server.laying_out.add(mill.id, 1, [theirs])) fails e
      and e.kind is :not_found
    expect mill.key_row("News").showings.is_empty()
  })
}

test "only the course's buyer can read its key or change what's laid out" {
  play(() => {
    mill = new_mill()
    mill.lay_out(1, ["News"])
    for (other, kind) in [
      (copy mill.ann, calls.CallErrorKind.forbidden),
      (signed_in("admin"), calls.CallErrorKind.not_found),
    ] {
      expect other.send(Server.laying_out.key(mill.id)) fails e and e.kind == kind
      expect other.send(Server.laying_out.add(mill.id, 1, [])) fails e and e.kind == kind
      expect other.send(Server.laying_out.put_back(mill.id, mill.number_of("News"))) fails e
        and e.kind == kind
    }
  })
}
