import test_tabs { BrowserTab, css }
import server/scenarios { TestClient, wait }
import ./account { signed_in }
import ./main { play }
import ./mill { graded_mill, new_mill }
import ./people { invited }

with scenarios

fn names_on(buyer: TestClient, id: Str) -> List<Text> {
  buyer.send(Server.courses.overview(id)).trainees.map(trainee => trainee.name)
}

test "a trainee is on a course once, and on only one of a buyer's open courses" {
  play(() => {
    ((meg, _), (_, ann)) = (invited("meg", :buyer), invited("ann"))
    (spring, fall) = (meg.send(Server.courses.add("Spring")), meg.send(Server.courses.add("Fall")))
    for _ in 0..2 { meg.send(Server.courses.enroll(spring, ann)) }
    expect names_on(meg, spring) == ["ann"]
    expect meg.send(Server.courses.enroll(fall, ann)) fails e
      and e.message.starts_with("ann is still on Spring.")

    meg.send(Server.courses.unenroll(spring, ann))
    meg.send(Server.courses.enroll(fall, ann))
    expect names_on(meg, spring).is_empty() and names_on(meg, fall) == ["ann"]
  })
}

test "a buyer can't enroll herself, or someone who has no working account" {
  play(() => {
    ((meg, meg_id), (_, ann)) = (invited("meg", :buyer), invited("ann"))
    spring = meg.send(Server.courses.add("Spring"))
    meg.send(Server.people.set_disabled(ann, true))
    expect meg.send(Server.courses.enroll(spring, meg_id)) fails e
      and e.message.contains("your own course")
    for id in [ann, "nobody"] {
      expect meg.send(Server.courses.enroll(spring, id)) fails e
        and e.message.contains("disabled or removed")
    }
  })
}

test "someone can be enrolled before they accept an invitation, and goes if it's withdrawn" {
  play(() => {
    meg = invited("meg", :buyer).0
    spring = meg.send(Server.courses.add("Spring"))
    meg.send(Server.people.invite("cy", "cy@example.com", :trainee))
    cy = meg.send(Server.people.list()).filter(person => person.is_invited)[0].id
    meg.send(Server.courses.enroll(spring, cy))
    expect names_on(meg, spring) == ["cy"]
    meg.send(Server.people.withdraw(cy))
    expect names_on(meg, spring).is_empty()
  })
}

test "not even an admin can see or change another buyer's course" {
  play(() => {
    (meg, admin, (_, ann)) = (invited("meg", :buyer).0, signed_in("admin"), invited("ann"))
    id = meg.send(Server.courses.add("Spring"))
    expect admin.send(Server.courses.list()).is_empty()
    expect admin.send(Server.courses.overview(id)) fails e and e.kind is :not_found
    expect admin.send(Server.courses.delete(id)) fails e and e.kind is :not_found
    expect admin.send(Server.courses.enroll(id, ann)) fails e and e.kind is :not_found
    expect admin.send(Server.courses.unenroll(id, ann)) fails e and e.kind is :not_found
    expect admin.send(Server.courses.rename(id, Edit.of("Spring", "Mine"))) fails e
      and e.kind is :not_found
  })
}

test "a buyer starts a course, renames it, and changes who is on it" with test_tabs {
  play(() => {
    (_, _, tab) = (invited("Bo"), invited("ann"), invited("meg", :buyer).0.open_tab("/"))
    tab.type("New course", "Sprung")
    tab.click("Start course")
    tab.click("Rename")
    tab.type("Course name", "Spring")
    tab.click("Save")
    tab.type("Add a trainee", "example")
    expect tab.texts(css("[role=option] small"))
      == ["admin@example.com", "bo@example.com", "ann@example.com"]
    for name in ["bo", "ann"] {
      tab.type("Add a trainee", name)
      tab.press("enter")
    }

    expect tab.texts(css(".roster b")) == ["ann", "Bo"]
    tab.click("Take Bo off the course")
    tab.click("Take off")
    expect tab.texts(css(".roster b")) == ["ann"]
    tab.visit("/")
    expect tab.texts(css(".course-cards h2")) == ["Spring"]
      and tab.is_visible("1 trainee · 0 sessions")
  })
}

test "a whole name is suggested first, and then names that begin with what was typed"
    with test_tabs {
  play(() => {
    for name in ["Joanna", "Annabel", "Anna"] { _ = invited(name) }
    meg = invited("Meg", :buyer).0
    id = meg.send(Server.courses.add("Spring"))
    tab = meg.open_tab("/courses/{id}")
    tab.type("Add a trainee", "ann")
    expect suggested(tab) == ["annabel", "anna", "joanna"]
    tab.type("Add a trainee", "anna")
    expect suggested(tab) == ["anna", "annabel", "joanna"]
    tab.press("enter")
    expect names_on(meg, id) == ["Anna"]
  })
}

test "accents count in the order of the suggestions, though not in who is found" with test_tabs {
  play(() => {
    mill = new_mill()
    for (name, login) in [("José", "first"), ("Josefa", "second")] {
      mill.meg.send(Server.people.invite(name, "{login}@example.com", :trainee))
    }

    tab = mill.meg.open_tab("/courses/{mill.id}")
    tab.type("Add a trainee", "jose")
    expect suggested(tab) == ["second", "first"]
    tab.type("Add a trainee", "josé")
    expect suggested(tab) == ["first", "second"]
  })
}

// Where each is due among the suggestions for "Zoë".
table Candidate   | full_name: Str | login: Str | group: Int? {
  whole           | "Zoë"          | "person"   | 0
  capitals        | "ZOË"          | "person"   | 0
  padded          | " Zoë "        | "person"   | 0
  separate_accent | "Zoe\u{308}"   | "person"   | 0
  first_name      | "Zoë Park"     | "person"   | 1
  longer          | "zoëlla"       | "person"   | 1
  inside          | "Mazoë"        | "person"   | 2
  last_name       | "Kim Zoë"      | "person"   | 2
  no_accent       | "Zoe"          | "person"   | 2
  address         | "Kim"          | "zoe"      | 2
  stranger        | "Zo"           | "person"   | none
}

test "whoever has been invited, suggestions are in three groups, each in the order of the accounts" (
  candidates: [Candidate; 8],
) with test_tabs {
  play(() => {
    meg = invited("Meg", :buyer).0
    var groups = List.filled(3, List<Text>())
    for i, candidate in candidates {
      login: Text = "{candidate.login}{i}"
      meg.send(Server.people.invite(candidate.full_name, "{login}@example.com", :trainee))
      if candidate.group is some(group) { groups[group].push(login) }
    }

    tab = meg.open_tab("/courses/{meg.send(Server.courses.add("Spring"))}")
    for typed in ["Zoë", "zoë", "ZOË"] {
      tab.type("Add a trainee", typed)
      expect suggested(tab) == groups[0] + groups[1] + groups[2]
    }
  })
}

// The first part of each suggestion's address.
fn suggested(tab: BrowserTab) -> List<Text> {
  tab.texts(css("[role=option] small")).map(address => Text(address.cut('@').0))
}

fn notices_on(tab: BrowserTab) -> List<Text> {
  tab.texts(css("[role=alert]")).map(notice => notice.replace(" Dismiss", ""))
}

test "a refused enrollment shows only the refusal" with test_tabs {
  play(() => {
    mill = new_mill()
    tab = mill.meg.open_tab("/courses/{mill.meg.send(Server.courses.add("Fall"))}")
    tab.type("Add a trainee", "Ann")
    tab.press("enter")
    expect notices_on(tab) == ["Ann is still on Spring. Close it, or take them off it, first."]
  })
}

table Refusal | message: Str {
  on_another  | "Cy is still on Fall. Close it, or take them off it, first."
  disabled    | "That person's account has been disabled or removed."
  closed      | "This course has closed, so it can't be changed."
}

test "whyever an enrollment is refused, and however it was picked, that's the only notice"
    with test_tabs {
  (refusal, is_clicked, is_slow) =
    (Refusal.all[each(0..Refusal.all.size)], each(false, true), each(false, true))
  play(() => {
    (mill, cy) = (graded_mill(), invited("Cy").1)
    tab = mill.meg.open_tab("/courses/{mill.id}")
    tab.type("Add a trainee", "Cy")
    match refusal {
      :on_another => _ = mill.another_course("Fall", cy)
      :disabled => mill.meg.send(Server.people.set_disabled(cy, true))
      :closed => mill.close()
    }

    if is_slow { tab.set_network(:late_request(2s)) }
    if is_clicked { tab.click(css("[role=option]")) } else { tab.press("enter") }
    wait(15s)
    expect notices_on(tab) == [refusal.message]
  })
}

test "the next trainee can be typed and picked while the last is still being saved" with test_tabs {
  play(() => {
    (mill, _, _) = (new_mill(), invited("Cy"), invited("Di"))
    tab = mill.meg.open_tab("/courses/{mill.id}")
    tab.set_network(:late_request(2s))
    for name in ["Cy", "Di"] {
      tab.type("Add a trainee", name)
      tab.press("enter")
      expect tab.value("Add a trainee") == ""
    }

    tab.type("Add a trainee", "Ed")
    wait(15s)
    expect names_on(mill.meg, mill.id) == ["Ann", "Bo", "Cy", "Di"]
    expect tab.value("Add a trainee") == "Ed" and notices_on(tab).is_empty()
  })
}

test "a course can be deleted until its first session opens" with test_tabs {
  play(() => {
    mill = new_mill()
    mill.lay_out(1, ["News"])
    if each(true, false) {
      mill.open_session(1)
      expect mill.meg.send(Server.courses.delete(mill.id)) fails e
        and e.message == "This course has held a session, so it can only be closed."
      return
    }

    tab = mill.meg.open_tab("/courses/{mill.id}")
    tab.click("Delete course")
    tab.click("Delete")
    expect tab.address() == "/" and mill.meg.send(Server.courses.list()).is_empty()
  })
}

test "a closed course's trainee can take another, and the newest is listed first" with test_tabs {
  play(() => {
    mill = graded_mill()
    mill.close()
    fall = mill.meg.send(Server.courses.add("Fall"))
    mill.meg.send(Server.courses.enroll(fall, mill.trainee_id("Ann")))
    (megs, anns) = (mill.meg.open_tab("/"), mill.ann.open_tab("/"))
    expect megs.texts(css(".course-cards .card > *")) == [
      "Fall", "1 trainee · 0 sessions", "Open",
      "Spring", "2 trainees · 3 sessions", "Closed",
    ]
    expect anns.texts(css(".course-cards .card > *"))
      == ["Fall", "With Meg", "Open", "Spring", "With Meg", "Closed"]
  })
}
