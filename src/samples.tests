// Adding samples, naming them and correcting them.
import calls { Seen }
import tasks
import test_tabs { BrowserTab, css }
import server/scenarios { TestClient, becomes_true, wait }
import ./account { joined, signed_in }
import ./main { play }
import ./mill { Mill, mill_after, new_mill, shelf }
import ./people { invited }
import ./stages

with scenarios

pub fn add_sample(buyer: TestClient, name: Title, reference: Grade, reasons: Note = "") -> Text {
  buyer.send(Server.samples.add(SampleDetails { name, reference, reasons }))
}

test "a buyer adds several samples, and they're listed by name" with test_tabs {
  play(() => {
    tab = invited("meg", :buyer).0.open_tab("/samples")
    tab.click("Add samples")
    for (name, grade) in [("Wet news", "poor"), ("Cartons", "prime")] {
      tab.type("Name on the shelf", name)
      tab.type("Reference grade", grade)
      tab.click("Add")
      expect tab.is_visible("Added {name}.")
    }

    tab.click("Done")
    expect tab.texts(css("tbody b")) == ["Cartons", "Wet news"]
    expect tab.texts(css("tbody .grade")) == ["A", "D"]
  })
}

test "nobody else sees a buyer's samples, and a trainee can't keep any" {
  play(() => {
    _ = add_sample(invited("meg", :buyer).0, "Cartons", :good)
    ann = joined("ann")
    expect signed_in("admin").send(Server.samples.list()).is_empty()
    expect ann.send(Server.samples.list()) fails e and e.kind is :forbidden
    expect add_sample(ann, "News", :fair) fails e and e.kind is :forbidden
  })
}

// ## Names

test "a buyer can't give two samples one name, though a colleague can use it" with test_tabs {
  play(() => {
    meg = invited("meg", :buyer).0
    _ = add_sample(meg, "Cartons", :good)
    _ = add_sample(signed_in("admin"), "Cartons", :good)
    tab = meg.open_tab("/samples")
    tab.click("Add samples")
    tab.type("Name on the shelf", " cartons")
    tab.type("Reference grade", "fair")
    tab.click("Add")
    expect tab.is_visible("You already have a sample with that name.")
    expect meg.send(Server.samples.list()).size == 1
  })
}

const name_is_taken = "You already have a sample with that name."

test "a name that differs only in its white space is refused, when adding or renaming"
    with test_tabs {
  name = each("Old  News", "Old\u{a0}News", "Old\tNews")
  play(() => {
    meg = invited("meg", :buyer).0
    for kept in ["Old News", "Cartons"] { _ = add_sample(meg, kept, :good) }
    tab = meg.open_tab("/samples")
    for (opener, saver, closer) in [
      ("Add samples", "Add", "Done"), ("Edit Cartons", "Save", "Cancel"),
    ] {
      tab.click(opener)
      tab.type("Name on the shelf", name)
      tab.type("Reference grade", "fair")
      tab.click(saver)
      expect tab.is_visible(name_is_taken)
      tab.click(closer)
    }

    _ = add_sample(meg, "OldNews", :good)
    _ = add_sample(signed_in("admin"), "Old News", :good)
    expect meg.send(Server.samples.list()).map(it => copy it.details.name)
      == ["Old News", "Cartons", "OldNews"]
  })
}

// Every character that Unicode calls white space.
const spaces = "\t\n\u{b}\u{c}\r \u{85}\u{a0}\u{1680}\u{2000}\u{2001}\u{2002}\u{2003}\u{2004}\u{2005}\u{2006}\u{2007}\u{2008}\u{2009}\u{200a}\u{2028}\u{2029}\u{202f}\u{205f}\u{3000}"

type SpaceIndex = Int where 0 <= it < 25
type Words = old_news | oldnews | old_wet_news

// One way to type some words. The gap goes between them, and may go around them too.
data Spelling { words: Words, gap: (SpaceIndex, SpaceIndex?), is_padded: Bool, is_upper: Bool }

fn Spelling.text(self) -> Text {
  chars = spaces.chars.list()
  gap: Text = "{chars[@gap.0]}{@gap.1.map(i => "{chars[i]}") else ""}"
  words = if @is_upper { @words.name.upper_ascii() } else { Text(@words.name) }
  name = words.replace("_", gap)
  if @is_padded { "{gap}{name}{gap}" } else { name }
}

// Each step adds a sample, or else renames the first.
test "a name is refused just when another of her samples has the same words" (
  steps: [(Spelling, Bool); 12],
) {
  play(() => {
    meg = invited("meg", :buyer).0
    var kept = List<Spelling>()
    for (spelling, renames) in steps {
      is_renaming = renames and not kept.is_empty()
      is_free = kept[Int(is_renaming)..].all(other => other.words != spelling.words)
      details = SampleDetails { name: spelling.text(), reference: :good, reasons: "" }
      reply = if is_renaming {
        first = copy meg.send(Server.samples.list())[0]
        meg.post_call(
          Server.samples.update(first.id, first.latest, Edit.of(first.details, details))
        )
      } else {
        meg.post_call(Server.samples.add(details))
      }

      expect reply.status() == if is_free { 200 } else { 400 }
      if is_free and is_renaming { kept[0] = spelling }
      if is_free and not is_renaming { kept.push(spelling) }
    }

    expect meg.send(Server.samples.list()).map(it => Text(it.details.name))
      == kept.map(it => it.text())
  })
}

// ## Corrections

test "a buyer retires a sample, corrects its reference grade and brings it back" with test_tabs {
  play(() => {
    meg = invited("meg", :buyer).0
    _ = add_sample(meg, "Cartons", :good)
    tab = meg.open_tab("/samples")
    tab.click("Retire Cartons")
    tab.click("Edit Cartons")
    tab.type("Reference grade", "reject")
    tab.click("Save")
    expect tab.texts(css("tbody .grade")) == ["E"]
    expect tab.is_visible("Retired")
    tab.click("Bring back Cartons")
    expect not tab.is_visible("Retired")
  })
}

test "an edit is refused if it's out of date, takes another's name or isn't the owner's" {
  play(() => {
    (meg, admin) = (invited("meg", :buyer).0, signed_in("admin"))
    (id, _) = (add_sample(meg, "Cartons", :good), add_sample(meg, "News", :good))
    stage = copy meg.send(Server.samples.list())[0].latest
    seen = SampleDetails { name: "Cartons", reference: :good, reasons: "" }
    renaming =
      Server.samples.update(id, stage, Edit.of(seen, SampleDetails { ..seen, name: "News" }))
    expect meg.send(renaming) fails e and e.message.contains("already have a sample")
    expect admin.send(renaming) fails e and e.kind is :not_found
    expect admin.send(Server.samples.set_retired(id, true)) fails e and e.kind is :not_found

    _ = meg.send(Server.samples.update(id, stage, Edit.of(seen, SampleDetails {
      ..seen,
      reference: :fair,
    })))

    expect meg.send(renaming) fails e and e.code == "changed_elsewhere"
  })
}

test "the dialog follows a change until she has typed, and then corrects the new stage"
    with test_tabs {
  play(() => {
    mill = new_mill()
    _ = add_sample(mill.meg, "Kraft", :good)
    tab = mill.meg.open_tab("/samples")
    tab.click("Edit Kraft")
    mill.record_change("Kraft", none, :poor, "Got damp")
    expect becomes_true(15s, () => tab.has_text(css("dialog"), "stage 2 only"))
    expect tab.value("Reference grade") == "poor"
    expect tab.value("Why it has that grade") == "Got damp"

    tab.type("Reference grade", "reject")
    tab.click("Save")
    expect mill.stages_of("Kraft") == [(:good, ""), (:reject, "Got damp")]
  })
}

test "a correction that was typed for one stage isn't saved to another" with test_tabs {
  play(() => {
    mill = mill_after(1)
    mill.record_change("Cartons", none, :good, "Dusty")
    tab = mill.meg.open_tab("/samples")
    tab.click("Edit Cartons")
    tab.type("Reference grade", "reject")
    mill.take_back("Cartons")
    wait(each(0s, 15s))
    tab.click("Save")
    expect mill.stages_of("Cartons") == [(:good, "Why Cartons is B.")]
  })
}

// Kraft is B with no reasons, and was out in session 1.
fn mill_with_kraft() -> Mill {
  mill = new_mill()
  _ = add_sample(mill.meg, "Kraft", :good)
  mill.hold_session(1, ["Kraft"])
  mill
}

fn type_correction(mill: Mill, name: Str, reference: Grade) -> BrowserTab {
  tab = mill.meg.open_tab("/samples")
  tab.click("Edit Kraft")
  tab.type("Name on the shelf", name)
  tab.type("Reference grade", reference.name)
  tab
}

// The tab is offline while `meanwhile` runs, and until Save has been pressed.
fn save_after(tab: BrowserTab, meanwhile: fn()) {
  tab.set_network(:offline)
  meanwhile()
  tab.click("Save")
  tab.set_network(:ok)
  wait(20s)
}

fn says_refused(tab: BrowserTab) -> Bool {
  tab.count(css("dialog [role=alert]"), showing: "wasn't saved") == 1
}

test "a correction is refused whole if its change was taken back, and can be typed afresh"
    with test_tabs {
  play(() => {
    mill = mill_with_kraft()
    mill.record_change("Kraft", none, :good)
    tab = type_correction(mill, "Liner", :reject)
    save_after(tab, () => mill.take_back("Kraft"))
    expect mill.key_rows("Kraft").map(row => (row.reference, row.showings.size)) == [(:good, 1)]
    expect mill.stages_of("Kraft") == [(:good, "")] and says_refused(tab)

    tab.click("Cancel")
    tab.click("Edit Kraft")
    tab.type("Reference grade", "reject")
    tab.click("Save")
    expect mill.stages_of("Kraft") == [(:reject, "")]
  })
}

test "a correction is refused if a change has just been recorded" with test_tabs {
  play(() => {
    mill = mill_with_kraft()
    tab = type_correction(mill, "Kraft", :prime)
    save_after(tab, () => mill.record_change("Kraft", none, :good))
    expect mill.stages_of("Kraft") == [(:good, ""), (:good, "")] and says_refused(tab)
  })
}

test "a correction is refused if its change was replaced by one just like it" with test_tabs {
  from = each(none, some(1))
  play(() => {
    mill = mill_with_kraft()
    mill.record_change("Kraft", from, :good)
    tab = type_correction(mill, "Kraft", :prime)
    save_after(tab, () => {
      mill.take_back("Kraft")
      mill.record_change("Kraft", from, :good)
    })

    expect mill.stages_of("Kraft") == [(:good, ""), (:good, "")] and says_refused(tab)
  })
}

test "a correction that races a take-back is never saved to the stage before" {
  play(() => {
    mill = mill_with_kraft()
    mill.record_change("Kraft", none, :good)
    kraft = mill.sample("Kraft")
    change = Edit.of(kraft.details, SampleDetails { ..kraft.details, reference: :reject })
    simulate(only: [], () => {
      _ = tasks.map_index(2, tab => if tab == 0 {
        mill.meg.post_call(Server.stages.take_back(Seen.of(kraft)))
      } else {
        mill.meg.post_call(Server.samples.update(kraft.id, kraft.latest, change))
      })

      expect mill.stages_of("Kraft").map(it => it.0) is [:good] | [:good, :reject]
    })
  })
}

test "a correction is saved once if its reply is lost, and beside another tab's renaming"
    with test_tabs {
  play(() => {
    mill = mill_with_kraft()
    mill.record_change("Kraft", none, :good)
    tab = mill.meg.open_tab("/samples")
    tab.click("Edit Kraft")
    tab.type("Reference grade", "reject")
    type_correction(mill, "Liner", :good).click("Save")
    expect becomes_true(15s, () => tab.value("Name on the shelf") == "Liner")
    tab.click("Save")  // The form stops this press, to show her the new name.
    tab.set_network(:lost_reply(1))
    tab.click("Save")
    expect becomes_true(45s, () => tab.count(css("dialog")) == 0)
    expect mill.stages_of("Liner") == [(:good, ""), (:reject, "")]
  })
}

// What another tab does to Kraft. Each change that it records is B with no reasons.
type Elsewhere = record_from_now | record_from_session | take_back

// Tells Kraft's stages apart, by giving each a number that no other has had.
data History { stages: List<Int> = [0], recorded: Int = 0 }

// A step that the rules don't allow is skipped.
fn History.follow(edit self, mill: Mill, step: Elsewhere) {
  if step is :take_back {
    if @stages.size == 1 { return }
    mill.take_back("Kraft")
    _ = @stages.pop()
  } else if step is :record_from_now or @stages.size == 1 {
    mill.record_change("Kraft", if step is :record_from_session { 1 } else { none }, :good)
    @recorded += 1
    @stages.push(@recorded)
  }
}

// The tab is offline for the steps, or hears of each, or hears only of where they ended.
type Hearing = nothing | each_step | the_outcome

test "a correction is saved just when the stage that it was typed for is the latest" (
  before: [Elsewhere?; 2],
  meanwhile: [Elsewhere?; 3],
  hearing: Hearing,
) with test_tabs {
  set_time_limit(3m)
  play(() => {
    mill = mill_with_kraft()
    var history = History {}
    for step in before { history.follow(mill, step else continue) }
    typed_for = history.stages.last()
    tab = type_correction(mill, "Liner", :reject)

    if hearing != :each_step { tab.set_network(:offline, optional: true) }
    for step in meanwhile {
      history.follow(mill, step else continue)
      if hearing is :each_step { wait(5s) }
    }

    if hearing is :the_outcome {
      tab.set_network(:ok)
      wait(20s)
    }

    tab.click("Save")
    tab.set_network(:ok)
    wait(20s)

    is_due = history.stages.last() == typed_for
    due = history.stages.map(it => if is_due and it == typed_for { Grade.reject } else { :good })
    kraft = copy mill.meg.send(Server.samples.list())[shelf.size]
    expect kraft.stages.map(stage => stage.reference) == due
    expect kraft.details.name == if is_due { "Liner" } else { "Kraft" }
    expect says_refused(tab) == not is_due
  })
}
