import test_tabs { css }
import server/scenarios { TestClient }
import ./account { joined, signed_in }
import ./main { play }
import ./people { invited }

with scenarios

pub fn add_sample(buyer: TestClient, name: Title, reference: Grade, reasons: Note = "") -> Text {
  buyer.send(Server.samples.add(SampleDetails { name, reference, reasons }))
}

test "a buyer adds several samples, and they're listed by name" with test_tabs {
  play(() => {
    tab = invited("meg", :buyer).0.open_tab("/samples")
    tab.click("Add samples")
    for (name, grade) in [("Wet news", "poor"), ("Cartons", "prime")] {
      tab.type("Name on the shelf", name)
      tab.type("Reference grade", grade)
      tab.click("Add")
      expect tab.is_visible("Added {name}.")
    }

    tab.click("Done")
    expect tab.texts(css("tbody b")) == ["Cartons", "Wet news"]
    expect tab.texts(css("tbody .grade")) == ["A", "D"]
  })
}

test "a buyer can't give two samples one name, though a colleague can use it" with test_tabs {
  play(() => {
    meg = invited("meg", :buyer).0
    _ = add_sample(meg, "Cartons", :good)
    _ = add_sample(signed_in("admin"), "Cartons", :good)
    tab = meg.open_tab("/samples")
    tab.click("Add samples")
    tab.type("Name on the shelf", " cartons")
    tab.type("Reference grade", "fair")
    tab.click("Add")
    expect tab.is_visible("You already have a sample with that name.")
    expect meg.send(Server.samples.list()).size == 1
  })
}

test "nobody else sees a buyer's samples, and a trainee can't keep any" {
  play(() => {
    _ = add_sample(invited("meg", :buyer).0, "Cartons", :good)
    ann = joined("ann")
    expect signed_in("admin").send(Server.samples.list()).is_empty()
    expect ann.send(Server.samples.list()) fails e and e.kind is :forbidden
    expect add_sample(ann, "News", :fair) fails e and e.kind is :forbidden
  })
}

test "a buyer retires a sample, corrects its reference grade and brings it back" with test_tabs {
  play(() => {
    meg = invited("meg", :buyer).0
    _ = add_sample(meg, "Cartons", :good)
    tab = meg.open_tab("/samples")
    tab.click("Retire Cartons")
    tab.click("Edit Cartons")
    tab.type("Reference grade", "reject")
    tab.click("Save")
    expect tab.texts(css("tbody .grade")) == ["E"]
    expect tab.is_visible("Retired")
    tab.click("Bring back Cartons")
    expect not tab.is_visible("Retired")
  })
}

test "an edit is refused if it's out of date, takes another's name or isn't the owner's" {
  play(() => {
    (meg, admin) = (invited("meg", :buyer).0, signed_in("admin"))
    (id, _) = (add_sample(meg, "Cartons", :good), add_sample(meg, "News", :good))
    stage = copy meg.send(Server.samples.list())[0].latest
    seen = SampleDetails { name: "Cartons", reference: :good, reasons: "" }
    renaming =
      Server.samples.update(id, stage, Edit.of(seen, SampleDetails { ..seen, name: "News" }))
    expect meg.send(renaming) fails e and e.message.contains("already have a sample")
    expect admin.send(renaming) fails e and e.kind is :not_found
    expect admin.send(Server.samples.set_retired(id, true)) fails e and e.kind is :not_found

    _ = meg.send(Server.samples.update(id, stage, Edit.of(seen, SampleDetails {
      ..seen,
      reference: :fair,
    })))

    expect meg.send(renaming) fails e and e.code == "changed_elsewhere"
  })
}

const name_is_taken = "You already have a sample with that name."

test "a name that differs only in its white space is refused, when adding or renaming"
    with test_tabs {
  name = each("Old  News", "Old\u{a0}News", "Old\tNews")
  play(() => {
    meg = invited("meg", :buyer).0
    for kept in ["Old News", "Cartons"] { _ = add_sample(meg, kept, :good) }
    tab = meg.open_tab("/samples")
    for (opener, saver, closer) in [
      ("Add samples", "Add", "Done"), ("Edit Cartons", "Save", "Cancel"),
    ] {
      tab.click(opener)
      tab.type("Name on the shelf", name)
      tab.type("Reference grade", "fair")
      tab.click(saver)
      expect tab.is_visible(name_is_taken)
      tab.click(closer)
    }

    _ = add_sample(meg, "OldNews", :good)
    _ = add_sample(signed_in("admin"), "Old News", :good)
    expect meg.send(Server.samples.list()).map(it => copy it.details.name)
      == ["Old News", "Cartons", "OldNews"]
  })
}

// Every character that Unicode calls white space.
const spaces = "\t\n\u{b}\u{c}\r \u{85}\u{a0}\u{1680}\u{2000}\u{2001}\u{2002}\u{2003}\u{2004}\u{2005}\u{2006}\u{2007}\u{2008}\u{2009}\u{200a}\u{2028}\u{2029}\u{202f}\u{205f}\u{3000}"

type SpaceIndex = Int where 0 <= it < 25
type Words = old_news | oldnews | old_wet_news

// One way to type some words. The gap goes between them, and may go around them too.
data Spelling { words: Words, gap: (SpaceIndex, SpaceIndex?), is_padded: Bool, is_upper: Bool }

fn Spelling.text(self) -> Text {
  chars = spaces.chars.list()
  gap: Text = "{chars[@gap.0]}{@gap.1.map(i => "{chars[i]}") else ""}"
  words = if @is_upper { @words.name.upper_ascii() } else { Text(@words.name) }
  name = words.replace("_", gap)
  if @is_padded { "{gap}{name}{gap}" } else { name }
}

// Each step adds a sample, or else renames the first.
test "a name is refused just when another of her samples has the same words" (
  steps: [(Spelling, Bool); 12],
) {
  play(() => {
    meg = invited("meg", :buyer).0
    var kept = List<Spelling>()
    for (spelling, renames) in steps {
      is_renaming = renames and not kept.is_empty()
      is_free = kept[Int(is_renaming)..].all(other => other.words != spelling.words)
      details = SampleDetails { name: spelling.text(), reference: :good, reasons: "" }
      reply = if is_renaming {
        first = copy meg.send(Server.samples.list())[0]
        meg.post_call(
          Server.samples.update(first.id, first.latest, Edit.of(first.details, details))
        )
      } else {
        meg.post_call(Server.samples.add(details))
      }

      expect reply.status() == if is_free { 200 } else { 400 }
      if is_free and is_renaming { kept[0] = spelling }
      if is_free and not is_renaming { kept.push(spelling) }
    }

    expect meg.send(Server.samples.list()).map(it => Text(it.details.name))
      == kept.map(it => it.text())
  })
}
