// The samples that a senior buyer keeps, each with its reference grade.
import calls { Edit }
import fields
import unicode
import server/backend { Tx, User }
import server/private_rows { Private }
import ../share/grades { Grade }
import ./access { Buyer }
import ./state { Note, Sample, State, Title }

pub data SampleDetails { name: Title, reference: Grade, reasons: Note }
pub data ListedSample { key id: Text, details: SampleDetails, is_retired: Bool }

pub SampleDetails is fields.Fields
pub ListedSample is fields.Fields

fn SampleDetails.new(sample: Sample) -> SampleDetails {
  SampleDetails { name: sample.name, reference: sample.reference, reasons: sample.reasons }
}

export query list(user: User, db: State) -> List<ListedSample> {
  access.as_buyer(user).samples(db).map((id, sample) => ListedSample {
    id,
    details: SampleDetails(sample),
    is_retired: sample.is_retired,
  })
}

export mutation add(user: User, edit db: State, edit tx: Tx, details: SampleDetails) -> Text {
  buyer = access.as_buyer(user)
  id = tx.new_id()
  check_name_is_free(db, buyer, id, details.name)
  SampleDetails { name, reference, reasons } = details
  db.samples.insert((buyer.id, id), Private(buyer.id, Sample { name, reference, reasons }))
  id
}

export mutation update(
  user: User,
  edit db: State,
  id: Text,
  change: Edit<SampleDetails>,
) -> SampleDetails {
  buyer = access.as_buyer(user)
  saved = buyer.sample(db, id)
  details = change.over(SampleDetails(saved))
  check_name_is_free(db, buyer, id, details.name)
  SampleDetails { name, reference, reasons } = details
  db.samples.put((buyer.id, id), Private(buyer.id, Sample { ..saved, name, reference, reasons }))
  details
}

// A sample that has spoiled or been pulped is retired, so that it isn't laid out again.
export mutation set_retired(user: User, edit db: State, id: Text, is_retired: Bool) {
  buyer = access.as_buyer(user)
  saved = buyer.sample(db, id)
  db.samples.put((buyer.id, id), Private(buyer.id, Sample { ..saved, is_retired }))
}

// The buyer finds a sample on the shelf by its name, so two with one name would get mixed up.
fn check_name_is_free(db: State, buyer: Buyer, id: Str, name: Str) {
  wanted = unicode.name_key(name)
  for other_id, other in buyer.samples(db) {
    if other_id != id and unicode.name_key(other.name) == wanted {
      fail calls.invalid("You already have a sample with that name.", field: "name")
    }
  }
}
