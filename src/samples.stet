// The samples that a senior buyer keeps, each with its reference grade.
import calls { Edit }
import fields
import unicode
import server/backend { Tx, User }
import server/private_rows { Private }
import ../share/grades { Grade }
import ./access { Buyer }
import ./state { Change, Note, Sample, Stage, State, Title }

// The reference and the reasons are those of the sample's latest stage.
pub data SampleDetails { name: Title, reference: Grade, reasons: Note }

// Where a stage begins.
pub type Start = first | recorded(at: Moment) | session(course: Text, number: Int, at: Moment)

pub data ListedStage { start: Start, reference: Grade, reasons: Text }

// The stage that a correction is typed for. Its index alone won't do, since another stage may take
// the place of one that's taken back. The first stage has no change, and so no `change_id`.
pub data CorrectionTarget { index: Int, change_id: Text? }

// Its stages are oldest first.
pub data ListedSample {
  key id: Text,
  details: SampleDetails,
  is_retired: Bool,
  stages: List<ListedStage>,
  latest: CorrectionTarget,
}

pub SampleDetails is fields.Fields
pub ListedSample is fields.Fields

fn SampleDetails.new(sample: Sample) -> SampleDetails {
  Stage { reference, reasons } = sample.stage(sample.latest_stage_index())
  SampleDetails { name: sample.name, reference, reasons }
}

fn CorrectionTarget.new(sample: Sample) -> CorrectionTarget {
  CorrectionTarget { index: sample.latest_stage_index(), change_id: sample.changes.last()?.id }
}

export query list(user: User, db: State) -> List<ListedSample> {
  buyer = access.as_buyer(user)
  buyer.samples(db).map((id, sample) => listed(db, buyer, id, sample))
}

pub fn listed(db: State, buyer: Buyer, id: Str, sample: Sample) -> ListedSample {
  stages = List.filled_by(sample.latest_stage_index() + 1, index => {
    Stage { reference, reasons } = sample.stage(index)
    ListedStage { start: start_of(db, buyer, sample, index), reference, reasons }
  })

  ListedSample {
    id,
    details: SampleDetails(sample),
    is_retired: sample.is_retired,
    stages,
    latest: CorrectionTarget(sample),
  }
}

fn start_of(db: State, buyer: Buyer, sample: Sample, index: Int) -> Start {
  if index == 0 { return :first }
  change = sample.changes[index - 1]
  held = change.session else return :recorded(change.from.at)
  :session(buyer.course(db, held.course_id).title, held.session, change.from.at)
}

export mutation add(user: User, edit db: State, edit tx: Tx, details: SampleDetails) -> Text {
  buyer = access.as_buyer(user)
  id = tx.new_id()
  check_name_is_free(db, buyer, id, details.name)
  SampleDetails { name, reference, reasons } = details
  db.samples.insert((buyer.id, id), Private(buyer.id, Sample { name, reference, reasons }))
  id
}

export mutation update(
  user: User,
  edit db: State,
  id: Text,
  typed_for: CorrectionTarget,
  change: Edit<SampleDetails>,
) -> SampleDetails {
  // It's only saved if the stage that it was typed for is the latest, and it changes no other.
  claim if succeeds {
    db.samples.differs_only_at((old db).samples, (user.id, id))
      and (old db).kept_sample(user.id, id) is some(was)
      and db.kept_sample(user.id, id) is some(kept)
      and typed_for.index == was.changes.size
      and typed_for.change_id == was.changes.last()?.id
      and is_corrected(was, kept, result)
  }

  buyer = access.as_buyer(user)
  saved = buyer.sample(db, id)
  if typed_for != CorrectionTarget(saved) {
    fail calls.invalid(
      "This wasn't saved, since the stage that it was typed for is no longer the sample's latest. Cancel, and edit the sample afresh."
    )
  }

  details = change.over(SampleDetails(saved))

  // An earlier build let some names clash, and those samples can keep theirs.
  if details.name != saved.name { check_name_is_free(db, buyer, id, details.name) }
  db.samples.put((buyer.id, id), Private(buyer.id, corrected(saved, details)))
  details
}

// Only the latest stage is corrected, and no change is added, lost, moved or replaced.
spec fn is_corrected(was: Sample, kept: Sample, details: SampleDetails) -> Bool {
  kept.changes.map(it => it.from) == was.changes.map(it => it.from)
    and kept.changes.map(it => it.id) == was.changes.map(it => it.id)
    and SampleDetails(kept) == details
    and every index in 0..was.changes.size { kept.stage(index) == was.stage(index) }
}

fn corrected(sample: Sample, details: SampleDetails) -> Sample {
  claim is_corrected(sample, result, details)

  SampleDetails { name, reference, reasons } = details
  if sample.changes.is_empty() { return Sample { ..sample, name, reference, reasons } }

  var changes: List<Change> = copy sample.changes
  changes[changes.size - 1].stage = Stage { reference, reasons }
  Sample { ..sample, name, changes }
}

// A sample that has spoiled or been pulped is retired, so that it isn't laid out again.
export mutation set_retired(user: User, edit db: State, id: Text, is_retired: Bool) {
  buyer = access.as_buyer(user)
  saved = buyer.sample(db, id)
  db.samples.put((buyer.id, id), Private(buyer.id, Sample { ..saved, is_retired }))
}

// The buyer finds a sample on the shelf by its name, so two with one name would get mixed up.
fn check_name_is_free(db: State, buyer: Buyer, id: Str, name: Str) {
  wanted = name_key(name)
  for other_id, other in buyer.samples(db) {
    if other_id != id and name_key(other.name) == wanted {
      fail calls.invalid("You already have a sample with that name.", field: "name")
    }
  }
}

// A page shows any run of white space as one space.
fn name_key(name: Str) -> Text {
  key = unicode.name_key(name)
  unicode.split_where(key, c => c.is_space()).filter(word => not word.is_empty()).join(" ")
}
