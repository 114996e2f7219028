// A course's key, which is the buyer's private record of the stage that's under each number.
// closing.stet publishes a copy of it.
import fields
import ../share/grades { Grade }
import ./access { Buyer }
import ./state {
  Course, Number, Revealed, Sample, Showing, StageId, State, are_in_their_sessions, times_listed,
}

// One stage of one of the buyer's samples, and where it comes in a course. That includes the next
// session. `is_current` says that a bale that's laid out now would be in this stage.
pub data KeyRow {
  sample_id: Text,
  stage: Int,
  name: Text,
  reference: Grade,
  is_retired: Bool,
  is_current: Bool,
  showings: List<Showing>,
}

pub KeyRow is fields.Fields

// Every sample has a row, and so does each stage that has a number. A sample's are oldest first.
pub fn rows(db: State, buyer: Buyer, id: Str) -> List<KeyRow> {
  (course, shelf) = (buyer.course(db, id), buyer.samples(db))
  if course.phase != :closed {
    return list_rows(
      shelf,
      current_showings(db, buyer, id),
      sample => sample.latest_stage_index(),
      (sample, index, _) => as_it_is_now(sample, index),
    )
  }

  // A closed course's key has to agree with its results, whatever has become of the samples. So it
  // goes by what was saved at the close, and looks at none of a sample's changes.
  copies = buyer.samples_at_closing(db, id)
  list_rows(
    shelf,
    showings_by_stage(course, buyer.stages_at_closing(db, id)),
    _ => 0,
    (sample, _, showings) => as_it_closed(copies, sample, showings),
  )
}

// What a row says of its stage.
data Heading { name: Text, reference: Grade, is_current: Bool = false }

// `always_listed` picks the stage of a sample that has a row even if it has no number.
fn list_rows(
  shelf: Map<Text, Sample>,
  take showings_of: Map<StageId, List<Showing>>,
  always_listed: fn(Sample) -> Int,
  heading_of: fn(Sample, Int, [Showing]) -> Heading,
) -> List<KeyRow> {
  for sample_id, sample in shelf {
    _ = showings_of.get_or_insert(StageId { sample_id, index: always_listed(sample) }, [])
  }

  unsorted = showings_of.map((stage, showings) => {
    sample = shelf[stage.sample_id]
    Heading { name, reference, is_current } = heading_of(sample, stage.index, showings)
    KeyRow {
      sample_id: stage.sample_id,
      stage: stage.index,
      name,
      reference,
      is_retired: sample.is_retired,
      is_current,
      showings,
    }
  })

  unsorted.sorted_by(row => (row.sample_id[..], row.stage))
}

fn as_it_is_now(sample: Sample, index: Int) -> Heading {
  Heading {
    name: sample.name,
    reference: sample.stage(index).reference,
    is_current: index == sample.latest_stage_index(),
  }
}

// A stage that was never out has no copy, so it gets its sample's name and first reference as they
// are now. No screen shows such a row. But an early build also made no copy of a sample whose
// numbers were all left out, and that row is shown. So this fallback is what causes the limit on
// early builds in README.md.
fn as_it_closed(copies: [Revealed], sample: Sample, showings: [Showing]) -> Heading {
  copied = copies.first_where(it => it.showings.any(showing => showings.has(showing)))
  Heading {
    name: copied?.name else sample.name,
    reference: copied?.reference else sample.reference,
  }
}

// Where each stage comes in an open course, by the changes that are recorded now.
pub fn current_showings(db: State, buyer: Buyer, id: Str) -> Map<StageId, List<Showing>> {
  showings_by_stage(buyer.course(db, id), stages_under(db, buyer, id))
}

// The stage that each number is in, by the changes that are recorded now.
pub fn stages_under(db: State, buyer: Buyer, id: Str) -> Map<Number, StageId> {
  claim if succeeds {
    every number: Number { result.get(number) == db.stage_under(id, number) }
  }

  claim if succeeds {
    every number: Number {
      result.has(number) == (db.sample_under(id, number) is not none)
    }
  }

  course = buyer.course(db, id)
  var stages = Map<Number, StageId>()
  for number, bale in buyer.bales(db, id) {
    sample = buyer.sample(db, bale.sample_id)

    // A bale that's waiting is for a session that will open after every change so far.
    index = match course.session_of(number) {
      some(session) => sample.stage_index_at(course.sessions[session - 1].opening())
      none => sample.latest_stage_index()
    }

    stages[number] = StageId { sample_id: bale.sample_id, index }
  }

  stages
}

// Each stage's showings are in the order of their sessions.
fn showings_by_stage(course: Course, stages: Map<Number, StageId>) -> Map<StageId, List<Showing>> {
  // Each number is listed once, under its own stage and with its own session.
  claim every stage, showings in result {
    every number: Number {
      times_listed(showings, number) == if stages.get(number) == stage { 1 } else { 0 }
    }
  }

  claim every _, stage in stages { result.has(stage) }
  claim every _, showings in result { are_in_their_sessions(course, showings) }

  var showings = Map<StageId, List<Showing>>()
  for number, stage in stages {
    invariant every listed_stage, listed in showings {
      every other: Number {
        times_listed(listed, other)
          == if stages.get(other) == listed_stage and not _rest.has(other) { 1 } else { 0 }
      }
    }

    invariant every other, its_stage in stages { _rest.has(other) or showings.has(its_stage) }

    session = course.session_of(number) else course.next_session()
    edit earlier = showings.get_or_insert(stage, [])
    earlier.push(Showing { session, number })
    earlier.sort_by(showing => showing.session)
  }

  showings
}
