// What it takes for an answer key to be true. Only proofs can use this file, so it may look inside
// any private row.
part of state

// Whether `samples` say just what the buyer's record of the course does.
pub spec fn State.is_true_key(self, id: Str, samples: [Revealed]) -> Bool {
  course = @courses.row(id) else return false

  is_each_right = every sample in samples { @is_true_entry(id, course, sample) }

  // No stage is split over two entries, where its repeats wouldn't be compared.
  is_each_whole = every j in 0..samples.size {
    every i in 0..j { @stage_of(id, samples[i]) != @stage_of(id, samples[j]) }
  }

  is_complete = every number: Number {
    if counts(course, number) and @sample_under(id, number) is not none {
      any sample in samples { @stage_of(id, sample) == @stage_under(id, number) }
    }
  }

  is_each_right and is_each_whole and is_complete
}

// An entry describes one stage of a sample, and has just the numbers that count and were in that
// stage. It has none twice, or a single grade would pass for a repeat.
pub spec fn State.is_true_entry(self, id: Str, course: Course, entry: Revealed) -> Bool {
  stage = @stage_of(id, entry) else return false
  sample = @kept_sample(course.buyer_id, stage.sample_id) else return false
  change = sample.changes.get(stage.index - 1)
  entry.name == sample.name
    and entry.reference == (change?.stage.reference else sample.reference)
    and entry.reasons == (change?.stage.reasons else sample.reasons)
    and are_in_their_sessions(course, entry.showings)
    and every number: Number {
      times_listed(entry.showings, number)
        == if counts(course, number) and @stage_under(id, number) == stage { 1 } else { 0 }
    }
}

pub spec fn are_in_their_sessions(course: Course, showings: [Showing]) -> Bool {
  every showing in showings {
    if course.has_shown(showing.number) {
      1 <= showing.session <= course.sessions.size
        and course.sessions[showing.session - 1].numbers.has(showing.number)
    }
  }
}

pub spec fn counts(course: Course, number: Number) -> Bool {
  course.has_shown(number) and not course.left_out.has(number)
}

pub spec fn times_listed(showings: [Showing], number: Number) -> Int {
  showings.count(showing => showing.number == number)
}

pub spec fn State.stage_of(self, id: Str, entry: Revealed) -> StageId? {
  @stage_under(id, try entry.showings.first()?.number)
}

// The sample that's under a number, and how many of its changes cover that number's session.
pub spec fn State.stage_under(self, id: Str, number: Number) -> StageId? {
  (course, sample_id) = (try @courses.row(id), try @sample_under(id, number))
  sample = try @kept_sample(course.buyer_id, sample_id)
  StageId { sample_id, index: sample.changes.count(change => covers(change, course, number)) }
}

// A change covers each session that first opens at or after its point, or has yet to open.
pub spec fn covers(change: Change, course: Course, number: Number) -> Bool {
  session = course.sessions.first_where(it => it.numbers.has(number)) else return true
  Point { stamp: session.stamp, at: session.opened_at } >= change.from
}

// The id of the sample that's under a number.
pub spec fn State.sample_under(self, id: Str, number: Number) -> Text? {
  stored = try @bales.row((id, number))
  stored.read(private_rows.read_as(stored.owner))?.sample_id
}

pub spec fn State.kept_sample(self, buyer_id: Str, sample_id: Str) -> Sample? {
  stored = try @samples.row((buyer_id, sample_id))
  stored.read(private_rows.read_as(stored.owner))
}

// Rule 13, said without counting stages. No change lies between two numbers of one entry, and an
// entry has the reference and reasons of the last change to cover its numbers, or else the first
// ones.
pub proof fn no_entry_spans_a_change(
  db: State,
  id: Str,
  course: Course,
  entry: Revealed,
  a: Number,
  b: Number,
  sample: Sample,
) {
  require db.courses.row(id) == course and db.is_true_entry(id, course, entry)
  require times_listed(entry.showings, a) > 0 and times_listed(entry.showings, b) > 0
  require db.sample_under(id, a) is some(sample_id)
    and db.kept_sample(course.buyer_id, sample_id) == sample

  claim db.sample_under(id, b) == db.sample_under(id, a)
  claim every change in sample.changes { covers(change, course, a) == covers(change, course, b) }
  claim if every change in sample.changes { not covers(change, course, a) } {
    entry.reference == sample.reference and entry.reasons == sample.reasons
  }

  claim every change in sample.changes {
    if covers(change, course, a) and every other in sample.changes {
      not covers(other, course, a) or other.from <= change.from
    } {
      entry.reference == change.stage.reference and entry.reasons == change.stage.reasons
    }
  }

  earliest_changes_cover(sample.changes, course, a)
}

// Changes are in order, so those that cover a number are the first few.
proof fn earliest_changes_cover(changes: [Change], course: Course, number: Number) {
  require every j in 0..changes.size {
    every i in 0..j { changes[i].from < changes[j].from }
  }

  spec count = changes.count(change => covers(change, course, number))
  claim every i in 0..changes.size { covers(changes[i], course, number) == (i < count) }

  if changes.size > 0 {
    earliest_changes_cover(changes[..changes.size - 1], course, number)
  }
}
