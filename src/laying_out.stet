// Laying samples out under fresh numbers, and the buyer's private record of which is which.
part true_draw

import calls
import fields
import server/backend { After, Tx, User }
import server/private_rows { Private }
import ../share/grades { Grade }
import ./access { Buyer }
import ./state {
  Bale, Course, Number, Showing, StageId, State, are_in_their_sessions, times_listed,
}

// One stage of one of the buyer's samples, and where it comes in a course. That includes the next
// session. `is_current` says that a bale that's laid out now would be in this stage.
pub data KeyRow {
  sample_id: Text,
  stage: Int,
  name: Text,
  reference: Grade,
  is_retired: Bool,
  is_current: Bool,
  showings: List<Showing>,
}

pub KeyRow is fields.Fields

// Every sample has a row, and so does each stage that has a number. A sample's are oldest first.
export query key(user: User, db: State, id: Text) -> List<KeyRow> {
  claim if succeeds { access.runs_course(db, user, id) }

  buyer = access.as_buyer(user)
  course = buyer.course(db, id)
  rows = if course.phase is :closed {
    closed_key(db, buyer, id, course)
  } else {
    open_key(db, buyer, id, course)
  }

  rows.sorted_by(row => (row.sample_id[..], row.stage))
}

fn open_key(db: State, buyer: Buyer, id: Str, course: Course) -> List<KeyRow> {
  shelf = buyer.samples(db)
  var showings = showings_by_stage(course, stages_under(db, buyer, id))
  for sample_id, sample in shelf {
    _ = showings.get_or_insert(StageId { sample_id, index: sample.latest_stage() }, [])
  }

  showings.map((stage, laid_out) => {
    sample = shelf[stage.sample_id]
    KeyRow {
      sample_id: stage.sample_id,
      stage: stage.index,
      name: sample.name,
      reference: sample.stage(stage.index).reference,
      is_retired: sample.is_retired,
      is_current: stage.index == sample.latest_stage(),
      showings: laid_out,
    }
  })
}

// A sample may have been edited or have changed since, but a closed course's key should agree with
// its results. So this looks at none of a sample's changes.
fn closed_key(db: State, buyer: Buyer, id: Str, course: Course) -> List<KeyRow> {
  (shelf, at_closing) = (buyer.samples(db), buyer.samples_at_closing(db, id))
  var showings = showings_by_stage(course, buyer.stages_at_closing(db, id))
  for sample_id, _ in shelf {
    _ = showings.get_or_insert(StageId { sample_id, index: 0 }, [])
  }

  showings.map((stage, laid_out) => {
    sample = shelf[stage.sample_id]
    revealed = at_closing.first_where(it => it.showings.any(showing => laid_out.has(showing)))
    KeyRow {
      sample_id: stage.sample_id,
      stage: stage.index,
      name: revealed?.name else sample.name,
      reference: revealed?.reference else sample.reference,
      is_retired: sample.is_retired,
      is_current: false,
      showings: laid_out,
    }
  })
}

// The stage that each number is in, by the changes that are recorded now.
pub fn stages_under(db: State, buyer: Buyer, id: Str) -> Map<Number, StageId> {
  claim if succeeds {
    every number: Number { result.get(number) == db.stage_under(id, number) }
  }

  claim if succeeds {
    every number: Number {
      result.has(number) == (db.sample_under(id, number) is not none)
    }
  }

  course = buyer.course(db, id)
  var stages = Map<Number, StageId>()
  for number, bale in buyer.bales(db, id) {
    sample = buyer.sample(db, bale.sample_id)

    // A bale that's waiting is for a session that will open after every change so far.
    index = match course.session_of(number) {
      some(session) => sample.stage_at(course.sessions[session - 1].opening())
      none => sample.latest_stage()
    }

    stages[number] = StageId { sample_id: bale.sample_id, index }
  }

  stages
}

// Each stage's showings are in the order of their sessions.
pub fn showings_by_stage(
  course: Course,
  stages: Map<Number, StageId>,
) -> Map<StageId, List<Showing>> {
  // Each number is listed once, under its own stage and with its own session.
  claim every stage, showings in result {
    every number: Number {
      times_listed(showings, number) == if stages.get(number) == stage { 1 } else { 0 }
    }
  }

  claim every _, stage in stages { result.has(stage) }
  claim every _, showings in result { are_in_their_sessions(course, showings) }

  var showings = Map<StageId, List<Showing>>()
  for number, stage in stages {
    invariant every listed_stage, listed in showings {
      every other: Number {
        times_listed(listed, other)
          == if stages.get(other) == listed_stage and not _rest.has(other) { 1 } else { 0 }
      }
    }

    invariant every other, its_stage in stages { _rest.has(other) or showings.has(its_stage) }

    session = course.session_of(number) else course.next_session()
    edit earlier = showings.get_or_insert(stage, [])
    earlier.push(Showing { session, number })
    earlier.sort_by(showing => showing.session)
  }

  showings
}

// Adds samples to the next session. Their numbers are drawn at random, and before anything is known
// about the samples, so neither a number nor its place in the order hints at a repeat.
export mutation add(
  _user: User,
  id: Text,
  session: Int,
  sample_ids: List<Text>,
) -> After<Addition, ()> {
  // The draw reaches `save` as it was made.
  claim succeeds and any shuffled_numbers(last) returned draw {
    last == 999 and result.value == Addition { id, session, sample_ids, draw }
  }

  After(Addition { id, session, sample_ids, draw: shuffled_numbers() })
}

// A test passes a lower `last`, so that it can try every throw of the dice.
fn shuffled_numbers(last: Number = 999) -> List<Number> {
  claim every number: Number { result.count_of(number) == Int(number <= last) }

  var numbers = List<Number>()
  for number in 100..last + 1 {
    numbers.push(number)
    numbers.swap(Random.below(numbers.size), numbers.size - 1)
  }

  numbers
}

data Addition { id: Text, session: Int, sample_ids: List<Text>, draw: List<Number> }

Addition is backend.Change {
  fn save(self, user: User, edit db: State, edit tx: Tx) {
    claim if succeeds { follows_the_draw(old db, db, @id, @draw, @sample_ids) }
    claim if succeeds { adds_only(old db, db, @id, @sample_ids, @sample_ids.size) }

    // The proof of the rules doesn't know this by itself in a `save`.
    if user.id != tx.user_id { panic("a change is made for the user who asked for it") }

    buyer = access.as_buyer(user)
    course = buyer.open_course(db, @id)
    check_is_next(course, @session)

    // A sample can only be in one place at a time, so it's in a session at most once.
    var on_the_floor = Set.of(waiting_bales(db, buyer, @id).values().map(bale => bale.sample_id))
    for done, sample_id in @sample_ids {
      // Only numbers that no trainee has seen are touched.
      invariant every key: (Text, Number) {
        identical(db.bales.row(key), (old db).bales.row(key))
          or (key.0 == @id and not course.has_shown(key.1) and db.bales.row(key)?.owner == buyer.id)
      }

      invariant every i in 0..done { on_the_floor.has(@sample_ids[i]) }
      invariant adds_only(old db, db, @id, @sample_ids, done)
      invariant follows_the_draw(old db, db, @id, @draw, @sample_ids)

      if on_the_floor.has(sample_id) { continue }
      prove @sample_ids.find(sample_id) == done
      sample = buyer.sample(db, sample_id)
      if sample.is_retired { fail calls.invalid("{sample.name} has been retired.") }

      number = fresh_number(db, @id, course, @draw)
      db.bales.insert((@id, number), Private(buyer.id, Bale { sample_id }))
      prove db.sample_under(@id, number) == sample_id
      on_the_floor.add(sample_id)
    }
  }
}

fn fresh_number(db: State, id: Str, course: Course, draw: [Number]) -> Number {
  claim if succeeds {
    not course.has_shown(result) and not db.bales.has((id, result))
  }

  claim if succeeds {
    draw.find(result) is some(place) and every i in 0..place { is_used(db, id, course, draw[i]) }
  }

  for number in draw {
    if not course.has_shown(number) and not db.bales.has((id, number)) { return number }
  }

  fail calls.invalid("This course has used every number. Start another to go on.")
}

export mutation put_back(user: User, edit db: State, id: Text, number: Number) {
  course = access.as_buyer(user).open_course(db, id)
  if course.has_shown(number) {
    fail calls.invalid("Trainees have already been shown bale {number}, so it has to stay.")
  }

  db.bales.remove((id, number))
}

// The bales that are laid out for the next session, which no trainee knows about yet.
pub fn waiting_bales(db: State, buyer: Buyer, id: Str) -> Map<Number, Bale> {
  course = buyer.course(db, id)
  var bales = buyer.bales(db, id)
  bales.retain((number, _) => not course.has_shown(number))
  bales
}

pub fn check_is_next(course: Course, session: Int) {
  if session != course.next_session() {
    fail calls.invalid("The next session is now session {course.next_session()}.")
  }
}
