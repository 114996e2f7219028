// Laying samples out under fresh numbers.
part true_draw

import calls
import server/backend { After, Tx, User }
import server/private_rows { Private }
import ./access { Buyer }
import ./course_key { KeyRow }
import ./state { Bale, Course, Number, State }

// course_key.stet builds this. It's exported from here, since that's the call's address.
export query key(user: User, db: State, id: Text) -> List<KeyRow> {
  claim if succeeds { access.runs_course(db, user, id) }

  course_key.rows(db, access.as_buyer(user), id)
}

// Adds samples to the next session. Their numbers are drawn at random, and before anything is known
// about the samples, so neither a number nor its place in the order hints at a repeat.
export mutation add(
  _user: User,
  id: Text,
  session: Int,
  sample_ids: List<Text>,
) -> After<Addition, ()> {
  // The draw reaches `save` as it was made.
  claim succeeds and any shuffled_numbers(last) returned draw {
    last == 999 and result.value == Addition { id, session, sample_ids, draw }
  }

  After(Addition { id, session, sample_ids, draw: shuffled_numbers() })
}

// A test passes a lower `last`, so that it can try every throw of the dice.
fn shuffled_numbers(last: Number = 999) -> List<Number> {
  claim every number: Number { result.count_of(number) == Int(number <= last) }

  var numbers = List<Number>()
  for number in 100..last + 1 {
    numbers.push(number)
    numbers.swap(Random.below(numbers.size), numbers.size - 1)
  }

  numbers
}

data Addition { id: Text, session: Int, sample_ids: List<Text>, draw: List<Number> }

Addition is backend.Change {
  fn save(self, user: User, edit db: State, edit tx: Tx) {
    claim if succeeds { follows_the_draw(old db, db, @id, @draw, @sample_ids) }
    claim if succeeds { adds_only(old db, db, @id, @sample_ids, @sample_ids.size) }

    // The proof of the rules doesn't know this by itself in a `save`.
    if user.id != tx.user_id { panic("a change is made for the user who asked for it") }

    buyer = access.as_buyer(user)
    course = buyer.open_course(db, @id)
    check_is_next(course, @session)

    // A sample can only be in one place at a time, so it's in a session at most once.
    var on_the_floor = Set.of(waiting_bales(db, buyer, @id).values().map(bale => bale.sample_id))
    for done, sample_id in @sample_ids {
      // Only numbers that no trainee has seen are touched.
      invariant every key: (Text, Number) {
        identical(db.bales.row(key), (old db).bales.row(key))
          or (key.0 == @id and not course.has_shown(key.1) and db.bales.row(key)?.owner == buyer.id)
      }

      invariant every i in 0..done { on_the_floor.has(@sample_ids[i]) }
      invariant adds_only(old db, db, @id, @sample_ids, done)
      invariant follows_the_draw(old db, db, @id, @draw, @sample_ids)

      if on_the_floor.has(sample_id) { continue }
      prove @sample_ids.find(sample_id) == done
      sample = buyer.sample(db, sample_id)
      if sample.is_retired { fail calls.invalid("{sample.name} has been retired.") }

      number = fresh_number(db, @id, course, @draw)
      db.bales.insert((@id, number), Private(buyer.id, Bale { sample_id }))
      prove db.sample_under(@id, number) == sample_id
      on_the_floor.add(sample_id)
    }
  }
}

fn fresh_number(db: State, id: Str, course: Course, draw: [Number]) -> Number {
  claim if succeeds {
    not course.has_shown(result) and not db.bales.has((id, result))
  }

  claim if succeeds {
    draw.find(result) is some(place) and every i in 0..place { is_used(db, id, course, draw[i]) }
  }

  for number in draw {
    if not course.has_shown(number) and not db.bales.has((id, number)) { return number }
  }

  fail calls.invalid("This course has used every number. Start another to go on.")
}

export mutation put_back(user: User, edit db: State, id: Text, number: Number) {
  course = access.as_buyer(user).open_course(db, id)
  if course.has_shown(number) {
    fail calls.invalid("Trainees have already been shown bale {number}, so it has to stay.")
  }

  db.bales.remove((id, number))
}

// The bales that are laid out for the next session, which no trainee knows about yet.
pub fn waiting_bales(db: State, buyer: Buyer, id: Str) -> Map<Number, Bale> {
  course = buyer.course(db, id)
  var bales = buyer.bales(db, id)
  bales.retain((number, _) => not course.has_shown(number))
  bales
}

pub fn check_is_next(course: Course, session: Int) {
  if session != course.next_session() {
    fail calls.invalid("The next session is now session {course.next_session()}.")
  }
}
