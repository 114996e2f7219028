// What it takes for bales to get their numbers from the draw. Only proofs can use this file.
part of laying_out

// The new bales have the draw's first unused numbers, in the order that their samples were asked
// for. So what a sample is, and whether it has been out before, plays no part in its number.
spec fn follows_the_draw(
  before: State,
  after: State,
  id: Str,
  draw: [Number],
  sample_ids: [Text],
) -> Bool {
  course = before.courses.row(id) else return false
  skips_none = every number: Number {
    if is_new(before, after, id, number) {
      draw.find(number) is some(place)
        and every i in 0..place { is_used(after, id, course, draw[i]) }
    }
  }

  is_in_order = every a: Number {
    every b: Number {
      if is_new(before, after, id, a)
          and is_new(before, after, id, b)
          and (draw.find(a) else 0) < (draw.find(b) else 0) {
        (turn_of(after, id, sample_ids, a) else 0) < (turn_of(after, id, sample_ids, b) else 0)
      }
    }
  }

  skips_none and is_in_order
}

spec fn is_used(db: State, id: Str, course: Course, number: Number) -> Bool {
  course.has_shown(number) or db.bales.row((id, number)) is not none
}

spec fn is_new(before: State, after: State, id: Str, number: Number) -> Bool {
  before.bales.row((id, number)) is none and after.bales.row((id, number)) is not none
}

// Each new bale is one of the first `count` samples that were asked for.
spec fn adds_only(before: State, after: State, id: Str, sample_ids: [Text], count: Int) -> Bool {
  every number: Number {
    if is_new(before, after, id, number) {
      turn_of(after, id, sample_ids, number) is some(turn) and turn < count
    }
  }
}

spec fn turn_of(db: State, id: Str, sample_ids: [Text], number: Number) -> Int? {
  sample_ids.find(try db.sample_under(id, number))
}
