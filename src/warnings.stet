// Spotting that a sample may have changed, while there's still time to record it.
import unicode
import server/backend { User }
import ../share/grades { Grade }
import ./access { Buyer }
import ./course_key
import ./courses
import ./state { Number, State }

// What one trainee gave two successive numbers of a stage.
data Move { from: Grade, to: Grade }

pub type Direction = lower | higher

// `moved` of the `graded_both` trainees went in this direction.
pub data Shift { direction: Direction, moved: Int, graded_both: Int }

// `number` is the later of the two.
pub data Warning {
  key number: Number,
  sample_id: Text,
  name: Text,
  earlier_session: Int,
  later_session: Int,
  shift: Shift,
}

export query list(user: User, db: State, id: Text) -> List<Warning> {
  claim if succeeds { access.runs_course(db, user, id) }

  warnings_for(db, access.as_buyer(user), id)
}

pub fn warnings_for(db: State, buyer: Buyer, id: Str) -> List<Warning> {
  course = buyer.course(db, id)
  if course.phase is :closed { return [] }

  class = courses.trainees_of(db, course).map(trainee => buyer.marks(db, id, trainee.id))
  var warnings = List<Warning>()
  for stage, laid_out in course_key.current_showings(db, buyer, id) {
    compared = laid_out.filter(it => {
      course.is_finished(it.session) and not course.left_out.has(it.number)
    })

    for i in 1..compared.size {
      (earlier, later) = (compared[i - 1], compared[i])
      moves = class.filter_map(marks => Move {
        from: try marks.get(earlier.number)?.grade,
        to: try marks.get(later.number)?.grade,
      })

      shift = shift_in(moves) else continue
      warnings.push(Warning {
        number: later.number,
        sample_id: stage.sample_id,
        name: buyer.sample(db, stage.sample_id).name,
        earlier_session: earlier.session,
        later_session: later.session,
        shift,
      })
    }
  }

  warnings.sorted_by(warning => (unicode.name_key(warning.name), warning.later_session))
}

fn shift_in(moves: [Move]) -> Shift? {
  // The scale starts with the best grade, so a later place in it is a lower grade.
  spec down = moves.count(move => Int(move.to) > Int(move.from))
  spec up = moves.count(move => Int(move.to) < Int(move.from))
  claim (result?.direction == :lower) == (down >= 3 and down > moves.size - down)
  claim (result?.direction == :higher) == (up >= 3 and up > moves.size - up)
  claim if result is some(shift) {
    shift.graded_both == moves.size
      and shift.moved == if shift.direction == :lower { down } else { up }
  }

  // A class that graded both numbers alike never casts doubt on a sample.
  claim if every move in moves { move.from == move.to } { result is none }

  lower = moves.count(move => move.to.points < move.from.points)
  higher = moves.count(move => move.to.points > move.from.points)
  moved = max(lower, higher)
  if moved < 3 or 2 * moved <= moves.size { return none }
  Shift { direction: if lower > higher { :lower } else { :higher }, moved, graded_both: moves.size }
}
