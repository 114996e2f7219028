// The bales of one session, as the buyer knows them.
import locale
import ../../share/grades { Grade }
import ../../src/course_key { KeyRow }
import ../../src/courses { Overview }
import ../../src/state { Number, Showing }
import ./grade_views { NamedGrade }

// The three lists have the times that the same sample was out before this session. Those in
// `changed_since` were in an earlier stage, and those in `left_out` may have been in any.
pub data FloorBale {
  key number: Number,
  sample_id: Text,
  name: Text,
  reference: Grade,
  repeat_of: List<Showing>,
  changed_since: List<Showing>,
  left_out: List<Showing>,
}

// The times that a stage was out before a session, and that still count. A number that's left out
// makes no pair, so whatever counts repeats goes by this.
pub fn counted_before(course: Overview, row: KeyRow, session: Int) -> List<Showing> {
  row.showings.filter(it => it.session < session and not course.left_out.has(it.number))
}

pub fn bales_in(course: Overview, key: [KeyRow], session: Int) -> List<FloorBale> {
  // A number that's left out never makes a later bale a repeat.
  claim every bale in result {
    every earlier in bale.repeat_of {
      earlier.session < session and not course.left_out.has(earlier.number)
    }
  }

  bales = key.filter_map(row => {
    number = try row.showings.first_where(it => it.session == session)?.number
    changed_since = in_earlier_stages(key, row)
    FloorBale {
      number,
      sample_id: row.sample_id,
      name: row.name,
      reference: row.reference,
      repeat_of: counted_before(course, row, session),
      left_out: (changed_since + row.showings).filter(it => {
        it.session < session and course.left_out.has(it.number)
      }),
      changed_since,
    }
  })

  bales.sorted_by(bale => bale.number)
}

fn in_earlier_stages(key: [KeyRow], row: KeyRow) -> List<Showing> {
  if row.stage == 0 { return [] }
  key
    .filter(other => other.stage < row.stage and other.sample_id == row.sample_id)
    .flat_map(other => copy other.showings)
}

pub fn describe_mix(bales: [FloorBale]) -> Text {
  repeats = bales.count(bale => not bale.repeat_of.is_empty())
  "{bales.size.with_noun("bale", "bales")}: {repeats.with_noun("repeat", "repeats")}, {bales.size - repeats} new"
}

pub view Tag(number: Int) { <span class="tag">{number}</span> }

// `children` is for the row's buttons.
pub view BaleRow(bale: FloorBale, children: view()) {
  <li>
    <Tag number={bale.number}/>
    <div>
      <b>{bale.name}</b>
      <small>
        if not bale.repeat_of.is_empty() {
          <span class="repeat">"Repeat"</span> " of {list_of(bale.repeat_of)}"
        } else if bale.left_out.is_empty() and bale.changed_since.is_empty() {
          "First time out"
        } else {
          "Counts as new"
        }
        if not bale.changed_since.is_empty() {
          " · The sample has changed since {list_of(bale.changed_since)}"
        }
        if not bale.left_out.is_empty() {
          " · {list_of(bale.left_out)} {if bale.left_out.size == 1 { "was" } else { "were" }} left out"
        }
      </small>
    </div>
    <NamedGrade grade={bale.reference}/>
    children()
  </li>
}

fn list_of(showings: [Showing]) -> Text {
  locale.list(showings.map(showing => "{showing.number} in session {showing.session}"))
}
