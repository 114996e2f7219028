// The bales of one session, as the buyer knows them.
import locale
import ../../share/grades { Grade }
import ../../src/laying_out { KeyRow }
import ../../src/state { Number, Showing }
import ./grade_views { NamedGrade }

// `earlier` has the times that the same sample was out before this session.
pub data FloorBale {
  key number: Number,
  sample_id: Text,
  name: Text,
  reference: Grade,
  earlier: List<Showing>,
}

pub fn bales_in(key: [KeyRow], session: Int) -> List<FloorBale> {
  var bales = List<FloorBale>()
  for row in key {
    number = row.showings.first_where(showing => showing.session == session)?.number else continue
    earlier = row.showings.filter(showing => showing.session < session)
    bales.push(FloorBale {
      number,
      sample_id: row.sample_id,
      name: row.name,
      reference: row.reference,
      earlier,
    })
  }

  bales.sorted_by(bale => bale.number)
}

pub fn describe_mix(bales: [FloorBale]) -> Text {
  repeats = bales.count(bale => not bale.earlier.is_empty())
  "{bales.size.with_noun("bale", "bales")}: {repeats.with_noun("repeat", "repeats")}, {bales.size - repeats} new"
}

pub view Tag(number: Int) { <span class="tag">{number}</span> }

// `children` is for the row's buttons.
pub view BaleRow(bale: FloorBale, children: view()) {
  <li>
    <Tag number={bale.number}/>
    <div>
      <b>{bale.name}</b>
      <small>
        if bale.earlier.is_empty() {
          "First time out"
        } else {
          were = bale.earlier.map(showing => "{showing.number} in session {showing.session}")
          <span class="repeat">"Repeat"</span> " of {locale.list(were)}"
        }
      </small>
    </div>
    <NamedGrade grade={bale.reference}/>
    children()
  </li>
}
