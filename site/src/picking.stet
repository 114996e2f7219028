// Choosing a session's samples for the buyer.
import fields
import ../../share/grades { Grade }
import ../../src/course_key { KeyRow }
import ../../src/courses { Overview }
import ./floor

pub data ShelfRow { sample_id: Text, name: Text, reference: Grade, times_out: Int }

pub ShelfRow is fields.Fields

pub type Count = Int where it >= 0, "Enter a whole number, or 0."

pub fn still_on_shelf(course: Overview, rows: [KeyRow], session: Int) -> List<ShelfRow> {
  rows
    .filter(row => row.is_current and not row.is_retired)
    .filter(row => row.showings.all(showing => showing.session < session))
    .map(row => ShelfRow {
      sample_id: row.sample_id,
      name: row.name,
      reference: row.reference,
      times_out: floor.counted_before(course, row, session).size,
    })
}

// Returns the ids of the first samples that fit, or of as many as there are. The repeats are those
// that have been out least, so that consistency is measured on as many samples as it can be.
pub fn pick(shelf: [ShelfRow], repeats: Count, newcomers: Count) -> List<Text> {
  seen = shelf.filter(row => row.times_out > 0).sorted_by(row => row.times_out)
  unseen = shelf.filter(row => row.times_out == 0)
  picked = seen[..min(repeats, seen.size)] + unseen[..min(newcomers, unseen.size)]
  picked.map(row => copy row.sample_id)
}
