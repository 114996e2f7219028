// The samples that could still go into the next session.
import fields
import extra/data_table
import ../../share/grades { Grade }
import ../../src/laying_out { KeyRow }
import ./grade_views { GradeChip }

data ShelfRow { sample_id: Text, name: Text, reference: Grade, times_out: Int }

ShelfRow is fields.Fields

fn still_on_shelf(rows: [KeyRow], session: Int) -> List<ShelfRow> {
  rows
    .filter(row => not row.is_retired and row.showings.all(showing => showing.session < session))
    .map(row => ShelfRow {
      sample_id: row.sample_id,
      name: row.name,
      reference: row.reference,
      times_out: row.showings.size,
    })
}

pub view Shelf(course_id: Str, rows: List<KeyRow>, session: Int) {
  live available = still_on_shelf(rows, session)
  live columns = [
    data_table.column("name", "Sample", cell_class: "wrap"),
    data_table.column("reference", "Reference"),
    data_table.column("times_out", "Times out"),
    data_table.actions_column("Actions", width: 96),
  ]
  live table = data_table.table(@available, row => row.sample_id, @columns, default_sort: "name")

  <section>
    <header><h2>"On the shelf"</h2></header>
    if @available.is_empty() {
      <p class="empty">
        <span>
          "There's nothing on the shelf. Add more under " <a href="/samples">"Samples"</a> "."
        </span>
      </p>
    } else {
      <data_table.Table table={@table} label="On the shelf">
        view cell(row, field) {
          match field {
            "name" => "{row.name}"
            "reference" => <GradeChip grade={row.reference}/>
            "times_out" => "{row.times_out}"
            else => <button
              class="small"
              aria-label="Lay out {row.name}"
              on.click={await Server.laying_out.add(course_id, session, [row.sample_id])}
            >
              "Lay out"
            </button>
          }
        }
      </data_table.Table>
      if @table.page_count > 1 { <data_table.Footer table={@table}/> }
    }
  </section>
}
