// The samples that could still go into the next session.
import calls
import icons { Icon }
import random
import extra/data_table
import ../../src/course_key { KeyRow }
import ../../src/courses { Overview }
import ../../src/laying_out
import ./grade_views { GradeChip }
import ./layout { Field }
import ./paged_table { PagedTable }
import ./picking { Count, ShelfRow }

pub view Shelf(course: Overview, rows: List<KeyRow>, session: Int) {
  live available = picking.still_on_shelf(course, rows, session)
  live columns = [
    data_table.column("name", "Sample", cell_class: "wrap"),
    data_table.column("reference", "Reference"),
    data_table.column("times_out", "Times out"),
    data_table.actions_column("Actions", width: 96),
  ]
  live table = data_table.table(@available, row => row.sample_id, @columns, default_sort: "name")

  <section>
    <header><h2>"On the shelf"</h2></header>
    if @available.is_empty() {
      <p class="empty">
        <span>
          "There's nothing on the shelf. Add more under " <a href="/samples">"Samples"</a> "."
        </span>
      </p>
    } else {
      <PickForm course_id={course.id} available={@available} session={session}/>
      <PagedTable table={@table} label="On the shelf">
        view cell(row, field) {
          match field {
            "name" => "{row.name}"
            "reference" => <GradeChip grade={row.reference}/>
            "times_out" => "{row.times_out}"
            else => <button
              class="small"
              aria-label="Lay out {row.name}"
              on.click={await Server.laying_out.add(course.id, session, [row.sample_id])}
            >
              "Lay out"
            </button>
          }
        }
      </PagedTable>
    }
  </section>
}

view PickForm(course_id: Str, available: List<ShelfRow>, session: Int) {
  action pick(repeats: Count = 0, newcomers: Count = 0) {
    skip if running

    var shuffled = copy available, dice = random.new(Random.below(1 << 50))
    dice.shuffle(edit shuffled)
    ids = picking.pick(shuffled, repeats, newcomers)
    if ids.is_empty() {
      fail calls.invalid("There are none of those left on the shelf.")
    }

    await Server.laying_out.add(course_id, session, ids)
  }

  <form class="row pick" on.submit={pick(form)}>
    if session > 1 {
      <Field label="Repeats" name="repeats" type="number" min="0" value="4"/>
    }
    <Field label="New" name="newcomers" type="number" min="0" value="4"/>
    <button><Icon name={icons.shuffle}/>"Pick for me"</button>
  </form>
}
