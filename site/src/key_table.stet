// The buyer's record of a whole course: each stage of each sample, and its number in each session.
import icons { Icon }
import extra/data_table
import ../../src/course_key { KeyRow }
import ../../src/courses { Overview }
import ../../src/warnings { Warning }
import ./floor { Tag }
import ./grade_views { GradeChip }
import ./warning_list { WarningList }
import ./wide_table { WideTable }

// This many fit on upright A4 beside the longest name, with a tag and "left out" in each column,
// and leave a little room for a wider font.
const sessions_across = 8

pub view KeyTable(course: Overview, rows: List<KeyRow>, warnings: List<Warning>) {
  var is_shown = false
  live held = course.sessions.size
  live used = rows.filter(row => row.showings.any(showing => showing.session <= @held))
  live with_later_stages = Set.of(@used.filter(row => row.stage > 0).map(row => copy row.sample_id))
  live columns = [data_table.column("name", "Sample"), data_table.column("reference", "Reference")]
    + course.sessions.map(it => {
      data_table.column("{it.number}", "Session {it.number}", has_data: false)
    })

  live table =
    data_table.table(@used, row => "{row.sample_id} {row.stage}", @columns, default_sort: "name")
  live repeated = @used.count(row => floor.counted_before(course, row, @held + 1).size > 1)

  <section class="key">
    <header>
      <hgroup>
        <h2>"Which is which"</h2>
        <p>
          "Out so far: {@used.size.with_noun("sample", "samples")}, {@repeated} more than once."
        </p>
      </hgroup>
      <button aria-expanded={@is_shown} on.click={@is_shown = not @is_shown}>
        if @is_shown {
          <Icon name={icons.eye_off}/>"Hide the key"
        } else {
          <Icon name={icons.eye}/>"Show the key"
        }
      </button>
    </header>
    <WarningList course_id={course.id} warnings={warnings} is_shown={@is_shown}/>
    if @is_shown {
      <WideTable
        table={@table}
        label="Which is which"
        across={sessions_across}
        is_blank={was_not_out}
        class="pin-first"
      >
        view cell(row, field) {
          if field == "name" {
            "{row.name}"
            if @with_later_stages.has(row.sample_id) {
              <small class="muted">" stage {row.stage + 1}"</small>
            }
          } else if field == "reference" {
            <GradeChip grade={row.reference}/>
          } else if row.showings.first_where(it => "{it.session}" == field) is some(showing) {
            <Tag number={showing.number}/>
            if course.left_out.has(showing.number) { <small class="muted">" left out"</small> }
          }
        }
      </WideTable>
    }
  </section>
}

fn was_not_out(row: KeyRow, session: Str) -> Bool {
  row.showings.all(it => "{it.session}" != session)
}
