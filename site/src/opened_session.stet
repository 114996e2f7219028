// A session that's open or finished: who has graded what, and which bale is which.
import locale
import extra/data_table
import widgets/dialog
import ../../src/course_key { KeyRow }
import ../../src/courses { HeldSession, Overview }
import ../../src/sessions { Progress }
import ../../src/state { Number }
import ./course_parts { TagsLink }
import ./floor { BaleRow, FloorBale }
import ./grade_views { GradeChip }
import ./wide_table { WideTable }

pub view OpenedSession(
  course: Overview,
  rows: List<KeyRow>,
  held: HeldSession,
  progress: List<Progress>,
) {
  live bales = floor.bales_in(course, rows, held.number)

  <header>
    <hgroup>
      <h1>"Session {held.number}"</h1>
      <p>
        if held.is_open { "Open for grading" } else { "Finished" }
        " · {locale.moment_date(held.opened_at)}"
      </p>
    </hgroup>
    <div class="row">
      if held.is_open {
        <TagsLink course_id={course.id} session={held.number}/>
        <FinishButton course_id={course.id} held={held} progress={progress}/>
      } else if held.number == course.sessions.size and course.phase != :closed {
        <button on.click={await Server.sessions.set_open(course.id, held.number, true)}>
          "Reopen session"
        </button>
      }
    </div>
  </header>

  // Trainees may be looking over her shoulder, so until the course closes she has to ask for these.
  <ProgressTable progress={progress} bales={@bales} hides_grades={course.phase != :closed}/>
  <details class="key" open={course.phase is :closed}>
    <summary>"Which is which"</summary>
    <p class="muted">
      "{floor.describe_mix(@bales)}."
      if course.phase != :closed {
        " If one had the wrong tag or got damaged, leave it out of the results."
      }
    </p>
    <ul class="list floor">
      for bale in @bales {
        <BaleRow bale={bale}><LeaveOut course={course} number={bale.number}/></BaleRow>
      }
    </ul>
  </details>
}

view LeaveOut(course: Overview, number: Number) {
  live is_left_out = course.left_out.has(number)
  live verb = if @is_left_out { "Count" } else { "Leave out" }

  if @is_left_out { <span class="badge warning">"Left out"</span> }
  if course.phase != :closed {
    <button
      class="ghost small"
      aria-label="{@verb} {number}"
      on.click={await Server.sessions.set_left_out(course.id, number, not @is_left_out)}
    >
      {@verb}
    </button>
  }
}

view FinishButton(course_id: Str, held: HeldSession, progress: List<Progress>) {
  <button
    class="primary"
    on.click={
      behind = progress.filter(row => row.graded < held.bale_count).map(row => copy row.name)
      detail: Text = "There are still bales to be graded by {locale.list(behind)}."
      if behind.is_empty()
          or await dialog.confirm("Finish already?", detail: detail, accept: "Finish") {
        await Server.sessions.set_open(course_id, held.number, false)
      }
    }
  >
    "Finish session"
  </button>
}

// This many fit on upright A4 beside the longest name, and leave some room for a wider font. A
// bale's column has only a number and grades, so it's narrower than a session's in the key.
const bales_across = 12

view ProgressTable(progress: List<Progress>, bales: List<FloorBale>, hides_grades: Bool) {
  var is_peeking = false
  live columns = [data_table.column("name", "Trainee"), data_table.column("graded", "Graded")]
    + bales.map(bale => data_table.column("{bale.number}", "{bale.number}", has_data: false))
  live table = data_table.table(progress, row => row.id, @columns)

  <section>
    <header>
      <h2>"Grades"</h2>
      if hides_grades {
        <label>
          <input type="checkbox" role="switch" checked={edit @is_peeking}/>"Show the grades"
        </label>
      }
    </header>
    <WideTable
      table={@table}
      label="Grades"
      empty="Nobody is on this course."
      across={bales_across}
      class="pin-first progress"
    >
      view cell(row, field) {
        if field == "name" {
          <b>{row.name}</b>
        } else if field == "graded" {
          <span class.success={row.graded == bales.size}>"{row.graded} of {bales.size}"</span>
        } else if row.grades.first_where(given => "{given.number}" == field) is some(given) {
          if hides_grades and not @is_peeking { "✓" } else { <GradeChip grade={given.grade}/> }
        } else {
          <span class="muted">"–"</span>
        }
      }
    </WideTable>
  </section>
}
