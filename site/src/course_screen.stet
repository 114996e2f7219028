// A course, as the buyer who runs it sees it.
import editing { Draft }
import locale
import router
import widgets/dialog
import ../../src/closing
import ../../src/course_key { KeyRow }
import ../../src/courses { Overview }
import ../../src/laying_out
import ../../src/warnings
import ./close_dialog { CloseDialog }
import ./course_parts { BackLink, PhaseBadge }
import ./floor
import ./key_table { KeyTable }
import ./layout { Field, Shell }
import ./roster { Roster }

view CourseScreen(id: Text) at "/courses/{id}" in Shell {
  live course = await Server.courses.overview(id)
  live rows = await Server.laying_out.key(id)
  live readiness = await Server.closing.readiness(id)
  live shelf_warnings = await Server.warnings.list(id)
  var is_renaming = false
  var is_closing = false

  <title>{@course.title}</title>
  <BackLink href="/">"Courses"</BackLink>
  <header>
    <div class="row heading"><h1>{@course.title}</h1><PhaseBadge phase={@course.phase}/></div>
    if @course.phase is :closed {
      <a class="button primary" href="/courses/{id}/results">"See the results"</a>
    } else {
      <div class="row">
        <button class="ghost" on.click={@is_renaming = true}>"Rename"</button>
        if @course.sessions.is_empty() { <DeleteButton course={@course}/> }
        if @course.phase is :between_sessions and not @course.sessions.is_empty() {
          <button on.click={@is_closing = true}>"Close course"</button>
        }
      </div>
    }
  </header>
  <div class="columns beside">
    <SessionList course={@course} rows={@rows}/>
    <Roster course={@course}/>
  </div>
  if not @course.sessions.is_empty() {
    <KeyTable course={@course} rows={@rows} warnings={@shelf_warnings}/>
  }
  if @is_closing {
    <CloseDialog readiness={@readiness} on.close={@is_closing = false}/>
  }
  if @is_renaming {
    <RenameDialog course={@course} on.close={@is_renaming = false}/>
  }
}

view SessionList(course: Overview, rows: List<KeyRow>) {
  live next = course.sessions.size + 1
  live waiting = floor.bales_in(course, rows, @next)

  <section class="wide">
    <h2>"Sessions"</h2>
    <ul class="list sessions">
      for held in course.sessions {
        <li>
          <div>
            <a href="/courses/{course.id}/sessions/{held.number}">"Session {held.number}"</a>
            <small>
              "{locale.moment_date(held.opened_at)} · "
              {floor.describe_mix(floor.bales_in(course, rows, held.number))}
            </small>
          </div>
          if held.is_open { <span class="status success">"Open"</span> }
        </li>
      }
      if course.phase != :closed {
        <li>
          <div>
            "Session {@next}"
            <small>
              if @waiting.is_empty() { "Not laid out yet" } else { {floor.describe_mix(@waiting)} }
            </small>
          </div>
          <a
            class="button"
            class.primary={course.phase != :grading}
            href="/courses/{course.id}/sessions/{@next}"
          >
            "Lay out session {@next}"
          </a>
        </li>
      }
    </ul>
  </section>
}

view DeleteButton(course: Overview) {
  <button
    class="ghost"
    on.click={
      if await dialog.confirm("Delete {course.title}?", accept: "Delete", is_destructive: true) {
        await Server.courses.delete(course.id)
        router.replace("/")
      }
    }
  >
    "Delete course"
  </button>
}

view RenameDialog(course: Overview, on.close) {
  var draft = Draft.of(course.title)

  <dialog.Dialog aria-label="Rename course" on.close={on.close()}>
    <form
      edits={edit @draft}
      key={course.id}
      on.submit={
        await Server.courses.rename(course.id, form)
        on.close()
      }
    >
      <Field label="Course name" value={edit @draft} required autofocus/>
      <footer>
        <button type="button" on.click={on.close()}>"Cancel"</button>
        <button class="primary">"Save"</button>
      </footer>
    </form>
  </dialog.Dialog>
}
