// A course, as the buyer who runs it sees it.
import editing { Draft }
import widgets/dialog
import ../../src/courses { Overview }
import ./course_parts { BackLink, PhaseBadge }
import ./layout { Field, Shell }
import ./roster { Roster }

view CourseScreen(id: Text) at "/courses/{id}" in Shell {
  live course = await Server.courses.overview(id)
  var is_renaming = false

  <title>{@course.title}</title>
  <BackLink href="/">"Courses"</BackLink>
  <header>
    <div class="row"><h1>{@course.title}</h1><PhaseBadge phase={@course.phase}/></div>
    if @course.phase != :closed {
      <div class="row">
        <button class="ghost" on.click={@is_renaming = true}>"Rename"</button>
      </div>
    }
  </header>
  <div class="columns">
    <Roster course={@course}/>
  </div>
  if @is_renaming {
    <RenameDialog course={@course} on.close={@is_renaming = false}/>
  }
}

view RenameDialog(course: Overview, on.close) {
  var draft = Draft.of(course.title)

  <dialog.Dialog aria-label="Rename course" on.close={on.close()}>
    <form
      edits={edit @draft}
      key={course.id}
      on.submit={
        await Server.courses.rename(course.id, form)
        on.close()
      }
    >
      <Field label="Course name" value={edit @draft} required autofocus/>
      <footer>
        <button type="button" on.click={on.close()}>"Cancel"</button>
        <button class="primary">"Save"</button>
      </footer>
    </form>
  </dialog.Dialog>
}
