// The trainees on a course, and the field that adds one.
import avatar { Avatar }
import icons { Icon }
import text_search
import unicode
import widgets/combobox
import widgets/dialog
import ../../src/courses { Overview, Trainee }
import ../../src/people

pub view Roster(course: Overview) {
  <section>
    <h2>"Trainees"</h2>
    if course.trainees.is_empty() {
      <p class="muted">"Nobody is on this course yet."</p>
    }
    <ul class="list roster" tabindex="-1">
      for trainee in course.trainees { <TraineeRow course={course} trainee={trainee}/> }
    </ul>
    if course.phase != :closed { <div class="picker"><TraineePicker course={course}/></div> }
  </section>
}

view TraineeRow(course: Overview, trainee: Trainee) {
  <li>
    <Avatar name={trainee.name}/>
    <div><b>{trainee.name}</b></div>
    if course.phase != :closed {
      <button
        class="ghost icon small"
        aria-label="Take {trainee.name} off the course"
        on.click={
          question: Text = "Take {trainee.name} off the course?"
          detail =
            "They'll be left out of the results. If you add them again, their grades come back."
          if await dialog.confirm(question, detail: detail, accept: "Take off") {
            await Server.courses.unenroll(course.id, trainee.id)
          }
        }
      >
        <Icon name={icons.x}/>
      </button>
    }
  </li>
}

view TraineePicker(course: Overview) {
  var typed = ""
  live everyone = Server.people.list()
  live matches = (@everyone else [])
    .filter(person => {
      not person.is_disabled
        and not person.is_me
        and not course.trainees.any(trainee => trainee.id == person.id)
        and text_search.contains("{person.name} {person.email}", @typed)
    })
    .sorted_by(person => rank(person.name, @typed))

  <combobox.Combobox
    aria-label="Add a trainee"
    placeholder="Add a trainee by name"
    mode={:auto_highlight}
    no_options="Nobody else matches."
    text={@typed}
    options={@matches}
    on.input={@typed = value}
    on.pick={
      // The field is emptied first, or the page would take the search for text that a refusal lost.
      @typed = ""
      await next_draw()
      Server.courses.enroll(course.id, value.id)
    }
  >
    view row(person) {
      <span>{person.name} " " <small class="muted">{person.email}</small></span>
    }
  </combobox.Combobox>
  <small class="muted">"Not listed? Invite them under " <a href="/people">"People"</a> "."</small>
}

// Enter picks the first suggestion, so a whole name comes before one that only begins the same way.
fn rank(name: Str, typed: Str) -> Int {
  (key, wanted) = (unicode.name_key(name), unicode.name_key(typed))
  if key == wanted { 0 } else if key.starts_with(wanted) { 1 } else { 2 }
}
