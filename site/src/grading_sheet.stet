// Where a trainee grades the bales, often on a phone as they walk along the floor.
import editing { Draft }
import icons { Icon }
import ../../share/grades { Grade }
import ../../src/training { BaleId, BaleToGrade, OpenSession }
import ./floor { Tag }
import ./grade_views { NamedGrade }

pub view GradingSheet(course_id: Str, session: OpenSession) {
  // This counts only what the server has saved.
  live graded = session.bales.count(bale => bale.grade is not none)

  <div class="columns">
    <section class="wide">
      <div class="tally">
        <h2>"Session {session.number}"</h2>
        <p role="status" class.success={@graded == session.bales.size}>
          "{@graded} of {session.bales.size} graded and saved"
        </p>
        <progress aria-label="Bales graded" value={@graded} max={session.bales.size}></progress>
      </div>
      <ul class="bales">
        for bale in session.bales {
          <BaleCard id={BaleId { course_id, number: bale.number }} bale={bale}/>
        }
      </ul>
    </section>
    <section>
      <h2>"The scale"</h2>
      <dl class="scale">
        for grade in Grade.all {
          <div><dt><NamedGrade grade={grade}/></dt><dd>{grade.guide}</dd></div>
        }
      </dl>
      <p class="muted">
        "Grade each bale as you find it today. You can change a grade until the session finishes."
      </p>
    </section>
  </div>
}

view BaleCard(id: BaleId, bale: BaleToGrade) {
  // A grade shows as soon as it's pressed, and goes back if it can't be saved.
  live chosen = if Server.training.set_grade.pending_for(id) is some(call) {
    call.grade
  } else {
    bale.grade
  }

  var is_writing = false

  <li class="card" tabindex="-1">
    <Tag number={bale.number}/>
    <div class="choices" role="group" aria-label="Grade for {bale.number}">
      for grade in Grade.all {
        <button
          class="plain grade-{grade.name}"
          aria-label="{grade.letter}, {grade.title}, for {bale.number}"
          aria-pressed={@chosen == grade}
          on.click={Server.training.set_grade(id, grade)}
        >
          <b>{grade.letter}</b><small>{grade.title}</small>
        </button>
      }
    </div>
    <div class="extras">
      if @chosen is not none {
        <button
          class="ghost icon"
          aria-label="Clear the grade for {bale.number}"
          title="Clear the grade"
          on.click={Server.training.set_grade(id, none)}
        >
          <Icon name={icons.eraser}/>
        </button>
      }
      <button class="ghost" aria-label="Note on {bale.number}" on.click={@is_writing = true}>
        <Icon name={icons.pencil}/>"Note"
      </button>
    </div>
    if @is_writing {
      <NoteForm id={id} bale={bale} on.close={@is_writing = false}/>
    } else if not bale.note.is_blank() {
      <p class="note muted">{bale.note}</p>
    }
  </li>
}

view NoteForm(id: BaleId, bale: BaleToGrade, on.close) {
  var draft = Draft.of(bale.note)

  <form
    class="note"
    edits={edit @draft}
    key={bale.number}
    on.submit={
      await Server.training.set_note(id, form)
      on.close()
    }
  >
    <div>
      <label>"What did you notice?" <textarea value={edit @draft} autofocus></textarea></label>
    </div>
    <footer>
      <button type="button" on.click={on.close()}>"Cancel"</button>
      <button class="primary">"Save note"</button>
    </footer>
  </form>
}
