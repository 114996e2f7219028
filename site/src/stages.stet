// A sample's stages, the dialog that starts a new one, and the fields that describe one.
import calls
import editing { Draft }
import locale
import widgets/dialog
import ../../share/grades { Grade }
import ../../share/session_ids { SessionId }
import ../../src/samples { ListedSample, Start }
import ../../src/stages { NewChange }
import ../../src/state { Note }
import ./grade_views { GradeChip }

pub view StageList(sample: ListedSample) {
  <ol class="stages">
    for index, stage in sample.stages key index {
      <li>
        <GradeChip grade={stage.reference}/>
        <div>
          <span class="start">"Stage {index + 1} · {describe_start(stage.start)}"</span>
          <span class="muted">{stage.reasons}</span>
        </div>
      </li>
    }
  </ol>
  <TakeBackButton sample={sample}/>
}

fn describe_start(start: Start) -> Text {
  match start {
    :first => "as first kept"
    :recorded(at) => "from {locale.date_time(at)}"
    :session(course, number, at) => "from {describe_session(course, number, at)}"
  }
}

fn describe_session(course: Str, number: Int, opened_at: Moment) -> Text {
  "{course}, session {number} ({locale.moment_date(opened_at)})"
}

view TakeBackButton(sample: ListedSample) {
  live decision = calls.deciding_on(sample)

  <button
    class="link take-back screen-only"
    aria-label="Take back the latest change to {sample.details.name}"
    on.click={
      question: Text = "Take back the latest change to {sample.details.name}?"
      detail = "Its previous reference and reasons return, in your open courses too. Closed ones keep their results."
      if await dialog.confirm(question, detail: detail, accept: "Take back", is_destructive: true) {
        await Server.stages.take_back(@decision.seen)
      }
    }
  >
    "Take back the latest change"
  </button>
}

// `from` is the session that the form starts with, or none for now.
pub view ChangeDialog(sample_id: Str, name: Str, from: SessionId?, on.close) {
  live sessions = Server.stages.sessions()
  var draft = Draft<NewChange>.blank().preset((edit change) => change.session.set(from))

  <dialog.Dialog aria-label="Record a change" on.close={on.close()}>
    <h2>"Record a change to {name}"</h2>
    if @sessions is some(sessions) {
      // The page would otherwise bring this typing back after a reload, with the key hidden.
      <form
        data-never-store=""
        edits={edit @draft}
        key={sample_id}
        on.submit={
          await Server.stages.record(sample_id, form)
          on.close()
        }
      >
        <div>
          <label>
            "Changed from"
            <select value={edit @draft.session} autofocus>
              <option value="">"Now"</option>
              for held in sessions key "{held.id}" {
                <option value="{held.id}">
                  {describe_session(held.course, held.id.session, held.opened_at)}
                </option>
              }
            </select>
          </label>
          <small class="muted">
            "It covers every session of your open and future courses that first opens from then on."
          </small>
        </div>
        <StageFields
          grade_label="New reference grade"
          reference={edit @draft.reference}
          reasons={edit @draft.reasons}
        />
        <footer>
          <button type="button" on.click={on.close()}>"Cancel"</button>
          <button class="primary">"Record"</button>
        </footer>
      </form>
    }
  </dialog.Dialog>
}

pub view StageFields(grade_label: Str, edit reference: Draft<Grade>, edit reasons: Draft<Note>) {
  <div>
    <label>
      {grade_label}
      <select value={edit @reference} required>
        <option value="">"Choose a grade"</option>
        for grade in Grade.all {
          <option value={grade.name}>{grade.label()}</option>
        }
      </select>
    </label>
  </div>
  <div>
    <label>"Why it has that grade" <textarea value={edit @reasons}></textarea></label>
    <small class="muted">"Trainees read this with their results."</small>
  </div>
}
