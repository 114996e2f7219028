// The dialogs that add samples and edit one.
import editing { Draft }
import widgets/dialog
import ../../src/samples { ListedSample, SampleDetails }
import ./layout { Field }
import ./stages { StageFields }

// This stays open, since a buyer usually enters a whole shelf at once.
pub view NewSampleDialog(on.close) {
  var draft = Draft<SampleDetails>.blank()
  var last_added: Text? = none

  <dialog.Dialog aria-label="Add samples" on.close={on.close()}>
    <h2>"Add samples"</h2>
    <form
      edits={edit @draft}
      key={1}
      on.submit={
        name = @draft.name.text()
        _ = await Server.samples.add(form)
        @last_added = name
        form.reset()
        Window.focus("sample-name")
      }
    >
      <SampleFields sample={edit @draft}/>
      <p role="status" class="success">
        if @last_added is some(name) { "Added {name}." }
      </p>
      <footer>
        <button type="button" on.click={on.close()}>"Done"</button>
        <button class="primary">"Add"</button>
      </footer>
    </form>
  </dialog.Dialog>
}

pub view EditSampleDialog(sample: ListedSample, on.close) {
  // Once she has begun to type for a stage, the dialog stays with it, whatever other tabs do.
  var begun_on: ListedSample? = none
  live shown = if @begun_on is some(begun) and begun.latest != sample.latest {
    begun
  } else {
    sample
  }

  var draft = Draft.of(@shown.details)

  <dialog.Dialog aria-label="Edit sample" on.close={on.close()}>
    <h2>"Edit sample"</h2>
    <form
      edits={edit @draft}
      key={(sample.id, @shown.latest)}
      on.input={@begun_on = @shown}
      on.submit={
        await Server.samples.update(sample.id, @shown.latest, form)
        on.close()
      }
    >
      <SampleFields sample={edit @draft}/>
      <p class="muted">
        if @shown.stages.size > 1 {
          "This corrects the reference and reasons of stage {@shown.stages.size} only. "
        }
        "A correction applies to your open courses, even to sessions that are over. Closed ones keep their results. If the sample itself has changed, record a change instead."
      </p>
      <footer>
        <button type="button" on.click={on.close()}>"Cancel"</button>
        <button class="primary">"Save"</button>
      </footer>
    </form>
  </dialog.Dialog>
}

view SampleFields(edit sample: Draft<SampleDetails>) {
  <Field label="Name on the shelf" id="sample-name" value={edit @sample.name} required autofocus/>
  <StageFields
    grade_label="Reference grade"
    reference={edit @sample.reference}
    reasons={edit @sample.reasons}
  />
}
