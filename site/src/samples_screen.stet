// The buyer's shelf of samples.
import editing { Draft }
import icons { Icon }
import extra/data_table
import widgets/dialog
import ../../share/grades { Grade }
import ../../src/samples { ListedSample, SampleDetails }
import ./grade_views { NamedGrade }
import ./layout { Field, Shell }

view SamplesScreen() at "/samples" in Shell {
  live shelf = await Server.samples.list()
  var is_adding = false

  <title>"Samples"</title>
  <header>
    <hgroup>
      <h1>"Samples"</h1>
      <p>"Only you can see these, until you close a course that used them."</p>
    </hgroup>
    <button class="primary" on.click={@is_adding = true}>
      <Icon name={icons.plus}/>"Add samples"
    </button>
  </header>
  if @shelf.is_empty() {
    <p class="empty">"Add each bale that you keep for training, with its reference grade."</p>
  } else {
    <SampleTable shelf={@shelf}/>
  }
  if @is_adding { <NewSampleDialog on.close={@is_adding = false}/> }
}

view SampleTable(shelf: List<ListedSample>) {
  live columns = [
    data_table.column("details.name", "Sample", cell_class: "wrap"),
    data_table.column("details.reference", "Reference"),
    data_table.column("details.reasons", "Why", sortable: false, cell_class: "wrap"),
  ]
  live table = data_table.table(shelf, sample => sample.id, @columns, default_sort: "details.name")

  <data_table.Search table={@table}/>
  <data_table.Table table={@table} label="Samples">
    view cell(sample, field) {
      match field {
        "details.name" => <b>{sample.details.name}</b>
        "details.reference" => <NamedGrade grade={sample.details.reference}/>
        else => <span class="muted">{sample.details.reasons}</span>
      }
    }
  </data_table.Table>
  <data_table.Footer table={@table}/>
}

// This stays open, since a buyer usually enters a whole shelf at once.
view NewSampleDialog(on.close) {
  var draft = Draft<SampleDetails>.blank()
  var last_added: Text? = none

  <dialog.Dialog aria-label="Add samples" on.close={on.close()}>
    <h2>"Add samples"</h2>
    <form
      edits={edit @draft}
      key={1}
      on.submit={
        name = @draft.name.text()
        _ = await Server.samples.add(form)
        @last_added = name
        form.reset()
        Window.focus("sample-name")
      }
    >
      <SampleFields sample={edit @draft}/>
      <p role="status" class="success">
        if @last_added is some(name) { "Added {name}." }
      </p>
      <footer>
        <button type="button" on.click={on.close()}>"Done"</button>
        <button class="primary">"Add"</button>
      </footer>
    </form>
  </dialog.Dialog>
}

view SampleFields(edit sample: Draft<SampleDetails>) {
  <Field label="Name on the shelf" id="sample-name" value={edit @sample.name} required autofocus/>
  <div>
    <label>
      "Reference grade"
      <select value={edit @sample.reference} required>
        <option value="">"Choose a grade"</option>
        for grade in Grade.all {
          <option value={grade.name}>{grade.label()}</option>
        }
      </select>
    </label>
  </div>
  <div>
    <label>"Why it has that grade" <textarea value={edit @sample.reasons}></textarea></label>
    <small class="muted">"Trainees read this with their results."</small>
  </div>
}
