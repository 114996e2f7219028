// The buyer's shelf of samples.
import icons { Icon }
import extra/data_table
import ../../src/samples { ListedSample }
import ./grade_views { NamedGrade }
import ./layout { Shell }
import ./paged_table { WholeTable }
import ./sample_forms { EditSampleDialog, NewSampleDialog }
import ./stages { ChangeDialog, StageList }

view SamplesScreen() at "/samples" in Shell {
  live shelf = await Server.samples.list()
  var is_adding = false

  <title>"Samples"</title>
  <header>
    <hgroup>
      <h1>"Samples"</h1>
      <p>"Only you can see these, until you close a course that used them."</p>
    </hgroup>
    <button class="primary" on.click={@is_adding = true}>
      <Icon name={icons.plus}/>"Add samples"
    </button>
  </header>
  if @shelf.is_empty() {
    <p class="empty">"Add each bale that you keep for training, with its reference grade."</p>
  } else {
    <KeptSampleTable shelf={@shelf}/>
  }
  if @is_adding { <NewSampleDialog on.close={@is_adding = false}/> }
}

view KeptSampleTable(shelf: List<ListedSample>) {
  live columns = [
    data_table.column("details.name", "Sample", cell_class: "wrap"),
    data_table.column("details.reference", "Reference"),
    data_table.column("details.reasons", "Why", sortable: false, cell_class: "wrap"),
    data_table.actions_column("Actions", width: 290),
  ]
  live table = data_table.table(shelf, sample => sample.id, @columns, default_sort: "details.name")
  var edited_id: Text? = none
  var changed_id: Text? = none

  <data_table.Search table={@table}/>
  <WholeTable table={@table} label="Samples">
    view cell(sample, field) {
      match field {
        "details.name" => <div class="with-badge">
          <b class.muted={sample.is_retired}>{sample.details.name}</b>
          if sample.is_retired { " " <span class="badge">"Retired"</span> }
        </div>
        "actions" => <SampleButtons
          sample={sample}
          on.edit={@edited_id = sample.id}
          on.record={@changed_id = sample.id}
        />
        "details.reference" => <NamedGrade grade={sample.details.reference}/>
        else => if sample.stages.size > 1 {
          <StageList sample={sample}/>
        } else {
          <span class="muted">{sample.details.reasons}</span>
        }
      }
    }
  </WholeTable>

  // This is always there, since it also says how many samples a search has found.
  <data_table.Footer table={@table} class="screen-only"/>
  if shelf.first_where(sample => sample.id == @edited_id) is some(edited) {
    <EditSampleDialog sample={edited} on.close={@edited_id = none}/>
  }
  if shelf.first_where(sample => sample.id == @changed_id) is some(changed) {
    <ChangeDialog
      sample_id={changed.id}
      name={changed.details.name}
      from={none}
      on.close={@changed_id = none}
    />
  }
}

view SampleButtons(sample: ListedSample, on.edit, on.record) {
  live verb = if sample.is_retired { "Bring back" } else { "Retire" }

  <div class="row-buttons">
    <button class="ghost small" aria-label="Edit {sample.details.name}" on.click={on.edit()}>
      "Edit"
    </button>
    <button
      class="ghost small"
      aria-label="Record a change to {sample.details.name}"
      on.click={on.record()}
    >
      "Record a change"
    </button>
    <button
      class="ghost small"
      aria-label="{@verb} {sample.details.name}"
      on.click={await Server.samples.set_retired(sample.id, not sample.is_retired)}
    >
      {@verb}
    </button>
  </div>
}
