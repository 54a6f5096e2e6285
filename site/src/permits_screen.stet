// The moderators' list of permits.
import calls
import icons { Icon }
import extra/data_table
import widgets/dialog
import ../../src/permits { ListedPermit }
import ./layout { Shell }
import ./pager { Pager }
import ./permit_forms { NewPermitDialog, PermitEditor }

view PermitsScreen() at "/permits" in Shell {
  live rows = await Server.permits.manage()
  live columns = [
    data_table.column("permit.details.name", "Permit", cell_class: "wrap"),
    data_table.column("permit.details.office", "Office", cell_class: "wrap"),
    data_table.column("permit.details.is_open", "New cases"),
    data_table.column("case_count", "Cases"),
    data_table.actions_column("Actions", width: 160),
  ]
  live table = data_table.table(@rows, row => row.permit.id, @columns)
  live offices = Set.of(@rows.map(row => Text(row.permit.details.office))).into_list()
  var is_adding = false
  var editing_id: Text? = none

  <title>"Permits"</title>
  <header>
    <hgroup>
      <h1>"Permits"</h1><p>"Each kind of permit at each office gets a queue of its own."</p>
    </hgroup>
    <button class="primary" on.click={@is_adding = true}>
      <Icon name={icons.plus}/>"List a permit"
    </button>
  </header>
  <data_table.Table
    table={@table}
    label="Permits"
    empty="List the first permit, and applicants can add their cases."
  >
    view cell(row, field) {
      match field {
        "permit.details.name" => <a href="/queues/{row.permit.id}">{row.permit.details.name}</a>
        "permit.details.is_open" => if row.permit.details.is_open {
          <span class="status success">"Open"</span>
        } else {
          <span class="status">"Closed"</span>
        }
        "actions" => <PermitButtons
          permit={row.permit}
          may_remove={row.case_count == 0}
          on.open={@editing_id = row.permit.id}
        />
        else => "{@table.cell_text(row, field)}"
      }
    }
  </data_table.Table>
  <Pager table={@table}/>

  if @is_adding {
    <NewPermitDialog offices={@offices} on.close={@is_adding = false}/>
  }
  if @rows.first_where(it => it.permit.id == @editing_id) is some(row) {
    <PermitEditor permit={row.permit} offices={@offices} on.close={@editing_id = none}/>
  }
}

view PermitButtons(permit: ListedPermit, may_remove: Bool, on.open) {
  live name = permit.details.name
  live decision = calls.deciding_on(permit)

  <button class="ghost small" aria-label="Edit {@name}" on.click={on.open()}>"Edit"</button>
  if not may_remove { return }
  <button
    class="ghost small"
    aria-label="Remove {@name}"
    on.click={
      if await dialog.confirm("Remove “{@name}”?", accept: "Remove it", is_destructive: true) {
        await Server.permits.remove(@decision.seen)
      }
    }
  >
    "Remove"
  </button>
}
