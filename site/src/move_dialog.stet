// The dialog in which an applicant moves a case to another permit.
import widgets/combobox
import widgets/toasts
import ../../src/cases
import ../../src/my_cases { MyCase }
import ../../src/permits
import ./forms { FormDialog }
import ./search { has_every_word }
import ./words { permit_name }

pub view MoveDialog(mine: MyCase, on.close) {
  var search = ""
  live listed = Server.permits.list()
  live choices = @listed.map(
    all => all
      .filter(permit => permit.details.is_open and permit.id != mine.permit.id)
      .map(permit => combobox.Option { value: permit.id, label: permit_name(permit.details) })
  )
  live matches = @choices.map(all => all.filter(it => has_every_word(it.label, @search)))
  live has_no_choice = @choices?.size == 0

  fn move(permit_id: Text) {
    permit = await Server.cases.move(mine.case.id, permit_id)

    // On a queue's page, the card has gone by now.
    toasts.show("Your case is now under {permit_name(permit.details)}.", kind: :success)
    await on.close()
  }

  // allow(unchecked-edit): Its field starts empty, and never from the saved permit.
  <FormDialog
    title="Move your case"
    submit_label="Move it"
    can_submit={not @has_no_choice}
    on.submit={await move(form)}
    on.close={on.close()}
  >
    <p>
      "It's under {permit_name(mine.permit.details)}. It keeps its days, its note and its reminders, and moving it doesn't confirm it."
    </p>
    <div class="picker">
      <label>
        "Permit to move it to"
        <combobox.SearchableSelect
          name="permit_id"
          options={@matches}
          not_an_option="Choose one of the open permits."
          placeholder="Search by permit or office"
          on.search={@search = value}
          required
          autofocus
        />
      </label>
      if @has_no_choice {
        <small class="hint">"No other permit is open to new cases."</small>
      }
    </div>
  </FormDialog>
}
