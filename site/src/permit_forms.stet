// The dialogs in which a moderator lists a permit, or edits one.
import editing { Draft }
import widgets/combobox
import ../../src/permits { ListedPermit, PermitDetails }
import ./forms { Field, FormDialog }
import ./search { has_every_word }

// `offices` are offered as the moderator types, so that an office keeps one spelling.
pub view NewPermitDialog(offices: [Text], on.close) {
  var draft = Draft<PermitDetails>.blank()

  <FormDialog
    title="New permit"
    submit_label="List it"
    edits={edit @draft}
    key={1}
    on.submit={
      _ = await Server.permits.add(form)
      await on.close()
    }
    on.close={on.close()}
  >
    <PermitFields draft={edit @draft} offices={offices}/>
  </FormDialog>
}

pub view PermitEditor(permit: ListedPermit, offices: [Text], on.close) {
  var draft = Draft.of(permit.details)

  <FormDialog
    title="Edit permit"
    submit_label="Save"
    edits={edit @draft}
    key={permit.id}
    on.submit={
      await Server.permits.update(permit.id, form)
      await on.close()
    }
    on.close={on.close()}
  >
    <PermitFields draft={edit @draft} offices={offices}/>
    <label>
      <input type="checkbox" role="switch" checked={edit @draft.is_open}/>"Open to new cases"
    </label>
  </FormDialog>
}

view PermitFields(edit draft: Draft<PermitDetails>, offices: [Text]) {
  <div>
    <label>
      "Office that handles it"
      <combobox.Combobox
        text={@draft.office.text()}
        options={offices.filter(office => has_every_word(office, @draft.office.text()))}
        form-part={edit @draft.office}
        on.input={editing.enter(edit @draft.office, value)}
        on.pick={editing.enter(edit @draft.office, value)}
        required
        autofocus
      >
        view row(office) { {office} }
      </combobox.Combobox>
    </label>
  </div>
  <Field label="Kind of permit" value={edit @draft.name} required/>
  <div>
    <label>"Advice for anyone who is skipped" <textarea value={edit @draft.advice}/></label>
    <small class="hint">"Optional. Say whom to write to or call, and what to have ready."</small>
  </div>
}
