// The dialogs in which a moderator lists a permit, or edits one.
import editing { Draft }
import widgets/combobox
import widgets/dialog
import ../../src/permits { ListedPermit, PermitDetails }
import ./layout { Field }
import ./search { has_every_word }

// `offices` are offered as the moderator types, so that an office keeps one spelling.
pub view NewPermitDialog(offices: [Text], on.close) {
  var draft = Draft<PermitDetails>.blank()

  <dialog.AlertDialog aria-label="New permit" on.close={on.close()}>
    <form
      edits={edit @draft}
      key={1}
      on.submit={
        _ = await Server.permits.add(form)
        await on.close()
      }
    >
      <h2>"New permit"</h2>
      <PermitFields draft={edit @draft} offices={offices}/>
      <footer>
        <button type="button" on.click={on.close()}>"Cancel"</button>
        <button class="primary">"List it"</button>
      </footer>
    </form>
  </dialog.AlertDialog>
}

pub view PermitEditor(permit: ListedPermit, offices: [Text], on.close) {
  var draft = Draft.of(permit.details)

  <dialog.AlertDialog aria-label="Edit permit" on.close={on.close()}>
    <form
      edits={edit @draft}
      key={permit.id}
      on.submit={
        await Server.permits.update(permit.id, form)
        await on.close()
      }
    >
      <h2>"Edit permit"</h2>
      <PermitFields draft={edit @draft} offices={offices}/>
      <label>
        <input type="checkbox" role="switch" checked={edit @draft.is_open}/>"Open to new cases"
      </label>
      <footer>
        <button type="button" on.click={on.close()}>"Cancel"</button>
        <button class="primary">"Save"</button>
      </footer>
    </form>
  </dialog.AlertDialog>
}

view PermitFields(edit draft: Draft<PermitDetails>, offices: [Text]) {
  <div>
    <label>
      "Office that handles it"
      <combobox.Combobox
        text={@draft.office.text()}
        options={offices.filter(office => has_every_word(office, @draft.office.text()))}
        form-part={edit @draft.office}
        on.input={editing.enter(edit @draft.office, value)}
        on.pick={editing.enter(edit @draft.office, value)}
        required
        autofocus
      >
        view row(office) { {office} }
      </combobox.Combobox>
    </label>
  </div>
  <Field label="Kind of permit" value={edit @draft.name} required/>
  <div>
    <label>"Advice for anyone who is skipped" <textarea value={edit @draft.advice}/></label>
    <small class="hint">"Optional. Say whom to write to or call, and what to have ready."</small>
  </div>
}
