// The forms for a case's dates.
import editing { Draft }
import widgets/dialog
import ../../src/cases { CaseDetails, OwnCase }
import ./clock
import ./layout { Field }

pub view CaseFields(edit draft: Draft<CaseDetails>) {
  <Field
    label="Day you filed"
    type="date"
    max={clock.today}
    value={edit @draft.filed}
    required
    autofocus
  />
  <Field
    label="Day you heard back"
    hint="Leave this empty if you're still waiting."
    type="date"
    max={clock.today}
    value={edit @draft.decided}
  />
  <Field
    label="Private note"
    hint="Optional. It's shown only to you."
    value={edit @draft.note}
    data-never-store=""
  />
  <label>
    <input type="checkbox" checked={edit @draft.wants_reminders}/>
    "Email me a week before my case goes silent"
  </label>
}

pub view CaseEditor(case: OwnCase, on.close) {
  var draft = Draft.of(case.details)

  <dialog.AlertDialog aria-label="Edit your case" on.close={on.close()}>
    <form
      edits={edit @draft}
      key={case.id}
      on.submit={
        await Server.cases.correct(case.id, form)
        await on.close()
      }
    >
      <h2>"Edit your case"</h2>
      <CaseFields draft={edit @draft}/>
      <footer>
        <button type="button" on.click={on.close()}>"Cancel"</button>
        <button class="primary">"Save"</button>
      </footer>
    </form>
  </dialog.AlertDialog>
}

pub view DecisionDialog(case: OwnCase, on.close) {
  <dialog.AlertDialog aria-label="The wait is over" on.close={on.close()}>
    <form
      on.submit={
        // allow(unchecked-edit): It only suggests today, and never replaces a saved decision.
        await Server.cases.record_decision(case.id, form)
        await on.close()
      }
    >
      <h2>"The wait is over"</h2>
      <Field
        label="Day you heard back"
        hint="We only ask when, and not what they said."
        name="decided"
        type="date"
        max={clock.today}
        value={clock.today}
        required
      />
      <footer>
        <button type="button" on.click={on.close()}>"Cancel"</button>
        <button class="primary">"Record it"</button>
      </footer>
    </form>
  </dialog.AlertDialog>
}
