// The forms for a case's dates.
import editing { Draft }
import ../../src/cases { CaseDetails }
import ./clock
import ./layout { Field }

pub view CaseFields(edit draft: Draft<CaseDetails>) {
  <Field
    label="Day you filed"
    type="date"
    max={clock.today}
    value={edit @draft.filed}
    required
    autofocus
  />
  <Field
    label="Day you heard back"
    hint="Leave this empty if you're still waiting."
    type="date"
    max={clock.today}
    value={edit @draft.decided}
  />
  <Field
    label="Private note"
    hint="Optional. It's shown only to you."
    value={edit @draft.note}
    data-never-store=""
  />
}
