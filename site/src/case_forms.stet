// The forms for a case's dates.
import editing { Draft }
import time { Date }
import widgets/toasts
import ../../share/tracks { News, TrackDays }
import ../../src/cases { CaseDetails, OwnCase }
import ./clock
import ./forms { Field, FormDialog }

pub view CaseFields(edit draft: Draft<CaseDetails>) {
  <Field
    label="Day you filed"
    type="date"
    max={clock.today}
    value={edit @draft.filed}
    required
    autofocus
  />
  <Field
    label="Day you heard back"
    hint="Leave this empty if you're still waiting."
    type="date"
    max={clock.today}
    value={edit @draft.decided}
  />
  <TrackFields days={edit @draft.track_days}/>
  <Field
    label="Private note"
    hint="Optional. It's shown only to you."
    value={edit @draft.note}
    data-never-store=""
  />
  <label>
    <input type="checkbox" checked={edit @draft.wants_reminders}/>
    "Email me a week before my case goes silent"
  </label>
}

// Most cases have none of these days, so they're folded away until there is one.
view TrackFields(edit days: Draft<TrackDays>) {
  live has_days = @days.value() != TrackDays {}
  var has_had_days = false

  // They stay open, or clearing the last day would fold them away under the cursor.
  task unfold {
    run while @has_days

    @has_had_days = true
  }

  <details open={@has_had_days}>
    <summary>"Fast-tracked, or asked for papers?"</summary>
    <div class="stack">
      <Field
        label={day_label(:fast_tracked)}
        type="date"
        max={clock.today}
        value={edit @days.fast_tracked}
      />
      <Field label={day_label(:asked)} type="date" max={clock.today} value={edit @days.asked}/>
      <Field label={day_label(:sent)} type="date" max={clock.today} value={edit @days.sent}/>
    </div>
  </details>
}

pub view CaseEditor(case: OwnCase, on.close) {
  var draft = Draft.of(case.details)

  <FormDialog
    title="Edit your case"
    submit_label="Save"
    edits={edit @draft}
    key={case.id}
    on.submit={
      await Server.cases.correct(case.id, form)
      await on.close()
    }
    on.close={on.close()}
  >
    <CaseFields draft={edit @draft}/>
  </FormDialog>
}

pub view DecisionDialog(case: OwnCase, on.close) {
  <DayDialog
    title="The wait is over"
    label="Day you heard back"
    hint="We only ask when, and not what they said."
    on.record={
      await Server.cases.record_decision(case.id, value)

      // The card moves down the page, and may go out of sight.
      toasts.show("Thank you. Your decision is recorded.", kind: :success)
    }
    on.close={on.close()}
  />
}

pub view NewsDialog(case: OwnCase, news: News, on.close) {
  <DayDialog
    title={news_title(news)}
    label={day_label(news)}
    hint={
      if news is :asked and case.details.track_days.asked is not none {
        "This replaces their last request, and clears any day that you sent papers for it."
      } else {
        "This also confirms that you're still waiting."
      }
    }
    on.record={await Server.cases.record_news(case.id, news, value)}
    on.close={on.close()}
  />
}

pub table news_title(news: News) -> Str {
  :fast_tracked => "It's been fast-tracked"
  :asked        => "They've asked for papers"
  :sent         => "I've sent the papers"
}

table day_label(news: News) -> Str {
  :fast_tracked => "Day it was fast-tracked"
  :asked        => "Day they asked for papers"
  :sent         => "Day you sent the papers"
}

view DayDialog(title: Str, label: Str, hint: Str, on.record: Date, on.close) {
  fn record(day: Date) {
    await on.record(day)
    await on.close()
  }

  // allow(unchecked-edit): It only suggests today, and never starts from a saved day.
  <FormDialog
    title={title}
    submit_label="Record it"
    on.submit={await record(form)}
    on.close={on.close()}
  >
    <Field
      label={label}
      hint={hint}
      name="day"
      type="date"
      max={clock.today}
      value={clock.today}
      required
    />
  </FormDialog>
}
