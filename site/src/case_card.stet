// One of the applicant's own cases, and where it stands.
import icons { Icon }
import locale
import time
import ../../share/standing { Standing }
import ../../src/my_cases { MyCase }
import ./case_actions { CaseActions, CaseMenu }
import ./clock
import ./words { days_text, track_phrases, weeks_text }

// `children` is the card's heading.
pub view CaseCard(mine: MyCase, children: view()) {
  live details = mine.case.details
  live waited =
    days_text(max(0, time.days_between(@details.filed, @details.decided else clock.today)))
  live is_ordinary = @details.track_days.track() is :ordinary
  live is_passed = @is_ordinary and mine.standing is :ahead(_)

  <article
    class="card case {mine.status.name}"
    class.skipped={mine.seems_skipped}
    class.overdue={mine.is_overdue}
  >
    <div class="about">
      children()
      <p>
        "Filed {locale.date(@details.filed)}" if @details.decided is none { " · {@waited} so far" }
      </p>
      for phrase in track_phrases(@details.track_days) { <p>{phrase}</p> }
      if not @details.note.is_blank() {
        <p class="note"><Icon name={icons.lock}/>{@details.note}</p>
      }
    </div>
    <div class="standing">
      if @details.decided is some(decided) {
        <strong>"Decided after {@waited}"</strong>
        <p>"You heard back on {locale.date(decided)}. Your dates help everyone behind you."</p>
      } else {
        <strong>{state_of(mine)?.title else headline(mine.standing)}</strong>
        <p>{explanation(mine)}</p>
        if not @is_ordinary { <p>"{headline(mine.standing)}."</p> }
        if not @is_passed and mine.likely_day is some(day) and day >= clock.today {
          <p class="estimate">
            "If yours takes as long as recent ones, you'd hear around "
            <b>{locale.date(day)}</b> "."
          </p>
        }
      }
    </div>
    if (mine.seems_skipped or mine.is_overdue) and not mine.permit.details.advice.is_blank() {
      <p class="advice"><b>"What you can do: "</b>{mine.permit.details.advice}</p>
    }
    if mine.status is not :decided { <div class="row actions"><CaseActions mine={mine}/></div> }
    <div class="corner"><CaseMenu mine={mine}/></div>
  </article>
}

// What an undecided case's card leads with, unless the case is ordinary.
table TrackState | title: Str                         | explanation: Str {
  awaits_papers  | "The office is waiting for papers" | "Record the day you send them, and your wait is measured from then."
  overdue        | "It's overdue"                     | "You've waited more than twice as long as is typical for cases like yours."
  fast_tracked   | "It's fast-tracked"                | "The office is taking your case out of turn."
  papers_sent    | "The papers are sent"              | "The office has opened your file, and the next move is theirs."
}

fn state_of(mine: MyCase) -> TrackState? {
  days = mine.case.details.track_days
  match days.track() {
    :ordinary => none
    _ if days.awaits_papers() => :awaits_papers
    _ if mine.is_overdue => :overdue
    :fast => :fast_tracked
    :papers => :papers_sent
  }
}

fn headline(standing: Standing) -> Text {
  match standing {
    :no_front => "No front yet"
    :ahead(weeks) => "{weeks_text(weeks)} ahead of the front"
    :at_front => "At the front"
    :behind(weeks) => "{weeks_text(weeks)} behind the front"
  }
}

fn explanation(mine: MyCase) -> Text {
  if mine.status is :silent {
    return "Your case has gone silent, so it isn't counted. Say whether you're still waiting."
  }

  if state_of(mine) is some(state) { return state.explanation }

  match mine.standing {
    :no_front => "No week has enough undisputed decisions yet. The more people add their dates, the sooner one will."
    :ahead(_) =>
      "The office has moved on to people who filed after you, so you seem to have been skipped."
    :at_front => "The office has reached your week's pile. You could be next."
    :behind(_) => "The office hasn't reached your week's pile yet."
  }
}
