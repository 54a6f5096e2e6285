// One of the applicant's own cases, and where it stands.
import icons { Icon }
import locale
import time
import ../../share/standing { Standing }
import ../../src/my_cases { MyCase }
import ./case_actions { CaseActions, CaseMenu }
import ./clock
import ./words { days_text, track_phrases, weeks_text }

// `children` is the card's heading.
pub view CaseCard(mine: MyCase, children: view()) {
  live details = mine.case.details
  live waited =
    days_text(max(0, time.days_between(@details.filed, @details.decided else clock.today)))
  live lead = lead_of(mine, @waited)
  live is_ordinary = @details.track_days.track() is :ordinary
  live is_passed = @is_ordinary and mine.standing is :ahead(_)

  <article
    class="card case {mine.status.name}"
    class.skipped={mine.seems_skipped}
    class.overdue={mine.is_overdue}
  >
    <div class="about">
      children()
      <p>
        "Filed {locale.date(@details.filed)}" if @details.decided is none { " · {@waited} so far" }
      </p>
      for phrase in track_phrases(@details.track_days) { <p>{phrase}</p> }
      if not @details.note.is_blank() {
        <p class="note"><Icon name={icons.lock}/>{@details.note}</p>
      }
    </div>
    <div class="standing">
      <strong>{@lead.title}</strong>
      <p>{@lead.explanation}</p>
      if @details.decided is none {
        if not @is_ordinary { <p>"{standing_text(mine.standing)}."</p> }
        if not @is_passed and mine.likely_day is some(day) and day >= clock.today {
          <p class="estimate">
            "If yours takes as long as recent ones, you'd hear around "
            <b>{locale.date(day)}</b> "."
          </p>
        }
      }
    </div>
    if (mine.seems_skipped or mine.is_overdue) and not mine.permit.details.advice.is_blank() {
      <p class="advice"><b>"What you can do: "</b>{mine.permit.details.advice}</p>
    }
    if mine.status is not :decided { <div class="row actions"><CaseActions mine={mine}/></div> }
    <div class="corner"><CaseMenu mine={mine}/></div>
  </article>
}

// What a card leads with.
data Lead { title: Text, explanation: Text }

// The first arm that fits is the case's state. Silence changes only its explanation.
fn lead_of(mine: MyCase, waited: Str) -> Lead {
  details = mine.case.details
  standing = standing_text(mine.standing)
  (title, explanation): (Text, Text) = match (details.track_days.track(), mine.standing) {
    _ if details.decided is some(decided) => (
      "Decided after {waited}",
      "You heard back on {locale.date(decided)}. Your dates help everyone behind you.",
    )
    (:fast | :papers, _) if details.track_days.awaits_papers() => (
      "The office is waiting for papers",
      "Record the day you send them, and your wait is measured from then.",
    )
    (:fast | :papers, _) if mine.is_overdue =>
      ("It's overdue", "You've waited more than twice as long as is typical for cases like yours.")
    (:fast, _) => ("It's fast-tracked", "The office is taking your case out of turn.")
    (:papers, _) =>
      ("The papers are sent", "The office has opened your file, and the next move is theirs.")
    (:ordinary, :no_front) => (
      standing,
      "No week has enough undisputed decisions yet. The more people add their dates, the sooner one will.",
    )
    (:ordinary, :ahead(_)) => (
      standing,
      "The office has moved on to people who filed after you, so you seem to have been skipped.",
    )
    (:ordinary, :at_front) =>
      (standing, "The office has reached your week's pile. You could be next.")
    (:ordinary, :behind(_)) => (standing, "The office hasn't reached your week's pile yet.")
  }

  if mine.status is not :silent { return Lead { title, explanation } }
  Lead {
    title,
    explanation: "Your case has gone silent, so it isn't counted. Say whether you're still waiting.",
  }
}

fn standing_text(standing: Standing) -> Text {
  match standing {
    :no_front => "No front yet"
    :ahead(weeks) => "{weeks_text(weeks)} ahead of the front"
    :at_front => "At the front"
    :behind(weeks) => "{weeks_text(weeks)} behind the front"
  }
}
