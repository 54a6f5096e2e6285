// One permit's queue.
import icons { Icon }
import ../../share/piles { Pile }
import ../../share/weeks { Week, week_of }
import ../../src/account
import ../../src/case_lists { CaseList }
import ../../src/my_cases { MyCase }
import ../../src/queues { Queue }
import ../../src/typical_wait { TypicalWait }
import ./bar { Legend }
import ./case_card { CaseCard }
import ./case_table { CaseTabs }
import ./chart { Chart, WeekSummary }
import ./disputed_weeks { DisputedWeeks, MarkButton }
import ./layout { Shell }
import ./sign_in { SignInButton }
import ./totals { totals_of }
import ./words { days_text, permit_name, week_name }

view QueueScreen(id: Text) at "/queues/{id}" in Shell {
  live queue = await Server.queues.one(id)
  live me = await Server.account.me()
  live own = await Server.my_cases.in_queue(id)
  live my_weeks = @own.map(mine => week_of(mine.case.details.filed))
  live is_moderator = @me?.is_moderator == true
  live permit = @queue.permit.details

  <title>{permit_name(@permit)}</title>
  <header>
    <hgroup><h1>{@permit.name}</h1><p>{@permit.office}</p></hgroup>
    if @permit.is_open {
      <a class="button" class.primary={@own.is_empty()} href="/queues/{id}/add">
        <Icon name={icons.plus}/>
        if @own.is_empty() { "Add my case" } else { "Add another case" }
      </a>
    } else {
      <span class="badge">"Closed to new cases"</span>
    }
  </header>
  <OwnCases cases={@own.filter(mine => mine.status is not :decided)}/>
  if @queue.piles.last() is some(newest) {
    <Figures queue={@queue}/>
    <OtherWaits queue={@queue}/>
    <Weeks
      queue={@queue}
      my_weeks={@my_weeks}
      usual_week={@queue.front else newest.week}
      is_signed_in={@me is not none}
      is_moderator={@is_moderator}
    />
  } else {
    <p class="empty">
      "Nobody has added a case yet. Three people who filed in the same week are enough to begin."
    </p>
    <DisputedWeeks queue={@queue} is_moderator={@is_moderator}/>
  }
  <OwnCases cases={@own.filter(mine => mine.status is :decided)}/>
}

view OwnCases(cases: [MyCase]) {
  for mine in cases key mine.case.id { <CaseCard mine={mine}><h2>"Your case"</h2></CaseCard> }
}

// The chart, and the lists that go with it. It shows `usual_week` until someone picks another.
view Weeks(
  queue: Queue,
  my_weeks: [Week],
  usual_week: Week,
  is_signed_in: Bool,
  is_moderator: Bool,
) {
  var picked: Week? = none
  var shown = CaseList.next_in_line
  live week = @picked else usual_week
  live pile = queue.piles.first_where(it => it.week == @week) else Pile { week: @week }

  fn show(list: CaseList) {
    @shown = list
    if list is :filed_in(chosen) { @picked = chosen }
  }

  <div class="card stack">
    <div class="row spread">
      <h2>"Cases by filing week"</h2><Legend has_disputes={not queue.disputed.is_empty()}/>
    </div>
    <Chart
      piles={queue.piles}
      disputed={queue.disputed}
      front={queue.front}
      my_weeks={my_weeks}
      chosen={@week}
      on.choose={show(:filed_in(value))}
    />
    <WeekSummary pile={@pile} disputed={queue.disputed}>
      if is_moderator and @pile.total() > 0 and not queue.disputed.has(@week) {
        <MarkButton permit_id={queue.permit.id} week={@week} on.mark={@picked = @week}/>
      }
    </WeekSummary>
  </div>
  <DisputedWeeks queue={queue} is_moderator={is_moderator}/>
  if is_signed_in {
    <div class="card stack">
      <CaseTabs permit_id={queue.permit.id} week={@week} shown={@shown} on.select={show(value)}/>
    </div>
  } else {
    <div class="card row spread">
      <p>
        "Applicants can see each case's dates: who is next, and who seems to have been skipped."
      </p>
      <SignInButton label="Sign in to see them"/>
    </div>
  }
}

view Figures(queue: Queue) {
  live totals = totals_of(queue.piles)
  live scope = if has_other_waits(queue) { " in the ordinary line" } else { "" }

  <dl class="stats">
    <div class="lead">
      <dt>"The office has reached"</dt>
      if queue.front is some(front) {
        <dd>{week_name(front)}</dd>
        <dd>
          "The front: the latest week that's mostly decided"
          if not queue.disputed.is_empty() { " and isn't disputed" }
        </dd>
      } else {
        <dd>"No week yet"</dd>
        <dd>
          "A week needs three counted cases, over half of them decided"
          if not queue.disputed.is_empty() { ", and no dispute" }
        </dd>
      }
    </div>
    <div>
      <dt>"Typical wait"</dt>
      if queue.typical_wait is some(wait) {
        <dd>{days_text(wait.days)}</dd>
        <dd>"The median of {wait.decision_count} recent decisions{@scope}"</dd>
      } else {
        <dd>"Unknown"</dd>
        <dd>"Too few recent decisions{@scope}"</dd>
      }
    </div>
    <div>
      <dt>"Still waiting"</dt>
      <dd>{@totals.waiting}</dd>
      <dd>
        "Besides {@totals.decided} decided and {@totals.silent} silent"
        if @totals.fast_tracked > 0 { ", and {@totals.fast_tracked} fast-tracked" }
      </dd>
    </div>
    <div>
      <dt>"Seem skipped"</dt>
      <dd>{queue.skipped_count}</dd>
      <dd>"In the ordinary line since before the front"</dd>
    </div>
  </dl>
}

fn has_other_waits(queue: Queue) -> Bool {
  queue.fast_wait is not none or queue.papers_wait is not none
}

view OtherWaits(queue: Queue) {
  if not has_other_waits(queue) { return }
  <dl class="columns other-waits">
    <OtherWait
      name="Fast track"
      typical={queue.fast_wait}
      start="from the day of fast-tracking, or of sending papers if that came later"
    />
    <OtherWait
      name="Papers track"
      typical={queue.papers_wait}
      start="from the day that the papers were sent"
    />
  </dl>
}

view OtherWait(name: Str, typical: TypicalWait?, start: Str) {
  wait = typical else return

  <div>
    <dt>"{name}: typically {days_text(wait.days)}"</dt>
    <dd>"The median of {wait.decision_count} recent decisions, {start}"</dd>
  </div>
}
