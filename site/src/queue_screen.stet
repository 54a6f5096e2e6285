// One permit's queue.
import icons { Icon }
import ../../share/piles { Pile }
import ../../share/weeks { Week, week_of }
import ../../src/my_cases
import ../../src/queues { Queue }
import ./bar { Legend }
import ./case_card { CaseCard }
import ./chart { Chart, WeekSummary }
import ./layout { Shell }
import ./words { week_name }

view QueueScreen(id: Text) at "/queues/{id}" in Shell {
  live queue = await Server.queues.one(id)
  live own = await Server.my_cases.in_queue(id)
  live my_weeks = @own.map(mine => week_of(mine.case.details.filed))
  live permit = @queue.permit.details
  var picked: Week? = none
  live chosen = [@picked, @queue.front, @queue.piles.last()?.week].filter_map(week => week).first()

  <title>"{@permit.name}, {@permit.office}"</title>
  <header>
    <hgroup><h1>{@permit.name}</h1><p>{@permit.office}</p></hgroup>
    if @permit.is_open {
      <a class="button" class.primary={@own.is_empty()} href="/queues/{id}/add">
        <Icon name={icons.plus}/>
        if @own.is_empty() { "Add my case" } else { "Add another case" }
      </a>
    } else {
      <span class="badge">"Closed to new cases"</span>
    }
  </header>
  for mine in @own key mine.case.id { <CaseCard mine={mine}><h2>"Your case"</h2></CaseCard> }
  if @chosen is some(week) {
    <Figures queue={@queue}/>
    <div class="card stack">
      <div class="row spread"><h2>"Cases by filing week"</h2><Legend/></div>
      <Chart
        piles={@queue.piles}
        front={@queue.front}
        my_weeks={@my_weeks}
        chosen={week}
        on.choose={@picked = value}
      />
      <WeekSummary pile={@queue.piles.first_where(it => it.week == week) else Pile { week }}/>
    </div>
  } else {
    <p class="empty">
      "Nobody has added a case yet. Three people who filed in the same week are enough to begin."
    </p>
  }
}

view Figures(queue: Queue) {
  <dl class="stats">
    <div class="lead">
      <dt>"The office has reached"</dt>
      if queue.front is some(front) {
        <dd>{week_name(front)}</dd>
        <dd>"That's the front, the latest week that's mostly decided"</dd>
      } else {
        <dd>"No week yet"</dd>
        <dd>"A week needs three counted cases, over half of them decided"</dd>
      }
    </div>
    <div>
      <dt>"Still waiting"</dt>
      <dd>{queue.piles.sum(pile => pile.waiting)}</dd>
      <dd>
        "Besides {queue.piles.sum(pile => pile.decided)} decided and {queue.piles.sum(pile => pile.silent)} silent"
      </dd>
    </div>
    <div>
      <dt>"Seem skipped"</dt>
      <dd>{queue.skipped_count}</dd>
      <dd>"Waiting since before the front"</dd>
    </div>
  </dl>
}
