// One permit's queue.
import ../../share/piles { Pile }
import ../../share/weeks { Week }
import ../../src/queues { Queue }
import ./bar { Legend }
import ./chart { Chart, WeekSummary }
import ./layout { Shell }
import ./words { week_name }

view QueueScreen(id: Text) at "/queues/{id}" in Shell {
  live queue = await Server.queues.one(id)
  live permit = @queue.permit.details
  var picked: Week? = none
  live chosen = [@picked, @queue.front, @queue.piles.last()?.week].filter_map(week => week).first()

  <title>"{@permit.name}, {@permit.office}"</title>
  <header>
    <hgroup><h1>{@permit.name}</h1><p>{@permit.office}</p></hgroup>
  </header>
  if @chosen is some(week) {
    <Figures queue={@queue}/>
    <div class="card stack">
      <div class="row spread"><h2>"Cases by filing week"</h2><Legend/></div>
      <Chart piles={@queue.piles} front={@queue.front} chosen={week} on.choose={@picked = value}/>
      <WeekSummary pile={@queue.piles.first_where(it => it.week == week) else Pile { week }}/>
    </div>
  } else {
    <p class="empty">
      "Nobody has added a case yet. Three people who filed in the same week are enough to begin."
    </p>
  }
}

view Figures(queue: Queue) {
  <dl class="stats">
    <div class="lead">
      <dt>"The office has reached"</dt>
      if queue.front is some(front) {
        <dd>{week_name(front)}</dd>
        <dd>"That's the front, the latest week that's mostly decided"</dd>
      } else {
        <dd>"No week yet"</dd>
        <dd>"A week needs three counted cases, over half of them decided"</dd>
      }
    </div>
    <div>
      <dt>"Still waiting"</dt>
      <dd>{queue.piles.sum(pile => pile.waiting)}</dd>
      <dd>
        "Besides {queue.piles.sum(pile => pile.decided)} decided and {queue.piles.sum(pile => pile.silent)} silent"
      </dd>
    </div>
    <div>
      <dt>"Seem skipped"</dt>
      <dd>{queue.skipped_count}</dd>
      <dd>"Waiting since before the front"</dd>
    </div>
  </dl>
}
