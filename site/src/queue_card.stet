// A queue in brief, with a small copy of its chart.
import ../../src/queues { Queue }
import ./bar { Bar, DisputedSign }
import ./chart_columns { scale_for }
import ./totals { totals_of }
import ./words { week_name, weeks_text }

pub view QueueCard(queue: Queue) {
  live scale = scale_for(queue.piles)

  <article class="card queue">
    <div class="row spread">
      <h3><a href="/queues/{queue.permit.id}">{queue.permit.details.name}</a></h3>
      if not queue.permit.details.is_open { <span class="badge">"Closed"</span> }
    </div>
    <p>
      <small class="muted">"The office has reached"</small>
      <strong>{queue.front.map(week => week_name(week)) else "No week yet"}</strong>
    </p>
    <div class="sketch" aria-hidden="true" style.--weeks={queue.piles.size}>
      for pile in queue.piles {
        is_disputed = queue.disputed.has(pile.week)
        <span class.front={pile.week == queue.front}>
          if is_disputed { <DisputedSign/> }
          <Bar pile={pile} is_disputed={is_disputed} front={queue.front} scale={@scale}/>
        </span>
      }
    </div>
    <p class="muted totals">
      {counts(queue)}
      if not queue.disputed.is_empty() { " · {weeks_text(queue.disputed.size)} disputed" }
    </p>
  </article>
}

fn counts(queue: Queue) -> Text {
  if queue.piles.is_empty() { return "No cases yet" }
  totals = totals_of(queue.piles)
  var text = "{totals.decided} decided · {totals.waiting} waiting"
  if queue.skipped_count > 0 {
    text.add(", of whom {queue.skipped_count.with_noun("seems", "seem")} skipped")
  }

  if totals.fast_tracked > 0 { text.add(" · {totals.fast_tracked} fast-tracked") }
  text
}
