// A queue in brief, with a small copy of its chart.
import ../../src/queues { Queue }
import ./bar { Bar }
import ./chart_columns { scale_for }
import ./words { week_name }

pub view QueueCard(queue: Queue) {
  live scale = scale_for(queue.piles)

  <article class="card queue">
    <div class="row spread">
      <h3><a href="/queues/{queue.permit.id}">{queue.permit.details.name}</a></h3>
      if not queue.permit.details.is_open { <span class="badge">"Closed"</span> }
    </div>
    <p>
      <small class="muted">"The office has reached"</small>
      <strong>{queue.front.map(week => week_name(week)) else "No week yet"}</strong>
    </p>
    <div class="sketch" aria-hidden="true" style.--weeks={queue.piles.size}>
      for pile in queue.piles {
        <span class.front={pile.week == queue.front}>
          <Bar pile={pile} front={queue.front} scale={@scale}/>
        </span>
      }
    </div>
    <p class="muted totals">{totals(queue)}</p>
  </article>
}

fn totals(queue: Queue) -> Text {
  if queue.piles.is_empty() { return "No cases yet" }
  counts = "{queue.piles.sum(pile => pile.decided)} decided · {queue.piles.sum(pile => pile.waiting)} waiting"
  if queue.skipped_count == 0 { return counts }
  "{counts}, of whom {queue.skipped_count.with_noun("seems", "seem")} skipped"
}
