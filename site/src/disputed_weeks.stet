// What a queue's page says about its disputed weeks, and a moderator's buttons for them.
import icons { Icon }
import ../../share/weeks { Week }
import ../../src/disputes
import ../../src/queues { Queue }
import ./words { week_name }

pub view DisputedWeeks(queue: Queue, is_moderator: Bool) {
  if queue.disputed.is_empty() { return }
  <div class="card stack disputes">
    <hgroup>
      <h2>"Disputed weeks"</h2>
      <p>
        "The reports for these weeks are in doubt, so none of them can be the front, and their cases are left out of the typical wait."
      </p>
    </hgroup>
    <ul class="list">
      for week in queue.disputed {
        <li>
          <div>{week_name(week)}</div>
          if is_moderator {
            <button
              class="small"
              aria-label="Lift the mark: {week_name(week)}"
              on.click={await Server.disputes.lift(queue.permit.id, week)}
            >
              "Lift the mark"
            </button>
          }
        </li>
      }
    </ul>
  </div>
}

// `on.mark` lets the chart stay on this week. If it followed the front, a second click would mark
// the new front too.
pub view MarkButton(permit_id: Str, week: Week, on.mark) {
  <button
    class="small"
    on.click={
      on.mark()
      await Server.disputes.mark(permit_id, week)
    }
  >
    <Icon name={icons.flag_off}/>"Mark as disputed"
  </button>
}
