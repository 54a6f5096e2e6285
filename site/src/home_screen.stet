// The first screen, which lists the permits.
import ../../src/permits
import ./layout { Shell }

view HomeScreen() at "/" in Shell {
  live listed = await Server.permits.list()

  <h1>"Which week has the office reached?"</h1>
  if @listed.is_empty() { <p class="empty">"No permits are listed yet."</p> }
  <ul class="list">
    for permit in @listed {
      <li><a href="/queues/{permit.id}">{permit.details.name}</a></li>
    }
  </ul>
}
