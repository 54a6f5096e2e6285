// The first screen, which has every queue at a glance.
import icons { Icon }
import ../../src/my_cases
import ../../src/queues { Office }
import ./layout { Shell }
import ./queue_card { QueueCard }

view HomeScreen() at "/" in Shell {
  live offices = await Server.queues.overview()
  live stale_count = await Server.my_cases.stale_count()

  if @stale_count > 0 {
    <div class="alert warning row spread">
      <p>"Are you still waiting? You have {@stale_count.with_noun("case", "cases")} to confirm."</p>
      <a class="button" href="/cases">"Check in"</a>
    </div>
  }
  <hgroup class="hero">
    <h1>"Which week has the office reached?"</h1>
    <p>
      "The office won't say, but together we can tell. Add the day you filed, and see how many weeks stand between you and the front of the line."
    </p>
  </hgroup>
  if @offices.is_empty() {
    <p class="empty">"No permits are listed yet. A moderator adds them under Permits."</p>
  }
  for office in @offices key office.name { <OfficeSection office={office}/> }
  <HowItWorks/>
}

view OfficeSection(office: Office) {
  <section>
    <h2>{office.name}</h2>
    <div class="queues">
      for queue in office.queues key queue.permit.id { <QueueCard queue={queue}/> }
    </div>
  </section>
}

view HowItWorks() {
  <section>
    <h2>"How it works"</h2>
    <div class="columns steps">
      <div>
        <h3><Icon name={icons.calendar_plus}/>"Say when you filed"</h3>
        <p>
          "Your case joins that week's pile. Others see its dates without your name, and only you can change it."
        </p>
      </div>
      <div>
        <h3><Icon name={icons.hourglass}/>"Check in now and then"</h3>
        <p>
          "A waiting case that isn't confirmed for thirty days goes silent, and is left out until its applicant comes back."
        </p>
      </div>
      <div>
        <h3><Icon name={icons.flag}/>"Watch the front move"</h3>
        <p>
          "A week is reached once it has at least three counted cases and over half are decided, unless a moderator disputes it. The latest such week is the front. Fast-tracked cases aren't counted."
        </p>
      </div>
    </div>
  </section>
}
