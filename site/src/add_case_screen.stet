// Adding a case. A visitor who comes here is asked to sign in, and then gets the form.
import editing { Draft }
import router
import ../../src/cases { CaseDetails }
import ../../src/permits
import ./case_forms { CaseFields }
import ./layout { Shell }
import ./words { permit_name }

view AddCaseScreen(id: Text) at "/queues/{id}/add" in Shell {
  live permit = await Server.permits.one(id)
  var draft = Draft<CaseDetails>.blank()

  <title>"Add your case"</title>
  <hgroup><h1>"Add your case"</h1><p>{permit_name(@permit.details)}</p></hgroup>
  <div class="columns" style.column-gap="3rem">
    <form
      class="card"
      edits={edit @draft}
      key={id}
      on.submit={
        _ = await Server.cases.add(id, form)
        router.replace("/queues/{id}")
      }
    >
      <CaseFields draft={edit @draft}/>
      <footer>
        <button type="button" on.click={router.return_to("/queues/{id}")}>"Cancel"</button>
        <button class="primary">"See where I stand"</button>
      </footer>
    </form>
    <div class="stack">
      <hgroup>
        <h2>"What others see"</h2>
        <p>
          "The days on which you filed, last confirmed and heard back, and any on which you were fast-tracked, were asked for papers or sent them. They don't see your name or your note, and nor do the moderators. We never ask what the decision was."
        </p>
      </hgroup>
      <hgroup>
        <h2>"What we ask of you"</h2>
        <p>
          "Come back within every thirty days to say that you're still waiting, and record the day you hear back. This isn't the office's site, and nothing here affects your application."
        </p>
      </hgroup>
    </div>
  </div>
}
