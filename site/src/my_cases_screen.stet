// All of an applicant's own cases.
import icons { Icon }
import widgets/menus
import ../../src/my_cases
import ../../src/permits { ListedPermit }
import ./case_card { CaseCard }
import ./layout { Shell }
import ./words { permit_name }

view MyCasesScreen() at "/cases" in Shell {
  live cases = await Server.my_cases.list()
  live listed = await Server.permits.list()
  live open_permits = @listed.filter(permit => permit.details.is_open)

  <title>"My cases"</title>
  <header>
    <hgroup><h1>"My cases"</h1><p>"Others see their dates, without your name."</p></hgroup>
    if not @open_permits.is_empty() { <AddMenu choices={@open_permits}/> }
  </header>
  if @cases.is_empty() {
    <p class="empty">"You have no cases yet. Add the day you filed, and see where you stand."</p>
  }
  for mine in @cases key mine.case.id {
    <CaseCard mine={mine}>
      <h2><a href="/queues/{mine.permit.id}">{mine.permit.details.name}</a></h2>
      <span>{mine.permit.details.office}</span>
    </CaseCard>
  }
}

view AddMenu(choices: [ListedPermit]) {
  <menus.Menu class="primary">
    view label() { <Icon name={icons.plus}/>"Add a case" }
    for permit in choices {
      <menus.MenuLink href="/queues/{permit.id}/add">{permit_name(permit.details)}</menus.MenuLink>
    }
  </menus.Menu>
}
