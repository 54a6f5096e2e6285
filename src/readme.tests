// Scenes that keep README.md true.
import test_tabs { BrowserTab, css, open_tab }
import server/scenarios { checkpoint }
import ./helpers {
  addresses, join_by_form, list_by_form, mails_nothing, sign_in_by_form, signed_in,
}
import ./main { play }
import ./people

with scenarios

fn add_case(tab: BrowserTab, filed: Str, decided: Str = "") {
  for link in ["Queues", "Work", "Add my case"] { tab.click(link) }
  tab.type("Day you filed", filed)
  tab.type("Day you heard back", decided)
  tab.click("See where I stand")
}

fn hand_over(tab: BrowserTab, newcomer: Str) {
  for button in ["Your account", "Sign out", "Sign in or join"] { tab.click(button) }
  join_by_form(tab, newcomer)
}

test "the example goes from a new server to an applicant at the front" with test_tabs {
  set_time_limit(2m)
  play(() => {
    tab = open_tab("/")
    tab.click("Sign in or join")
    sign_in_by_form(tab, "admin")
    tab.click("Permits")
    list_by_form(tab, "Town hall", "Work")
    add_case(tab, "2026-11-02", "2026-12-14")
    hand_over(tab, "bo")
    add_case(tab, "2026-11-03", "2026-12-16")
    hand_over(tab, "ann")
    add_case(tab, "2026-11-04")
    expect tab.texts(css(".lead dd"))[0] == "Week of Nov 2, 2026"
    expect tab.texts(css(".standing > *"))
      == ["At the front", "The office has reached your week's pile. You could be next."]
  })
}

test "an invitation to an address that the mailer refuses is saved, but mails nothing" {
  play(() => {
    (admin, since) = (signed_in("admin"), checkpoint())
    admin.send(Server.people.invite("Bo", "b%o@example.com", :applicant))
    expect mails_nothing(since) and addresses() == ["admin@example.com", "b%o@example.com"]
  })
}
