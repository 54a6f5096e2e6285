// Scenes for the buttons on an applicant's own case.
import test_tabs { BrowserTab, css, open_blank_tab }
import server/scenarios { becomes_true, wait }
import ../share/weeks { day }
import ./helpers { cases_of, file, joined, listed, sign_in_by_form, signed_in }
import ./main { play }
import ./town { Town }

with scenarios, test_tabs

// Ann's case, as she finds it after so many days.
fn anns_case_after(days: Int, decided: Str? = none) -> BrowserTab {
  _ = file(joined("ann"), listed("Work"), "2027-01-06", decided)
  wait(24h * days)
  signed_in("ann").open_tab("/cases")
}

fn correct_on_card(tab: BrowserTab, field: Str, text: Str) {
  tab.click("More")
  tab.click("Edit")
  tab.type(field, text)
  tab.click("Save")
}

test "confirming a case keeps it counted for another thirty days" {
  play(() => {
    tab = anns_case_after(29)
    expect tab.is_visible("Confirmed Mar 1, 2027. Goes silent on Mar 31.")
    tab.click("I'm still waiting")
    expect tab.is_visible("Confirmed Mar 30, 2027. Goes silent on Apr 29.")
  })
}

test "a silent case that's confirmed counts again, which can move the front back" {
  play(() => {
    town = Town()
    tab = town.di.open_tab(town.queue_page())
    tab.click(css(".case.silent button", text: "I'm still waiting"))
    expect tab.texts(css(".week:has(.flag) .day")) == ["2"]
    expect tab.texts(css(".case strong"))
      == ["At the front", "3 weeks behind the front", "4 weeks behind the front"]
  })
}

test "one person's decision moves the front on another's screen" {
  play(() => {
    town = Town()
    (ann, di) = (town.ann.open_tab("/cases"), town.di.open_tab("/cases"))
    expect ann.is_visible("7 weeks behind the front")
    di.click(css(".case:last-of-type button", text: "I've heard back"))
    di.type("Day you heard back", "2027-03-26")
    di.click("Record it")
    expect di.is_visible("Decided after 110 days")
    expect becomes_true(5s, () => ann.is_visible("6 weeks behind the front"))
  })
}

test "a decision is offered for the applicant's own today" {
  play(() => {
    _ = file(joined("ann"), listed("Work"), "2027-01-06")
    tab = open_blank_tab()
    tab.set_time_zone("Pacific/Honolulu")
    tab.visit("/cases")
    sign_in_by_form(tab, "ann")
    tab.click("I've heard back")
    tab.click("Record it")
    expect cases_of(signed_in("ann"))[0].details.decided == day("2027-02-28")
    expect not tab.is_visible("I'm still waiting")
  })
}

test "correcting a date doesn't confirm a silent case" {
  play(() => {
    tab = anns_case_after(30)
    correct_on_card(tab, "Day you filed", "2027-01-16")
    expect tab.is_visible("Filed Jan 16, 2027 · 74 days so far")
    expect tab.is_visible("Confirmed Mar 1, 2027. Silent since Mar 31.")
  })
}

test "taking a decision back confirms the case" {
  play(() => {
    tab = anns_case_after(31, decided: "2027-02-01")
    correct_on_card(tab, "Day you heard back", "")
    expect tab.is_visible("Confirmed Apr 1, 2027. Goes silent on May 1.")
  })
}

test "an applicant turns a case's reminders off, and on again" {
  play(() => {
    tab = anns_case_after(0)
    for wants_reminders in [false, true] {
      tab.click("More")
      tab.click("Edit")
      tab.click("Email me a week before my case goes silent")
      tab.click("Save")
      expect cases_of(signed_in("ann"))[0].details.wants_reminders == wants_reminders
    }
  })
}

test "deleting a case asks first" {
  play(() => {
    tab = anns_case_after(0)
    for (answer, left) in [("Cancel", 1), ("Delete it", 0)] {
      tab.click("More")
      tab.click("Delete")
      tab.click(answer)
      expect tab.count(css(".case")) == left
    }
  })
}

test "the first screen asks for a check-in from a week before a waiting case goes silent" {
  (days, decided, is_asked): (Int, Str?, Bool) =
    each((22, none, false), (23, none, true), (40, none, true), (40, some("2027-02-01"), false))
  play(() => {
    tab = anns_case_after(days, decided)
    tab.click("Queues")
    expect tab.is_visible("Are you still waiting? You have 1 case to confirm.") == is_asked
    expect not joined("bo").open_tab("/").has_text(css("main"), "Are you still waiting?")
  })
}
