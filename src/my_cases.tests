import test_tabs { css, open_tab }
import server/scenarios { becomes_true }
import ./cases { CaseDetails }
import ./helpers { cases_of, dates, join_by_form, joined, listed, sign_in_by_form, signed_in }
import ./main { play }
import ./people
import ./town { Town }

with scenarios, test_tabs

test "a visitor joins on the way to adding a case, and is told where they stand" {
  play(() => {
    tab = open_tab(Town().queue_page())
    tab.click("Add my case")
    join_by_form(tab, "eve")
    tab.type("Day you filed", "2026-12-20")
    tab.type("Private note", "Receipt 17")
    tab.click("See where I stand")
    expect tab.texts(css(".case strong")) == ["3 weeks behind the front"]
    expect tab.texts(css(".about p")) == ["Filed Dec 20, 2026 · 101 days so far", "Receipt 17"]
    expect tab.texts(css(".week:has(.you) .day")) == ["14"]
  })
}

test "each applicant is told how far ahead of the front they are, or behind it" {
  play(() => {
    town = Town()
    cy = town.cy.open_tab("/cases")
    expect cy.texts(css(".case strong")) == [
      "2 weeks ahead of the front",
      "At the front",
      "1 week behind the front",
      "Decided after 101 days",
    ]

    // Cy's early case is silent, so only Di is told to chase theirs.
    expect cy.count(css(".advice")) == 0 and cy.count(css(".case.silent")) == 1
    di = town.di.open_tab("/cases")
    expect di.texts(css(".case.skipped strong")) == ["3 weeks ahead of the front"]
    expect di.texts(css(".advice")) == ["What you can do: Write to room 4."]
  })
}

test "a case is measured against its own permit's front, and shown in that queue alone" {
  play(() => {
    (town, _) = (Town(), listed("Study"))
    tab = town.ann.open_tab("/cases")
    tab.click("Add a case")
    tab.click("Study, Town hall")
    tab.type("Day you filed", "2027-01-13")
    tab.click("See where I stand")
    expect tab.texts(css(".case strong")) == ["No front yet"]
    tab.click("My cases")
    expect tab.texts(css(".case.waiting strong")) == ["7 weeks behind the front", "No front yet"]
  })
}

test "a mistake is explained, and what was typed stays" {
  play(() => {
    tab = joined("ann").open_tab("/queues/{listed("Work")}/add")
    tab.type("Day you filed", "2027-01-06")
    tab.type("Day you heard back", "2027-01-05")
    tab.click("See where I stand")
    expect tab.is_visible("You can't have heard back before you filed.")
    expect tab.value("Day you filed") == "2027-01-06"
    tab.click("Cancel")
    tab.click("My cases")
    expect tab.has_text(css("main"), "You have no cases yet.")
  })
}

test "a note can have 200 characters, however many bytes they take" {
  play(() => {
    ann = joined("ann")
    tab = ann.open_tab("/queues/{listed("Work")}/add")
    tab.type("Day you filed", "2027-01-06")
    tab.type("Private note", "é".repeat(201))
    tab.click("See where I stand")
    expect tab.is_visible("Keep the note to 200 characters.") and cases_of(ann).is_empty()

    tab.type("Private note", "é".repeat(200))
    tab.click("See where I stand")
    expect cases_of(ann).map(it => Text(it.details.note)) == ["é".repeat(200)]
  })
}

test "a form is hidden when its session ends, and is as it was once its owner signs in again" {
  play(() => {
    (admin, tab) = (signed_in("admin"), joined("ann").open_tab("/queues/{listed("Work")}/add"))
    tab.type("Day you filed", "2027-01-06")
    tab.type("Private note", "Receipt 17")
    admin.send(Server.people.set_disabled("ann@example.com", true))
    expect becomes_true(1m, () => tab.is_visible("Your session has ended."))
    expect not tab.is_visible("Day you filed") and not tab.is_visible("Private note")

    admin.send(Server.people.set_disabled("ann@example.com", false))
    sign_in_by_form(tab, "ann")
    expect tab.value("Day you filed") == "2027-01-06" and tab.value("Private note") == "Receipt 17"
    tab.click("See where I stand")
    expect cases_of(signed_in("ann")).map(it => it.details)
      == [CaseDetails { ..dates("2027-01-06"), note: "Receipt 17" }]
  })
}

test "on a queue's page, undecided cases come before the chart, and decided ones after it" {
  play(() => {
    town = Town()
    tab = town.ann.open_tab(town.queue_page())
    (case, chart) = ("Your case", "Cases by filing week")
    expect tab.texts(css("main h2")) == [case, chart, case, case, case, case]
    expect tab.texts(css(".case strong"))[0] == "7 weeks behind the front"

    tab.click("I've heard back")
    tab.click("Record it")
    expect tab.texts(css("main h2")) == [chart, case, case, case, case, case]
    expect tab.is_visible("Thank you. Your decision is recorded.")
  })
}
