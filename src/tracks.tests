// Scenes for what the tracks do to the queue in town.tests.
import test_tabs { css, open_tab }
import server/scenarios { anonymous }
import ../share/tracks { track_days }
import ../share/weeks { day, week_of }
import ./account { joined }
import ./cases { CaseDetails, dates }
import ./main { play }
import ./people { invited }
import ./queues
import ./town { Town, correct_days, figures, record }

with scenarios, test_tabs

// Three new people, whose decisions came 10, 14 and 20 days after they were fast-tracked.
fn add_three_rushed(town: Town) {
  for (name, filed, rushed, decided) in [
    ("eve", "01", "01", "11"), ("fay", "02", "05", "19"), ("gus", "03", "10", "30"),
  ] {
    details = CaseDetails {
      ..dates("2027-03-{filed}", "2027-03-{decided}"),
      track_days: track_days(fast_tracked: "2027-03-{rushed}"),
    }

    _ = joined(name).send(Server.cases.add(town.work, details))
  }
}

test "three rushed decisions don't move the front, and are drawn as a fourth kind" {
  play(() => {
    town = Town()
    add_three_rushed(town)
    expect figures(town).starts_with("2026-11-23, 2 skipped")

    tab = open_tab("/")
    expect tab.texts(css(".totals"))
      == ["8 decided · 6 waiting, of whom 2 seem skipped · 3 fast-tracked"]
    expect tab.count(css(".sketch > :last-child .fast")) == 1
    tab.click("Work")
    expect tab.is_visible("Besides 8 decided and 2 silent, and 3 fast-tracked")
    expect tab.texts(css(".week:has(.fast) .total")) == ["3"]
    expect tab.count(css(".week:has(.fast) .part")) == 1
    tab.click("Week of Mar 1, 2027: 0 decided, 0 waiting, 0 silent, 3 fast-tracked")
    expect tab.is_visible("Too few to tell. A week needs 3 counted cases, and this has 0.")
  })
}

test "a week that has only fast-tracked cases can be disputed" {
  play(() => {
    town = Town()
    add_three_rushed(town)
    mo = invited("mo", :moderator).open_tab(town.queue_page())
    mo.click(css(".week:has(.fast) input"))
    mo.click("Mark as disputed")
    expect anonymous().send(Server.queues.one(town.work)).disputed == [week_of(day("2027-03-01"))]
  })
}

test "a case that's fast-tracked stops counting in its week, which can move the front either way" {
  play(() => {
    town = Town()
    record(town.di, "2026-12-06", :fast_tracked, "2027-03-31")
    expect figures(town) == "2026-11-30, 3 skipped, 112 days of 7"
    expect open_tab(town.queue_page()).texts(css(".week-summary strong"))
      == ["Week of Nov 30, 2026: 2 decided, 1 waiting, 0 silent, 1 fast-tracked"]

    correct_days(town.di, "2026-12-06", track_days())
    expect figures(town) == "2026-11-23, 2 skipped, 112 days of 7"
    record(town.cy, "2026-11-29", :fast_tracked, "2027-03-31")
    expect figures(town) == "2026-11-02, 0 skipped, 112 days of 7"
  })
}

test "a case that was asked for papers is counted as waiting, but isn't drawn as skipped" {
  play(() => {
    town = Town()
    record(town.di, "2026-11-03", :asked, "2027-01-20")
    expect figures(town) == "2026-11-23, 1 skipped, 112 days of 7"

    tab = open_tab("/")
    expect tab.count(css(".sketch .skipped")) == 1
    tab.click("Work")
    tab.click("Week of Nov 2, 2026: 3 decided, 1 waiting, 0 silent")
    expect tab.texts(css(".week:has(.skipped) .day")) == ["9"]
    expect tab.texts(css(".week:has(.waiting) .day")) == ["2", "23", "30", "11"]
  })
}
