// Scenes for what the tracks do to the queue in town.tests.
import test_tabs { BrowserTab, css, open_tab }
import server/scenarios { anonymous, wait }
import ../share/tracks { track_days }
import ../share/weeks { day, week_of }
import ./account { joined }
import ./cases { CaseDetails, dates }
import ./disputes
import ./main { play }
import ./people { invited }
import ./queues
import ./town { Town, correct_days, figures, record, record_on_card }

with scenarios, test_tabs

// Three new people, whose decisions came 10, 14 and 20 days after they were fast-tracked.
fn add_three_rushed(town: Town) {
  for (name, filed, rushed, decided) in [
    ("eve", "01", "01", "11"), ("fay", "02", "05", "19"), ("gus", "03", "10", "30"),
  ] {
    details = CaseDetails {
      ..dates("2027-03-{filed}", "2027-03-{decided}"),
      track_days: track_days(fast_tracked: "2027-03-{rushed}"),
    }

    _ = joined(name).send(Server.cases.add(town.work, details))
  }
}

test "three rushed decisions move no figure, and are drawn as a fourth kind" {
  play(() => {
    town = Town()
    add_three_rushed(town)
    expect figures(town) == "2026-11-23, 2 skipped, 112 days of 7"

    tab = open_tab("/")
    expect tab.texts(css(".totals"))
      == ["8 decided · 6 waiting, of whom 2 seem skipped · 3 fast-tracked"]
    expect tab.count(css(".sketch > :last-child .fast")) == 1
    tab.click("Work")
    expect tab.is_visible("Besides 8 decided and 2 silent, and 3 fast-tracked")
    expect tab.texts(css(".week:has(.fast) .total")) == ["3"]
    expect tab.count(css(".week:has(.fast) .part")) == 1
    tab.click("Week of Mar 1, 2027: 0 decided, 0 waiting, 0 silent, 3 fast-tracked")
    expect tab.is_visible("Too few to tell. A week needs 3 counted cases, and this has 0.")
  })
}

test "a week that has only fast-tracked cases can be disputed" {
  play(() => {
    town = Town()
    add_three_rushed(town)
    mo = invited("mo", :moderator).open_tab(town.queue_page())
    mo.click(css(".week:has(.fast) input"))
    mo.click("Mark as disputed")
    expect anonymous().send(Server.queues.one(town.work)).disputed == [week_of(day("2027-03-01"))]
  })
}

test "a case that's fast-tracked stops counting in its week, which can move the front either way" {
  play(() => {
    town = Town()
    record(town.di, "2026-12-06", :fast_tracked, "2027-03-31")
    expect figures(town) == "2026-11-30, 3 skipped, 112 days of 7"
    expect open_tab(town.queue_page()).texts(css(".week-summary strong"))
      == ["Week of Nov 30, 2026: 2 decided, 1 waiting, 0 silent, 1 fast-tracked"]

    correct_days(town.di, "2026-12-06", track_days())
    expect figures(town) == "2026-11-23, 2 skipped, 112 days of 7"
    record(town.cy, "2026-11-29", :fast_tracked, "2027-03-31")
    expect figures(town) == "2026-11-02, 0 skipped, 112 days of 7"
  })
}

test "a case that was asked for papers is counted as waiting, but isn't drawn as skipped" {
  play(() => {
    town = Town()
    record(town.di, "2026-11-03", :asked, "2027-01-20")
    expect figures(town) == "2026-11-23, 1 skipped, 112 days of 7"

    tab = open_tab("/")
    expect tab.count(css(".sketch .skipped")) == 1
    tab.click("Work")
    tab.click("Week of Nov 2, 2026: 3 decided, 1 waiting, 0 silent")
    expect tab.texts(css(".week:has(.skipped) .day")) == ["9"]
    expect tab.texts(css(".week:has(.waiting) .day")) == ["2", "23", "30", "11"]
  })
}

fn other_waits(town: Town) -> List<Text> {
  open_tab(town.queue_page()).texts(css(".other-waits dt, .other-waits dd"))
}

fn likely_days(tab: BrowserTab) -> List<Text> { tab.texts(css(".estimate b")) }

test "a fast-tracked case's likely day follows its clock, and the fast track's own wait" {
  play(() => {
    town = Town()
    add_three_rushed(town)
    expect other_waits(town) == [
      "Fast track: typically 14 days",
      "The median of 3 recent decisions, from the day of fast-tracking, or of sending papers if that came later",
    ]

    ann = town.ann.open_tab(town.queue_page())
    record_on_card(ann, ".case.waiting", "It's been fast-tracked", "2027-03-25")
    expect likely_days(ann) == ["Apr 8, 2027"]
    record_on_card(ann, ".case.waiting", "They've asked for papers", "2027-03-26")
    expect likely_days(ann).is_empty()
    record_on_card(ann, ".case.waiting", "I've sent the papers", "2027-03-30")
    expect likely_days(ann) == ["Apr 13, 2027"]

    invited("mo", :moderator).send(Server.disputes.mark(town.work, week_of(day("2027-03-01"))))
    wait(5s)
    expect other_waits(town).is_empty() and likely_days(ann).is_empty()
  })
}

// Three of the decisions came 20, 25 and 30 days after papers were sent.
fn correct_three_to_papers(town: Town) {
  correct_days(town.bo, "2026-11-04", track_days(asked: "2027-01-10", sent: "2027-01-21"))
  correct_days(town.cy, "2026-11-08", track_days(asked: "2027-01-10", sent: "2027-01-23"))
  correct_days(town.ann, "2026-11-09", track_days(asked: "2027-01-10", sent: "2027-01-23"))
}

test "the papers track has its own wait, and gives a likely day though the front has passed" {
  play(() => {
    town = Town()
    correct_three_to_papers(town)
    correct_days(town.di, "2026-11-03", track_days(asked: "2027-01-20", sent: "2027-03-20"))
    expect figures(town) == "2026-11-23, 1 skipped, 114 days of 4"
    expect other_waits(town) == [
      "Papers track: typically 25 days",
      "The median of 3 recent decisions, from the day that the papers were sent",
    ]
    expect likely_days(town.di.open_tab("/cases")) == ["Apr 14, 2027"]

    // A decision that has no clock is in neither wait.
    correct_days(town.ann, "2026-11-09", track_days(asked: "2027-01-10"))
    expect figures(town) == "2026-11-23, 1 skipped, 114 days of 4"
    expect other_waits(town).is_empty() and likely_days(town.di.open_tab("/cases")).is_empty()
  })
}
