// Scenes for what the tracks do to the queue in town.tests.
import test_tabs { BrowserTab, css, open_tab }
import server/scenarios { wait }
import ../share/tracks { track_days }
import ../share/weeks { day, week_of }
import ./case_lists
import ./cases { CaseDetails }
import ./disputes
import ./helpers {
  case_filed, correct_days, dates, invited, joined, queue_of, record, record_on_card, signed_in,
}
import ./main { play }
import ./town { Town, figures }

with scenarios, test_tabs

// Three new people, whose decisions came 10, 14 and 20 days after they were fast-tracked.
fn add_three_fast_tracked(town: Town) {
  for (name, filed, fast_tracked, decided) in [
    ("eve", "01", "01", "11"), ("fay", "02", "05", "19"), ("gus", "03", "10", "30"),
  ] {
    details = CaseDetails {
      ..dates("2027-03-{filed}", "2027-03-{decided}"),
      track_days: track_days(fast_tracked: "2027-03-{fast_tracked}"),
    }

    _ = joined(name).send(Server.cases.add(town.work, details))
  }
}

test "three fast-tracked decisions move no figure, and are drawn as a fourth kind" {
  play(() => {
    town = Town()
    add_three_fast_tracked(town)
    expect figures(town) == "2026-11-23, 2 skipped, 112 days of 7"

    tab = open_tab("/")
    expect tab.texts(css(".totals"))
      == ["8 decided · 6 waiting, of whom 2 seem skipped · 3 fast-tracked"]
    expect tab.count(css(".sketch > :last-child .fast")) == 1
    tab.click("Work")
    expect tab.is_visible("Besides 8 decided and 2 silent, and 3 fast-tracked")
    expect tab.texts(css(".week:has(.fast) .total")) == ["3"]
    expect tab.count(css(".week:has(.fast) .part")) == 1
    tab.click("Week of Mar 1, 2027: 0 decided, 0 waiting, 0 silent, 3 fast-tracked")
    expect tab.is_visible("Too few to tell. A week needs 3 counted cases, and this has 0.")
  })
}

test "a week that has only fast-tracked cases can be disputed" {
  play(() => {
    town = Town()
    add_three_fast_tracked(town)
    mo = invited("mo", :moderator).open_tab(town.queue_page())
    mo.click(css(".week:has(.fast) input"))
    mo.click("Mark as disputed")
    expect queue_of(town.work).disputed == [week_of(day("2027-03-01"))]
  })
}

test "a case that's fast-tracked stops counting in its week, which can move the front either way" {
  play(() => {
    town = Town()
    record(town.di, "2026-12-06", :fast_tracked, "2027-03-31")
    expect figures(town) == "2026-11-30, 3 skipped, 112 days of 7"
    expect open_tab(town.queue_page()).texts(css(".week-summary strong"))
      == ["Week of Nov 30, 2026: 2 decided, 1 waiting, 0 silent, 1 fast-tracked"]

    correct_days(town.di, "2026-12-06", track_days())
    expect figures(town) == "2026-11-23, 2 skipped, 112 days of 7"
    record(town.cy, "2026-11-29", :fast_tracked, "2027-03-31")
    expect figures(town) == "2026-11-02, 0 skipped, 112 days of 7"
  })
}

test "a case that was asked for papers is counted as waiting, but isn't drawn as skipped" {
  play(() => {
    town = Town()
    record(town.di, "2026-11-03", :asked, "2027-01-20")
    expect figures(town) == "2026-11-23, 1 skipped, 112 days of 7"

    tab = open_tab("/")
    expect tab.count(css(".sketch .skipped")) == 1
    tab.click("Work")
    tab.click("Week of Nov 2, 2026: 3 decided, 1 waiting, 0 silent")
    expect tab.texts(css(".week:has(.skipped) .day")) == ["9"]
    expect tab.texts(css(".week:has(.waiting) .day")) == ["2", "23", "30", "11"]
  })
}

fn other_waits(town: Town) -> List<Text> {
  open_tab(town.queue_page()).texts(css(".other-waits dt, .other-waits dd"))
}

// What the first card leads with.
fn lead(tab: BrowserTab) -> Text { tab.texts(css(".case strong"))[0] }

fn likely_days(tab: BrowserTab) -> List<Text> { tab.texts(css(".estimate b")) }

test "a fast-tracked case's likely day follows its clock, and the fast track's own wait" {
  play(() => {
    town = Town()
    add_three_fast_tracked(town)
    expect other_waits(town) == [
      "Fast track: typically 14 days",
      "The median of 3 recent decisions, from the day of fast-tracking, or of sending papers if that came later",
    ]

    ann = town.ann.open_tab(town.queue_page())
    expect ann.is_visible("The median of 7 recent decisions in the ordinary line")
    record_on_card(ann, ".case.waiting", "It's been fast-tracked", "2027-03-25")
    expect likely_days(ann) == ["Apr 8, 2027"]
    expect lead(ann) == "It's fast-tracked" and ann.is_visible("7 weeks behind the front.")
    record_on_card(ann, ".case.waiting", "They've asked for papers", "2027-03-26")
    expect likely_days(ann).is_empty() and lead(ann) == "The office is waiting for papers"
    record_on_card(ann, ".case.waiting", "I've sent the papers", "2027-03-30")
    expect likely_days(ann) == ["Apr 13, 2027"] and lead(ann) == "It's fast-tracked"

    invited("mo", :moderator).send(Server.disputes.mark(town.work, week_of(day("2027-03-01"))))
    wait(5s)
    expect other_waits(town).is_empty() and likely_days(ann).is_empty()
  })
}

// Three of the decisions came 20, 25 and 30 days after papers were sent.
fn correct_three_to_papers(town: Town) {
  correct_days(town.bo, "2026-11-04", track_days(asked: "2027-01-10", sent: "2027-01-21"))
  correct_days(town.cy, "2026-11-08", track_days(asked: "2027-01-10", sent: "2027-01-23"))
  correct_days(town.ann, "2026-11-09", track_days(asked: "2027-01-10", sent: "2027-01-23"))
}

test "the papers track has its own wait, and gives a likely day though the front has passed" {
  play(() => {
    town = Town()
    correct_three_to_papers(town)
    correct_days(town.di, "2026-11-03", track_days(asked: "2027-01-20", sent: "2027-03-20"))
    expect figures(town) == "2026-11-23, 1 skipped, 114 days of 4"
    expect other_waits(town) == [
      "Papers track: typically 25 days",
      "The median of 3 recent decisions, from the day that the papers were sent",
    ]
    expect likely_days(town.di.open_tab("/cases")) == ["Apr 14, 2027"]

    // A decision that has no clock is in neither wait.
    correct_days(town.ann, "2026-11-09", track_days(asked: "2027-01-10"))
    expect figures(town) == "2026-11-23, 1 skipped, 114 days of 4"
    expect other_waits(town).is_empty() and likely_days(town.di.open_tab("/cases")).is_empty()
  })
}

test "someone whose papers the office is waiting for isn't told that they seem skipped" {
  play(() => {
    town = Town()
    record(town.di, "2026-11-03", :asked, "2027-01-20")
    di = town.di.open_tab("/cases")
    expect lead(di) == "The office is waiting for papers"
    expect di.texts(css(".case:first-of-type p")) == [
      "Filed Nov 3, 2026 · 148 days so far",
      "Papers asked for Jan 20, 2027",
      "Record the day you send them, and your wait is measured from then.",
      "3 weeks ahead of the front.",
    ]
    expect di.count(css(".skipped")) == 0
  })
}

test "a case is overdue after more than twice its track's wait, and only its own card says so" {
  play(() => {
    town = Town()
    correct_three_to_papers(town)
    correct_days(town.di, "2026-11-03", track_days(asked: "2027-01-20", sent: "2027-02-09"))
    di = town.di.open_tab("/cases")
    expect lead(di) == "The papers are sent" and di.count(css(".advice")) == 0

    correct_days(town.di, "2026-11-03", track_days(asked: "2027-01-20", sent: "2027-02-08"))
    wait(5s)
    expect lead(di) == "It's overdue" and likely_days(di).is_empty()
    expect di.texts(css(".advice")) == ["What you can do: Write to room 4."]
    expect figures(town) == "2026-11-23, 1 skipped, 114 days of 4"
    week = week_of(day("2026-11-03"))
    expect not town.bo.post_call(Server.case_lists.list(town.work, :filed_in(week)))
      .contains("overdue")

    record_on_card(di, ".overdue", "They've asked for papers", "2027-03-30")
    expect lead(di) == "The office is waiting for papers" and di.count(css(".advice")) == 0
    expect case_filed(town.di, "2026-11-03").case.details.track_days
      == track_days(asked: "2027-03-30")
  })
}

test "a fast-tracked case is overdue from midnight in UTC, until it goes silent" {
  play(() => {
    town = Town()
    record(town.ann, "2027-01-12", :fast_tracked, "2027-03-03")
    add_three_fast_tracked(town)
    wait(14h + 50m)
    tab = town.ann.open_tab("/cases")
    expect lead(tab) == "It's fast-tracked"
    wait(11m)
    expect lead(tab) == "It's overdue"
    tab.close()

    wait(24h * 30)
    ann = signed_in("ann").open_tab("/cases")
    expect lead(ann) == "It's fast-tracked" and ann.has_text(css(".silent"), "has gone silent")
    expect not other_waits(town).is_empty()
  })
}

test "without its own track's wait, a case has no likely day and is never overdue" {
  play(() => {
    town = Town()
    add_three_fast_tracked(town)
    correct_days(town.di, "2026-11-03", track_days(asked: "2026-11-03", sent: "2026-11-03"))
    mine = case_filed(town.di, "2026-11-03")
    expect mine.likely_day is none and not mine.is_overdue
  })
}

test "the nameless lists show each case's track and days, and only an ordinary one is next in line" {
  play(() => {
    town = Town()
    add_three_fast_tracked(town)
    record(town.ann, "2027-01-12", :fast_tracked, "2027-03-25")
    record(town.di, "2026-11-03", :asked, "2027-01-20")
    tab = town.bo.open_tab(town.queue_page())
    next_in_line: List<Text> = ["Nov 29, 2026", "Dec 2, 2026", "Dec 6, 2026"]
    expect tab.texts(css("tbody tr > :first-child")) == next_in_line
    record(town.di, "2026-11-03", :sent, "2027-03-20")
    wait(5s)
    expect tab.texts(css("tbody tr > :first-child")) == next_in_line

    tab.click("Latest decisions")
    expect tab.texts(css("tr:has(.track small) .track > *")) == [
      "Fast track", "Fast-tracked Mar 10, 2027",
      "Fast track", "Fast-tracked Mar 5, 2027",
      "Fast track", "Fast-tracked Mar 1, 2027",
    ]
    expect tab.texts(css("tr:has(.track small) > :first-child"))
      == ["Mar 3, 2027", "Mar 2, 2027", "Mar 1, 2027"]

    tab.click("Week of Nov 2, 2026: 3 decided, 1 waiting, 0 silent")
    expect tab.texts(css("tr:has(.track small) :is(.status, .track > *)"))
      == ["Waiting", "Papers track", "Papers asked for Jan 20, 2027", "Papers sent Mar 20, 2027"]
  })
}
