import test_tabs { BrowserTab, css, open_tab }
import server/scenarios { becomes_true }
import ../share/weeks { day, monday_of, week_of }
import ./helpers { file, joined, listed }
import ./main { play }
import ./state { max_cases_each }
import ./town { Town }

with scenarios, test_tabs

test "a visitor sees each week's bar, the front and the totals" {
  play(() => {
    town = Town()
    _ = file(town.ann, listed("Study"), "2026-11-23")
    tab = open_tab(town.queue_page())
    expect tab.texts(css(".stats dt + dd")) == ["Week of Nov 23, 2026", "112 days", "6", "2"]
    expect tab.is_visible("Besides 8 decided and 2 silent")
    expect tab.texts(css(".chart .day, .chart .gap"))
      == ["2", "9", "16", "23", "30", "5 empty weeks", "11"]
    expect tab.texts(css(".axis b")) == ["Nov", "Jan"]
    expect tab.texts(css(".chart .total")) == ["4", "3", "4", "4", "1"]
    expect tab.texts(css(".week:has(.flag) .day")) == ["23"]
  })
}

test "each part of a bar is as high as its count" {
  play(() => {
    tab = open_tab(Town().queue_page())
    parts = [
      (1, "decided", 3), (1, "skipped", 1), (2, "decided", 1), (2, "skipped", 1), (2, "silent", 1),
      (4, "decided", 2), (4, "waiting", 1), (4, "silent", 1), (5, "decided", 2), (5, "waiting", 2),
      (7, "waiting", 1),
    ]

    expect tab.count(css(".chart .part")) == parts.size
    one_case = tab.bounding_box(css(".week:last-child .part")).height
    for (column, kind, count) in parts {
      height = tab.bounding_box(css(".week:nth-child({column}) .{kind}")).height
      expect (height / one_case - F64(count)).abs() < 0.05
    }
  })
}

test "choosing a week says why it is or isn't reached" {
  play(() => {
    tab = open_tab(Town().queue_page())
    expect tab.is_visible("Reached, with 2 of 3 counted cases decided.")
    weeks = [
      (
        "Week of Nov 9, 2026: 1 decided, 1 waiting, 1 silent",
        "Too few to tell. A week needs 3 counted cases, and this has 2.",
      ),
      (
        "Week of Nov 16, 2026: 0 decided, 0 waiting, 0 silent",
        "Too few to tell. A week needs 3 counted cases, and this has 0.",
      ),
      (
        "Week of Nov 30, 2026: 2 decided, 2 waiting, 0 silent",
        "Not reached, with 2 of 4 counted cases decided. It takes over half.",
      ),
      (
        "Week of Nov 2, 2026: 3 decided, 1 waiting, 0 silent",
        "Reached, with 3 of 4 counted cases decided.",
      ),
    ]

    for (label, verdict) in weeks {
      tab.click(label)
      expect tab.texts(css(".week-summary p")) == [label, verdict]
      expect tab.texts(css(".week:has(.flag) .day")) == ["23"]
    }
  })
}

test "an open page sees the front appear with a week's third case" {
  play(() => {
    work = listed("Work")
    tab = open_tab("/queues/{work}")
    expect tab.has_text(css("main"), "Nobody has added a case yet.")
    for name in ["ann", "bo"] { _ = file(joined(name), work, "2027-01-06", "2027-02-20") }
    expect becomes_true(5s, () => tab.texts(css(".total")) == ["2"])
    expect tab.is_visible("No week yet") and tab.count(css(".flag")) == 0
    _ = file(joined("cy"), work, "2027-01-10")
    expect becomes_true(5s, () => tab.is_visible("Week of Jan 4, 2027"))
  })
}

test "a link to a permit that has gone says so" {
  play(() => {
    expect open_tab("/queues/gone").is_visible("That permit is no longer listed.")
  })
}

test "the first screen has each office's queues in brief" {
  play(() => {
    town = Town()
    _ = (listed("Mooring", office: "Harbor office"), listed("Zoning", office: "town hall"))
    _ = file(town.ann, listed("Study"), "2027-03-01")
    tab = open_tab("/")
    expect tab.texts(css("h2")) == ["Harbor office", "Town hall", "How it works"]
    expect tab.texts(css(".queue h3")) == ["Mooring", "Study", "Work", "Zoning"]
    expect tab.texts(css(".queue strong"))[1..3] == ["No week yet", "Week of Nov 23, 2026"]
    expect tab.texts(css(".totals"))[..3]
      == ["No cases yet", "0 decided · 1 waiting", "8 decided · 6 waiting, of whom 2 seem skipped"]
    expect tab.count(css(".sketch .bar")) == 6
      and tab.count(css(".sketch > .front:nth-child(3)")) == 1
    tab.click("Work")
    expect tab.address() == town.queue_page()
  })
}

test "on a phone, a long chart opens at the front, and the page doesn't scroll sideways" {
  play(() => {
    town = Town()
    for month in 4..=10 { _ = file(town.bo, town.work, "2026-{month.zero_pad(2)}-15") }
    tab = town.ann.open_tab("/")
    tab.resize(390, 800)
    tab.visit(town.queue_page())
    expect 100.0 < tab.bounding_box(css(".flag")).x < 250.0
    expect not tab.overflows_horizontally(css("html"))
  })
}

// The first screen, with a case in each of so many weeks. The front is the latest of them.
fn first_screen_after(week_count: Int) -> BrowserTab {
  (work, today) = (listed("Work"), day("2027-03-01"))
  for first in 0..week_count by max_cases_each {
    applicant = joined("p{first}")
    for weeks_ago in first..min(first + max_cases_each, week_count) {
      _ = file(applicant, work, "{monday_of(week_of(today) - weeks_ago)}")
    }
  }

  for name in ["ann", "bo"] { _ = file(joined(name), work, "{today}", "{today}") }

  open_tab("/")
}

test "the first screen still draws a queue that's five years old" {
  set_time_limit(2m)
  play(() => {
    expect first_screen_after(260).bounding_boxes(css(".sketch .bar")).sum(it => it.width) > 0.0
  })
}

test "a small chart is mostly bars, and has its front in view, up to ten years of weeks" {
  set_time_limit(2m)
  week_count = each(20, 150, 520)
  play(() => {
    tab = first_screen_after(week_count)
    for width in [1280, 390] {
      tab.resize(width, 800)
      (sketch, front) = (tab.bounding_box(css(".sketch")), tab.bounding_box(css(".front")))
      expect tab.bounding_boxes(css(".sketch .bar")).sum(it => it.width) > sketch.width / 2.0
      expect sketch.x <= front.x < sketch.x + sketch.width
    }
  })
}
