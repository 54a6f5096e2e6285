import test_tabs { BrowserTab, css, open_blank_tab, open_tab, role }
import server/scenarios { anonymous }
import ../share/tracks { track_days }
import ../share/weeks { day }
import ./cases { CaseDetails }
import ./helpers { dates, file, joined, listed, record, sign_in_by_form, signed_in }
import ./main { play }
import ./town { Town }

fn rows(tab: BrowserTab) -> List<Text> {
  cells = tab.texts(css("tbody tr > *"))
  List.filled_by(cells.size / 5, row => cells[5 * row..5 * row + 5].join(" | "))
}

fn in_brief(viewer: Str, permit_id: Str, which: CaseList) -> List<Text> {
  signed_in(viewer)
    .send(Server.case_lists.list(permit_id, which))
    .map(it => if it.is_mine { "mine" } else { "{it.status.name} {it.last_news}" })
}

test "each list has the right cases, in order, and marks the viewer's own"
    with scenarios, test_tabs {
  play(() => {
    town = Town()
    tab = town.bo.open_tab(town.queue_page())
    expect rows(tab) == [
      "Nov 29, 2026 | Waiting | Ordinary | Confirmed Mar 31, 2027 | 122",
      "Dec 2, 2026 | Waiting | Ordinary | Confirmed Mar 31, 2027 | 119",
      "Dec 6, 2026 | Waiting | Ordinary | Confirmed Mar 31, 2027 | 115",
      "Jan 12, 2027 | Waiting | Ordinary | Confirmed Mar 31, 2027 | 78",
    ]

    tab.click(role(:tab, "Seem skipped"))
    expect rows(tab) == [
      "Nov 3, 2026 | Seems skipped | Ordinary | Confirmed Mar 31, 2027 | 148",
      "Nov 15, 2026 You | Seems skipped | Ordinary | Confirmed Mar 31, 2027 | 136",
    ]

    tab.click(role(:tab, "Latest decisions"))
    expect rows(tab)[0] == "Dec 1, 2026 You | Decided | Ordinary | Heard back Mar 30, 2027 | 119"
    expect tab.texts(css("tbody tr > :last-child")).join(" ") == "119 119 114 112 105 101 98 70"

    tab.click("Week of Nov 9, 2026: 1 decided, 1 waiting, 1 silent")
    expect rows(tab) == [
      "Nov 9, 2026 | Decided | Ordinary | Heard back Feb 22, 2027 | 105",
      "Nov 11, 2026 | Silent | Ordinary | Confirmed Mar 1, 2027 | 140",
      "Nov 15, 2026 You | Seems skipped | Ordinary | Confirmed Mar 31, 2027 | 136",
    ]
  })
}

test "each list says so when it's empty" with scenarios, test_tabs {
  play(() => {
    (ann, work) = (joined("ann"), listed("Work"))
    for filed in ["2027-01-06", "2027-01-20"] { _ = file(ann, work, filed) }
    tab = ann.open_tab("/queues/{work}")
    for (choice, message) in [
      (role(:tab, "Seem skipped"), "Nobody seems to have been skipped."),
      (role(:tab, "Latest decisions"), "Nobody has heard back yet."),
      ("Week of Jan 11, 2027: 0 decided, 0 waiting, 0 silent", "Nobody here filed in that week."),
    ] {
      tab.click(choice)
      expect tab.is_visible(message)
    }

    for filed in ["2027-01-06", "2027-01-20"] { record(ann, filed, :asked, "2027-02-01") }
    tab.click(role(:tab, "Next in line"))
    expect tab.is_visible("Nobody in the ordinary line is waiting at the front or behind it.")
  })
}

test "a list gives a confirmation's day in UTC, and a card gives it by the device"
    with scenarios, test_tabs {
  play(() => {
    work = listed("Work")
    _ = file(joined("ann"), work, "2027-01-06")
    tab = open_blank_tab()
    tab.set_time_zone("Pacific/Honolulu")
    tab.visit("/queues/{work}")
    tab.click("Sign in or join")
    sign_in_by_form(tab, "ann")
    expect tab.is_visible("Filed Jan 6, 2027 · 53 days so far")
    expect tab.is_visible("Confirmed Feb 28, 2027. Goes silent on Mar 30.")
    expect rows(tab) == ["Jan 6, 2027 You | Waiting | Ordinary | Confirmed Mar 1, 2027 | 53"]
  })
}

test "a click on the front's bar lists that week's cases" with scenarios, test_tabs {
  play(() => {
    town = Town()
    tab = town.bo.open_tab(town.queue_page())
    tab.click("Week of Nov 23, 2026: 2 decided, 1 waiting, 1 silent")
    expect tab.texts(css("tbody .status")) == ["Decided", "Decided", "Silent", "Waiting"]
  })
}

// What can be chosen on the town's queue, and the days waited in the list that it stands for.
table Choice  | target: Str    | days: Str {
  front_bar   | "Week of Nov 23, 2026: 2 decided, 1 waiting, 1 silent" | "112 114 125 122"
  later_bar   | "Week of Nov 30, 2026: 2 decided, 2 waiting, 0 silent" | "119 119 119 115"
  next_tab    | "Next in line" | "122 119 115 78"
  skipped_tab | "Seem skipped" | "148 136"
}

type Choices = List<Choice> where it.size <= 8

test "the list is of whatever was chosen last, whatever came before" (choices: Choices)
    with scenarios, test_tabs {
  play(() => {
    town = Town()
    tab = town.bo.open_tab(town.queue_page())
    for choice in choices {
      tab.click(choice.target)
      expect tab.texts(css("tbody tr > :last-child")).join(" ") == choice.days
    }
  })
}

test "the arrow keys move from week to week" with scenarios, test_tabs {
  play(() => {
    town = Town()
    tab = town.bo.open_tab(town.queue_page())
    tab.focus(Choice.front_bar.target)
    for (key, choice) in [("right", Choice.later_bar), ("left", Choice.front_bar)] {
      tab.press(key)
      expect tab.is_checked(choice.target)
      expect tab.texts(css("tbody tr > :last-child")).join(" ") == choice.days
    }
  })
}

test "cases that were filed on one day are in the same order, whoever added theirs first"
    with scenarios {
  reports: List<(Str, Str?)> = [
    ("ann", none), ("bo", none), ("cy", "2027-03-01"), ("di", "2027-02-01"),
  ]
  in_turn = each(reports, reports.reversed())
  play(() => {
    work = listed("Work")
    for (name, decided) in in_turn { _ = file(joined(name), work, "2027-01-06", decided) }

    expect in_brief("ann", work, :filed_in(week_of(day("2027-01-06"))))
      == ["decided 2027-02-01", "decided 2027-03-01", "waiting 2027-03-01", "mine"]
    expect in_brief("ann", work, :next_in_line) == ["waiting 2027-03-01", "mine"]
    expect in_brief("di", work, :latest_decisions) == ["decided 2027-03-01", "mine"]
  })
}

test "cases that differ only in their new days are in the same order, whoever added theirs first"
    with scenarios {
  reports: List<TrackDays> = [
    track_days(),
    track_days(asked: "2027-02-01"),
    track_days(asked: "2027-02-01", sent: "2027-02-02"),
    track_days(asked: "2027-02-02"),
    track_days(fast_tracked: "2027-02-01"),
    track_days(fast_tracked: "2027-02-02"),
  ]
  in_turn = each(reports, reports.reversed())
  play(() => {
    work = listed("Work")
    for i, days in in_turn {
      details = CaseDetails { ..dates("2027-01-06"), track_days: days }
      _ = joined("p{i}").send(Server.cases.add(work, details))
    }

    shown = joined("ann").send(Server.case_lists.list(work, :filed_in(week_of(day("2027-01-06")))))
    expect shown.map(it => it.track_days) == reports
  })
}

test "a visitor has to sign in to see single cases" with scenarios, test_tabs {
  play(() => {
    town = Town()
    tab = open_tab(town.queue_page())
    expect tab.is_visible("Sign in to see them") and rows(tab).is_empty()
    expect anonymous().send(Server.case_lists.list(town.work, :skipped)) fails e
      and e.kind is :signed_out
  })
}

test "the short lists stop at ten, but everyone who seems skipped is listed" {
  days = List.filled_by(12, n => Date.from_day_number(n))
  waiting = days.map(day => NamelessCase {
    filed: day,
    last_news: day,
    status: :waiting,
    seems_skipped: false,
    is_mine: false,
    track_days: TrackDays {},
  })

  decided = waiting.map(case => NamelessCase { ..case, status: :decided })
  skipped = waiting.map(case => NamelessCase { ..case, seems_skipped: true })
  expect pick(:next_in_line, waiting) == waiting[..10]
  expect pick(:latest_decisions, decided) == decided[2..].reversed()
  expect pick(:skipped, skipped) == skipped
}
