// Scenes in which an applicant gives their fast-track, asked and sent days.
import calls { Edit, Seen }
import tasks
import test_tabs { BrowserTab, css }
import server/scenarios { checkpoint, wait }
import ../share/tracks { News, TrackDays, track_days }
import ../share/weeks { day }
import ./cases { CaseDetails, OwnCase }
import ./helpers {
  case_filed, cases_of, correct, correct_days, dates, file, joined, listed, mail_count, record,
  record_on_card, signed_in,
}
import ./main { play }
import ./town { Town, figures }

with scenarios

// Ann's case of January 12, with papers that were asked for on February 1 and sent on February 10.
fn anns_with_papers(town: Town) -> OwnCase {
  correct_days(town.ann, "2027-01-12", track_days(asked: "2027-02-01", sent: "2027-02-10"))
  case_filed(town.ann, "2027-01-12").case
}

test "days that are out of order are refused with the reason, in a correction and in a new case" {
  play(() => {
    town = Town()
    case = anns_with_papers(town)
    (saved, days) = (case.details, case.details.track_days)
    wrong_days = [
      (TrackDays { ..days, fast_tracked: day("2027-01-11") }, "fast-tracked before you filed"),
      (
        TrackDays { ..days, fast_tracked: day("2027-04-02") },
        "fast-tracked on a day in the future",
      ),
      (TrackDays { ..days, sent: day("2027-01-31") }, "before they were asked for"),
      (TrackDays { ..days, sent: day("9999-12-31") }, "sent the papers on a day in the future"),
      (TrackDays { ..days, asked: none }, "give the day that they were asked for"),
      (track_days(asked: "2027-04-02"), "asked for papers on a day in the future"),
    ]
    mistakes = wrong_days.map(
      ((wrong, reason)) => (CaseDetails { ..saved, track_days: wrong }, reason)
    )
      + [
        (
          CaseDetails { ..saved, decided: day("2027-02-09") },
          "sent the papers after you heard back",
        ),
        (CaseDetails { ..saved, filed: day("2027-02-02") }, "asked for papers before you filed"),
      ]

    for (details, reason) in mistakes {
      expect correct(town.ann, case, details) fails e and e.message.contains(reason)
      expect town.bo.send(Server.cases.add(town.work, details)) fails e
        and e.message.contains(reason)
    }

    expect case_filed(town.ann, "2027-01-12").case == case and cases_of(town.bo).size == 4
  })
}

test "a decision may come on the day that the papers were sent, but not before" {
  play(() => {
    town = Town()
    case = anns_with_papers(town)
    expect town.ann.send(Server.cases.record_decision(case.id, day("2027-02-09"))) fails e
      and e.message == "You can't have sent the papers after you heard back."
    town.ann.send(Server.cases.record_decision(case.id, day("2027-02-10")))
    expect case_filed(town.ann, "2027-01-12").case.details
      == CaseDetails { ..case.details, decided: day("2027-02-10") }
  })
}

test "nobody else can set a case's days, not even the admin" {
  play(() => {
    town = Town()
    case = anns_with_papers(town)
    fast_tracked = CaseDetails {
      ..case.details,
      track_days: track_days(fast_tracked: "2027-03-01"),
    }

    for other in [copy town.bo, signed_in("admin")] {
      for news in News.all {
        expect other.send(Server.cases.record_news(case.id, news, day("2027-03-01"))) fails e
          and e.kind is :not_found
      }

      expect correct(other, case, fast_tracked) fails e and e.kind is :not_found
    }

    expect case_filed(town.ann, "2027-01-12").case == case
  })
}

test "a screen that hasn't seen a case's new days can't erase them, or delete the case" {
  play(() => {
    town = Town()
    seen = case_filed(town.ann, "2027-01-12").case
    case = anns_with_papers(town)
    noted = CaseDetails { ..seen.details, note: "Desk 2" }
    expect correct(town.ann, seen, noted) fails e and e.code == "changed_elsewhere"
    expect town.ann.send(Server.cases.delete(Seen.of(seen))) fails e
      and e.code == "changed_elsewhere"
    expect case_filed(town.ann, "2027-01-12").case == case
  })
}

test "the form folds the new days away until they're wanted, and takes all five on one day"
    with test_tabs {
  play(() => {
    town = Town()
    (tab, today) = (town.ann.open_tab("{town.queue_page()}/add"), "2027-03-31")
    expect not tab.is_visible("Day it was fast-tracked")
    tab.click("Fast-tracked, or asked for papers?")
    for event in [
      "you filed",
      "you heard back",
      "it was fast-tracked",
      "they asked for papers",
      "you sent the papers",
    ] {
      tab.type("Day {event}", today)
    }

    tab.click("See where I stand")
    expect case_filed(town.ann, today).case.details
      == CaseDetails { ..dates(today, today), track_days: track_days(today, today, today) }
  })
}

test "a day that comes back after a reload isn't left folded away" with test_tabs {
  play(() => {
    tab = joined("ann").open_tab("/queues/{listed("Work")}/add")
    tab.click("Fast-tracked, or asked for papers?")
    tab.type("Day it was fast-tracked", "2027-02-01")
    tab.reload()
    expect tab.is_visible("Day it was fast-tracked")
    expect tab.value("Day it was fast-tracked") == "2027-02-01"
  })
}

test "the editor opens with a case's days showing, and can clear them" with test_tabs {
  play(() => {
    ann = joined("ann")
    asked = CaseDetails { ..dates("2027-01-06"), track_days: track_days(asked: "2027-02-01") }
    _ = ann.send(Server.cases.add(listed("Work"), asked))
    tab = ann.open_tab("/cases")
    tab.click("More")
    tab.click("Edit")
    expect tab.value("Day they asked for papers") == "2027-02-01"
    tab.type("Day they asked for papers", "")
    expect tab.is_visible("Day they asked for papers")
    tab.click("Save")
    expect cases_of(ann)[0].details == dates("2027-01-06")
  })
}

fn news_on_offer(tab: BrowserTab) -> List<Text> {
  tab.click("Other news")
  offered = tab.texts(css("[role=menuitem]"))
  tab.press("escape")
  offered
}

test "a card records each day as it happens, and a new request clears the sent day" with test_tabs {
  play(() => {
    ann = joined("ann")
    _ = file(ann, listed("Work"), "2027-01-06")
    tab = ann.open_tab("/cases")
    expect news_on_offer(tab) == ["It's been fast-tracked", "They've asked for papers"]
    record_on_card(tab, ".case", "They've asked for papers", "2027-02-01")
    record_on_card(tab, ".case", "I've sent the papers", "2027-02-02")
    record_on_card(tab, ".case", "It's been fast-tracked", "2027-02-03")
    expect cases_of(ann)[0].details.track_days
      == track_days("2027-02-03", "2027-02-01", "2027-02-02")
    expect news_on_offer(tab) == ["They've asked for papers"]

    record_on_card(tab, ".case", "They've asked for papers", "2027-02-04")
    expect cases_of(ann)[0].details.track_days == track_days("2027-02-03", "2027-02-04")
    expect news_on_offer(tab) == ["They've asked for papers", "I've sent the papers"]
    record_on_card(tab, ".case", "I've sent the papers", "2027-02-03")
    expect tab.is_visible("You can't have sent the papers before they were asked for.")
  })
}

test "a day that was typed for one kind of news isn't offered for another" with test_tabs {
  play(() => {
    ann = joined("ann")
    _ = file(ann, listed("Work"), "2027-01-06")
    tab = ann.open_tab("/cases")
    tab.click("Other news")
    tab.click("It's been fast-tracked")
    tab.type("Day it was fast-tracked", "2027-02-01")
    tab.reload()
    tab.click("Other news")
    tab.click("They've asked for papers")
    expect tab.value("Day they asked for papers") == "2027-03-01"
  })
}

test "a card's news is refused if it's out of order, and then confirms nothing" {
  play(() => {
    town = Town()
    before = case_filed(town.di, "2026-11-26")
    mistakes: [(News, Str, Str)] = [
      (:fast_tracked, "2026-11-25", "before you filed"),
      (:fast_tracked, "2027-04-02", "in the future"),
      (:asked, "2026-11-25", "before you filed"),
      (:asked, "2027-04-02", "in the future"),
      (:sent, "2027-03-20", "give the day that they were asked for"),
    ]

    for (news, on, reason) in mistakes {
      expect record(town.di, "2026-11-26", news, on) fails e and e.message.contains(reason)
    }

    expect case_filed(town.di, "2026-11-26") == before
  })
}

test "a correction leaves a silent case silent, and news from its card confirms it" with test_tabs {
  play(() => {
    town = Town()
    correct_days(town.di, "2026-11-26", track_days(asked: "2027-03-15"))
    expect case_filed(town.di, "2026-11-26").status is :silent
    expect figures(town) == "2026-11-23, 2 skipped, 112 days of 7"

    tab = town.di.open_tab("/cases")
    record_on_card(tab, ".case.silent", "I've sent the papers", "2027-03-20")
    expect tab.texts(css(".actions > small"))[1] == "Confirmed Mar 31, 2027. Goes silent on Apr 30."
    expect figures(town) == "2026-11-02, 0 skipped, 112 days of 7"
    tab.close()

    // Her other cases would be due a reminder on the same day.
    for filed in ["2026-11-03", "2026-12-06"] {
      town.di.send(Server.cases.delete(Seen.of(case_filed(town.di, filed).case)))
    }

    since = checkpoint()
    wait(24h * 23 - 1h)
    expect mail_count(since, "di") == 0
    wait(2h)
    expect mail_count(since, "di") == 1
    wait(24h * 7 - 2h)
    expect case_filed(signed_in("di"), "2026-11-26").status is :waiting
    wait(2h)
    expect case_filed(signed_in("di"), "2026-11-26").status is :silent
  })
}

test "once a case is decided, its card's news is refused, even from a screen that's out of date" {
  play(() => {
    town = Town()
    id = anns_with_papers(town).id
    town.ann.send(Server.cases.record_decision(id, day("2027-02-10")))
    decided = case_filed(town.ann, "2027-01-12")
    for news in News.all {
      expect town.ann.send(Server.cases.record_news(id, news, day("2027-02-10"))) fails e
        and e.message.contains("already recorded")
    }

    expect case_filed(town.ann, "2027-01-12") == decided
  })
}

test "if a request for papers and an earlier decision come at once, exactly one of them is saved" {
  play(() => {
    ann = joined("ann")
    id = file(ann, listed("Work"), "2027-01-06")
    replies = simulate(only: [], () => tasks.map_index(2, i => if i == 0 {
      ann.post_call(Server.cases.record_news(id, :asked, day("2027-02-10")))
    } else {
      ann.post_call(Server.cases.record_decision(id, day("2027-02-01")))
    }))

    saved = cases_of(ann)[0].details
    expect replies.count(reply => reply.status() == 200) == 1
    expect [saved.track_days.asked, saved.decided].map(it => it is not none)
      == replies.map(it => it.status() == 200)
  })
}
