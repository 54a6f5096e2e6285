// Changes and moves the town's cases at random, and compares the server with a plain model of the
// tracks. The model's days are numbers, and it shares no code with the server.
import calls { Edit }
import random
import time { Date }
import server/scenarios
import ../share/tracks { News, TrackDays }
import ../share/weeks { day, monday_of }
import ./case_lists
import ./cases { CaseDetails }
import ./helpers { file, list_study, queue_of }
import ./main { play }
import ./my_cases
import ./town { Town }

// Days are counted from this Monday.
const first_day = day("2026-11-02")
const today = number_of(day("2027-03-31"))

fn number_of(date: Date) -> Int { time.days_between(first_day, date) }
fn date_of(number: Int) -> Date { first_day.plus_days(number) else panic("no such day") }

data Model {
  id: Text,
  owner: Int,
  permit_id: Text,
  is_silent: Bool,
  filed: Int,
  decided: Int?,
  fast_tracked: Int? = none,
  asked: Int? = none,
  sent: Int? = none,
}

fn Model.details(self) -> CaseDetails {
  track_days = TrackDays {
    fast_tracked: @fast_tracked.map(date_of),
    asked: @asked.map(date_of),
    sent: @sent.map(date_of),
  }

  CaseDetails { filed: date_of(@filed), decided: @decided.map(date_of), track_days }
}

fn is_sorted(days: [Int?]) -> Bool {
  given = days.filter_map(it => it)
  given == given.sorted()
}

fn Model.is_possible(self) -> Bool {
  is_sorted([@filed, @fast_tracked, @decided, today])
    and is_sorted([@filed, @asked, @sent, @decided, today])
    and (@sent is none or @asked is not none)
}

fn Model.track(self) -> Str {
  if @fast_tracked is not none {
    "fast"
  } else if @asked is not none {
    "papers"
  } else {
    "ordinary"
  }
}

fn Model.is_waiting(self) -> Bool { @decided is none and not @is_silent }

fn Model.clock(self) -> Int? {
  if @asked is not none and @sent is none { return none }
  [@filed, @fast_tracked else 0, @sent else 0].max()
}

fn front(all: [Model]) -> Int? {
  all
    .map(it => it.filed / 7)
    .filter(week => {
      pile = all.filter(it => it.filed / 7 == week and it.fast_tracked is none)
      (done, left) = (pile.count(it => it.decided is not none), pile.count(it => it.is_waiting()))
      done + left >= 3 and done > left
    })
    .max()
}

fn typical(all: [Model], track: Str) -> Int? {
  recent = all.filter(it => it.track() == track and (it.decided else 0) >= today - 60)
  waits = recent.filter_map(it => some((try it.decided) - (try it.clock()))).sorted()
  if waits.size >= 3 { waits[(waits.size - 1) / 2] } else { none }
}

fn compare(town: Town, permit_id: Str, everyones: [Model]) {
  all = everyones.filter(it => it.permit_id == permit_id)
  queue = queue_of(permit_id)
  expect queue.piles.sum(it => it.total()) == all.size
  expect queue.front.map(week => number_of(monday_of(week)) / 7) == front(all)
  expect [queue.typical_wait, queue.papers_wait, queue.fast_wait].map(it => it?.days)
    == ["ordinary", "papers", "fast"].map(track => typical(all, track))
  expect queue.piles.sum(it => it.fast_tracked) == all.count(it => it.track() == "fast")

  in_line = all.filter(it => it.is_waiting() and it.track() == "ordinary")
  skipped = in_line.filter(it => it.filed / 7 < (front(all) else 0))
  expect queue.skipped_count == skipped.size
  expect town.bo.send(Server.case_lists.list(permit_id, :next_in_line)).size
    == in_line.size - skipped.size

  for mine in town.applicants().flat_map(it => it.send(Server.my_cases.in_queue(permit_id))) {
    case = all.first_where(it => it.id == mine.case.id) else panic("no such case")
    expect mine.case.details == case.details() and (mine.status is :waiting) == case.is_waiting()
    expect mine.seems_skipped == skipped.has(case)
    if case.clock() is some(start) and typical(all, case.track()) is some(wait) {
      expect mine.likely_day == date_of(start + wait)
      expect mine.is_overdue
        == (case.is_waiting() and case.track() != "ordinary" and today - start > 2 * wait)
    } else {
      expect mine.likely_day is none and not mine.is_overdue
    }
  }
}

// Most days fall within the case's time, and many at its very ends or just outside.
fn draw_day(edit draw: random.Rng, case: Model) -> Int {
  last = case.decided else today
  edges = [case.filed - 1, case.filed, last, last + 1]
  edges.get(draw.below(16)) else (case.filed + draw.below(last - case.filed + 1))
}

// Asks for one change, and returns the case as it should then be.
fn change(town: Town, edit draw: random.Rng, case: Model) -> Model {
  applicant = town.applicants()[case.owner]
  var wanted = case
  news = News.all.get(draw.below(6)) else {
    days = List.filled_by(3, _ => if draw.below(2) == 0 {
      some(draw_day(edit draw, case))
    } else {
      none
    })

    (wanted.fast_tracked, wanted.asked, wanted.sent) = (days[0], days[1], days[2])
    if draw.below(2) == 0 { wanted.asked = wanted.sent }
    reply =
      applicant.post_call(Server.cases.correct(case.id, Edit.of(case.details(), wanted.details())))
    expect (reply.status() == 200) == wanted.is_possible() and reply.status() < 500
    return if wanted.is_possible() { wanted } else { case }
  }

  on = draw_day(edit draw, case)
  wanted.is_silent = false
  match news {
    :fast_tracked => wanted.fast_tracked = on
    :asked => (wanted.asked, wanted.sent) = (on, none)
    :sent => wanted.sent = on
  }

  is_allowed = case.decided is none and wanted.is_possible()
  reply = applicant.post_call(Server.cases.record_news(case.id, news, date_of(on)))
  expect (reply.status() == 200) == is_allowed and reply.status() < 500
  if is_allowed { wanted } else { case }
}

// Asks for a move, and returns the case as it should then be.
fn move(town: Town, all: [Model], case: Model, permit_id: Str) -> Model {
  is_in_the_way = all.any(
    it => it.id != case.id
      and (it.owner, it.permit_id, it.filed / 7) == (case.owner, permit_id, case.filed / 7)
  )
  reply = town.applicants()[case.owner].post_call(Server.cases.move(case.id, permit_id))
  expect (reply.status() == 200) != is_in_the_way and reply.status() < 500
  if is_in_the_way { case } else { Model { ..case, permit_id } }
}

test "the tracks agree with a plain model" (seed: u32) with scenarios {
  set_time_limit(2m)
  play(() => {
    (town, study) = (Town(), list_study())
    _ = (file(town.ann, study, "2026-11-25", "2027-03-01"), file(town.cy, study, "2026-11-27"))
    var all = List<Model>(), draw = random.new(seed)
    for owner, applicant in town.applicants() {
      for mine in applicant.send(Server.my_cases.list()) {
        all.push(Model {
          id: mine.case.id,
          owner,
          permit_id: mine.permit.id,
          is_silent: mine.status is :silent,
          filed: number_of(mine.case.details.filed),
          decided: mine.case.details.decided.map(number_of),
        })
      }
    }

    // The moves come last, since they leave each queue fewer decisions to take a wait from.
    for step in 1..=135 {
      at = draw.below(all.size)
      all[at] = if step > 90 and draw.below(3) > 0 {
        move(town, all, all[at], if draw.below(2) == 0 { study } else { town.work })
      } else {
        change(town, edit draw, all[at])
      }

      if step % 15 == 0 {
        for permit_id in [town.work, study] { compare(town, permit_id, all) }
      }
    }
  })
}
